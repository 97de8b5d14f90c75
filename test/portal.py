#!/usr/bin/env python3
"""Runs the built program, $PROGRAM, on thousands of pages, and on the deepest, widest and bulkiest."""
import json
import subprocess
import sys
from pathlib import Path

from helpers import CHECKER, PROGRAM, audit, element, page, publish, tool

PAGES = int(sys.argv[1]) if len(sys.argv) > 1 else 3000


def publish_all(edition, crest):
    form, footer = [element("input", name="q", title="Search")], [element("img", **crest)]
    for number in range(PAGES):
        lang = "cy" if number % 10 == 0 else "en"
        publish("site", number, edition, page(number, form, footer, lang=lang))


def audit_and_count():
    """Returns the new notices, without their numbers, and how many pieces the checker was sent."""
    Path("answers").write_text("")
    told, seconds = audit("site", checker="./counting-checker")
    print(f"run: {seconds:.1f} s")
    return told, sum(map(int, Path("answers").read_text().split()))


def statuses():
    lines, seconds = tool("status", "site")
    print(f"status: {seconds:.1f} s")
    return [json.loads(line) for line in lines]


def verdicts():
    return [status["verdict"] for status in statuses()]


Path("counting-checker").write_text(
    f'#!/bin/sh\n"{CHECKER}" > out.$$ && wc -l < out.$$ >> answers && cat out.$$ && rm out.$$\n'
)
Path("counting-checker").chmod(0o755)

# Each page has a main of its own, and the other four pieces come in two languages.
publish_all(1, {"src": "crest.png"})
welsh = PAGES // 10
opened = sorted(f"opened: footer: image-alt on {n:,} pages" for n in (welsh, PAGES - welsh))
assert (outcome := audit_and_count()) == (opened, PAGES + 8), outcome
assert verdicts() == ["failed"] * PAGES

# Mending the footer costs one check for each language.
publish_all(2, {"src": "crest.png", "alt": "Crest"})
assert (outcome := audit_and_count()) == (["gone: footer"] * 2, 2), outcome
assert verdicts() == ["passed"] * PAGES

opening = '{"tag": "div", "attrs": {"class": "box"}, "children": ['
publish("site", "deep", 1, opening * 999 + '{"tag": "input"}' + "]}" * 999)
publish("site", "wide", 1, json.dumps(element("form", *[element("input", id="q")] * 50_000)))
assert (told := audit_and_count()[0]) == [
    "opened: div.box: missing-label on 1 page",
    "opened: form: missing-label, duplicate-id on 1 page",
], told

# The first style gives the page's pieces just under 16 MiB, and the second would give them 400 MB.
for edition, size, verdict in (1, 8_370, "passed"), (2, 200_000, "rejected"):
    blocks = [element("div", str(number)) for number in range(2000)]
    publish("site", "styled", edition, json.dumps(element("body", *blocks, style="x" * size)))
    ran = subprocess.run([PROGRAM, "run", "site", "--checker", "./counting-checker",
                          "--batch", "100", "--once"], stderr=subprocess.PIPE, text=True)
    assert (ran.returncode, "16 MiB" in ran.stderr) == (edition - 1, verdict == "rejected"), ran
    pages = {status["url"]: status["verdict"] for status in statuses()}
    assert pages["/styled"] == verdict, pages["/styled"]
