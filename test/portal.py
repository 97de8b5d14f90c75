#!/usr/bin/env python3
"""Runs the built program, $PROGRAM, on thousands of pages, and on the deepest, widest and bulkiest."""
import json
import os
import subprocess
import sys
import time
from pathlib import Path

PAGES = int(sys.argv[1]) if len(sys.argv) > 1 else 3000
CHECKER = Path(__file__).resolve().parent.parent / "example" / "checker"


def element(tag, *children, **attrs):
    return {"tag": tag, "attrs": attrs, "children": list(children)}


def page(number, crest):
    links = [element("li", element("a", f"Topic {n}", href=f"/{n}")) for n in range(60)]
    prose = [element("p", f"Paragraph {n} of page {number}. " * 5) for n in range(20)]
    return element(
        "body",
        element("nav", element("ul", *links)),
        element("form", element("input", name="q", title="Search")),
        element("main", element("h1", f"Page {number}"), *prose),
        element("footer", element("img", **crest)),
        lang="cy" if number % 10 == 0 else "en",
    )


def publish(name, edition, root_json):
    text = f'{{"url": "/{name}", "edition": {edition}, "root": {root_json}}}'
    Path(f"site/inbox/{name}.json").write_text(text)


def tool(*arguments):
    started = time.time()
    output = subprocess.check_output([os.environ["PROGRAM"], *arguments], text=True)
    print(f"{arguments[0]}: {time.time() - started:.1f} s")
    return output.splitlines()


def audit():
    """Returns the new notices, without their numbers, and how many pieces the checker was sent."""
    Path("answers").write_text("")
    told = tool("run", "site", "--checker", "./counting-checker", "--batch", "100", "--once")
    checked = sum(map(int, Path("answers").read_text().split()))
    return sorted(line.split(" ", 1)[1] for line in told), checked


def verdicts():
    return [json.loads(line)["verdict"] for line in tool("status", "site")]


Path("site/inbox").mkdir(parents=True)
Path("counting-checker").write_text(
    f'#!/bin/sh\n"{CHECKER}" > out.$$ && wc -l < out.$$ >> answers && cat out.$$ && rm out.$$\n'
)
Path("counting-checker").chmod(0o755)

# Each page has a main of its own, and the other four pieces come in two languages.
for number in range(PAGES):
    publish(number, 1, json.dumps(page(number, {"src": "crest.png"})))
welsh = PAGES // 10
opened = sorted(f"opened: footer: image-alt on {n:,} pages" for n in (welsh, PAGES - welsh))
assert (outcome := audit()) == (opened, PAGES + 8), outcome
assert verdicts() == ["failed"] * PAGES

# Mending the footer costs one check for each language.
for number in range(PAGES):
    publish(number, 2, json.dumps(page(number, {"src": "crest.png", "alt": "Crest"})))
assert (outcome := audit()) == (["gone: footer"] * 2, 2), outcome
assert verdicts() == ["passed"] * PAGES

opening = '{"tag": "div", "attrs": {"class": "box"}, "children": ['
publish("deep", 1, opening * 999 + '{"tag": "input"}' + "]}" * 999)
publish("wide", 1, json.dumps(element("form", *[element("input", id="q")] * 50_000)))
assert (told := audit()[0]) == [
    "opened: div.box: missing-label on 1 page",
    "opened: form: missing-label, duplicate-id on 1 page",
], told

# The first style gives the page's pieces just under 16 MiB, and the second would give them 400 MB.
for edition, size, verdict in (1, 8_370, "passed"), (2, 200_000, "rejected"):
    blocks = [element("div", str(number)) for number in range(2000)]
    publish("styled", edition, json.dumps(element("body", *blocks, style="x" * size)))
    ran = subprocess.run([os.environ["PROGRAM"], "run", "site", "--checker", "./counting-checker",
                          "--batch", "100", "--once"], stderr=subprocess.PIPE, text=True)
    assert (ran.returncode, "16 MiB" in ran.stderr) == (edition - 1, verdict == "rejected"), ran
    pages = {page["url"]: page["verdict"] for page in map(json.loads, tool("status", "site"))}
    assert pages["/styled"] == verdict, pages["/styled"]
