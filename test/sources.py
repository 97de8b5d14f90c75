#!/usr/bin/env python3
"""Runs the built program, $PROGRAM, on a portal whose faulty pieces differ from page to page."""
import json
import sys
from pathlib import Path

from helpers import audit, element, page, publish, tool

PAGES = int(sys.argv[1]) if len(sys.argv) > 1 else 1000


def varying_page(number, year, crest):
    token = element("input", type="hidden", value=f"{year}-{number}")
    return page(
        number,
        form=[token, element("input", name="q")],
        footer=[f"Day {number % 300} of {year}", element("img", **crest)],
        after_prose=[element("h3", "Help")],
    )


def republish(edition, year, crest, stylesheet):
    """Returns the notices about sources. Another site is told about findings, to compare times."""
    for number in range(PAGES):
        root_json = varying_page(number, year, crest)
        for site in "site", "plain":
            publish(site, number, edition, root_json, css=stylesheet)
    told, seconds = audit("site", "--by-source")
    _, plain_seconds = audit("plain")
    print(f"edition {edition}: {seconds:.1f} s by source, and {plain_seconds:.1f} s without")
    assert PAGES < 50_000 or seconds <= 2 * plain_seconds
    assert tool("status", "site")[0] == tool("status", "plain")[0]
    return told


def accepting(site, *rules):
    """Returns each page's verdict and how many faulty pieces it has, with these rules accepted.

    The list also has 100,000 ids of no known source."""
    known = map(json.loads, tool("sources", site)[0])
    ids = [source["id"] for source in known if source["rule"] in rules]
    Path("accepted").write_text("\n".join(ids + [f"{n:064x} mended" for n in range(100_000)]))
    lines, seconds = tool("status", site, "--accept", "accepted")
    print(f"status --accept: {seconds:.1f} s")
    return [(status["verdict"], len(status["faulty"])) for status in map(json.loads, lines)]


faults = ["h3 (Help): heading-order", "img crest.png: image-alt", "input[name=q]: missing-label"]
told = republish(1, 2026, {"src": "crest.png"}, "v1")
assert told == [f"opened: {fault} on {PAGES:,} pages" for fault in faults], told
assert sorted(len(json.loads(line)["pieces"]) for line in tool("sources", "site")[0]) == [
    300, PAGES, PAGES
]

# One line covers a source in all of its pieces.
assert accepting("plain", "image-alt", "missing-label") == [("failed", 1)] * PAGES
assert accepting("plain", "image-alt", "missing-label", "heading-order") == [("passed", 0)] * PAGES

# Neither a new year nor a new stylesheet mends anything.
assert (told := republish(2, 2027, {"src": "crest.png"}, "v2")) == [], told
told = republish(3, 2027, {"src": "crest.png", "alt": "Crest"}, "v2")
assert told == ["gone: img crest.png: image-alt"], told

# The sample checker can't read so deep a piece. This one gives each piece 50,000 faults at paths of
# its own, which all mean the root.
Path("faults").write_text(json.dumps([{"rule": "focus", "at": f"#{n}"} for n in range(50_000)]))
Path("fussy").write_text(
    '#!/bin/sh\ncut -d , -f 1 | while read -r id; do echo "$id,\\"faults\\":$(cat faults)}"; done\n'
)
Path("fussy").chmod(0o755)

opening = '{"tag": "span", "children": ['
publish("odd", "deep", 1, opening * 999 + '{"tag": "input"}' + "]}" * 999)
publish("odd", "wide", 1, json.dumps(element("form", *[element("input", id="q")] * 50_000)))
assert (told := audit("odd", "--by-source", checker="./fussy")[0]) == [
    "opened: form: focus on 1 page",
    "opened: input#q: duplicate-id on 1 page",
    "opened: input#q: missing-label on 1 page",
    "opened: input: missing-label on 1 page",
    "opened: span: focus on 1 page",
], told
assert accepting("odd", "focus", "missing-label") == [("passed", 0), ("failed", 1)]
