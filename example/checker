#!/usr/bin/env python3
"""A small checker to copy from. It reports images that have no text alternative."""
import json
import sys


def faults(element, at):
    if element["tag"] == "img" and "alt" not in element["attrs"]:
        yield {"rule": "image-alt", "message": "the image has no alt text", "at": at}
    children = [child for child in element["children"] if isinstance(child, dict)]
    for position, child in enumerate(children, 1):
        if not child.get("hole"):
            yield from faults(child, f"{at} > {child['tag']}:nth-child({position})")


for line in sys.stdin.buffer:
    question = json.loads(line)
    root = question["piece"]["root"]
    print(json.dumps({"id": question["id"], "faults": list(faults(root, root["tag"]))}))
