"""What the scripts share: pages to publish, and a way to run the built program, $PROGRAM."""
import json
import os
import subprocess
import time
from pathlib import Path

PROGRAM = os.environ["PROGRAM"]
CHECKER = Path(__file__).resolve().parent.parent / "example" / "checker"


def element(tag, *children, **attrs):
    return {"tag": tag, "attrs": attrs, "children": list(children)}


def page(number, form, footer, after_prose=(), **attrs):
    """Returns the JSON for a body of about 10 KB, with a menu that every page shares."""
    links = [element("li", element("a", f"Topic {n}", href=f"/{n}")) for n in range(60)]
    prose = [element("p", f"Paragraph {n} of page {number}. " * 5) for n in range(20)]
    return json.dumps(element(
        "body",
        element("nav", element("ul", *links)),
        element("form", *form),
        element("main", element("h1", f"Page {number}"), *prose, *after_prose),
        element("footer", *footer),
        **attrs,
    ))


def publish(site, name, edition, root_json, **settings):
    """The root is JSON already, since Python can't encode the deepest tree."""
    inbox = Path(site, "inbox")
    inbox.mkdir(parents=True, exist_ok=True)
    given = f' "settings": {json.dumps(settings)},' if settings else ""
    text = f'{{"url": "/{name}", "edition": {edition},{given} "root": {root_json}}}'
    (inbox / f"{name}.json").write_text(text)


def tool(*arguments):
    """Returns the lines that it printed, and how many seconds it took."""
    started = time.time()
    output = subprocess.check_output([PROGRAM, *arguments], text=True)
    return output.splitlines(), time.time() - started


def audit(site, *options, checker=CHECKER):
    """Returns the new notices, without their numbers, and the time."""
    told, seconds = tool("run", site, "--checker", checker, "--batch", "100", "--once", *options)
    return sorted(line.split(" ", 1)[1] for line in told), seconds
