#!/usr/bin/env python3
"""Runs the built program, $PROGRAM, on the largest file, whose one piece is over 1 GiB."""
import json
import os
import subprocess
from pathlib import Path

PROGRAM = os.environ["PROGRAM"]

opening = '{"url":"/","edition":1,"root":{"tag":"p","children":[{"tag":"input"},"Hi '
closing = '"]}}'
Path("site/inbox").mkdir(parents=True)
with open("site/inbox/page.json", "w") as page:
    page.writelines([opening, " " * (2**30 - 1 - len(opening) - len(closing)), closing])

command = [PROGRAM, "run", "site", "--checker", "false", "--once", "--by-source"]
ran = subprocess.run(command, stdout=subprocess.PIPE, text=True)
assert (ran.returncode, ran.stdout) == (1, "1 opened: input: missing-label on 1 page\n"), ran
source = json.loads(subprocess.check_output([PROGRAM, "sources", "site"]))
assert source["pages"] == ["/"]

Path("accepted").write_text(source["id"])
status = json.loads(subprocess.check_output([PROGRAM, "status", "site", "--accept", "accepted"]))
assert (status["verdict"], status["faulty"]) == ("pending", []), status
