#!/usr/bin/env python3
"""Runs the built program, $PROGRAM, with checkers that do what a simulated one can't."""
import json
import os
import subprocess
import tempfile
from pathlib import Path

PROGRAM = os.environ["PROGRAM"]
ANSWER = f'"{Path(__file__).resolve().parent.parent}/example/checker"'


def audit(script):
    """Audits a sound page with this shell script as the checker, and returns its verdict."""
    site = Path(tempfile.mkdtemp(dir="."))
    (site / "inbox").mkdir()
    (site / "inbox/page.json").write_text('{"url": "/", "edition": 1, "root": {"tag": "p"}}')
    checker = site / "checker"
    checker.write_text(f"#!/bin/bash\n{script}\n")
    checker.chmod(0o755)
    subprocess.run([PROGRAM, "run", site, "--checker", checker, "--once"])
    return json.loads(subprocess.check_output([PROGRAM, "status", site]))["verdict"]


# The sleep stands for a browser that the checker has started and doesn't close.
assert audit(f"sleep 60 &\n{ANSWER}") == "passed"
