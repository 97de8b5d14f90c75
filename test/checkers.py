#!/usr/bin/env python3
"""Runs the built program, $PROGRAM, with checkers that do what a simulated one can't."""
import itertools
import json
import os
import subprocess
import tempfile
from concurrent.futures import ThreadPoolExecutor
from pathlib import Path

from helpers import CHECKER, PROGRAM

ANSWER = f'"{CHECKER}"'


def audit(script):
    """Audits a sound page with this shell script as the checker, and returns its verdict."""
    site = Path(tempfile.mkdtemp(dir="."))
    (site / "inbox").mkdir()
    (site / "inbox/page.json").write_text('{"url": "/", "edition": 1, "root": {"tag": "p"}}')
    checker = site / "checker"
    checker.write_text(f"#!/bin/bash\n{script}\n")
    checker.chmod(0o755)
    subprocess.run([PROGRAM, "run", site, "--checker", checker, "--once"])
    return json.loads(subprocess.check_output([PROGRAM, "status", site]))["verdict"]


# The sleep stands for a browser that the checker has started and doesn't close.
assert audit(f"sleep 60 &\n{ANSWER}") == "passed"

# Only the answer and the exit code decide, whatever else the checker has running.
HELPERS = [
    "",
    "sleep 60 & echo $! >> helpers",
    "sleep 60 > /dev/null & echo $! >> helpers",
    "setsid sleep 60 &> /dev/null & echo $! >> helpers",
    """exec > >(held=$(cat); sleep 0.1; echo "$held")""",  # like a tee that lags behind
]
ENDINGS = {
    ANSWER: "passed",
    f"{ANSWER}; exit 1": "pending",
    f"{ANSWER}; kill -9 $$": "pending",
    f"{ANSWER} | head -c -2": "pending",
    "true": "pending",
}
cases = list(itertools.product(HELPERS, ENDINGS))
with ThreadPoolExecutor(len(cases)) as pool:
    verdicts = pool.map(audit, ["\n".join(case) for case in cases])
wrong = [case for case, verdict in zip(cases, verdicts) if verdict != ENDINGS[case[1]]]
assert wrong == [], wrong

# No helper outlives its run.
for helper in Path("helpers").read_text().split():
    try:
        os.kill(int(helper), 0)
    except ProcessLookupError:
        continue
    raise AssertionError(f"process {helper} is still running")

# A checker that's stuck in a loop is stopped before its output fills the worker's memory.
for stream in (1, 2):
    flood = f"yes retrying | head -c 1G >&{stream} && touch flooded; exit 1"
    assert audit(flood) == "pending" and not Path("flooded").exists(), stream
