#!/usr/bin/env python3
"""Stops the built program, $PROGRAM, while it's delivering thousands of notices."""
import json
import os
import signal
import subprocess
import sys
import tempfile
import time
from pathlib import Path

from helpers import CHECKER, PROGRAM, element, publish

PAGES = int(sys.argv[1]) if len(sys.argv) > 1 else 2000
DUE = [(number, "gone") for number in range(PAGES + 1, 2 * PAGES + 1)]


def publish_fields(site, edition, **attrs):
    for number in range(PAGES):
        publish(site, number, edition, json.dumps(element("input", name=str(number), **attrs)))


def pass_on(site):
    """Removes the notices, and returns their numbers and events."""
    found = []
    for file in sorted((site / "notices").iterdir()):
        notice = json.loads(file.read_text())
        found.append((notice["number"], notice["event"]))
        file.unlink()
    return found


def stop_during_delivery(stop, console, *options, reader=None):
    """If the console has a `reader`, that goes away just before the signal comes."""
    site = Path(tempfile.mkdtemp(dir="."))
    command = [PROGRAM, "run", site, "--checker", CHECKER, "--batch", "1000", *options]
    publish_fields(site, 1)
    subprocess.run([*command, "--once"], stdout=subprocess.DEVNULL, check=True)
    assert pass_on(site) == [(number, "opened") for number in range(1, PAGES + 1)]

    publish_fields(site, 2, title="Name")
    worker = subprocess.Popen(command, stdout=console)
    while not (site / f"notices/{PAGES + 300:08}.json").exists():
        assert worker.poll() is None
        time.sleep(0.001)
    if reader is not None:
        os.close(reader)
    worker.send_signal(stop)
    assert worker.wait() == -stop, worker.returncode

    before = pass_on(site)
    subprocess.run([*command, "--once"], stdout=subprocess.DEVNULL if reader else console, check=True)
    after = pass_on(site)
    assert before + after == DUE, f"{len(before)} notices came before the stop, and {len(after)} after"


# The worker would ignore these if this script was started with them ignored.
signal.signal(signal.SIGINT, signal.default_int_handler)
signal.signal(signal.SIGHUP, signal.SIG_DFL)

for options in [], ["--by-source"]:
    with open("console", "w") as console:
        stop_during_delivery(signal.SIGTERM, console, *options)
    printed = [line.split(":")[0] for line in Path("console").read_text().splitlines()]
    assert printed == [f"{number} {event}" for number, event in DUE], len(printed)

# Ctrl-C also ends a program that the console is piped to, and SIGHUP comes as a terminal closes.
for stop, (reader, console) in (signal.SIGINT, os.pipe()), (signal.SIGHUP, os.openpty()):
    stop_during_delivery(stop, console, reader=reader)
