#!/usr/bin/env python3
"""Sends signals to a mediator that would otherwise search for minutes without a draft."""
import json
import os
import signal
import subprocess
import tempfile
import time
from itertools import cycle
from pathlib import Path


# Calls only the first draft better. It leaves a file for each draft, and draft-0 once it's started.
DELEGATE = """
answer=better draft=0
while : > draft-$draft && [ -n "$(head -n 1)" ]; do
  draft=$((draft + 1))
  echo $draft $answer
  answer=worse
done
"""


def closed_treaty(delegations, stocks, open_stocks=0):
    """After the open ones, each stock is closed to all but one delegation, in turn."""
    names = [f"seat {n}" for n in range(delegations)]
    return {
        "stocks": [{"name": f"stock {n}", "limit": 100_000} for n in range(stocks)],
        "delegations": [{"name": name, "command": ["sh", "-c", DELEGATE]} for name in names],
        "terms": [{"delegations": [name for name in names if name != names[n % delegations]],
                   "stocks": [f"stock {n}"], "at_most": 0} for n in range(open_stocks, stocks)],
    }


def interrupt(treaty, number, delay, draft=0):
    """Sends a signal this long after a program has had this draft, and returns the saved agreement."""
    folder = Path(tempfile.mkdtemp(dir="."))
    (folder / "treaty.json").write_text(json.dumps(treaty))
    with open(folder / "printed", "w") as printed:
        mediator = subprocess.Popen(
            [os.environ["PROGRAM"], "treaty.json", "out", "--timeout", "30s"], cwd=folder,
            stdout=printed, stderr=subprocess.PIPE, text=True,
            preexec_fn=lambda: signal.signal(number, signal.SIG_DFL))
    try:
        while not (folder / f"draft-{draft}").exists():
            assert mediator.poll() is None, mediator.stderr.read()
            time.sleep(0.001)
        time.sleep(delay)
        mediator.send_signal(number)
        _, errors = mediator.communicate(timeout=5)
    finally:
        mediator.kill()

    assert mediator.returncode == -number and "they were interrupted" in errors, errors
    result = (folder / "printed").read_text()
    assert "\nLimit " in result
    for delegation in treaty["delegations"]:
        assert (folder / f"out/transcripts/{delegation['name']}.txt").read_text().endswith(result)
    return json.loads((folder / "out/agreement.json").read_text())


for number in signal.SIGTERM, signal.SIGHUP, signal.SIGINT:
    assert interrupt(closed_treaty(27, 320), number, delay=2)["draft"] is None

# Whatever keeps the mediator busy, and whenever the signal comes, it's heeded.
numbers = cycle([signal.SIGTERM, signal.SIGHUP, signal.SIGINT])
for delegations, stocks in (3, 1500), (12, 600), (60, 300):
    for delay in 0, 0.3, 1, 3:
        assert interrupt(closed_treaty(delegations, stocks), next(numbers), delay)["draft"] is None

# A draft that was adopted before the long search isn't lost.
for number in signal.SIGTERM, signal.SIGHUP, signal.SIGINT:
    assert interrupt(closed_treaty(3, 1000, open_stocks=2), number, delay=2, draft=2)["draft"] == 1
