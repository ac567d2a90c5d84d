#!/usr/bin/env python3
"""Sends signals to a mediator that would otherwise search for minutes without a draft."""
import json
import os
import signal
import subprocess
import tempfile
import time
from pathlib import Path


def closed_treaty(delegations, stocks):
    """Each stock is closed to all but one delegation, in turn."""
    names = [f"seat {n}" for n in range(delegations)]
    return {
        "stocks": [{"name": f"stock {n}", "limit": 100_000} for n in range(stocks)],
        "delegations": [{"name": name, "command": ["sh", "-c", "cat > /dev/null"]} for name in names],
        "terms": [{"delegations": [name for name in names if name != names[n % delegations]],
                   "stocks": [f"stock {n}"], "at_most": 0} for n in range(stocks)],
    }


def interrupt(treaty, number, delay):
    """Sends a signal this long after the folder is reserved, and returns the saved agreement."""
    folder = Path(tempfile.mkdtemp(dir="."))
    (folder / "treaty.json").write_text(json.dumps(treaty))
    with open(folder / "printed", "w") as printed:
        mediator = subprocess.Popen(
            [os.environ["PROGRAM"], "treaty.json", "out", "--timeout", "30s"], cwd=folder,
            stdout=printed, stderr=subprocess.PIPE, text=True,
            preexec_fn=lambda: signal.signal(number, signal.SIG_DFL))
    try:
        while not (folder / "out/transcripts").exists():
            assert mediator.poll() is None, mediator.stderr.read()
            time.sleep(0.01)
        time.sleep(delay)
        mediator.send_signal(number)
        _, errors = mediator.communicate(timeout=5)
    finally:
        mediator.kill()

    assert mediator.returncode == -number and "they were interrupted" in errors, errors
    result = (folder / "printed").read_text()
    assert "\nLimit " in result
    for delegation in treaty["delegations"]:
        assert (folder / f"out/transcripts/{delegation['name']}.txt").read_text().endswith(result)
    return json.loads((folder / "out/agreement.json").read_text())


for number in signal.SIGTERM, signal.SIGHUP, signal.SIGINT:
    assert interrupt(closed_treaty(27, 320), number, delay=2)["draft"] is None
