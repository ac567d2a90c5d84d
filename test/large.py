#!/usr/bin/env python3
"""Runs large talks, in which every draft is refused, and checks the mediator's memory."""
import json
import os
import resource
import subprocess
from pathlib import Path

REFUSER = """
import sys
for draft, _ in enumerate(sys.stdin.buffer, start=1):
    print(draft, "worse", flush=True)
"""


def mediate(delegations, stocks, limit, drafts):
    Path("treaty.json").write_text(json.dumps({
        "stocks": [{"name": f"stock {n}", "limit": limit} for n in range(stocks)],
        "delegations": [{"name": f"seat {n}", "command": ["/usr/bin/python3", "-c", REFUSER]}
                        for n in range(delegations)],
    }))
    out = f"out-{delegations}-{stocks}"
    subprocess.run(
        [os.environ["PROGRAM"], "treaty.json", out, "--max-drafts", str(drafts), "--timeout", "30s"],
        check=True, stdout=subprocess.DEVNULL)
    assert len(os.listdir(f"{out}/transcripts")) == delegations


mediate(delegations=20, stocks=20, limit=100_000, drafts=10_000)

# Only the first seat holds anything, so the search runs through every stage with few drafts.
mediate(delegations=2, stocks=300, limit=1, drafts=10_000)
mediate(delegations=3, stocks=200, limit=1, drafts=10_000)

peak_kilobytes = resource.getrusage(resource.RUSAGE_CHILDREN).ru_maxrss
assert peak_kilobytes < 120_000, peak_kilobytes
