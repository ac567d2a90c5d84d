#!/usr/bin/env python3
"""Runs large talks, in which every draft is refused, and checks the mediator's time and memory."""
import json
import os
import resource
import subprocess
import time
from pathlib import Path

from harness import PROGRAM

REFUSER = """
import sys
for draft, _ in enumerate(sys.stdin.buffer, start=1):
    print(draft, "worse", flush=True)
"""


def count_drafts(delegations, stocks, limit, drafts, terms=()):
    Path("treaty.json").write_text(json.dumps({
        "stocks": [{"name": f"stock {n}", "limit": limit} for n in range(stocks)],
        "delegations": [{"name": f"seat {n}", "command": ["/usr/bin/python3", "-c", REFUSER]}
                        for n in range(delegations)],
        "terms": terms,
    }))
    out = f"out-{delegations}-{stocks}-{len(terms)}"
    subprocess.run(
        [PROGRAM, "treaty.json", out, "--max-drafts", str(drafts), "--timeout", "30s"],
        check=True, stdout=subprocess.DEVNULL)
    assert len(os.listdir(f"{out}/transcripts")) == delegations
    return Path(f"{out}/transcripts/seat 0.txt").read_text().count("\nDraft ")


def pin(seat, stocks):
    return {"delegations": [f"seat {seat}"], "stocks": [f"stock {n}" for n in stocks],
            "at_least": "5%", "at_most": "5%"}


count_drafts(delegations=20, stocks=20, limit=100_000, drafts=10_000)

# Only the first seat holds anything, so the search runs through every stage with few drafts.
count_drafts(delegations=2, stocks=300, limit=1, drafts=10_000)
count_drafts(delegations=3, stocks=200, limit=1, drafts=10_000)

# With every total pinned, each swap has to go ton for ton.
totals = [pin(seat, range(20)) for seat in range(20)]
assert count_drafts(delegations=20, stocks=20, limit=100_000, drafts=2_000, terms=totals) == 2_000

# With every share pinned, no answer ever rules out a ring, and there are millions of them.
shares = [pin(seat, [stock]) for seat in range(20) for stock in range(20)]
started = time.monotonic()
assert count_drafts(delegations=20, stocks=20, limit=100_000, drafts=10_000, terms=shares) == 0
assert time.monotonic() - started < 30

peak_kilobytes = resource.getrusage(resource.RUSAGE_CHILDREN).ru_maxrss
assert peak_kilobytes < 120_000, peak_kilobytes
