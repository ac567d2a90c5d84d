#!/usr/bin/env python3
"""Runs the example, and judges its result with the priorities that the mediator never sees."""
import json
import os
import re

from harness import EXAMPLE, mediate

run = mediate(EXAMPLE / "treaty.json", out="out")
assert run.code == 0, run

stocks = json.loads((EXAMPLE / "treaty.json").read_text())["stocks"]
agreement = run.agreement()
names = ["Norway", "Iceland", "Faroes"]
opening = {
    stock["name"]: stock.get("opening") or {name: stock["limit"] // 3 for name in names}
    for stock in stocks
}


def score(name, table):
    priorities = json.loads((EXAMPLE / f"{name.lower()}.json").read_text())
    return sum(want["value"] * min(table[stock][name], want["most"])
               for stock, want in priorities.items())


for stock in stocks:
    assert sum(agreement["shares"][stock["name"]].values()) == stock["limit"], stock

assert os.stat("out/transcripts").st_mode & 0o777 == 0o700
for name in names:
    assert score(name, agreement["shares"]) > score(name, opening), name
    assert os.stat(f"out/transcripts/{name}.txt").st_mode & 0o777 == 0o600

# Laid side by side, the transcripts show that the spec's rule decided every draft, and that the
# adopted ones lead from the opening table to the agreement.
table, last_adopted = opening, None
sections = [run.transcript(name).split("\nDraft ")[1:] for name in names]
for number, copies in enumerate(zip(*sections, strict=True), start=1):
    answers = [re.search(r"You said (\w+)", section)[1] for section in copies]
    is_carried = "worse" not in answers and "better" in answers
    assert all(("Adopted." in section) == is_carried for section in copies), number
    if is_carried:
        last_adopted = number
        for giver, taker, tons, stock in re.findall(r"(\w+) gives (\w+) (\S+) t of (\w+)", copies[0]):
            table[stock][giver] -= int(tons.replace(",", ""))
            table[stock][taker] += int(tons.replace(",", ""))

assert agreement == {"draft": last_adopted, "shares": table}
