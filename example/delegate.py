#!/usr/bin/python3
"""A delegation's scoring program. Its argument is a file of private priorities.

For each stock, the file gives the value of a ton, and the most that the fleet can catch.
"""
import json
import os
import sys

me = os.environ["DELEGATION"]
with open(sys.argv[1]) as file:
    priorities = json.load(file)


def score(table):
    return sum(want["value"] * min(table[stock][me], want["most"])
               for stock, want in priorities.items() if stock in table)


for line in sys.stdin:
    question = json.loads(line)
    gain = score(question["proposed"]) - score(question["current"])
    answer = "better" if gain > 0 else "worse" if gain < 0 else "same"
    print(question["draft"], answer, flush=True)
