#!/usr/bin/env python3
"""Checks which of the operator's variables a sandboxed program gets."""
import os
import random
import re
from pathlib import Path

from harness import case, hold_one_vote, put, skip_without_landlock

# Logs every variable that it can find, in its own process or its parent.
SNOOP = """
import os, sys
sys.stdin.readline()
for process in ["self", os.getppid()]:
    try:
        for entry in open(f"/proc/{process}/environ", "rb").read().split(b"\\0")[:-1]:
            print("variable", entry.hex(), file=sys.stderr)
    except PermissionError:
        pass
print("1 better", flush=True)
sys.stdin.read()
"""

skip_without_landlock()


@case
def the_operators_token_stays_out_and_the_treaty_can_still_set_a_variable():
    log = 'read -r _; echo "$DELEGATION, $MODE, [$OPERATOR_TOKEN]" >&2; echo 1 better; read -r _'
    for sandbox, token in [(False, "abc"), (True, "")]:
        run = hold_one_vote(["env", "MODE=fast", "sh", "-c", log], sandbox=sandbox,
                            env={**os.environ, "OPERATOR_TOKEN": "abc"})
        transcript = run.transcript("Norway")
        assert run.code == 0 and f'logged "Norway, fast, [{token}]"' in transcript, transcript


@case
def a_program_gets_just_the_listed_variables_unchanged_even_if_it_may_read_proc():
    put("talks/snoop.py", SNOOP, 0o644)
    Path("open to all").mkdir()
    Path("open to all").chmod(0o777)
    passed = {b"PATH": f"relative:{Path.cwd()}/open to all:/usr/bin".encode(), b"HOME": b"/home/a b",
              b"LANG": b"C.UTF-8", b"TZ": b"", b"TZDIR": b"/zones", b"LC_TIME": b"C",
              b"LC_": b"a=b\nc", b"LC_own name*": b"\xff", b"LC_\xfe": b"-x"}
    near_misses = [near for name in [b"PATH", b"HOME", b"LANG", b"TZ", b"TZDIR", b"DELEGATION"]
                   for near in [name + b"_", b"X" + name, name.lower(), name[:-1]]]
    withheld = near_misses + [b"LC", b"LCD", b"lc_all", b"XLC_ALL", b"LANGUAGE", b"PWD", b"TMPDIR",
                              b"USER", b"TERM", b"LD_LIBRARY_PATH", b"PYTHONPATH",
                              b"STET_TREAT_AS_PRIVATE", b"DELEGATION", b"a/b", b"*", b"\xff"]
    draw = random.Random(1)
    for share in [1, 0] + [0.5] * 10:
        listed = {name: value for name, value in passed.items() if draw.random() < share}
        unlisted = {name: b"192.0.2.1" for name in withheld if draw.random() < share}
        run = hold_one_vote(["/usr/bin/python3", "snoop.py"], ["snoop.py", "/proc"],
                            env=listed | unlisted)
        assert run.code == 0, run
        entries = re.findall(r"variable (\w+)", run.transcript("Norway"))
        got = dict(bytes.fromhex(entry).split(b"=", 1) for entry in entries)
        expected = listed | {b"DELEGATION": b"Norway"}
        assert got == expected, sorted(got.items() ^ expected.items())
