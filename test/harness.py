"""What the scripts in this folder share. It has no #! line, so it isn't run as one of them."""
import ctypes
import json
import os
import subprocess
import sys
import tempfile
from dataclasses import dataclass
from pathlib import Path

PROGRAM = os.environ["PROGRAM"]
EXAMPLE = Path(__file__).resolve().parent.parent / "example"

# The programs run in its folder, which isn't the current one, where --from has to look.
TREATY = "talks/treaty.json"

LANDLOCK_CALLS = [444, 445, 446]  # These create a ruleset, add a rule and enforce it.

FIRST_DRAFT = "The agreement is draft 1, the last that everybody accepted.\n"
NO_DRAFT = "No draft was adopted. The opening table stands, and nobody voted on it.\n"

# A delegation's program. Each argument is a stock and what a ton of it is worth, as in cod=3.
WANT = """
import json, os, sys
me = os.environ["DELEGATION"]
worth = dict(word.split("=") for word in sys.argv[1:])
for line in sys.stdin:
    q = json.loads(line)
    gain = sum(int(w) * (q["proposed"][s][me] - q["current"][s][me]) for s, w in worth.items())
    print(q["draft"], "better" if gain > 0 else "worse" if gain < 0 else "same", flush=True)
"""

AGREEABLE = """#!/bin/sh
draft=0
while read -r _; do draft=$((draft + 1)); echo "$draft better"; done
"""


def case(function):
    """Runs the function at once, in an empty folder of its own."""
    start = Path.cwd()
    os.chdir(tempfile.mkdtemp(dir="."))
    function()
    os.chdir(start)


def skip_without_landlock():
    """Ends the script unless the kernel has a version of Landlock, which the sandbox needs."""
    if ctypes.CDLL(None).syscall(LANDLOCK_CALLS[0], None, 0, 1) < 1:
        Path(os.environ["SKIP_FILE"]).write_text("this kernel has no Landlock")
        sys.exit(0)


def put(path, contents, mode=0o755):
    Path(path).parent.mkdir(parents=True, exist_ok=True)
    Path(path).write_bytes(os.fsencode(contents))
    Path(path).chmod(mode)


def stock(name, limit, **opening):
    return {"name": name, "limit": limit, **({"opening": opening} if opening else {})}


def term(delegations, stocks=None, **bounds):
    """The names in each list are separated by spaces."""
    return {"delegations": delegations.split(), **bounds,
            **({"stocks": stocks.split()} if stocks else {})}


def write_treaty(stocks, terms=(), **wants):
    """Seats WANT for each delegation, as in Norway="cod=3 herring=1", and returns the file's path."""
    delegations = [{"name": name, "command": ["/usr/bin/python3", "-c", WANT, *worth.split()]}
                   for name, worth in wants.items()]
    put(TREATY, json.dumps({"stocks": stocks, "delegations": delegations, "terms": terms}), 0o644)
    return TREATY


def write_script_treaty(script):
    """Seats AGREEABLE as A and this shell script as B, and returns the file's path."""
    put("talks/agreeable", AGREEABLE)
    put(TREATY, json.dumps({
        "stocks": [stock("cod", 10)],
        "delegations": [{"name": "A", "command": ["./agreeable"]},
                        {"name": "B", "command": ["sh", "-c", script]}],
    }), 0o644)
    return TREATY


@dataclass
class Run:
    """How the mediator ended, and the folder for its records."""
    code: int
    printed: str
    errors: str
    out: Path

    def agreement(self):
        return json.loads((self.out / "agreement.json").read_text())

    def transcript(self, name):
        return (self.out / f"transcripts/{name}.txt").read_text()

    def transcripts(self):
        return [path.read_text() for path in self.out.glob("transcripts/*.txt")]


def mediate(treaty, *options, out=None, launcher=(), **settings):
    """Runs the mediator to its end. `launcher` goes before its command, and `settings` are for
    subprocess.run. Without `out`, the records go in a folder that doesn't exist yet."""
    out = Path(out or Path(tempfile.mkdtemp(dir=".")) / "out")
    result = subprocess.run([*launcher, PROGRAM, treaty, out, *options],
                            capture_output=True, text=True, timeout=50, **settings)
    return Run(result.returncode, result.stdout, result.stderr, out)


def hold_one_vote(command, files=(), *, sandbox=True, **settings):
    """Norway runs this command, and is offered a ton that Iceland doesn't mind giving."""
    put(TREATY, json.dumps({
        "stocks": [stock("cod", 1, Iceland=1)],
        "delegations": [
            {"name": "Iceland", "command": ["/bin/sh", "-c", "read -r _; echo 1 same; read -r _"]},
            {"name": "Norway", "command": command, "files": files},
        ],
    }), 0o644)
    return mediate(TREATY, "--max-drafts", "1", "--timeout", "20s", *["--sandbox"] * sandbox,
                   **settings)


def check_result(run, printed):
    """The talks ended well with this result, and so does every transcript."""
    assert (run.code, run.printed) == (0, printed), run
    assert run.transcripts() and all(text.endswith(printed) for text in run.transcripts()), run


def check_refusal(run, *words):
    """The talks didn't begin, nothing was made, and the error has each of these words."""
    assert (run.code, run.printed, run.out.exists()) == (2, "", False), run
    assert all(word in run.errors for word in words), run
