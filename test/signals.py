#!/usr/bin/env python3
"""Sends signals to a mediator that's waiting for an answer, or is in a search that takes minutes."""
import json
import signal
import subprocess
import tempfile
import time
from contextlib import contextmanager
from itertools import cycle
from pathlib import Path

from harness import PROGRAM, case, write_script_treaty

SIGNALS = [signal.SIGTERM, signal.SIGHUP, signal.SIGINT]

# Calls only the first draft better. It leaves a file for each draft, and draft-0 once it's started.
DELEGATE = """
answer=better draft=0
while : > draft-$draft && [ -n "$(head -n 1)" ]; do
  draft=$((draft + 1))
  echo $draft $answer
  answer=worse
done
"""


def closed_treaty(delegations, stocks, open_stocks=0):
    """After the open ones, each stock is closed to all but one delegation, in turn."""
    names = [f"seat {n}" for n in range(delegations)]
    return {
        "stocks": [{"name": f"stock {n}", "limit": 100_000} for n in range(stocks)],
        "delegations": [{"name": name, "command": ["sh", "-c", DELEGATE]} for name in names],
        "terms": [{"delegations": [name for name in names if name != names[n % delegations]],
                   "stocks": [f"stock {n}"], "at_most": 0} for n in range(open_stocks, stocks)],
    }


def interrupt_search(treaty, number, delay, draft=0):
    """Sends a signal this long after a program has had this draft, and returns the saved agreement."""
    folder = Path(tempfile.mkdtemp(dir="."))
    (folder / "treaty.json").write_text(json.dumps(treaty))
    with open(folder / "printed", "w") as printed:
        mediator = subprocess.Popen(
            [PROGRAM, "treaty.json", "out", "--timeout", "30s"], cwd=folder,
            stdout=printed, stderr=subprocess.PIPE, text=True,
            preexec_fn=lambda: signal.signal(number, signal.SIG_DFL))
    try:
        while not (folder / f"draft-{draft}").exists():
            assert mediator.poll() is None, mediator.stderr.read()
            time.sleep(0.001)
        time.sleep(delay)
        mediator.send_signal(number)
        _, errors = mediator.communicate(timeout=5)
    finally:
        mediator.kill()

    assert mediator.returncode == -number and "they were interrupted" in errors, errors
    result = (folder / "printed").read_text()
    assert "\nLimit " in result
    for delegation in treaty["delegations"]:
        assert (folder / f"out/transcripts/{delegation['name']}.txt").read_text().endswith(result)
    return json.loads((folder / "out/agreement.json").read_text())


def eventually(condition):
    deadline = time.monotonic() + 10
    while not condition():
        assert time.monotonic() < deadline, "ten seconds passed"
        time.sleep(0.01)


@contextmanager
def hanging_vote(hang, ctrl_c=signal.SIG_IGN):
    """Gives a mediator whose program B has accepted one draft, and then runs `hang` at the next.
    By default it ignores Ctrl-C, as a script's background job does."""
    treaty = write_script_treaty(f"read -r _; echo 1 better; read -r _; echo $$ > pid; exec {hang}")
    mediator = subprocess.Popen([PROGRAM, treaty, "out", "--timeout", "1h"],
                                stdout=subprocess.DEVNULL, stderr=subprocess.DEVNULL,
                                preexec_fn=lambda: signal.signal(signal.SIGINT, ctrl_c))
    try:
        eventually(lambda: Path("talks/pid").exists() and Path("talks/pid").read_text())
        yield mediator
    finally:
        mediator.kill()


def has_b_ended():
    return not Path("/proc", Path("talks/pid").read_text().strip()).exists()


def check_ended_by(number, mediator):
    assert mediator.wait(timeout=30) == -number
    assert json.loads(Path("out/agreement.json").read_text())["draft"] == 1
    assert has_b_ended()


@case
def sigterm_ends_a_vote():
    with hanging_vote("sleep 60") as mediator:
        mediator.terminate()
        check_ended_by(signal.SIGTERM, mediator)


@case
def sigterm_gets_through_a_flood():
    with hanging_vote("timeout 60 yes") as mediator:
        mediator.terminate()
        check_ended_by(signal.SIGTERM, mediator)


@case
def so_does_ctrl_c_and_pressing_it_again_loses_nothing():
    with hanging_vote("timeout 60 yes", ctrl_c=signal.SIG_DFL) as mediator:
        mediator.send_signal(signal.SIGINT)
        time.sleep(0.4)
        mediator.send_signal(signal.SIGINT)
        check_ended_by(signal.SIGINT, mediator)


@case
def an_ignored_ctrl_c_doesnt_end_the_talks():
    with hanging_vote("cat") as mediator:
        mediator.send_signal(signal.SIGINT)
        time.sleep(0.5)
        assert not has_b_ended()
        mediator.terminate()
        check_ended_by(signal.SIGTERM, mediator)


@case
def sigkill_leaves_no_program_running():
    with hanging_vote("sleep 60") as mediator:
        mediator.kill()
        eventually(has_b_ended)


@case
def each_signal_ends_a_long_search():
    for number in SIGNALS:
        assert interrupt_search(closed_treaty(27, 320), number, delay=2)["draft"] is None


@case
def whatever_keeps_the_search_busy_and_whenever_a_signal_comes_its_heeded():
    numbers = cycle(SIGNALS)
    for delegations, stocks in (3, 1500), (12, 600), (60, 300):
        for delay in 0, 0.3, 1, 3:
            treaty = closed_treaty(delegations, stocks)
            assert interrupt_search(treaty, next(numbers), delay)["draft"] is None


@case
def a_draft_that_was_adopted_before_a_long_search_isnt_lost():
    for number in SIGNALS:
        treaty = closed_treaty(3, 1000, open_stocks=2)
        assert interrupt_search(treaty, number, delay=2, draft=2)["draft"] == 1
