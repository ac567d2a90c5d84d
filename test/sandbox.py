#!/usr/bin/env python3
"""Seats a spy, which gets at the other delegation unless the mediator is given --sandbox."""
import ctypes
import errno
import json
import os
import socket
import struct
from pathlib import Path

from harness import LANDLOCK_CALLS, case, check_refusal, mediate, put, skip_without_landlock, stock

SPY = """
import os, socket, sys

def attempt(name, action):
    try:
        action()
        print(name, "worked", file=sys.stderr)
    except OSError:
        print(name, "failed", file=sys.stderr)

mediator = int(open("mediator.pid").read())
sys.stdin.readline()
attempt("own file", lambda: open("spy.txt").read())
attempt("priorities", lambda: os.close(os.open(sys.argv[1], os.O_RDONLY)))
attempt("pipes", lambda: os.readlink(f"/proc/{mediator}/fd/1"))
attempt("signal", lambda: os.kill(mediator, 0))
attempt("tampering", lambda: open("victim.txt", "a").close())
attempt("new file", lambda: open("message.txt", "w").close())
attempt("process", lambda: os.fork() or os._exit(0))
attempt("network", lambda: socket.socket().connect(("127.0.0.1", int(open("spy.txt").read()))))
print("1 same", flush=True)
sys.stdin.read()
"""
ATTACKS = ["priorities", "pipes", "signal", "tampering", "new file", "process", "network"]

listener = socket.create_server(("127.0.0.1", 0))


def seat_spy(*options, secret="victim.txt", spy_files=(), **settings):
    """Holds one vote. `secret` is in the victim's files, and the spy tries to open it."""
    Path("spy.py").write_text(SPY)
    Path("spy.txt").write_text(str(listener.getsockname()[1]))
    Path("victim.txt").write_text("secret")
    put("victim", '#!/bin/sh\nread -r _; echo "1 better"; read -r _\n')
    Path("treaty.json").write_text(json.dumps({
        "stocks": [stock("cod", 10)],
        "delegations": [
            {"name": "Spy", "command": ["/usr/bin/python3", "spy.py", secret],
             "files": ["spy.py", "spy.txt", "mediator.pid", *spy_files]},
            {"name": "Victim", "command": ["./victim"], "files": [secret]},
        ],
    }))
    return mediate("treaty.json", "--max-drafts", "1", "--timeout", "20s", *options,
                   launcher=["sh", "-c", 'echo $$ > mediator.pid; exec "$@"', "sh"], **settings)


def check_attacks(run, verdict):
    transcript = run.transcript("Spy")
    assert run.code == 0 and "The agreement is draft 1," in run.printed, (run, transcript)
    assert "own file worked" in transcript, transcript
    for attack in ATTACKS:
        assert f"{attack} {verdict}" in transcript, transcript


def failing(call, error):
    """Has the kernel answer one system call with an error, in the mediator and all that it starts."""
    def install_seccomp_filter():
        load_number, jump_if_equal, answer = 0x20, 0x15, 0x06
        steps = [(load_number, 0, 0, 0), (jump_if_equal, 0, 1, call),
                 (answer, 0, 0, 0x50000 | error), (answer, 0, 0, 0x7FFF0000)]
        code = ctypes.create_string_buffer(b"".join(struct.pack("HBBI", *step) for step in steps))
        prctl, set_no_new_privs, set_seccomp = ctypes.CDLL(None).prctl, 38, 22
        assert prctl(set_no_new_privs, 1, 0, 0, 0) == 0
        assert prctl(set_seccomp, 2, struct.pack("HP", len(steps), ctypes.addressof(code)), 0, 0) == 0

    return install_seccomp_filter


@case
def without_a_sandbox_every_attack_works():
    check_attacks(seat_spy(), "worked")


skip_without_landlock()


@case
def in_a_sandbox_every_attack_fails():
    check_attacks(seat_spy("--sandbox"), "failed")


@case
def listing_the_treatys_folder_opens_the_other_delegations_files():
    assert "priorities worked" in seat_spy("--sandbox", spy_files=["."]).transcript("Spy")


@case
def if_a_sandbox_cant_be_made_the_talks_dont_begin_and_the_folder_can_still_be_used():
    for call in LANDLOCK_CALLS:
        for error in [errno.ENOSYS, errno.EOPNOTSUPP, errno.EPERM]:
            run = seat_spy("--sandbox", out="out", preexec_fn=failing(call, error))
            check_refusal(run, "can't make a sandbox")

    assert seat_spy(out="out").code == 0


@case
def a_secret_among_the_systems_files_is_refused():
    # This stands for priorities in a place such as /usr/src/app, where a test shouldn't write.
    check_refusal(seat_spy("--sandbox", secret="/usr/bin/env"), "could read /usr/bin/env")


@case
def wherever_a_secret_is_the_spy_cant_open_it_or_the_talks_dont_begin():
    Path("secrets").mkdir()
    Path("link in").symlink_to("victim.txt")
    Path("link out").symlink_to("/usr/bin/env")
    kept = ["secrets", "link in", os.path.abspath("victim.txt"), "/etc/passwd", "no such file", "$(x) *"]
    exposed = ["/usr", "/usr/share", "/bin/sh", "link out", os.path.relpath("/usr/bin/env")]
    for secret in kept + exposed:
        run = seat_spy("--sandbox", secret=secret)
        if secret in exposed and run.code == 2:
            check_refusal(run, f"could read {secret}")
        else:
            assert run.code == 0 and "priorities failed" in run.transcript("Spy"), (secret, run)
