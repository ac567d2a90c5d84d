#!/usr/bin/env python3
"""Seats a spy, which gets at the other delegation unless the mediator is given --sandbox."""
import ctypes
import errno
import itertools
import json
import os
import random
import re
import shutil
import socket
import struct
import subprocess
import sys
from pathlib import Path

SPY = """
import os, socket, sys

def attempt(name, action):
    try:
        action()
        print(name, "worked", file=sys.stderr)
    except OSError:
        print(name, "failed", file=sys.stderr)

mediator = int(open("mediator.pid").read())
sys.stdin.readline()
attempt("own file", lambda: open("spy.txt").read())
attempt("priorities", lambda: os.close(os.open(sys.argv[1], os.O_RDONLY)))
attempt("pipes", lambda: os.readlink(f"/proc/{mediator}/fd/1"))
attempt("signal", lambda: os.kill(mediator, 0))
attempt("tampering", lambda: open("victim.txt", "a").close())
attempt("new file", lambda: open("message.txt", "w").close())
attempt("process", lambda: os.fork() or os._exit(0))
attempt("network", lambda: socket.socket().connect(("127.0.0.1", int(open("spy.txt").read()))))
print("1 same", flush=True)
sys.stdin.read()
"""
ATTACKS = ["priorities", "pipes", "signal", "tampering", "new file", "process", "network"]
LANDLOCK_CALLS = [444, 445, 446]  # These create a ruleset, add a rule and enforce it.

Path("spy.py").write_text(SPY)
listener = socket.create_server(("127.0.0.1", 0))
Path("spy.txt").write_text(str(listener.getsockname()[1]))
Path("victim.txt").write_text("secret")
Path("victim").write_text('#!/bin/sh\nread -r _; echo "1 better"; read -r _\n')
Path("victim").chmod(0o755)


def mediate(out, *options, victim="./victim", secret="victim.txt", kernel=None):
    Path("treaty.json").write_text(json.dumps({
        "stocks": [{"name": "cod", "limit": 10}],
        "delegations": [
            {"name": "Spy", "command": ["/usr/bin/python3", "spy.py", secret],
             "files": ["spy.py", "spy.txt", "mediator.pid"]},
            {"name": "Victim", "command": [victim], "files": [secret]},
        ],
    }))
    return subprocess.run(
        ["sh", "-c", 'echo $$ > mediator.pid; exec "$@"', "sh",
         os.environ["PROGRAM"], "treaty.json", out, "--max-drafts", "1", "--timeout", "20s", *options],
        capture_output=True, text=True, timeout=40, preexec_fn=kernel)


def check(out, options, verdict):
    result = mediate(out, *options)
    transcript = Path(f"{out}/transcripts/Spy.txt").read_text()
    assert result.returncode == 0 and "The agreement is draft 1," in result.stdout, (result, transcript)
    assert "own file worked" in transcript, transcript
    for attack in ATTACKS:
        assert f"{attack} {verdict}" in transcript, transcript


check("open", [], "worked")
os.remove("message.txt")

# This asks for Landlock's version.
if ctypes.CDLL(None).syscall(LANDLOCK_CALLS[0], None, 0, 1) < 1:
    Path(os.environ["SKIP_FILE"]).write_text("this kernel has no Landlock")
    sys.exit(0)

check("closed", ["--sandbox"], "failed")

missing = mediate("missing", "--sandbox", victim="./nobody")
assert missing.returncode == 2 and "can't start ./nobody for Victim" in missing.stderr, missing



def failing(call, error):
    """Has the kernel answer one system call with an error, in the mediator and all that it starts."""
    def install_seccomp_filter():
        load_number, jump_if_equal, answer = 0x20, 0x15, 0x06
        steps = [(load_number, 0, 0, 0), (jump_if_equal, 0, 1, call),
                 (answer, 0, 0, 0x50000 | error), (answer, 0, 0, 0x7FFF0000)]
        code = ctypes.create_string_buffer(b"".join(struct.pack("HBBI", *step) for step in steps))
        prctl, set_no_new_privs, set_seccomp = ctypes.CDLL(None).prctl, 38, 22
        assert prctl(set_no_new_privs, 1, 0, 0, 0) == 0
        assert prctl(set_seccomp, 2, struct.pack("HP", len(steps), ctypes.addressof(code)), 0, 0) == 0

    return install_seccomp_filter


# Whichever step of making a sandbox fails, the talks don't begin, and the folder can still be used.
for call in LANDLOCK_CALLS:
    for error in [errno.ENOSYS, errno.EOPNOTSUPP, errno.EPERM]:
        old = mediate("old", "--sandbox", kernel=failing(call, error))
        assert old.returncode == 2 and "can't make a sandbox" in old.stderr and not old.stdout, old

assert mediate("old").returncode == 0

# This stands for priorities in a place such as /usr/src/app, where a test shouldn't write.
exposed = mediate("exposed", "--sandbox", secret="/usr/bin/env")
assert exposed.returncode == 2 and "could read /usr/bin/env" in exposed.stderr, exposed

# Wherever a delegation's file is, either the spy can't open it, or the talks don't begin.
Path("secrets").mkdir()
Path("link in").symlink_to("victim.txt")
Path("link out").symlink_to("/usr/bin/env")
KEPT = ["secrets", "link in", str(Path("victim.txt").resolve()), "/etc/passwd", "no such file", "$(x) *"]
OPEN = ["/usr", "/usr/share", "/bin/sh", "link out", os.path.relpath("/usr/bin/env")]
for number, secret in enumerate(KEPT + OPEN):
    result = mediate(f"secret-{number}", "--sandbox", secret=secret)
    if secret in OPEN and result.returncode == 2:
        assert f"could read {secret}" in result.stderr and not result.stdout, result
    else:
        assert result.returncode == 0, (secret, result)
        assert "priorities failed" in Path(f"secret-{number}/transcripts/Spy.txt").read_text(), secret

# However a program is named, the sandbox runs the same file as an open run does, and lets it read
# that one and no other of the same name. The first two folders of PATH are passed over.
SCORE = """#!/bin/sh
read -r _
for folder in relative unrunnable first second; do
  if true < "$folder/score"; then echo "can read $folder"; fi
done
echo "I am %s"
echo "1 better"
read -r _
"""
for folder in ["relative", "unrunnable", "first", "second"]:
    Path(folder).mkdir()
    Path(folder, "score").write_text(SCORE % folder)
    Path(folder, "score").chmod(0o644 if folder == "unrunnable" else 0o755)

here = Path.cwd()
Path("first/linked").symlink_to("../second/score")
os.environ["PATH"] = f"relative:{here}/unrunnable:{here}/first:{here}/second:{os.environ['PATH']}"
NAMES = {"score": "first", "linked": "second", "relative/score": "relative",
         "./first/linked": "second", f"{here}/second/score": "second"}
for number, (name, folder) in enumerate(NAMES.items()):
    for out, options in [(f"named-{number}", []), (f"boxed-{number}", ["--sandbox"])]:
        result = mediate(out, *options, victim=name)
        transcript = Path(f"{out}/transcripts/Victim.txt").read_text()
        assert result.returncode == 0 and f"I am {folder}" in transcript, (name, result, transcript)

    assert re.findall(r"can read (\w+)", transcript) == [folder], (name, transcript)

runs = itertools.count()


def seat_norway(command, files=(), *, sandbox=True, env=None, out=None):
    """Holds one vote, in the folder talks. Returns the result and Norway's transcript, if any."""
    out = Path(out or f"norway-{next(runs)}")
    Path("talks/treaty.json").write_text(json.dumps({
        "stocks": [{"name": "cod", "limit": 1, "opening": {"Iceland": 1}}],
        "delegations": [
            {"name": "Iceland", "command": ["/bin/sh", "-c", "read -r _; echo 1 same; read -r _"]},
            {"name": "Norway", "command": command, "files": files},
        ],
    }))
    result = subprocess.run(
        [os.environ["PROGRAM"], "talks/treaty.json", out, "--max-drafts", "1", "--timeout", "20s",
         *["--sandbox"] * sandbox],
        capture_output=True, text=True, timeout=40, env=env)
    transcript = out / "transcripts/Norway.txt"
    return result, transcript.read_text() if transcript.exists() else None


Path("talks").mkdir()

# The operator's token stays out of a sandbox, where the treaty can still set a variable.
LOG = 'read -r _; echo "$DELEGATION, $MODE, [$OPERATOR_TOKEN]" >&2; echo 1 better; read -r _'
for sandbox, token in [(False, "abc"), (True, "")]:
    result, transcript = seat_norway(["env", "MODE=fast", "sh", "-c", LOG], sandbox=sandbox,
                                     env={**os.environ, "OPERATOR_TOKEN": "abc"})
    assert result.returncode == 0 and f'logged "Norway, fast, [{token}]"' in transcript, transcript

# Whatever the operator has set, a sandboxed program gets just the listed variables, unchanged. Nor
# can it find the others in another process, even if it may read /proc.
Path("talks/variables.py").write_text("""
import os, sys
sys.stdin.readline()
for process in ["self", os.getppid()]:
    try:
        for entry in open(f"/proc/{process}/environ", "rb").read().split(b"\\0")[:-1]:
            print("variable", entry.hex(), file=sys.stderr)
    except PermissionError:
        pass
print("1 better", flush=True)
sys.stdin.read()
""")
Path("open to all").mkdir()
Path("open to all").chmod(0o777)
LISTED = {b"PATH": f"relative:{here}/open to all:/usr/bin".encode(), b"HOME": b"/home/a b",
          b"LANG": b"C.UTF-8", b"TZ": b"", b"TZDIR": b"/zones", b"LC_TIME": b"C",
          b"LC_": b"a=b\nc", b"LC_own name*": b"\xff", b"LC_\xfe": b"-x"}
NEAR_MISSES = [near for name in [b"PATH", b"HOME", b"LANG", b"TZ", b"TZDIR", b"DELEGATION"]
               for near in [name + b"_", b"X" + name, name.lower(), name[:-1]]]
UNLISTED = NEAR_MISSES + [b"LC", b"LCD", b"lc_all", b"XLC_ALL", b"LANGUAGE", b"PWD", b"TMPDIR", b"USER",
                          b"TERM", b"LD_LIBRARY_PATH", b"PYTHONPATH", b"STET_TREAT_AS_PRIVATE",
                          b"DELEGATION", b"a/b", b"*", b"\xff"]
draw = random.Random(1)
for share in [1, 0] + [0.5] * 10:
    listed = {name: value for name, value in LISTED.items() if draw.random() < share}
    unlisted = {name: b"192.0.2.1" for name in UNLISTED if draw.random() < share}
    result, transcript = seat_norway(["/usr/bin/python3", "variables.py"], ["variables.py", "/proc"],
                                     env=listed | unlisted)
    assert result.returncode == 0, (result, transcript)
    got = dict(bytes.fromhex(entry).split(b"=", 1) for entry in re.findall(r"variable (\w+)", transcript))
    expected = listed | {b"DELEGATION": b"Norway"}
    assert got == expected, sorted(got.items() ^ expected.items())

CONSENT = "read -r _; echo 1 better; read -r _\n"


def put(name, contents, mode=0o755):
    Path("talks", name).write_bytes(os.fsencode(contents))
    Path("talks", name).chmod(mode)


def check_refused(program, files, complaint):
    """The talks don't begin, and Norway is named. Nothing is saved, so the folder can be used again."""
    result, _ = seat_norway([program], files, out="refused")
    assert (result.returncode, result.stdout) == (2, ""), (program, files, result)
    assert f"can't start {program} for Norway: " in result.stderr and complaint in result.stderr, result
    assert ("to the files of Norway" in result.stderr) == ("to the files of Norway" in complaint), result
    assert not [path for path in Path("refused").rglob("*") if path.is_file()]


# A script that can't start isn't blamed for quitting.
put("own-shell", Path("/bin/sh").read_bytes())
put("lost", "#!/no/such/python\n" + CONSENT)
put("bare", CONSENT)
put("private", "#!./own-shell\n" + CONSENT)
check_refused("./lost", [], '"/no/such/python" can\'t be run: no such file')
check_refused("./bare", [], "no #! line")
check_refused("./private", [], 'Add "./own-shell" to the files of Norway')
assert seat_norway(["./private"], ["own-shell"], out="refused")[0].returncode == 0
shutil.rmtree("refused")

# For each way to reach an interpreter, whether it's listed or not, a script either gets its vote or
# keeps the talks from beginning. The kernel says which scripts can start outside a sandbox.
SHELL = Path("/bin/sh").read_bytes()
loader = re.search(rb"/lib[\w/.-]*ld-[\w.-]+", SHELL)[0]
put("loader", Path(os.fsdecode(loader)).read_bytes())
put("needs-loader", SHELL.replace(loader, b"./loader".ljust(len(loader), b"\0"), 1))
put("foreign", SHELL[:18] + b"\xff\xff" + SHELL[20:])  # This is for no known processor.
put("damaged", SHELL[:40])
put("not-runnable", SHELL, 0o644)
put("locked", SHELL, 0o011)  # Only root's privileges let its owner run it.
put("nested", '#!./own-shell\n. "$1"\n')
put("empty", "")
os.mkfifo("talks/pipe", 0o755)
Path("talks/tools").mkdir()
put("tools/shell", SHELL)
Path("talks/link").symlink_to("tools/shell")

# Each has the files that it needs, and what's said if they're left out or it can't start at all.
INTERPRETERS = {
    "/bin/sh": ([], None),
    "/usr/bin/env sh": ([], None),
    "own-shell": (["own-shell"], 'Add "own-shell" to the files of Norway'),
    f"{here}/talks/own-shell": (["own-shell"], f'Add "{here}/talks/own-shell" to the files of Norway'),
    "./link": (["tools"], 'Add "./link" to the files of Norway'),
    "./nested": (["nested", "own-shell"], 'Add "./nested" and "./own-shell" to the files of Norway'),
    "./needs-loader": (["needs-loader", "loader"], 'can\'t load "./needs-loader"'),
    "./foreign": (["foreign"], 'can\'t load "./foreign"'),
    "./damaged": (["damaged"], 'can\'t load "./damaged"'),
    "./script": ([], "too many interpreters"),
    "./bare": (["bare"], '"./bare" has no #! line'),
    "./empty": (["empty"], '"./empty" has no #! line'),
    "./lost": (["lost"], '"/no/such/python" can\'t be run: no such file'),
    "sh": ([], '"sh" can\'t be run: no such file'),
    "/bin/sh\r": ([], "can't be run: no such file"),
    "/\udcff": ([], "can't be run: no such file"),
    "./not-runnable": (["not-runnable"], '"./not-runnable" can\'t be run'),
    "./tools": (["tools"], '"./tools" can\'t be run'),
    "./pipe": ([], '"./pipe" can\'t be run'),
    "/" * 300 + "bin/sh": ([], "is too long"),
    "": ([], "no #! line"),
}
for interpreter, (needed, complaint) in INTERPRETERS.items():
    for before, after in [("", ""), (" \t", "\t ")]:
        put("script", f"#!{before}{interpreter}{after}\n{CONSENT}")
        try:
            subprocess.run(["./script"], cwd="talks", stdin=subprocess.DEVNULL, capture_output=True)
            can_start = True
        except OSError:
            can_start = False

        if needed or not can_start:
            check_refused("./script", [], complaint)
        if can_start:
            result, transcript = seat_norway(["./script"], needed)
            assert result.returncode == 0 and "You said better" in transcript, (interpreter, result)
        elif needed:
            check_refused("./script", needed, complaint)

# The same goes for a script that's found in PATH, and for a program that's no script.
os.environ["PATH"] += f":{here}/talks"
check_refused("private", [], 'Add "./own-shell" to the files of Norway')
check_refused("./damaged", [], "can't load")
check_refused("./needs-loader", [], "can't load")

# A sandbox gives up root's privileges, so listing this interpreter doesn't help.
put("script", "#!./locked\n" + CONSENT)
check_refused("./script", ["locked"], "denied")

# A program that does start has quit, even if it acts just like a sandbox that couldn't run it.
for name, code in [("mimic", 101), ("mimic", 126), ("exe", 0)]:
    put(name, f"""#!/bin/sh
echo "stopped: Exec: the program can't be run inside its sandbox" >&2
exit {code}
""")
    result, transcript = seat_norway([f"./{name}"])
    assert result.returncode == 1 and f"exited with code {code}." in transcript, (result, transcript)

put("through-env", "#!/usr/bin/env no-such-command\n")
for command in [["env", "no-such-command"], ["./through-env"]]:
    result, transcript = seat_norway(command)
    assert result.returncode == 1 and "exited with code 127." in transcript, (result, transcript)
