#!/usr/bin/env python3
"""Checks that a sandbox starts the right program, and that one which can't start is refused."""
import os
import re
import subprocess
from pathlib import Path

from harness import case, hold_one_vote, put, skip_without_landlock

CONSENT = "read -r _; echo 1 better; read -r _\n"
SHELL = Path("/bin/sh").read_bytes()

# Says which folder it's in, and which programs of the same name it can read.
SCORE = """#!/bin/sh
read -r _
for folder in relative unrunnable first second; do
  if true < "$folder/score"; then echo "can read $folder"; fi
done
echo "I am %s"
echo "1 better"
read -r _
"""


def put_programs():
    """Puts scripts and interpreters in the treaty's folder, most of which have something wrong."""
    loader = re.search(rb"/lib[\w/.-]*ld-[\w.-]+", SHELL)[0]
    put("talks/own-shell", SHELL)
    put("talks/lost", "#!/no/such/python\n" + CONSENT)
    put("talks/bare", CONSENT)
    put("talks/private", "#!./own-shell\n" + CONSENT)
    put("talks/loader", Path(os.fsdecode(loader)).read_bytes())
    put("talks/needs-loader", SHELL.replace(loader, b"./loader".ljust(len(loader), b"\0"), 1))
    put("talks/foreign", SHELL[:18] + b"\xff\xff" + SHELL[20:])  # This is for no known processor.
    put("talks/damaged", SHELL[:40])
    put("talks/not-runnable", SHELL, 0o644)
    put("talks/locked", SHELL, 0o011)  # Only root's privileges let its owner run it.
    put("talks/nested", '#!./own-shell\n. "$1"\n')
    put("talks/empty", "")
    os.mkfifo("talks/pipe", 0o755)
    put("talks/tools/shell", SHELL)
    Path("talks/link").symlink_to("tools/shell")


def check_refused(program, files, complaint, **settings):
    """The talks don't begin, and Norway is named. Nothing is saved, so the folder can be used again."""
    run = hold_one_vote([program], files, out="refused", **settings)
    assert (run.code, run.printed) == (2, ""), (program, files, run)
    assert f"can't start {program} for Norway: " in run.errors and complaint in run.errors, run
    assert ("to the files of Norway" in run.errors) == ("to the files of Norway" in complaint), run
    assert not [path for path in run.out.rglob("*") if path.is_file()]


def check_quit(run, code):
    assert run.code == 1 and f"exited with code {code}." in run.transcript("Norway"), run


skip_without_landlock()


@case
def however_a_program_is_named_a_sandbox_runs_the_same_file_and_opens_only_that_one():
    for folder in ["relative", "unrunnable", "first", "second"]:
        put(f"talks/{folder}/score", SCORE % folder, 0o644 if folder == "unrunnable" else 0o755)

    talks = Path("talks").resolve()
    Path("talks/first/linked").symlink_to("../second/score")

    # The first two folders are passed over, though the first is there for the mediator too.
    Path("relative").symlink_to("talks/relative")
    path = f"relative:{talks}/unrunnable:{talks}/first:{talks}/second:{os.environ['PATH']}"
    names = {"score": "first", "linked": "second", "relative/score": "relative",
             "./first/linked": "second", f"{talks}/second/score": "second"}
    for name, folder in names.items():
        for sandbox in False, True:
            run = hold_one_vote([name], sandbox=sandbox, env={**os.environ, "PATH": path})
            transcript = run.transcript("Norway")
            assert run.code == 0 and f"I am {folder}" in transcript, (name, run, transcript)
            if sandbox:
                assert re.findall(r"can read (\w+)", transcript) == [folder], (name, transcript)


@case
def a_script_that_cant_start_isnt_blamed_for_quitting():
    put_programs()
    check_refused("./nobody", [], "")
    check_refused("./lost", [], '"/no/such/python" can\'t be run: no such file')
    check_refused("./bare", [], "no #! line")
    check_refused("./private", [], 'Add "./own-shell" to the files of Norway')
    assert hold_one_vote(["./private"], ["own-shell"], out="refused").code == 0


@case
def nor_is_a_script_thats_found_in_path_or_a_program_thats_no_script():
    put_programs()
    env = {**os.environ, "PATH": f"{os.environ['PATH']}:{Path('talks').resolve()}"}
    check_refused("private", [], 'Add "./own-shell" to the files of Norway', env=env)
    check_refused("./damaged", [], "can't load")
    check_refused("./needs-loader", [], "can't load")


@case
def whatever_its_interpreter_a_script_gets_its_vote_or_keeps_the_talks_from_beginning():
    put_programs()
    absolute = os.path.abspath("talks/own-shell")

    # Each has the files that it needs, and what's said if they're left out or it can't start at all.
    interpreters = {
        "/bin/sh": ([], None),
        "/usr/bin/env sh": ([], None),
        "own-shell": (["own-shell"], 'Add "own-shell" to the files of Norway'),
        absolute: (["own-shell"], f'Add "{absolute}" to the files of Norway'),
        "./link": (["tools"], 'Add "./link" to the files of Norway'),
        "./nested": (["nested", "own-shell"], 'Add "./nested" and "./own-shell" to the files of Norway'),
        "./needs-loader": (["needs-loader", "loader"], 'can\'t load "./needs-loader"'),
        "./foreign": (["foreign"], 'can\'t load "./foreign"'),
        "./damaged": (["damaged"], 'can\'t load "./damaged"'),
        "./script": ([], "too many interpreters"),
        "./bare": (["bare"], '"./bare" has no #! line'),
        "./empty": (["empty"], '"./empty" has no #! line'),
        "./lost": (["lost"], '"/no/such/python" can\'t be run: no such file'),
        "sh": ([], '"sh" can\'t be run: no such file'),
        "/bin/sh\r": ([], "can't be run: no such file"),
        "/\udcff": ([], "can't be run: no such file"),
        "./not-runnable": (["not-runnable"], '"./not-runnable" can\'t be run'),
        "./tools": (["tools"], '"./tools" can\'t be run'),
        "./pipe": ([], '"./pipe" can\'t be run'),
        "/" * 300 + "bin/sh": ([], "is too long"),
        "": ([], "no #! line"),
    }
    for interpreter, (needed, complaint) in interpreters.items():
        for before, after in [("", ""), (" \t", "\t ")]:
            put("talks/script", f"#!{before}{interpreter}{after}\n{CONSENT}")

            # The kernel says which scripts can start outside a sandbox.
            try:
                subprocess.run(["./script"], cwd="talks", stdin=subprocess.DEVNULL, capture_output=True)
                can_start = True
            except OSError:
                can_start = False

            if needed or not can_start:
                check_refused("./script", [], complaint)
            if can_start:
                run = hold_one_vote(["./script"], needed)
                assert run.code == 0 and "You said better" in run.transcript("Norway"), (interpreter, run)
            elif needed:
                check_refused("./script", needed, complaint)


@case
def a_sandbox_gives_up_roots_privileges_so_listing_a_locked_interpreter_doesnt_help():
    put_programs()
    put("talks/script", "#!./locked\n" + CONSENT)
    check_refused("./script", ["locked"], "denied")


@case
def a_program_that_does_start_has_quit_even_if_it_acts_like_a_sandbox_that_couldnt_run_it():
    for name, code in [("mimic", 101), ("mimic", 126), ("exe", 0)]:
        put(f"talks/{name}", f"""#!/bin/sh
echo "stopped: Exec: the program can't be run inside its sandbox" >&2
exit {code}
""")
        check_quit(hold_one_vote([f"./{name}"]), code)


@case
def env_quits_if_its_command_is_missing_or_isnt_in_the_files():
    put("talks/through-env", "#!/usr/bin/env no-such-command\n")
    for command in [["env", "no-such-command"], ["./through-env"]]:
        check_quit(hold_one_vote(command), 127)

    put("talks/script", "#!/bin/sh\n" + CONSENT)
    check_quit(hold_one_vote(["env", "MODE=fast", "./script"]), 126)
    assert hold_one_vote(["env", "MODE=fast", "./script"], ["script"]).code == 0
