#!/usr/bin/env python3
"""Checks what's saved when the output is lost, or the folder for the records is replaced."""
import json
import os
from pathlib import Path

from harness import FIRST_DRAFT, case, mediate, write_script_treaty


def replace_folder(removal):
    """Holds one vote, before which B gets rid of out and puts other records under its name."""
    treaty = write_script_treaty(
        f"{removal}; mkdir -p ../out/transcripts; echo other > ../out/agreement.json; exec ./agreeable")
    run = mediate(treaty, "--max-drafts", "1", out="out")
    assert Path("out/agreement.json").read_text() == "other\n" and not os.listdir("out/transcripts")
    return run


@case
def an_agreement_that_cant_be_printed_is_still_saved():
    run = mediate(write_script_treaty("exec ./agreeable"), "--max-drafts", "1",
                  launcher=["sh", "-c", 'exec "$@" > /dev/full', "sh"])
    assert run.code == 3 and run.agreement()["draft"] == 1, run


@case
def nothing_is_saved_if_the_reserved_folder_was_removed():
    run = replace_folder("rm -r ../out")
    assert run.code == 3 and FIRST_DRAFT in run.printed and "can't save the records" in run.errors, run


@case
def the_records_follow_a_folder_that_was_renamed():
    run = replace_folder("mv ../out ../moved")
    assert run.code == 0 and json.loads(Path("moved/agreement.json").read_text())["draft"] == 1, run
