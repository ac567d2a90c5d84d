#!/usr/bin/env python3
"""Runs talks that have terms, among real programs."""
import json
import re
import shutil
from pathlib import Path

from harness import (EXAMPLE, FIRST_DRAFT, NO_DRAFT, case, check_refusal, check_result, mediate,
                     stock, term, write_treaty)


@case
def percentages_round_inward_and_the_talks_end_on_the_bound():
    treaty = write_treaty([stock("cod", 9999, Norway=3333, Iceland=6666)],
                          [term("Norway", "cod", at_least="33.33%", at_most="33.35%")],
                          Norway="cod=1", Iceland="")
    run = mediate(treaty)
    check_result(run, FIRST_DRAFT + """
Tons       cod
Norway   3,334
Iceland  6,665
Limit    9,999

Term 1: Norway, cod: 3,334 t (at least 3,333, at most 3,334).
""")
    for text in run.transcripts():
        assert "\n\nTerm 1: Norway, cod: 3,333 t (at least 3,333, at most 3,334).\n\nDraft 1\n" in text


@case
def a_pinned_bloc_still_trades_within_itself():
    treaty = write_treaty([stock("hake", 100, Spain=29, France=31, Norway=40)],
                          [term("France Spain", at_least=60, at_most=60),
                           term("Spain", "hake", at_least=28, at_most="29%")],
                          Spain="", France="hake=1", Norway="hake=5")
    check_result(mediate(treaty), FIRST_DRAFT + """
Tons    hake
Spain     28
France    32
Norway    40
Limit    100

Term 1: France + Spain, hake: 60 t (at least 60, at most 60).
Term 2: Spain, hake: 28 t (at least 28, at most 29).
""")


@case
def a_pinned_total_is_traded_ton_for_ton():
    treaty = write_treaty([stock("cod", 100, Norway=7, Iceland=93), stock("herring", 2000)],
                          [term("Norway", "herring cod", at_least=1007, at_most=1007),
                           term("Norway", "cod", at_least="7%", at_most=8)],
                          Norway="cod=3 herring=1", Iceland="cod=1 herring=2")
    check_result(mediate(treaty), FIRST_DRAFT + """
Tons     cod  herring
Norway     8      999
Iceland   92    1,001
Limit    100    2,000

Term 1: Norway, herring + cod: 1,007 t (at least 1,007, at most 1,007).
Term 2: Norway, cod: 8 t (at least 7, at most 8).
""")


@case
def a_closed_stock_is_divided_among_the_others_and_stays_closed():
    treaty = write_treaty([stock("cod", 90000, Norway=70000, Iceland=10000, Faroes=10000),
                           stock("herring", 240001),
                           stock("mackerel", 150000, Iceland=100000, Faroes=50000)],
                          [term("Faroes", "cod", at_least=8000),
                           term("Norway Iceland", at_least="60%", at_most="81.25%"),
                           term("Norway", "herring mackerel", at_most=0)],
                          Norway="", Iceland="", Faroes="")
    run = mediate(treaty)
    check_result(run, NO_DRAFT + """
Tons        cod  herring  mackerel
Norway   70,000        0         0
Iceland  10,000  120,001   100,000
Faroes   10,000  120,000    50,000
Limit    90,000  240,001   150,000

Term 1: Faroes, cod: 10,000 t (at least 8,000).
Term 2: Norway + Iceland, cod + herring + mackerel: 300,001 t (at least 288,001, at most 390,000).
Term 3: Norway, herring + mackerel: 0 t (at most 0).
""")
    assert not re.search(r"gives Norway \S+ t of (herring|mackerel)", run.transcript("Norway"))


@case
def terms_that_allow_no_swap_end_the_talks_at_once():
    treaty = write_treaty([stock("cod", 900)],
                          [term("Norway", at_most="50%"), term("Iceland", at_most=450)],
                          Norway="cod=1", Iceland="")
    run = mediate(treaty)
    check_result(run, NO_DRAFT + """
Tons     cod
Norway   450
Iceland  450
Limit    900

Term 1: Norway, cod: 450 t (at most 450).
Term 2: Iceland, cod: 450 t (at most 450).
""")
    assert "after 0 drafts" in run.errors


@case
def each_term_that_the_opening_table_breaks_is_named():
    treaty = write_treaty([stock("cod", 900)],
                          [term("Norway", at_most=299), term("Iceland", at_least=300),
                           term("Faroes", at_least="33.34%")],
                          Norway="", Iceland="", Faroes="")
    run = mediate(treaty)
    check_refusal(run)
    assert re.findall(r"term \d", run.errors) == ["term 1", "term 3"]


@case
def whatever_the_seed_the_example_agrees_and_no_draft_breaks_a_term():
    shutil.copytree(EXAMPLE, ".", dirs_exist_ok=True)
    example = json.loads(Path("treaty.json").read_text())
    example["terms"] = [term("Faroes", "cod", at_least=8000),
                        term("Iceland", "mackerel", at_least="10%"),
                        term("Norway Iceland", at_least="70%", at_most="72.5%")]
    Path("treaty.json").write_text(json.dumps(example))
    for seed in range(1, 41):
        run = mediate("treaty.json", "--seed", str(seed))
        assert run.code == 0 and run.printed.startswith("The agreement is draft"), run
        in_force = (10_000, 50_000, 340_000)
        for draft in run.transcript("Faroes").split("\nDraft ")[1:]:
            cod, mackerel, bloc = in_force
            for giver, taker, tons, name in re.findall(r"(\w+) gives (\w+) (\S+) t of (\w+)", draft):
                tons = int(tons.replace(",", ""))
                to_faroes = tons * ((taker == "Faroes") - (giver == "Faroes"))
                to_iceland = tons * ((taker == "Iceland") - (giver == "Iceland"))
                cod += to_faroes if name == "cod" else 0
                mackerel += to_iceland if name == "mackerel" else 0
                bloc -= to_faroes
            assert cod >= 8000 and mackerel >= 15_000 and 336_000 <= bloc <= 348_000, (seed, draft)
            if "Adopted." in draft:
                in_force = (cod, mackerel, bloc)

        assert re.findall(r": (\S+) t \(", run.printed) == [f"{tons:,}" for tons in in_force], seed
