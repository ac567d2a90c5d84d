#!/usr/bin/env python3
"""Opens talks from earlier agreements, among real programs."""
import json
import random
from pathlib import Path

from harness import (EXAMPLE, FIRST_DRAFT, NO_DRAFT, case, check_refusal, check_result, mediate,
                     stock, term, write_treaty)


def write_agreement(draft, **shares):
    Path("last.json").write_text(json.dumps({"draft": draft, "shares": shares}))


def in_proportion(limit, held):
    """The usual rounding, in exact arithmetic. `held` is in the treaty's order."""
    total = sum(held.values())
    shares = {name: limit * tons // total for name, tons in held.items()}
    by_fraction = sorted(held, key=lambda name: -(limit * held[name] % total))
    for name in by_fraction[:limit - sum(shares.values())]:
        shares[name] += 1
    return shares


@case
def what_one_season_saves_opens_the_next_whose_own_opening_is_out_of_date():
    treaty = write_treaty([stock("cod", 900, Norway=599, Iceland=301)],
                          [term("Norway", at_least=599, at_most=600)], Norway="cod=1", Iceland="")
    first = mediate(treaty)
    check_result(first, FIRST_DRAFT + """
Tons     cod
Norway   600
Iceland  300
Limit    900

Term 1: Norway, cod: 600 t (at least 599, at most 600).
""")
    treaty = write_treaty([stock("cod", 1200, Norway=599, Iceland=301)],
                          [term("Norway", at_least=800, at_most=801)], Norway="cod=1", Iceland="")
    check_result(mediate(treaty, "--from", first.out / "agreement.json"), FIRST_DRAFT + """
Tons       cod
Norway     801
Iceland    399
Limit    1,200

Term 1: Norway, cod: 801 t (at least 800, at most 801).
""")


@case
def under_the_same_limits_the_saved_tons_come_back_in_the_treatys_order():
    treaty = write_treaty([stock("cod", 90000, Norway=50000, Iceland=30000, Faroes=10000),
                           stock("herring", 240000)], Norway="", Iceland="", Faroes="")
    write_agreement(530, herring={"Faroes": 50000, "Iceland": 30000, "Norway": 160000},
                    cod={"Iceland": 55000, "Faroes": 891, "Norway": 34109})
    check_result(mediate(treaty, "--from", "last.json"), NO_DRAFT + """
Tons        cod  herring
Norway   34,109  160,000
Iceland  55,000   30,000
Faroes      891   50,000
Limit    90,000  240,000
""")


@case
def limits_go_down_up_and_to_nothing():
    treaty = write_treaty([stock("cod", 63000), stock("herring", 300000), stock("capelin", 0)],
                          Norway="", Iceland="", Faroes="")
    write_agreement(None, cod={"Norway": 50000, "Iceland": 30000, "Faroes": 10000},
                    herring={"Norway": 160000, "Iceland": 0, "Faroes": 80000},
                    capelin={"Norway": 10, "Iceland": 70, "Faroes": 20})
    check_result(mediate(treaty, "--from", "last.json"), NO_DRAFT + """
Tons        cod  herring  capelin
Norway   35,000  200,000        0
Iceland  21,000        0        0
Faroes    7,000  100,000        0
Limit    63,000  300,000        0
""")


@case
def delegations_and_stocks_come_and_go():
    # Only cod is carried over.
    treaty = write_treaty([stock("cod", 450), stock("mackerel", 100),
                           stock("capelin", 50, Iceland=40, Faroes=10), stock("sandeel", 70)],
                          [term("Iceland Faroes", "sandeel", at_most=0)],
                          Faroes="", Norway="", Iceland="")
    write_agreement(12, cod={"Norway": 600, "Iceland": 300, "Greenland": 0},
                    capelin={"Norway": 0, "Iceland": 0, "Greenland": 0},
                    halibut={"Norway": 5, "Iceland": 5, "Greenland": 90})
    check_result(mediate(treaty, "--from", "last.json"), NO_DRAFT + """
Tons     cod  mackerel  capelin  sandeel
Faroes     0        34       10        0
Norway   300        33        0       70
Iceland  150        33       40        0
Limit    450       100       50       70

Term 1: Iceland + Faroes, sandeel: 0 t (at most 0).
""")


@case
def a_stranger_a_missing_file_and_a_file_of_another_kind_are_refused():
    treaty = write_treaty([stock("cod", 900)], Norway="", Iceland="")
    write_agreement(3, cod={"Norway": 500, "Iceland": 300, "Greenland": 100})
    check_refusal(mediate(treaty, "--from", "last.json"), "last.json", "Greenland")
    for file in "nowhere.json", treaty:
        check_refusal(mediate(treaty, "--from", file), file)


@case
def leftover_tons_go_where_the_terms_need_them():
    write_agreement(12, cod={"Norway": 900, "Faroes": 100}, herring={"Norway": 1800, "Faroes": 200})
    treaty = write_treaty([stock("cod", 1004)], [term("Faroes", "cod", at_least="10%")],
                          Norway="", Faroes="")
    check_result(mediate(treaty, "--from", "last.json"), NO_DRAFT + """
Tons      cod
Norway    903
Faroes    101
Limit   1,004

Term 1: Faroes, cod: 101 t (at least 101).
""")

    # The Faroes' ton has to be of cod, since Norway needs the one of herring.
    treaty = write_treaty([stock("herring", 2004), stock("cod", 1003)],
                          [term("Faroes", at_least="10%") | {"stocks": None},
                           term("Norway", "herring", at_least="90%")],
                          Norway="", Faroes="")
    check_result(mediate(treaty, "--from", "last.json"), NO_DRAFT + """
Tons    herring    cod
Norway    1,804    902
Faroes      200    101
Limit     2,004  1,003

Term 1: Faroes, herring + cod: 301 t (at least 301).
Term 2: Norway, herring: 1,804 t (at least 1,804).
""")

    # One ton can't meet two floors.
    treaty = write_treaty([stock("cod", 1004)],
                          [term("Faroes", "cod", at_least="10%"), term("Norway", "cod", at_least="90%")],
                          Norway="", Faroes="")
    check_refusal(mediate(treaty, "--from", "last.json"), "last.json", "term 1")


@case
def a_stock_that_no_term_covers_keeps_the_usual_rounding():
    write_agreement(12, cod={"Norway": 450, "Iceland": 350, "Faroes": 100, "Greenland": 100},
                    herring={"Norway": 500, "Iceland": 300, "Faroes": 200, "Greenland": 0},
                    mackerel={"Norway": 30, "Iceland": 30, "Faroes": 30, "Greenland": 0})
    treaty = write_treaty([stock("cod", 1002), stock("herring", 1003), stock("mackerel", 100)],
                          [term("Faroes", "cod", at_least="10%"),
                           term("Greenland", "cod", at_least="10%"),
                           term("Iceland", "herring", at_most="30%")],
                          Norway="", Iceland="", Faroes="", Greenland="")
    check_result(mediate(treaty, "--from", "last.json"), NO_DRAFT + """
Tons         cod  herring  mackerel
Norway       450      502        34
Iceland      350      300        33
Faroes       101      201        33
Greenland    101        0         0
Limit      1,002    1,003       100

Term 1: Faroes, cod: 101 t (at least 101).
Term 2: Greenland, cod: 101 t (at least 101).
Term 3: Iceland, herring: 300 t (at most 300).
""")


@case
def a_share_that_comes_out_exactly_is_never_rounded_up():
    write_agreement(12, cod={"Norway": 451, "Iceland": 449, "Faroes": 100})
    treaty = write_treaty([stock("cod", 1010)], [term("Faroes", "cod", at_least=102)],
                          Norway="", Iceland="", Faroes="")
    check_refusal(mediate(treaty, "--from", "last.json"), "last.json", "term 1")


@case
def the_examples_second_season_opens_every_transcript_in_the_first_ones_proportions():
    first = mediate(EXAMPLE / "treaty.json")
    second = mediate(EXAMPLE / "second-season.json", "--from", first.out / "agreement.json")
    assert second.code == 0 and second.printed.startswith("The agreement is draft"), second
    columns = [in_proportion(entry["limit"], first.agreement()["shares"][entry["name"]])
               for entry in json.loads((EXAMPLE / "second-season.json").read_text())["stocks"]]
    rows = [[name, *(f"{column[name]:,}" for column in columns)] for name in columns[0]]
    for name in columns[0]:
        assert [line.split() for line in second.transcript(name).splitlines()[5:8]] == rows, name


@case
def shares_and_limits_of_every_size_lose_nothing_to_overflow_or_rounding():
    rng = random.Random(1)
    names = [f"seat{n}" for n in range(20)]
    sizes = [2 ** bits - 1 for bits in (1, 4, 17, 32, 53, 62, 63)]
    saved = {f"stock{n}": {name: rng.randint(name == names[-1], most) for name in names}
             for n, most in enumerate(rng.choices(sizes, k=300))}
    limits = {name: rng.choice(sizes) for name in saved}
    stocks = [stock(name, limit) for name, limit in limits.items()]
    write_agreement(1, **saved)

    treaty = write_treaty(stocks, **dict.fromkeys(names, ""))
    run = mediate(treaty, "--from", "last.json", "--max-drafts", "20", "--timeout", "30s")
    assert run.code == 0, run.errors
    assert run.agreement()["shares"] == {name: in_proportion(limit, saved[name])
                                         for name, limit in limits.items()}

    # So it is when a floor needs the last delegation's share of every stock to be rounded up.
    rounded_up = {name: -(-limit * saved[name][names[-1]] // sum(saved[name].values()))
                  for name, limit in limits.items()}
    treaty = write_treaty(stocks, [term(names[-1], at_least=sum(rounded_up.values()))],
                          **dict.fromkeys(names, ""))
    run = mediate(treaty, "--from", "last.json", "--max-drafts", "1", "--timeout", "30s")
    assert run.code == 0, run.errors
    assert {name: shares[names[-1]] for name, shares in run.agreement()["shares"].items()} == rounded_up
