#!/usr/bin/env python3
"""Runs talks that have terms, among real programs: the ticket's cases, and then the example."""
import json
import os
import re
import shutil
import subprocess
import tempfile
from pathlib import Path

# Each argument is a stock and what a ton of it is worth, as in cod=3.
WANT = """
import json, os, sys
me = os.environ["DELEGATION"]
worth = dict(word.split("=") for word in sys.argv[1:])
for line in sys.stdin:
    q = json.loads(line)
    gain = sum(int(w) * (q["proposed"][s][me] - q["current"][s][me]) for s, w in worth.items())
    print(q["draft"], "better" if gain > 0 else "worse" if gain < 0 else "same", flush=True)
"""

FIRST_DRAFT = "The agreement is draft 1, the last that everybody accepted.\n"
NO_DRAFT = "No draft was adopted. The opening table stands, and nobody voted on it.\n"


def stock(name, limit, **opening):
    return {"name": name, "limit": limit, **({"opening": opening} if opening else {})}


def term(delegations, stocks=None, **bounds):
    return {"delegations": delegations.split(), **bounds,
            **({"stocks": stocks.split()} if stocks else {})}


def run(treaty, *options):
    """Returns how the mediator ended, and each transcript."""
    Path("treaty.json").write_text(json.dumps(treaty))
    out = Path(tempfile.mkdtemp(dir="."))
    result = subprocess.run([os.environ["PROGRAM"], "treaty.json", out, *options],
                            capture_output=True, text=True, timeout=50)
    return result, [path.read_text() for path in out.glob("transcripts/*.txt")]


def mediate(stocks, terms, **wants):
    delegations = [{"name": name, "command": ["/usr/bin/python3", "-c", WANT, *worth.split()]}
                   for name, worth in wants.items()]
    return run({"stocks": stocks, "delegations": delegations, "terms": terms})


def check(talks, printed):
    result, transcripts = talks
    assert (result.returncode, result.stdout) == (0, printed), result
    assert transcripts and all(text.endswith(printed) for text in transcripts)


# Percentages round inward, and the talks end exactly on the bound.
talks = mediate([stock("cod", 9999, Norway=3333, Iceland=6666)],
                [term("Norway", "cod", at_least="33.33%", at_most="33.35%")],
                Norway="cod=1", Iceland="")
check(talks, FIRST_DRAFT + """
Tons       cod
Norway   3,334
Iceland  6,665
Limit    9,999

Term 1: Norway, cod: 3,334 t (at least 3,333, at most 3,334).
""")
for text in talks[1]:
    assert "\n\nTerm 1: Norway, cod: 3,333 t (at least 3,333, at most 3,334).\n\nDraft 1\n" in text

# A pinned bloc still trades within itself.
check(mediate([stock("hake", 100, Spain=29, France=31, Norway=40)],
              [term("France Spain", at_least=60, at_most=60),
               term("Spain", "hake", at_least=28, at_most="29%")],
              Spain="", France="hake=1", Norway="hake=5"), FIRST_DRAFT + """
Tons    hake
Spain     28
France    32
Norway    40
Limit    100

Term 1: France + Spain, hake: 60 t (at least 60, at most 60).
Term 2: Spain, hake: 28 t (at least 28, at most 29).
""")

# A pinned total is traded ton for ton.
check(mediate([stock("cod", 100, Norway=7, Iceland=93), stock("herring", 2000)],
              [term("Norway", "herring cod", at_least=1007, at_most=1007),
               term("Norway", "cod", at_least="7%", at_most=8)],
              Norway="cod=3 herring=1", Iceland="cod=1 herring=2"), FIRST_DRAFT + """
Tons     cod  herring
Norway     8      999
Iceland   92    1,001
Limit    100    2,000

Term 1: Norway, herring + cod: 1,007 t (at least 1,007, at most 1,007).
Term 2: Norway, cod: 8 t (at least 7, at most 8).
""")

# A closed stock is divided among the others, and stays closed in every draft.
talks = mediate([stock("cod", 90000, Norway=70000, Iceland=10000, Faroes=10000),
                 stock("herring", 240001),
                 stock("mackerel", 150000, Iceland=100000, Faroes=50000)],
                [term("Faroes", "cod", at_least=8000),
                 term("Norway Iceland", at_least="60%", at_most="81.25%"),
                 term("Norway", "herring mackerel", at_most=0)],
                Norway="", Iceland="", Faroes="")
check(talks, NO_DRAFT + """
Tons        cod  herring  mackerel
Norway   70,000        0         0
Iceland  10,000  120,001   100,000
Faroes   10,000  120,000    50,000
Limit    90,000  240,001   150,000

Term 1: Faroes, cod: 10,000 t (at least 8,000).
Term 2: Norway + Iceland, cod + herring + mackerel: 300,001 t (at least 288,001, at most 390,000).
Term 3: Norway, herring + mackerel: 0 t (at most 0).
""")
assert not re.search(r"gives Norway \S+ t of (herring|mackerel)", talks[1][0])

# These terms allow no swap.
talks = mediate([stock("cod", 900)], [term("Norway", at_most="50%"), term("Iceland", at_most=450)],
                Norway="cod=1", Iceland="")
check(talks, NO_DRAFT + """
Tons     cod
Norway   450
Iceland  450
Limit    900

Term 1: Norway, cod: 450 t (at most 450).
Term 2: Iceland, cod: 450 t (at most 450).
""")
assert "after 0 drafts" in talks[0].stderr

# The opening table breaks the first and the last of these.
result, transcripts = mediate([stock("cod", 900)],
                              [term("Norway", at_most=299), term("Iceland", at_least=300),
                               term("Faroes", at_least="33.34%")],
                              Norway="", Iceland="", Faroes="")
assert (result.returncode, result.stdout, transcripts) == (2, "", [])
assert re.findall(r"term \d", result.stderr) == ["term 1", "term 3"]

# Whatever the seed, the example reaches an agreement, and no draft on the way breaks a term.
shutil.copytree(Path(__file__).resolve().parent.parent / "example", ".", dirs_exist_ok=True)
example = json.loads(Path("treaty.json").read_text())
example["terms"] = [term("Faroes", "cod", at_least=8000),
                    term("Iceland", "mackerel", at_least="10%"),
                    term("Norway Iceland", at_least="70%", at_most="72.5%")]
for seed in range(1, 41):
    result, transcripts = run(example, "--seed", str(seed))
    assert result.returncode == 0 and result.stdout.startswith("The agreement is draft"), result
    in_force = (10_000, 50_000, 340_000)
    for draft in transcripts[0].split("\nDraft ")[1:]:
        cod, mackerel, bloc = in_force
        for giver, taker, tons, name in re.findall(r"(\w+) gives (\w+) (\S+) t of (\w+)", draft):
            tons = int(tons.replace(",", ""))
            to_faroes = tons * ((taker == "Faroes") - (giver == "Faroes"))
            to_iceland = tons * ((taker == "Iceland") - (giver == "Iceland"))
            cod += to_faroes if name == "cod" else 0
            mackerel += to_iceland if name == "mackerel" else 0
            bloc -= to_faroes
        assert cod >= 8000 and mackerel >= 15_000 and 336_000 <= bloc <= 348_000, (seed, draft)
        if "Adopted." in draft:
            in_force = (cod, mackerel, bloc)

    assert re.findall(r": (\S+) t \(", result.stdout) == [f"{tons:,}" for tons in in_force], seed
