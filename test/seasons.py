#!/usr/bin/env python3
"""Opens talks from earlier agreements, among real programs: the ticket's cases, README.md's second
season, and a large table of the largest limits."""
import json
import os
import random
import subprocess
import tempfile
from pathlib import Path

# Each argument is a stock and what a ton of it is worth, as in cod=3.
WANT = """
import json, os, sys
me = os.environ["DELEGATION"]
worth = dict(word.split("=") for word in sys.argv[1:])
for line in sys.stdin:
    q = json.loads(line)
    gain = sum(int(w) * (q["proposed"][s][me] - q["current"][s][me]) for s, w in worth.items())
    print(q["draft"], "better" if gain > 0 else "worse" if gain < 0 else "same", flush=True)
"""

FIRST_DRAFT = "The agreement is draft 1, the last that everybody accepted.\n"
NO_DRAFT = "No draft was adopted. The opening table stands, and nobody voted on it.\n"


def stock(name, limit, **opening):
    return {"name": name, "limit": limit, **({"opening": opening} if opening else {})}


def write_treaty(stocks, terms=(), **wants):
    """The treaty isn't in the current folder, which is where --from has to look."""
    delegations = [{"name": name, "command": ["/usr/bin/python3", "-c", WANT, *worth.split()]}
                   for name, worth in wants.items()]
    Path("treaty").mkdir(exist_ok=True)
    Path("treaty/t.json").write_text(
        json.dumps({"stocks": stocks, "delegations": delegations, "terms": terms}))


def write_agreement(draft, **shares):
    Path("last.json").write_text(json.dumps({"draft": draft, "shares": shares}))


def mediate(*options, treaty="treaty/t.json"):
    """Returns how the mediator ended, and the folder for its records."""
    out = Path(tempfile.mkdtemp(dir=".")) / "out"
    return subprocess.run([os.environ["PROGRAM"], treaty, out, *options],
                          capture_output=True, text=True, timeout=50), out


def check(options, printed):
    result, out = mediate(*options)
    assert (result.returncode, result.stdout) == (0, printed), result
    return out


def check_refusal(file, *words):
    result, out = mediate("--from", file)
    assert (result.returncode, result.stdout, out.exists()) == (2, "", False), result
    assert all(word in result.stderr for word in [file, *words]), result


def saved_shares(out):
    return json.loads((out / "agreement.json").read_text())["shares"]


# What one season saves opens the next, whose own opening is out of date.
write_treaty([stock("cod", 900, Norway=599, Iceland=301)],
             [{"delegations": ["Norway"], "at_least": 599, "at_most": 600}],
             Norway="cod=1", Iceland="")
first = check([], FIRST_DRAFT + """
Tons     cod
Norway   600
Iceland  300
Limit    900

Term 1: Norway, cod: 600 t (at least 599, at most 600).
""")
write_treaty([stock("cod", 1200, Norway=599, Iceland=301)],
             [{"delegations": ["Norway"], "at_least": 800, "at_most": 801}],
             Norway="cod=1", Iceland="")
check(["--from", first / "agreement.json"], FIRST_DRAFT + """
Tons       cod
Norway     801
Iceland    399
Limit    1,200

Term 1: Norway, cod: 801 t (at least 800, at most 801).
""")

# Under the same limits, the saved tons come back exactly, in the treaty's order.
write_treaty([stock("cod", 90000, Norway=50000, Iceland=30000, Faroes=10000),
              stock("herring", 240000)], Norway="", Iceland="", Faroes="")
write_agreement(530, herring={"Faroes": 50000, "Iceland": 30000, "Norway": 160000},
                cod={"Iceland": 55000, "Faroes": 891, "Norway": 34109})
check(["--from", "last.json"], NO_DRAFT + """
Tons        cod  herring
Norway   34,109  160,000
Iceland  55,000   30,000
Faroes      891   50,000
Limit    90,000  240,000
""")

# Limits go down, up, and to nothing.
write_treaty([stock("cod", 63000), stock("herring", 300000), stock("capelin", 0)],
             Norway="", Iceland="", Faroes="")
write_agreement(None, cod={"Norway": 50000, "Iceland": 30000, "Faroes": 10000},
                herring={"Norway": 160000, "Iceland": 0, "Faroes": 80000},
                capelin={"Norway": 10, "Iceland": 70, "Faroes": 20})
check(["--from", "last.json"], NO_DRAFT + """
Tons        cod  herring  capelin
Norway   35,000  200,000        0
Iceland  21,000        0        0
Faroes    7,000  100,000        0
Limit    63,000  300,000        0
""")

# Delegations and stocks come and go. Only cod is carried over.
write_treaty([stock("cod", 450), stock("mackerel", 100),
              stock("capelin", 50, Iceland=40, Faroes=10), stock("sandeel", 70)],
             [{"delegations": ["Iceland", "Faroes"], "stocks": ["sandeel"], "at_most": 0}],
             Faroes="", Norway="", Iceland="")
write_agreement(12, cod={"Norway": 600, "Iceland": 300, "Greenland": 0},
                capelin={"Norway": 0, "Iceland": 0, "Greenland": 0},
                halibut={"Norway": 5, "Iceland": 5, "Greenland": 90})
check(["--from", "last.json"], NO_DRAFT + """
Tons     cod  mackerel  capelin  sandeel
Faroes     0        34       10        0
Norway   300        33        0       70
Iceland  150        33       40        0
Limit    450       100       50       70

Term 1: Iceland + Faroes, sandeel: 0 t (at most 0).
""")

write_treaty([stock("cod", 900)], Norway="", Iceland="")
write_agreement(3, cod={"Norway": 500, "Iceland": 300, "Greenland": 100})
check_refusal("last.json", "Greenland")
check_refusal("nowhere.json")
check_refusal("treaty/t.json")


def term(delegation, *stocks, **bounds):
    return {"delegations": [delegation], "stocks": stocks or None, **bounds}


# The tons that are left over go where the terms need them.
write_agreement(12, cod={"Norway": 900, "Faroes": 100}, herring={"Norway": 1800, "Faroes": 200})
write_treaty([stock("cod", 1004)], [term("Faroes", "cod", at_least="10%")], Norway="", Faroes="")
check(["--from", "last.json"], NO_DRAFT + """
Tons      cod
Norway    903
Faroes    101
Limit   1,004

Term 1: Faroes, cod: 101 t (at least 101).
""")

# The Faroes' ton has to be of cod, since Norway needs the one of herring.
write_treaty([stock("herring", 2004), stock("cod", 1003)],
             [term("Faroes", at_least="10%"), term("Norway", "herring", at_least="90%")],
             Norway="", Faroes="")
check(["--from", "last.json"], NO_DRAFT + """
Tons    herring    cod
Norway    1,804    902
Faroes      200    101
Limit     2,004  1,003

Term 1: Faroes, herring + cod: 301 t (at least 301).
Term 2: Norway, herring: 1,804 t (at least 1,804).
""")

# One ton can't meet two floors.
write_treaty([stock("cod", 1004)],
             [term("Faroes", "cod", at_least="10%"), term("Norway", "cod", at_least="90%")],
             Norway="", Faroes="")
check_refusal("last.json", "term 1")

# No term covers mackerel.
write_agreement(12, cod={"Norway": 450, "Iceland": 350, "Faroes": 100, "Greenland": 100},
                herring={"Norway": 500, "Iceland": 300, "Faroes": 200, "Greenland": 0},
                mackerel={"Norway": 30, "Iceland": 30, "Faroes": 30, "Greenland": 0})
write_treaty([stock("cod", 1002), stock("herring", 1003), stock("mackerel", 100)],
             [term("Faroes", "cod", at_least="10%"), term("Greenland", "cod", at_least="10%"),
              term("Iceland", "herring", at_most="30%")],
             Norway="", Iceland="", Faroes="", Greenland="")
check(["--from", "last.json"], NO_DRAFT + """
Tons         cod  herring  mackerel
Norway       450      502        34
Iceland      350      300        33
Faroes       101      201        33
Greenland    101        0         0
Limit      1,002    1,003       100

Term 1: Faroes, cod: 101 t (at least 101).
Term 2: Greenland, cod: 101 t (at least 101).
Term 3: Iceland, herring: 300 t (at most 300).
""")

# A share that comes to exactly 101 t can't be rounded up.
write_agreement(12, cod={"Norway": 451, "Iceland": 449, "Faroes": 100})
write_treaty([stock("cod", 1010)], [term("Faroes", "cod", at_least=102)],
             Norway="", Iceland="", Faroes="")
check_refusal("last.json", "term 1")


def in_proportion(limit, earlier):
    """NOTES.md's rule, in exact arithmetic. `earlier` is in the treaty's order."""
    total = sum(earlier.values())
    shares = {name: limit * tons // total for name, tons in earlier.items()}
    by_fraction = sorted(earlier, key=lambda name: -(limit * earlier[name] % total))
    for name in by_fraction[:limit - sum(shares.values())]:
        shares[name] += 1
    return shares


# README.md's second season opens every transcript in the first one's proportions.
example = Path(__file__).resolve().parent.parent / "example"
_, first = mediate(treaty=example / "treaty.json")
result, second = mediate("--from", first / "agreement.json", treaty=example / "second-season.json")
assert result.returncode == 0 and result.stdout.startswith("The agreement is draft"), result
columns = [in_proportion(entry["limit"], saved_shares(first)[entry["name"]])
           for entry in json.loads((example / "second-season.json").read_text())["stocks"]]
rows = [[name, *(f"{column[name]:,}" for column in columns)] for name in columns[0]]
for name in columns[0]:
    lines = (second / f"transcripts/{name}.txt").read_text().splitlines()
    assert [line.split() for line in lines[5:8]] == rows, name

# Shares and limits of every size, up to the largest, lose nothing to overflow or rounding.
rng = random.Random(1)
names = [f"seat{n}" for n in range(20)]
sizes = [2 ** bits - 1 for bits in (1, 4, 17, 32, 53, 62, 63)]
earlier = {f"stock{n}": {name: rng.randint(name == names[-1], most) for name in names}
           for n, most in enumerate(rng.choices(sizes, k=300))}
stocks = [stock(name, rng.choice(sizes)) for name in earlier]
write_treaty(stocks, **dict.fromkeys(names, ""))
write_agreement(1, **earlier)
result, out = mediate("--from", "last.json", "--max-drafts", "20", "--timeout", "30s")
assert result.returncode == 0, result.stderr
assert saved_shares(out) == {entry["name"]: in_proportion(entry["limit"], earlier[entry["name"]])
                             for entry in stocks}

# So it is when a floor needs the last delegation's share of every stock to be rounded up.
rounded_up = {entry["name"]: -(-entry["limit"] * earlier[entry["name"]][names[-1]]
                               // sum(earlier[entry["name"]].values())) for entry in stocks}
write_treaty(stocks, [term(names[-1], at_least=sum(rounded_up.values()))],
             **dict.fromkeys(names, ""))
result, out = mediate("--from", "last.json", "--max-drafts", "1", "--timeout", "30s")
assert result.returncode == 0, result.stderr
assert {name: shares[names[-1]] for name, shares in saved_shares(out).items()} == rounded_up
