#!/usr/bin/env python3
"""Prices one client whose work is cut into about a million pieces, which join into few rows. The
memory that it uses has to go by the rows, and not by the pieces."""
import os
import resource
import subprocess
import sys
from pathlib import Path

MAX_MEGABYTES = 200
COLUMNS = ["action", "amount", "client", "matter", "seniority", "office", "from"]
RAISES = [{"action": "raise", "amount": "3%", "from": f"{y}-01-01"} for y in range(2018, 2028)]


def caps(category):
    """Each of 10,000 names has its own cap, among twenty amounts."""
    for name in range(10_000):
        yield {"action": "cap", "amount": 500 + 20 * (name % 20), "client": "Acme", category: name}


def check(rules, matter=1, seniority=1, office=1):
    """The names in each category are the numbers up to its count."""
    names = ["kind,name,client", "client,Acme,"]
    names += [f"matter,{name},Acme" for name in range(matter)]
    names += [f"seniority,{name}," for name in range(seniority)]
    names += [f"office,{name}," for name in range(office)]
    Path("catalog.csv").write_text("\n".join(names))
    rows = [COLUMNS] + [[str(rule.get(column, "")) for column in COLUMNS] for rule in rules]
    Path("rules.csv").write_text("\n".join(map(",".join, rows)))

    options = ["--from", "2027-01-01", "--to", "2027-12-31", "--out", "table.csv"]
    subprocess.run([os.environ["PROGRAM"], "catalog.csv", "rules.csv", *options], check=True)

    # This is the most that any run has had resident, which leaves out what it only reserved.
    peak = resource.getrusage(resource.RUSAGE_CHILDREN).ru_maxrss
    megabytes = peak * (1 if sys.platform == "darwin" else 1024) // 10**6
    assert megabytes < MAX_MEGABYTES, f"{megabytes} MB"


standard = [
    {"action": "set", "amount": 300 + 5 * n, "seniority": n // 12, "office": n % 12}
    for n in range(96)
]
check([*standard, *RAISES, *caps("matter")], matter=10_000, seniority=8, office=12)

# Seniorities and offices are cut and joined in the same way.
standard = [{"action": "set", "amount": 300 + 5 * n, "office": n} for n in range(96)]
check([*standard, *RAISES, *caps("seniority")], seniority=10_000, office=96)

days = [f"2027-{month:02}-{day:02}" for month in range(1, 13) for day in (1, 8, 15, 22)]
standard = [{"action": "set", "amount": 300 + 10 * n, "from": day} for n, day in enumerate(days)]
check([*standard, *RAISES, *caps("office")], office=10_000)
