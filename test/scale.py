#!/usr/bin/env python3
"""Grows each category of a firm in turn, with rules of its own for each name. The time has to grow
about as the files do, and not as their square."""
import os
import resource
import subprocess
from datetime import date, timedelta
from pathlib import Path


def many_clients(count):
    for n in range(count):
        yield f"client,C{n},\nmatter,General,C{n}\n", f"cap,{400 + n % 50},C{n},,,\n" * 4


def many_matters(count):
    for n in range(count):
        yield f"matter,M{n},Acme\n", f"cap,{400 + n % 50},Acme,M{n},,\n"


def many_seniorities(count):
    for n in range(count):
        yield f"seniority,S{n},\n", f"cap,{400 + n % 50},,,S{n},\n"


def many_offices(count):
    for n in range(count):
        yield f"office,O{n},\n", f"cap,{400 + n % 50},,,,O{n}\n"


def many_replaced_rules(count):
    """Each client's set replaces its own cap, and takes a part of the standard rate's work."""
    for n in range(count):
        yield f"client,C{n},\nmatter,General,C{n}\n", f"cap,400,C{n},,,\nset,450,C{n},,,\n"
        yield f"matter,M{n},Acme\n", f"cap,400,Acme,M{n},,\nset,450,Acme,M{n},,\n"


def many_freezes(count):
    """Each matter has its own raise, and its own as_of."""
    for n in range(count):
        as_of = date(2027, 6, 30) - timedelta(n)
        rules = f"raise,5%,Acme,M{n},,,2027-01-01\nfreeze,3%,Acme,M{n},,,,{as_of}\n"
        yield f"matter,M{n},Acme\n", rules


def many_chained_freezes(count):
    """Each matter is under the same sixty freezes, each of which reads those above it."""
    yield from many_matters(count)
    for n in range(60):
        as_of = date(2022, 1, 1) + timedelta(30 * n)
        yield "", f"raise,2%,,,,,{as_of + timedelta(1)}\nfreeze,1%,,,,,,{as_of}\n"


def many_repeats(count):
    """Each matter has its own discount, and then they're all pasted again."""
    for n in range(count):
        yield f"matter,M{n},Acme\n", f"discount,10%,Acme,M{n}\n"
    for n in range(count):
        yield "", f"discount,10%,Acme,M{n}\n"


def cpu_seconds(shape, count):
    names, rules = map("".join, zip(*shape(count)))
    basics = "client,Acme,\nmatter,Merger,Acme\nseniority,Partner,\noffice,London,\n"
    Path("catalog.csv").write_text("kind,name,client\n" + basics + names)
    header = "action,amount,client,matter,seniority,office,from,as_of"
    rows = [header, "set,500", *rules.splitlines()]
    filled = [row + "," * (header.count(",") - row.count(",")) for row in rows]
    Path("rules.csv").write_text("\n".join(filled))

    period = ["--from", "2027-01-01", "--to", "2027-12-31"]
    before = resource.getrusage(resource.RUSAGE_CHILDREN)
    command = [os.environ["PROGRAM"], "catalog.csv", "rules.csv", *period]
    subprocess.run(command, capture_output=True, check=True, timeout=30)
    after = resource.getrusage(resource.RUSAGE_CHILDREN)
    return after.ru_utime + after.ru_stime - before.ru_utime - before.ru_stime


# Twenty times the names would take 20 times as long if the time were linear, and 400 if it were square.
shapes = [many_matters, many_seniorities, many_offices, many_clients, many_replaced_rules]
for shape in shapes + [many_freezes, many_chained_freezes, many_repeats]:
    small, large = cpu_seconds(shape, 2_500), cpu_seconds(shape, 50_000)
    assert large < 100 * max(small, 0.01), (shape.__name__, small, large)
