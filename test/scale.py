#!/usr/bin/env python3
"""Runs the built program on firms that have rules of their own for each client or matter."""
import os
import resource
import subprocess
from pathlib import Path


def many_clients(count):
    for n in range(count):
        yield f"client,C{n},\nmatter,General,C{n}\n", f"cap,{400 + n % 50},C{n},,,\n" * 4


def cpu_seconds(shape, count):
    names, rules = map("".join, zip(*shape(count)))
    basics = "client,Acme,\nmatter,Merger,Acme\nseniority,Partner,\noffice,London,\n"
    Path("catalog.csv").write_text("kind,name,client\n" + basics + names)
    Path("rules.csv").write_text("action,amount,client,matter,seniority,office\nset,500,,,,\n" + rules)

    period = ["--from", "2027-01-01", "--to", "2027-12-31"]
    before = resource.getrusage(resource.RUSAGE_CHILDREN)
    command = [os.environ["PROGRAM"], "catalog.csv", "rules.csv", *period]
    subprocess.run(command, stdout=subprocess.DEVNULL, check=True, timeout=30)
    after = resource.getrusage(resource.RUSAGE_CHILDREN)
    return after.ru_utime + after.ru_stime - before.ru_utime - before.ru_stime


cpu_seconds(many_clients, 50_000)
