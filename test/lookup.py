#!/usr/bin/env python3
"""Looks work up in the built program's files, as a billing system would, and compares what it
finds with the rules. It tries all the work of many small firms, and samples a large one."""
import csv
import itertools
import math
import os
import random
import subprocess
from collections import defaultdict
from datetime import date, timedelta
from fractions import Fraction

CATEGORIES = ["client", "matter", "seniority", "office"]
RULE_COLUMNS = ["action", "amount", *CATEGORIES, "from", "to", "source"]


class Firm:
    def __init__(self, matter_counts, seniorities, offices, days):
        self.matters = {
            f'Client "{client}", Inc.': [f"{matter:04}" for matter in range(count)]
            for client, count in enumerate(matter_counts)
        }
        self.clients = list(self.matters)
        self.seniorities = [f"Grade {n}" for n in range(seniorities)]
        self.offices = [f"Büro {n}" for n in range(offices)]
        self.days = [str(date(2028, 2, 26) + timedelta(n)) for n in range(days)]

    def catalog(self):
        yield "kind", "name", "client"
        yield from (("seniority", name, "") for name in self.seniorities)
        yield from (("office", name, "") for name in self.offices)
        for client, matters in self.matters.items():
            yield "client", client, ""
            yield from (("matter", name, client) for name in matters)

    def choices(self, client):
        return [client], self.matters[client], self.seniorities, self.offices, self.days


def some_rule(rng, firm, client):
    def some(names):
        return "|".join(rng.choices(names, k=rng.choice([0, 0, 1, 2])))

    action = rng.choice(["set", "set", "discount", "cap"])
    amounts = ["10%", "12.5%", "33.3333%"] if action == "discount" else ["0", "333.33", "500"]
    first, last = sorted(rng.choices(firm.days, k=2))
    return {
        "action": action,
        "amount": rng.choice(amounts),
        "client": client or some(firm.clients),
        "matter": some(firm.matters[client]) if client else "",
        "seniority": some(firm.seniorities),
        "office": some(firm.offices),
        "from": rng.choice(["", first]),
        "to": rng.choice(["", last]),
    }


def matches(row, work):
    """Whether a rule, a row or a gap covers the work. Only a rule may have blank cells."""
    *names, day = work
    return (row.get("from") or day) <= day <= (row.get("to") or day) and all(
        not row.get(category) or name in row[category].split("|")
        for category, name in zip(CATEGORIES, names)
    )


def expected_rate(rules, work):
    cents = None
    for rule in rules:
        if not matches(rule, work):
            continue
        amount = Fraction(rule["amount"].rstrip("%"))
        if rule["action"] == "set":
            cents = int(amount * 100)
        elif cents is not None and rule["action"] == "cap":
            cents = min(cents, int(amount * 100))
        elif cents is not None:
            cents = math.floor(cents * (100 - amount) / 100 + Fraction(1, 2))
    return None if cents is None else f"{cents // 100}.{cents % 100:02}"


def read_by_client(path, clients):
    rows = defaultdict(list)
    with open(path, newline="", encoding="utf-8") as file:
        for row in csv.DictReader(file):
            assert all(row.values()), row
            if row["client"] in clients:
                rows[row["client"]].append(row)
    return rows


def check(firm, rules, works, options=()):
    with open("catalog.csv", "w", newline="", encoding="utf-8") as file:
        csv.writer(file).writerows(firm.catalog())
    with open("rules.csv", "w", newline="", encoding="utf-8") as file:
        writer = csv.DictWriter(file, RULE_COLUMNS)
        writer.writeheader()
        writer.writerows(rules)

    period = ["--from", firm.days[0], "--to", firm.days[-1]]
    outputs = ["--out", "table.csv", "--unpriced", "gaps.csv"]
    command = [os.environ["PROGRAM"], "catalog.csv", "rules.csv", *period, *outputs, *options]
    run = subprocess.run(command, capture_output=True)
    assert run.returncode in (0, 1), run.stderr
    with open("gaps.csv", encoding="utf-8") as file:
        assert run.returncode == (len(file.readlines()) > 1)

    clients = {work[0] for work in works}
    table, gaps = read_by_client("table.csv", clients), read_by_client("gaps.csv", clients)
    for work in works:
        found = [row["rate"] for row in table[work[0]] if matches(row, work)]
        found += [None for gap in gaps[work[0]] if matches(gap, work)]
        assert found == [expected_rate(rules, work)], (work, found)


def small_firm(seed):
    rng, firm = random.Random(seed), Firm([3, 1, 2], seniorities=2, offices=3, days=6)
    clients = rng.choices([None, None, *firm.clients], k=rng.randrange(16))
    works = [work for client in firm.clients for work in itertools.product(*firm.choices(client))]
    rules = [some_rule(rng, firm, client) for client in clients]
    check(firm, rules, works, ["--flat"] if seed % 2 else [])


def large_firm(clients):
    """A standard rate for each seniority and office, and four exceptions for each client."""
    rng, firm = random.Random(1), Firm([2000] + [10] * (clients - 1), 8, 12, days=730)
    pairs = list(itertools.product(firm.seniorities, firm.offices))[1:]  # One pair is a gap.
    rules = [
        {"action": "set", "amount": str(300 + 7 * n), "seniority": seniority, "office": office}
        for n, (seniority, office) in enumerate(pairs)
    ]
    rules += [some_rule(rng, firm, client) for client in firm.clients * 4 + firm.clients[:1] * 200]
    sampled = rng.choices(firm.clients, k=200) + firm.clients[:1] * 50
    check(firm, rules, [tuple(map(rng.choice, firm.choices(client))) for client in sampled])


for seed in range(100):
    small_firm(seed)
large_firm(clients=2000)
