#!/usr/bin/env python3
"""Looks work up in the built program's files, as a billing system would, and compares what it
finds with the rules: the rate, and the calculation word for word. It tries all the work of many
small firms, with and without --flat, and samples a large one. The small firms' warnings are
compared too."""
import csv
import itertools
import math
import multiprocessing
import os
import random
import subprocess
import tempfile
from collections import defaultdict
from datetime import date, timedelta
from fractions import Fraction

START = os.getcwd()
CATEGORIES = ["client", "matter", "seniority", "office"]
RULE_COLUMNS = ["action", "amount", *CATEGORIES, "from", "to", "as_of", "round_to", "source"]
PLAIN_ACTIONS = ["set", "set", "discount", "cap"]
ALL_ACTIONS = PLAIN_ACTIONS + ["set", "raise", "raise", "freeze", "freeze"]
MOSTLY_FREEZES = ["set", "raise"] + ["freeze"] * 6
MOSTLY_PERCENTAGES = ["set", "cap", "freeze"] + ["discount", "raise"] * 2

# There are few of these, so that pieces often can be joined, or differ in their source alone.
RATES = ["0", "333.33", "450.5", "500"]
PERCENTAGES = ["0%", "10%", "12.5%", "33.3333%", "50.00%", "100%"]
INCREMENTS = ["", "0.01", "0.25", "1", "5", "5.00", "7.77", "200", "1000"]
SOURCES = ["", "", "Standard", 'Letter, "§ 2"', "A|B\tpage 2"]


def plus_days(day, count):
    return str(date.fromisoformat(day) + timedelta(count))


class Firm:
    def __init__(self, matter_counts, seniorities, offices, days):
        self.matters = {
            f'Client "{client}", Inc.': [f"{matter:04}" for matter in range(count)]
            for client, count in enumerate(matter_counts)
        }
        self.clients = list(self.matters)
        self.seniorities = [f"Grade {n}" for n in range(seniorities)]
        self.offices = [f"Büro {n}" for n in range(offices)]
        self.days = [str(date(2028, 2, 26) + timedelta(n)) for n in range(days)]

    def catalog(self):
        yield "kind", "name", "client"
        yield from (("seniority", name, "") for name in self.seniorities)
        yield from (("office", name, "") for name in self.offices)
        for client, matters in self.matters.items():
            yield "client", client, ""
            yield from (("matter", name, client) for name in matters)

    def choices(self, client):
        return [client], self.matters[client], self.seniorities, self.offices, self.days


def some_rule(rng, firm, client, actions):
    def some(names):
        return "|".join(rng.choices(names, k=rng.choice([0, 0, 1, 2])))

    action = rng.choice(actions)
    amounts = RATES if action in ("set", "cap") else PERCENTAGES
    first, last = sorted(rng.choices(firm.days, k=2))
    return {
        "action": action,
        "amount": rng.choice(amounts),
        "client": client or some(firm.clients),
        "matter": some(firm.matters[client]) if client else "",
        "seniority": some(firm.seniorities),
        "office": some(firm.offices),
        "from": rng.choice(["", first]),
        "to": rng.choice(["", last]),
        "as_of": plus_days(first, -rng.randint(1, 2)) if action == "freeze" else "",
        "source": rng.choice(SOURCES),
    }


def add_rounding(rng, rules):
    for rule in rules:
        if rule["action"] in ("discount", "raise"):
            rule["round_to"] = rng.choice(INCREMENTS)


def add_repeats(rng, firm, rules, count):
    """Pastes some rules again, anywhere, and changes how one cell is spelled or what it says."""
    for _ in range(count):
        rule = defaultdict(str, rng.choice(rules))
        changes = [
            {"amount": f"{float(rule['amount'][:-1]):.4f}%"} if "%" in rule["amount"] else {},
            {column: "|".join(rule[column].split("|")[::-1]) for column in CATEGORIES},
            {"seniority": rule["seniority"] or "|".join(firm.seniorities)},
            {"office": "" if rule["office"] else firm.offices[0]},
            {"from": first_day(rule) or "0000-01-01"},
            {"to": rule["to"] or "9999-12-31"},
            {"source": rule["source"].lower()},
        ]
        if rule["action"] in ("discount", "raise"):
            changes += [{"action": "raise"}, {"round_to": f"{float(rule['round_to'] or 0.01):.2f}"}]
        rules.insert(rng.randint(1, len(rules)), {**rule, **rng.choice(changes)})


def first_day(row):
    return row.get("from") or (plus_days(row["as_of"], 1) if row.get("as_of") else "")


def matches(row, work):
    """Whether a rule, a row or a gap covers the work. Only a rule may have blank cells."""
    *names, day = work
    return first_day(row) <= day <= (row.get("to") or day) and all(
        not row.get(category) or name in row[category].split("|")
        for category, name in zip(CATEGORIES, names)
    )


def money(cents):
    return f"{cents // 100}.{cents % 100:02}"


def plus_percent(cents, percent, increment=1):
    """To the nearest multiple of the increment, with a half going up."""
    return math.floor(cents * (100 + percent) / 100 / increment + Fraction(1, 2)) * increment


def on_day(work, day):
    return (*work[:-1], day)


def expected_base(rules, at, work):
    """The cents that the rules above this freeze give the same names on its as_of day, or None."""
    return expected_cents(rules[:at], on_day(work, rules[at]["as_of"]))


def expected_cents(rules, work):
    price = expected_price(rules, work)
    return price and int(Fraction(price[0]) * 100)


def expected_price(rules, work):
    """The rate and the calculation, as the table should have them, or None if there's no rate."""
    cents, steps = None, []
    for at, rule in enumerate(rules):
        if not matches(rule, work):
            continue
        source = f" ({rule['source']})" if rule.get("source") else ""
        if rule["action"] == "set":
            cents = int(Fraction(rule["amount"]) * 100)
            steps = [f"set {money(cents)}{source}"]
        elif cents is not None:
            after, wording = expected_step(rules, at, work, cents)
            if after != cents:
                cents = after
                steps.append(wording + source)
    return None if cents is None else (money(cents), "; ".join(steps))


def expected_step(rules, at, work, cents):
    """What the rule at this position makes of these cents, and how it reads if that's a change."""
    rule = rules[at]
    amount = Fraction(rule["amount"].rstrip("%"))
    percent = f"{float(amount):g}%"
    increment = int(Fraction(rule.get("round_to") or "0.01") * 100)
    nearest = f" to the nearest {money(increment)}" if rule.get("round_to") else ""
    if rule["action"] == "cap":
        after = min(cents, int(amount * 100))
        return after, f"capped at {money(after)}"
    if rule["action"] == "discount":
        after = min(cents, plus_percent(cents, -amount, increment))
        return after, f"less {percent}{nearest} = {money(after)}"
    if rule["action"] == "raise":
        after = max(cents, plus_percent(cents, amount, increment))
        return after, f"plus {percent}{nearest} = {money(after)}"
    if rule["action"] == "freeze":
        base = expected_base(rules, at, work)
        if base is None:
            return cents, None
        after = min(cents, plus_percent(base, amount))
        increase = f" plus {percent} = {money(after)}" if amount else ""
        return after, f"frozen at {money(base)} as of {rule['as_of']}{increase}"
    raise ValueError(rule["action"])


def as_read(rule):
    """The rule's filled cells, apart from how they're spelled."""

    def value(column, cell):
        if column in ("amount", "round_to"):
            return Fraction(cell.rstrip("%"))
        return set(cell.split("|")) if column in CATEGORIES else cell

    return {column: value(column, cell) for column, cell in rule.items() if cell}


def line_of(at):
    """The line of the rule at this position. The header is line 1."""
    return at + 2


class Case:
    """The rule at a position, and all that its warning depends on."""

    def __init__(self, rules, at, works, priced, last_day):
        self.rules, self.at, self.all_work, self.last_day = rules, at, works, last_day
        self.rule, self.line = rules[at], line_of(at)
        self.its_work = [work for work in priced if matches(self.rule, work)]

    def by_line(self, action):
        return {line_of(at): rule for at, rule in enumerate(self.rules) if rule["action"] == action}

    def below(self, action):
        return {line: rule for line, rule in self.by_line(action).items() if line > self.line}

    def sets_between(self, top, bottom):
        return [rule for line, rule in self.by_line("set").items() if top < line < bottom]

    def shares_work_with(self, other):
        return any(matches(other, work) for work in self.its_work)

    def is_all_covered_by(self, others):
        return all(any(matches(other, work) for other in others) for work in self.its_work)

    def is_read(self):
        """Whether a freeze further down reads the rule."""
        for line, freeze in self.below("freeze").items():
            sets = self.sets_between(self.line, line)
            for then in {on_day(work, freeze["as_of"]) for work in self.all_work}:
                if matches(freeze, on_day(then, first_day(freeze))) and matches(self.rule, then):
                    if not any(matches(between, then) for between in sets):
                        return True
        return False

    def roundings(self):
        """Its work's cents before it, after it, and after it if its round_to were blank."""
        if self.rule.get("round_to"):
            above = self.rules[: self.at]
            versions = [above, [*above, self.rule], [*above, {**self.rule, "round_to": ""}]]
            for work in self.its_work:
                yield [expected_cents(rules, work) for rules in versions]


def starts_late(case):
    if first_day(case.rule) > case.last_day:
        return "starts after the period"


def wholly_replaced(case):
    sets = case.below("set")
    if case.its_work and case.is_all_covered_by(sets.values()) and not case.is_read():
        line = min(line for line, later in sets.items() if case.shares_work_with(later))
        return f"wholly replaced, first by the set on line {line}"


def partly_replaced(case):
    if case.rule["client"]:
        for line, later in case.below("set").items():
            if not later["client"] and case.shares_work_with(later):
                return f"partly replaced by the firm-wide set on line {line}"


def followed_by_raise(case):
    if case.rule["client"] and case.rule["action"] in ("set", "cap", "freeze"):
        for line, later in case.below("raise").items():
            if not later["client"] and case.shares_work_with(later):
                return f"followed by the firm-wide raise on line {line}"


def no_base(case):
    if case.rule["action"] == "freeze":
        if any(expected_base(case.rules, case.at, work) is None for work in case.its_work):
            return f"no rate to freeze on {case.rule['as_of']}"


def belongs_below(case):
    if case.rule["action"] == "freeze":
        for line, later in case.below("freeze").items():
            if any(matches(later, on_day(work, case.rule["as_of"])) for work in case.its_work):
                return f"belongs below the freeze on line {line}"


def rounded_to_free(case):
    if any(rounded == 0 and blank != 0 for _, rounded, blank in case.roundings()):
        return "rounding makes some work free"


def canceled_by_rounding(case):
    if any(rounded == before and blank != before for before, rounded, blank in case.roundings()):
        return "rounding cancels it for some work"


def repeats_a_line(case):
    if case.rule["action"] in ("discount", "raise"):
        for line, other in reversed(case.by_line(case.rule["action"]).items()):
            if line < case.line and as_read(other) == as_read(case.rule):
                if not case.is_all_covered_by(case.sets_between(line, case.line)):
                    return f"repeats line {line}"


# Each returns its message, or None if it doesn't fit. A rule gets the first that does.
WARNINGS = [
    starts_late,
    wholly_replaced,
    partly_replaced,
    followed_by_raise,
    no_base,
    belongs_below,
    rounded_to_free,
    canceled_by_rounding,
    repeats_a_line,
]


def expected_warning(case):
    messages = (warning(case) for warning in WARNINGS)
    return next(filter(None, messages), None)


def check_warnings(firm, rules, works, errors):
    prices = [expected_price(rules, work) for work in works]
    priced = list(itertools.compress(works, prices))
    lines = []
    for at in range(len(rules)):
        warning = expected_warning(Case(rules, at, works, priced, firm.days[-1]))
        if warning:
            lines.append(f"rate-rows: rules.csv:{at + 2}: warning: {warning}")
        if warning and warning.startswith(("starts", "wholly")):
            others = rules[:at] + rules[at + 1 :]
            assert [expected_price(others, work) for work in works] == prices, (rules, at)
    if None in prices:
        lines.append("rate-rows: some work has no rate: see gaps.csv")
    assert errors.splitlines() == lines, (rules, errors, lines)


def read_by_client(path, firm, clients, is_flat=False):
    """These clients' rows. No row may list a name twice, or a name or a day that isn't work."""
    rows = defaultdict(list)
    with open(path, newline="", encoding="utf-8") as file:
        for row in csv.DictReader(file):
            assert all(row.values()), row
            assert row["client"] in firm.matters, row
            assert firm.days[0] <= row["from"] <= row["to"] <= firm.days[-1], row
            if row["client"] not in clients:
                continue
            for category, known in zip(CATEGORIES, firm.choices(row["client"])):
                names = row[category].split("|")
                assert len(names) == len(set(names).intersection(known)), row
                assert len(names) == 1 or not is_flat, row
            rows[row["client"]].append(row)
    return rows


def check(firm, rules, works, options=()):
    """Returns what the run wrote to standard error."""
    with open("catalog.csv", "w", newline="", encoding="utf-8") as file:
        csv.writer(file).writerows(firm.catalog())
    with open("rules.csv", "w", newline="", encoding="utf-8") as file:
        writer = csv.DictWriter(file, RULE_COLUMNS)
        writer.writeheader()
        writer.writerows(rules)

    period = ["--from", firm.days[0], "--to", firm.days[-1]]
    outputs = ["--out", "table.csv", "--unpriced", "gaps.csv"]
    command = [os.environ["PROGRAM"], "catalog.csv", "rules.csv", *period, *outputs, *options]
    run = subprocess.run(command, capture_output=True)
    assert run.returncode in (0, 1), run.stderr
    with open("gaps.csv", encoding="utf-8") as file:
        assert run.returncode == (len(file.readlines()) > 1)

    clients = {work[0] for work in works}
    table = read_by_client("table.csv", firm, clients, is_flat="--flat" in options)
    gaps = read_by_client("gaps.csv", firm, clients)
    for work in works:
        found = [(row["rate"], row["calculation"]) for row in table[work[0]] if matches(row, work)]
        found += [None for gap in gaps[work[0]] if matches(gap, work)]
        assert found == [expected_price(rules, work)], (work, found)
    return run.stderr.decode()


def small_firm(seed, actions, is_rounded=False):
    rng, firm = random.Random(seed), Firm([3, 1, 2], seniorities=2, offices=3, days=6)
    clients = rng.choices([None, None, *firm.clients], k=rng.randrange(16))
    rules = [some_rule(rng, firm, client, actions) for client in clients]
    if is_rounded:
        add_rounding(rng, rules)
    check_two_periods(firm, rules)


def layered_firm(seed, actions, repeats=0):
    """It has few names, and begins with a standard rate, so that many terms are on the same work."""
    rng, firm = random.Random(seed), Firm([2, 1], seniorities=2, offices=1, days=6)
    clients = rng.choices([None, *firm.clients], k=rng.randint(2, 8))
    seniority = rng.choice(["", *firm.seniorities])
    rules = [{"action": "set", "amount": "333.33", "client": "", "seniority": seniority}]
    rules += [some_rule(rng, firm, client, actions) for client in clients]
    add_rounding(rng, rules)
    add_repeats(rng, firm, rules, repeats)
    check_two_periods(firm, rules)


def check_two_periods(firm, rules):
    check_all_work(firm, rules)
    firm.days = firm.days[2:4]  # Now some rules end before the period, or start after it.
    check_all_work(firm, rules)


def check_all_work(firm, rules):
    works = [work for client in firm.clients for work in itertools.product(*firm.choices(client))]
    errors = check(firm, rules, works)
    assert check(firm, rules, works, ["--flat"]) == errors
    check_warnings(firm, rules, works, errors)


def large_firm(clients, actions, is_rounded=False):
    """A standard rate for each seniority and office, and four exceptions for each client."""
    rng, firm = random.Random(1), Firm([2000] + [10] * (clients - 1), 8, 12, days=730)
    pairs = list(itertools.product(firm.seniorities, firm.offices))[1:]  # One pair is a gap.
    rules = [
        {"action": "set", "amount": str(300 + 7 * n), "seniority": seniority, "office": office}
        for n, (seniority, office) in enumerate(pairs)
    ]
    named = firm.clients * 4 + firm.clients[:1] * 200
    rules += [some_rule(rng, firm, client, actions) for client in named]
    if is_rounded:
        add_rounding(rng, rules)
    sampled = rng.choices(firm.clients, k=200) + firm.clients[:1] * 50
    check(firm, rules, [tuple(map(rng.choice, firm.choices(client))) for client in sampled])


def in_own_folder(test, *arguments):
    os.chdir(tempfile.mkdtemp(dir=START))
    test(*arguments)


if __name__ == "__main__":
    cases = [
        (large_firm, 2000, PLAIN_ACTIONS),
        (large_firm, 2000, ALL_ACTIONS),
        (large_firm, 2000, ALL_ACTIONS, True),
        *((small_firm, seed, PLAIN_ACTIONS) for seed in range(100)),
        *((small_firm, seed, ALL_ACTIONS) for seed in range(300)),
        *((small_firm, seed, ALL_ACTIONS, True) for seed in range(300, 400)),
        *((layered_firm, seed, MOSTLY_FREEZES) for seed in range(200)),
        *((layered_firm, seed, MOSTLY_PERCENTAGES) for seed in range(200)),
        *((layered_firm, seed, MOSTLY_PERCENTAGES, 6) for seed in range(200, 400)),
    ]
    with multiprocessing.Pool(4) as pool:
        pool.starmap(in_own_folder, cases, chunksize=1)
