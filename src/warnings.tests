import ./rule_file

const listed = """
  kind,name,client
  seniority,Partner,
  seniority,Associate,
  office,London,
  client,Acme,
  matter,Merger,Acme
  matter,Patents,Acme
  client,Birch,
  matter,Lease,Birch
  """

const year_2027 = Span { first: 20_819, last: 21_183 }

const columns: [Str] = [
  "client", "matter", "seniority", "from", "to", "as_of", "round_to", "source",
]

// A rule is written as its action and amount, and then its filled cells by name, as in
// "freeze 3%, client=Acme, as_of=2026-12-31". An empty one is a blank line.
fn row_of(rule: Str) -> Text {
  parts = rule.split_text(", ")
  (action, some(amount)) = parts[0].cut(' ') else return rule
  var cells: List<Text> = List.filled(columns.size, "")
  for part in parts[1..] {
    (column, some(cell)) = part.cut('=') else panic("a cell needs its column")
    cells[columns.find(column) else panic("unknown column")] = cell
  }

  "{action},{amount},{cells.join(",")}"
}

// The warnings that these rules get for 2027. The first rule is on line 2.
fn warned(written: [Str]) -> List<Text> {
  firm = catalog.read(listed)
  rows = written.map(rule => row_of(rule)).join("\n")
  agreed = rule_file.read("action,amount,{columns.join(",")}\n{rows}", firm)
  find(firm, agreed, year_2027).map(warning => "{warning.line}: {warning.reason.message()}")
}

test "a rule of any action above the standard set is wholly replaced" {
  expect warned([
    "{each("cap 700", "discount 10%", "set 800")}, client={each("", "Acme")}",
    "set 800",
  ]) == ["2: wholly replaced, first by the set on line 3"]
}

test "several sets may replace a rule between them, and the first that covers any is named" {
  expect warned([
    "cap 700, client=Acme",
    "",
    "set 800, client=Acme, seniority=Partner",
    "set 400, seniority=Associate",
  ]) == ["2: wholly replaced, first by the set on line 4"]
  expect warned([
    "cap 700, client=Acme",
    "set 1, client=Birch",
    "set 2, to=2026-12-31",
    "set 3, client=Acme, from=2027-07-01",
    "set 4, client=Acme, to=2027-06-30",
  ]) == ["2: wholly replaced, first by the set on line 5"]
}

test "work that has no rate isn't a rule's work" {
  expect warned(["cap 700", "set 800, seniority=Partner"])
    == ["2: wholly replaced, first by the set on line 3"]
  expect warned(["cap 700, seniority=Associate", "set 800, seniority=Partner"]) == []
}

test "a client's rule that gives way to a firm-wide set is partly replaced" {
  expect warned([
    "set 800",
    "discount 10%, client=Acme",
    "set 500, client=Acme, matter=Patents, to=2027-03-31",
    "set 840, from=2027-04-01",
  ]) == ["3: partly replaced by the firm-wide set on line 5"]
  expect warned(["set 700, client=Acme", "set 800, from={each("2027-01-02", "2027-12-31")}"])
    == ["2: partly replaced by the firm-wide set on line 3"]
}

test "a rule that starts late gets just that warning, and replaces nothing" {
  expect warned([
    "cap 700, client=Acme, from=2028-01-01",
    "set 800, client=Acme",
    "set 900, from=2028-01-01",
  ]) == ["2: starts after the period", "4: starts after the period"]
}

test "ordinary rules get no warning" {
  expect warned([]) == []
  expect warned(["cap 700, client=Acme, to=2026-12-31", "set 800"]) == []
  expect warned(["set 800", "cap 900, client=Acme"]) == []
  expect warned(["set 800", "discount 10%, client=Acme", "set 500, client=Acme, matter=Patents"])
    == []
  expect warned(["set 800", "set 840, from=2027-04-01"]) == []
}

test "a set that lists every client isn't firm-wide" {
  expect warned(["set 700, client=Acme", "set 800, client=Acme|Birch, seniority=Partner"]) == []
}

test "a rule that a freeze reads isn't wholly replaced, whatever the freeze's days" {
  (from, to) = each(("", ""), ("", "2026-08-31"), ("2028-01-01", ""))
  others: List<Text> = if from == "2028-01-01" { ["4: starts after the period"] } else { [] }
  expect warned([
    "set 800",
    "set 900, from=2027-01-01",
    "freeze 0%, client=Acme, from={from}, to={to}, as_of=2026-06-30",
  ]) == others
}

test "a freeze doesn't read a rule for other names or days, or through a set" {
  replaced = "2: wholly replaced, first by the set on line 3"
  (rule, set) = each(
    ("set 800, client=Birch", "set 900, from=2027-01-01"),
    ("set 800, seniority=Associate", "set 900, from=2027-01-01"),
    ("set 800, from=2026-07-01", "set 900, from=2027-01-01"),
    ("set 800", "set 900, from=2026-06-30"),
  )

  expect warned([
    rule,
    set,
    "freeze 0%, client=Acme, seniority=Partner, to=2026-12-31, as_of=2026-06-30",
  ]) == [replaced]
}

test "several sets may hide a rule from a freeze between them" {
  above: [Str] = ["set 800", "set 900, from=2027-01-01", "set 1, seniority=Partner, to=2026-12-31"]
  freeze = "freeze 0%, as_of=2026-06-30"
  expect warned(above + [freeze]) == []
  expect warned(above + ["set 2, seniority=Associate, to=2026-12-31", freeze])
    == ["2: wholly replaced, first by the set on line 3"]
}

test "a raise or a freeze may be replaced, or start late" {
  (action, as_of) = each(("raise", ""), ("freeze", "2026-12-31"))
  expect warned([
    "{action} 1%, as_of={as_of}",
    "set 800",
    "{action} 1%, client=Acme, as_of={as_of}",
    "set 900, from=2027-07-01",
    "{action} 1%, from=2028-01-01, as_of={as_of}",
  ])
    == [
      "2: wholly replaced, first by the set on line 3",
      "4: partly replaced by the firm-wide set on line 5",
      "6: starts after the period",
    ]
}

test "a client's set, cap or freeze is warned of the first firm-wide raise that covers its work" {
  expect warned([
    "set 800",
    each(
      "set 700, client=Acme, seniority=Partner",
      "cap 900, client=Acme, seniority=Partner",
      "freeze 0%, client=Acme, seniority=Partner, as_of=2026-12-31",
    ),
    "raise 1%, client=Acme|Birch",
    "raise 1%, seniority=Associate",
    "raise 1%, to=2026-12-31",
    "raise 1%, from=2027-12-31",
    "raise 1%",
  ]) == ["3: followed by the firm-wide raise on line 7"]
}

test "a client's discount or raise may come before a firm-wide raise" {
  expect warned(["set 800", "{each("discount", "raise")} 1%, client=Acme", "raise 5%"]) == []
}

test "a freeze lacks a base only for work that has a rate" {
  freeze = "freeze 0%, to=2027-06-30, as_of=2026-12-31"
  expect warned([
    "set 800, seniority=Partner",
    "set 400, seniority=Associate, from=2027-07-01",
    freeze,
  ]) == []
  expect warned([
    "set 800, seniority=Partner",
    freeze,
    "set 400, seniority=Associate, from=2027-06-30",
  ]) == ["3: no rate to freeze on 2026-12-31"]
}

test "a rule gets the first warning that fits it" {
  above: [Str] = ["set 800, from=2027-01-01", "freeze 0%, client=Acme, as_of=2026-12-31"]
  expect warned(above) == ["3: no rate to freeze on 2026-12-31"]
  expect warned(above + ["raise 5%"]) == ["3: followed by the firm-wide raise on line 4"]
  expect warned(above + ["raise 5%", "set 900, seniority=Partner"])
    == ["3: partly replaced by the firm-wide set on line 5"]
}

test "a freeze belongs below the first freeze that covers its as_of, even one that has ended" {
  expect warned([
    "set 800",
    "freeze 3%, client=Acme, as_of=2026-12-31",
    "freeze 3%, client=Birch, to=2026-12-31, as_of=2025-12-31",
    "freeze 3%, client=Acme, to=2026-12-30, as_of=2025-12-31",
    "cap 900, client=Acme",
    "freeze 3%, client=Acme, matter=Patents, from=2026-12-31, to=2026-12-31, as_of=2025-12-31",
    "freeze 3%, as_of=2025-12-31",
  ]) == ["3: belongs below the freeze on line 7"]
}

test "a freeze is out of order only for names that it has work for" {
  freezes: [Str] = [
    "freeze 3%, as_of=2026-12-31",
    "freeze 3%, seniority=Associate, to=2026-12-31, as_of=2025-12-31",
  ]
  expect warned(
    ["set 800, seniority=Partner", "set 400, seniority=Associate, to=2026-12-31"] + freezes
  ) == []
  expect warned(
    ["set 800, seniority=Partner", "set 400, seniority=Associate, to=2027-01-01"] + freezes
  ) == ["4: belongs below the freeze on line 5"]
}

test "a freeze that lacks a base is warned of that, and not of its order" {
  expect warned([
    "set 800, from=2027-01-01",
    "freeze 3%, as_of=2026-12-31",
    "freeze 3%, to=2026-12-31, as_of=2025-12-31",
  ]) == ["3: no rate to freeze on 2026-12-31"]
}

test "rounding cancels a term if it comes back to the rate, or would go past it" {
  (rate, term) = each(
    ("125", "discount 1%"),
    ("784", "discount 0.1%"),
    ("780", "raise 0.1%"),
    ("781", "raise 0.1%"),
  )
  expect warned(["set {rate}", "{term}, round_to=5"]) == ["3: rounding cancels it for some work"]
}

test "rounding isn't blamed for what a blank round_to would do too" {
  (rate, term) = each(
    ("400", "discount 100%"),
    ("0", "discount 10%"),
    ("0", "raise 10%"),
    ("0.01", "discount 60%"),
    ("782", "raise 0%"),
    ("125", "discount 0.0001%"),
  )
  expect warned(["set {rate}", "{term}, round_to=5"]) == []
}

test "rounding cancels a raise that would otherwise pass the largest rate" {
  expect warned(["set 92233720368547758.07", "raise 1%, round_to=90000000000000000"])
    == ["3: rounding cancels it for some work"]
}

test "rounding is judged on the rate above it, even for work that a later set replaces" {
  expect warned([
    "set 800",
    "cap 124, seniority=Associate",
    "discount 1%, round_to=5",
    "set 400, seniority=Associate",
  ]) == ["3: wholly replaced, first by the set on line 5", "4: rounding cancels it for some work"]
  expect warned([
    "set 800, seniority=Partner",
    "discount 1%, round_to=5",
    "set 124, seniority=Associate",
  ]) == []
}

test "rounding is judged on a frozen rate, but only within the period" {
  to = each("2026-12-31", "2027-01-01")
  found = warned([
    "set 124",
    "set 800, from=2026-07-01",
    "freeze 0%, to={to}, as_of=2026-06-30",
    "discount 1%, round_to=5",
  ])
  expected: List<Text> = if to == "2027-01-01" {
    ["5: rounding cancels it for some work"]
  } else {
    []
  }

  expect found == expected
}

test "a repeat's cells are compared as they're read" {
  expect warned([
    "set 800",
    "raise 10%, client=Acme, matter=Merger|Patents, seniority=Partner, from=2027-02-01, round_to=5, source=Letter",
    "RAISE 10.00 %, client=acme|ACME, matter=patents | merger, seniority=partner, from= 2027-02-01 , to= , round_to=5.0, source= Letter ",
  ]) == ["4: repeats line 3"]
}

test "a rule that differs in any cell is no repeat, and a blank equals only a blank" {
  other = each(
    "raise 10%, client=Acme, source=Letter",
    "discount 10.0001%, client=Acme, source=Letter",
    "discount 10%, client=Acme|Birch, source=Letter",
    "discount 10%, client=Acme, matter=Merger|Patents, source=Letter",
    "discount 10%, client=Acme, seniority=Partner|Associate, source=Letter",
    "discount 10%, client=Acme, from=0000-01-01, source=Letter",
    "discount 10%, client=Acme, to=9999-12-31, source=Letter",
    "discount 10%, client=Acme, round_to=0.01, source=Letter",
    "discount 10%, client=Acme, source=letter",
    "discount 10%, client=Acme",
  )

  expect warned(["set 800", "discount 10%, client=Acme, source=Letter", other]) == []
}

test "a repeat names the nearest rule that it repeats, and a cap is no repeat" {
  (discount, cap) = ("discount 10%", "cap 700")
  expect warned(["set 800", discount, cap, discount, cap, discount])
    == ["5: repeats line 3", "7: repeats line 5"]
}

test "a rule is no repeat if the sets between cover all its work" {
  raise = "raise 5%"
  above: [Str] = ["set 800", "raise 5%", "freeze 9%, to=2026-12-31, as_of=2026-06-30"]
  partners = "set 900, seniority=Partner"
  expect warned(above + [partners, "set 400, seniority=Associate, from=2027-01-01", raise]) == []
  expect warned(above + [partners, "set 400, seniority=Associate, from=2027-01-02", raise])
    == ["7: repeats line 3"]
}

test "a repeat needs some work, and gives way to the other warnings" {
  ended = "discount 10%, to=2026-12-31"
  expect warned(["set 800", ended, ended]) == []
  expect warned(["set 127", "discount 1%, round_to=5", "discount 1%, round_to=5"])
    == ["4: rounding cancels it for some work"]
}
