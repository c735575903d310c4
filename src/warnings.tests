import ./rule_file

const listed = """
  kind,name,client
  seniority,Partner,
  seniority,Associate,
  office,London,
  client,Acme,
  matter,Merger,Acme
  matter,Patents,Acme
  client,Birch,
  matter,Lease,Birch
  """

const year_2027 = Span { first: 20_819, last: 21_183 }

// The first row is on line 2.
fn warned(rows: [Str], last_columns: Str = "from,to") -> List<Text> {
  firm = catalog.read(listed)
  agreed =
    rule_file.read("action,amount,client,matter,seniority,{last_columns}\n" + rows.join("\n"), firm)
  find(firm, agreed, year_2027).map(warning => "{warning.line}: {warning.reason.message()}")
}

test "a rule of any action above the standard set is wholly replaced" {
  expect warned([
    "{each("cap,700", "discount,10%", "set,800")},{each("", "Acme")},,,,",
    "set,800,,,,,",
  ]) == ["2: wholly replaced, first by the set on line 3"]
}

test "several sets may replace a rule between them, and the first that covers any is named" {
  expect warned(["cap,700,Acme,,,,", "", "set,800,Acme,,Partner,,", "set,400,,,Associate,,"])
    == ["2: wholly replaced, first by the set on line 4"]
  expect warned([
    "cap,700,Acme,,,,",
    "set,1,Birch,,,,",
    "set,2,,,,,2026-12-31",
    "set,3,Acme,,,2027-07-01,",
    "set,4,Acme,,,,2027-06-30",
  ]) == ["2: wholly replaced, first by the set on line 5"]
}

test "work that has no rate isn't a rule's work" {
  expect warned(["cap,700,,,,,", "set,800,,,Partner,,"])
    == ["2: wholly replaced, first by the set on line 3"]
  expect warned(["cap,700,,,Associate,,", "set,800,,,Partner,,"]) == []
}

test "a client's rule that gives way to a firm-wide set is partly replaced" {
  expect warned([
    "set,800,,,,,",
    "discount,10%,Acme,,,,",
    "set,500,Acme,Patents,,,2027-03-31",
    "set,840,,,,2027-04-01,",
  ]) == ["3: partly replaced by the firm-wide set on line 5"]
  expect warned(["set,700,Acme,,,,", "set,800,,,,{each("2027-01-02", "2027-12-31")},"])
    == ["2: partly replaced by the firm-wide set on line 3"]
}

test "a rule that starts late gets just that warning, and replaces nothing" {
  expect warned(["cap,700,Acme,,,2028-01-01,", "set,800,Acme,,,,", "set,900,,,,2028-01-01,"])
    == ["2: starts after the period", "4: starts after the period"]
}

test "ordinary rules get no warning" {
  expect warned([]) == []
  expect warned(["cap,700,Acme,,,,2026-12-31", "set,800,,,,,"]) == []
  expect warned(["set,800,,,,,", "cap,900,Acme,,,,"]) == []
  expect warned(["set,800,,,,,", "discount,10%,Acme,,,,", "set,500,Acme,Patents,,,"]) == []
  expect warned(["set,800,,,,,", "set,840,,,,2027-04-01,"]) == []
}

test "a set that lists every client isn't firm-wide" {
  expect warned(["set,700,Acme,,,,", "set,800,Acme|Birch,,Partner,,"]) == []
}

fn warned_with_as_of(rows: [Str]) -> List<Text> { warned(rows, "from,to,as_of") }

test "a rule that a freeze reads isn't wholly replaced, whatever the freeze's days" {
  days = each(",", ",2026-08-31", "2028-01-01,")
  others: List<Text> = if days == "2028-01-01," { ["4: starts after the period"] } else { [] }
  expect warned_with_as_of([
    "set,800,,,,,,",
    "set,900,,,,2027-01-01,,",
    "freeze,0%,Acme,,,{days},2026-06-30",
  ]) == others
}

test "a freeze doesn't read a rule for other names or days, or through a set" {
  replaced = "2: wholly replaced, first by the set on line 3"
  (rule, set) = each(
    ("set,800,Birch,,,,,", "set,900,,,,2027-01-01,,"),
    ("set,800,,,Associate,,,", "set,900,,,,2027-01-01,,"),
    ("set,800,,,,2026-07-01,,", "set,900,,,,2027-01-01,,"),
    ("set,800,,,,,,", "set,900,,,,2026-06-30,,"),
  )

  expect warned_with_as_of([rule, set, "freeze,0%,Acme,,Partner,,2026-12-31,2026-06-30"])
    == [replaced]
}

test "several sets may hide a rule from a freeze between them" {
  above = "set,800,,,,,,\nset,900,,,,2027-01-01,,\nset,1,,,Partner,,2026-12-31,"
  freeze = "freeze,0%,,,,,,2026-06-30"
  expect warned_with_as_of([above, freeze]) == []
  expect warned_with_as_of([above, "set,2,,,Associate,,2026-12-31,", freeze])
    == ["2: wholly replaced, first by the set on line 3"]
}

test "a raise or a freeze may be replaced, or start late" {
  (action, as_of) = each(("raise", ""), ("freeze", "2026-12-31"))
  expect warned_with_as_of([
    "{action},1%,,,,,,{as_of}",
    "set,800,,,,,,",
    "{action},1%,Acme,,,,,{as_of}",
    "set,900,,,,2027-07-01,,",
    "{action},1%,,,,2028-01-01,,{as_of}",
  ])
    == [
      "2: wholly replaced, first by the set on line 3",
      "4: partly replaced by the firm-wide set on line 5",
      "6: starts after the period",
    ]
}

test "a client's set, cap or freeze is warned of the first firm-wide raise that covers its work" {
  expect warned_with_as_of([
    "set,800,,,,,,",
    each(
      "set,700,Acme,,Partner,,,",
      "cap,900,Acme,,Partner,,,",
      "freeze,0%,Acme,,Partner,,,2026-12-31",
    ),
    "raise,1%,Acme|Birch,,,,,",
    "raise,1%,,,Associate,,,",
    "raise,1%,,,,,2026-12-31,",
    "raise,1%,,,,2027-12-31,,",
    "raise,1%,,,,,,",
  ]) == ["3: followed by the firm-wide raise on line 7"]
}

test "a client's discount or raise may come before a firm-wide raise" {
  expect warned(["set,800,,,,,", "{each("discount", "raise")},1%,Acme,,,,", "raise,5%,,,,,"]) == []
}

test "a freeze lacks a base only for work that has a rate" {
  freeze = "freeze,0%,,,,,2027-06-30,2026-12-31"
  expect warned_with_as_of(["set,800,,,Partner,,,", "set,400,,,Associate,2027-07-01,,", freeze])
    == []
  expect warned_with_as_of(["set,800,,,Partner,,,", freeze, "set,400,,,Associate,2027-06-30,,"])
    == ["3: no rate to freeze on 2026-12-31"]
}

test "a rule gets the first warning that fits it" {
  above = "set,800,,,,2027-01-01,,\nfreeze,0%,Acme,,,,,2026-12-31"
  expect warned_with_as_of([above]) == ["3: no rate to freeze on 2026-12-31"]
  expect warned_with_as_of([above, "raise,5%,,,,,,"])
    == ["3: followed by the firm-wide raise on line 4"]
  expect warned_with_as_of([above, "raise,5%,,,,,,", "set,900,,,Partner,,,"])
    == ["3: partly replaced by the firm-wide set on line 5"]
}

test "a freeze belongs below the first freeze that covers its as_of, even one that has ended" {
  expect warned_with_as_of([
    "set,800,,,,,,",
    "freeze,3%,Acme,,,,,2026-12-31",
    "freeze,3%,Birch,,,,2026-12-31,2025-12-31",
    "freeze,3%,Acme,,,,2026-12-30,2025-12-31",
    "cap,900,Acme,,,,,",
    "freeze,3%,Acme,Patents,,2026-12-31,2026-12-31,2025-12-31",
    "freeze,3%,,,,,,2025-12-31",
  ]) == ["3: belongs below the freeze on line 7"]
}

test "a freeze is out of order only for names that it has work for" {
  freezes = "freeze,3%,,,,,,2026-12-31\nfreeze,3%,,,Associate,,2026-12-31,2025-12-31"
  expect warned_with_as_of(["set,800,,,Partner,,,", "set,400,,,Associate,,2026-12-31,", freezes])
    == []
  expect warned_with_as_of(["set,800,,,Partner,,,", "set,400,,,Associate,,2027-01-01,", freezes])
    == ["4: belongs below the freeze on line 5"]
}

test "a freeze that lacks a base is warned of that, and not of its order" {
  expect warned_with_as_of([
    "set,800,,,,2027-01-01,,", "freeze,3%,,,,,,2026-12-31", "freeze,3%,,,,,2026-12-31,2025-12-31",
  ]) == ["3: no rate to freeze on 2026-12-31"]
}

fn warned_with_round_to(rows: [Str]) -> List<Text> { warned(rows, "round_to") }

test "rounding cancels a term if it comes back to the rate, or would go past it" {
  (rate, term) = each(
    ("125", "discount,1%"),
    ("784", "discount,0.1%"),
    ("780", "raise,0.1%"),
    ("781", "raise,0.1%"),
  )
  expect warned_with_round_to(["set,{rate},,,,", "{term},,,,5"])
    == ["3: rounding cancels it for some work"]
}

test "rounding isn't blamed for what a blank round_to would do too" {
  (rate, term) = each(
    ("400", "discount,100%"),
    ("0", "discount,10%"),
    ("0", "raise,10%"),
    ("0.01", "discount,60%"),
    ("782", "raise,0%"),
    ("125", "discount,0.0001%"),
  )
  expect warned_with_round_to(["set,{rate},,,,", "{term},,,,5"]) == []
}

test "rounding cancels a raise that would otherwise pass the largest rate" {
  expect warned_with_round_to(["set,92233720368547758.07,,,,", "raise,1%,,,,90000000000000000"])
    == ["3: rounding cancels it for some work"]
}

test "rounding is judged on the rate above it, even for work that a later set replaces" {
  expect warned_with_round_to([
    "set,800,,,,", "cap,124,,,Associate,", "discount,1%,,,,5", "set,400,,,Associate,",
  ]) == ["3: wholly replaced, first by the set on line 5", "4: rounding cancels it for some work"]
  expect warned_with_round_to(["set,800,,,Partner,", "discount,1%,,,,5", "set,124,,,Associate,"])
    == []
}

test "rounding is judged on a frozen rate, but only within the period" {
  to = each("2026-12-31", "2027-01-01")
  found = warned(
    [
      "set,124,,,,,,,",
      "set,800,,,,2026-07-01,,,",
      "freeze,0%,,,,,{to},2026-06-30,",
      "discount,1%,,,,,,,5",
    ],
    "from,to,as_of,round_to",
  )
  expected: List<Text> = if to == "2027-01-01" {
    ["5: rounding cancels it for some work"]
  } else {
    []
  }

  expect found == expected
}

fn warned_of_pair(first: Str, second: Str) -> List<Text> {
  warned(["set,800,,,,,,,", first, second], "from,to,round_to,source")
}

test "a repeat's cells are compared as they're read" {
  expect warned_of_pair(
    "raise,10%,Acme,Merger|Patents,Partner,2027-02-01,,5,Letter",
    "RAISE,10.00 %,acme|ACME,patents | merger,partner, 2027-02-01 , ,5.0, Letter ",
  ) == ["4: repeats line 3"]
}

test "a rule that differs in any cell is no repeat, and a blank equals only a blank" {
  other = each(
    "raise,10%,Acme,,,,,,Letter",
    "discount,10.0001%,Acme,,,,,,Letter",
    "discount,10%,Acme|Birch,,,,,,Letter",
    "discount,10%,Acme,Merger|Patents,,,,,Letter",
    "discount,10%,Acme,,Partner|Associate,,,,Letter",
    "discount,10%,Acme,,,0000-01-01,,,Letter",
    "discount,10%,Acme,,,,9999-12-31,,Letter",
    "discount,10%,Acme,,,,,0.01,Letter",
    "discount,10%,Acme,,,,,,letter",
    "discount,10%,Acme,,,,,,",
  )

  expect warned_of_pair("discount,10%,Acme,,,,,,Letter", other) == []
}

test "a repeat names the nearest rule that it repeats, and a cap is no repeat" {
  (discount, cap) = ("discount,10%,,,,,", "cap,700,,,,,")
  expect warned(["set,800,,,,,", discount, cap, discount, cap, discount])
    == ["5: repeats line 3", "7: repeats line 5"]
}

test "a rule is no repeat if the sets between cover all its work" {
  (above, raise) =
    ("set,800,,,,,,\nraise,5%,,,,,,\nfreeze,9%,,,,,2026-12-31,2026-06-30", "raise,5%,,,,,,")
  partners = "set,900,,,Partner,,,"
  expect warned_with_as_of([above, partners, "set,400,,,Associate,2027-01-01,,", raise]) == []
  expect warned_with_as_of([above, partners, "set,400,,,Associate,2027-01-02,,", raise])
    == ["7: repeats line 3"]
}

test "a repeat needs some work, and gives way to the other warnings" {
  ended = "discount,10%,,,,,2026-12-31"
  expect warned(["set,800,,,,,", ended, ended]) == []
  expect warned_with_round_to(["set,127,,,,", "discount,1%,,,,5", "discount,1%,,,,5"])
    == ["4: rounding cancels it for some work"]
}
