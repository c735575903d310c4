const firm = """
  kind,name,client
  client,Acme,
  client,Birch,
  matter,Merger,Acme
  matter,Lease,Birch
  matter,Merger,Birch
  seniority,Partner,
  seniority,Associate,
  office,London,
  office,Paris,
  """

const header = "action,amount,client,matter,seniority,office,from,to,source\n"

fn rule(row: Str) -> Rule { read(header + row, catalog.read(firm))[0].value }

fn refusal(row: Str) -> Text {
  _ = rule(row) catch e { return "{e.line else 0}: {e.message}" }
  "accepted"
}

test "a blank cell selects everything" {
  days = Span { first: earliest_day, last: latest_day }
  expect rule("set,450.5,,,,,,,") == Rule { term: Term { action: :set(450.50) }, days }
  expect rule("cap,0,,,,,0000-01-01,9999-12-31,") == Rule { term: Term { action: :cap(0) }, days }
}

test "each cell narrows its own category" {
  expect rule("Discount,12.5 %,birch,Merger,Partner,Paris | London,1970-01-02,1970-01-31,Letter")
    == Rule {
      term: Term { action: :discount(12.5), source: "Letter" },
      clients: :only(Set.of([1])),
      matters: :only(Set.of([1])),
      seniorities: :only(Set.of([0])),
      offices: :only(Set.of([0, 1])),
      days: Span { first: 1, last: 30 },
    }
}

test "a rate that could be misread is refused" {
  amount = each("", "-1", "+1", "1e3", "1.500", "1,500", "$5", "5%", ".5", "92233720368547758.08")
  expect refusal("{each("set", "cap")},\"{amount}\",,,,,,,")
    == "2: \"{amount}\" isn't a rate such as 450 or 1250.50"
}

test "a discount that could be misread is refused" {
  amount = each("", "%", "10", "0.1", "-1%", "100.0001%", "1.00001%", "10%%")
  expect refusal("discount,{amount},,,,,,,")
    == "2: \"{amount}\" isn't a discount from 0% to 100%, such as 12.5%"
}

test "any amount reads back as it's printed" (rate: Rate, discount: Discount) {
  expect parse_rate("{rate}") == rate
  expect parse_discount("{discount}%") == discount
}

test "unknown names are refused" {
  expect refusal("raise,1,,,,,,,") == `2: the action "raise" isn't set, discount or cap`
  expect refusal("set,1,Acne,,,,,,") == `2: unknown client "Acne"`
  expect refusal("set,1,Acme,Lease,,,,,") == `2: unknown matter "Lease"`
  expect refusal("set,1,,,*,,,,") == `2: unknown seniority "*"`
  expect refusal("set,1,,,,London|,,,") == `2: unknown office ""`
}

test "a matter needs one client" {
  expect refusal("set,1,{each("", "Acme|Birch")},Merger,,,,,")
    == "2: a rule that names a matter has to name just one client"
}

test "bad dates are refused" {
  expect refusal("set,1,,,,,2027-02-29,,") == `2: "2027-02-29" isn't a date such as 2027-03-31`
  expect refusal("set,1,,,,,,3/4/2027,") == `2: "3/4/2027" isn't a date such as 2027-03-31`
  expect refusal("set,1,,,,,2027-03-02,2027-03-01,") == "2: the rule ends before it begins"
}
