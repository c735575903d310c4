import ./rule_file

const listed: Str = embed "../example/catalog.csv"
const set_largest = "set,92233720368547758.07"

// The first row is on line 2.
fn refused_line(rows: [Str], columns: Str = "client,matter,office,from,to") -> Size? {
  firm = catalog.read(listed)
  agreed = rule_file.read("action,amount,{columns}\n" + rows.join("\n"), firm)
  check(firm, agreed) catch raise { return raise.line }
  none
}

test "the raise that passes the largest rate is named" {
  expect refused_line([
    "set,40000000000000000,,,,,", "raise,100%,,,,,", "raise,20%,,,,,", "raise,1%,,,,,",
  ]) == 4
}

test "one day of one piece of work is enough" {
  day = each("0000-01-01", "2027-06-30", "9999-12-31")
  expect refused_line(["{set_largest},Acme,Patents,,,{day}", "raise,1%,,,Paris,{day},"]) == 3
}

test "a later rule doesn't excuse it" {
  expect refused_line(["{set_largest},,,,,", "raise,1%,,,,,", "{each("set", "cap")},1,,,,,"]) == 3
}

test "a raise that never meets the large rate is accepted" {
  expect refused_line(["{set_largest},Acme,,,,", `raise,1%,"Birch, Inc.",,,,`]) is none
  expect refused_line(["{set_largest},Acme,Merger,,,", "raise,1%,Acme,Patents,,,"]) is none
  expect refused_line(["{set_largest},,,London,,", "raise,1%,,,Paris,,"]) is none
  expect refused_line(["{set_largest},,,,,2026-12-31", "raise,1%,,,,2027-01-01,"]) is none
  expect refused_line(["{set_largest},,,,,", "cap,800,,,,,", "raise,1%,,,,,"]) is none
  expect refused_line(["raise,1%,,,,,", "{set_largest},,,,,", "raise,0%,,,,,"]) is none
}

test "a raise is judged by its rounded rate" {
  expect refused_line(["{set_largest},", "raise,0%,5", "set,1,"], "round_to") == 3
  expect refused_line(["set,46116860184273879.04,", "raise,100%,1"], "round_to") is none
}

test "a discount that would round past the largest rate leaves it for the next raise" {
  expect refused_line(["{set_largest},", "discount,0%,5"], "round_to") is none
  expect refused_line(["{set_largest},", "discount,0%,5", "raise,1%,"], "round_to") == 4
}
