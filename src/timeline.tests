import ./rates { Action, Term, describe }
import ./rules { Rule }
import ./work { earliest_day, latest_day }

fn during(first: Day, last: Day, action: Action) -> SharedRule {
  Frozen.of(Rule { line: 2, term: Term { action }, days: Span { first, last } })
}

fn timeline(rules: [SharedRule], days: Span = Span { first: 1, last: 30 }) -> List<Text> {
  block = Block { client: 0, matters: [0], seniorities: [0], offices: [0], days }
  cut_days(rules, block).map(piece => {
    "{piece.block.days.first} to {piece.block.days.last}: {describe(piece.calculation)}"
  })
}

test "an exception cuts a range in three, and includes both of its ends" {
  expect timeline([during(-5, 99, :set(100)), during(10, 10, :discount(10, none))])
    == ["1 to 9: set 100.00", "10 to 10: set 100.00; less 10% = 90.00", "11 to 30: set 100.00"]
}

test "neighbors with one calculation are joined" {
  expect timeline([during(16, 30, :set(100)), during(1, 15, :set(100)), during(5, 9, :cap(200))])
    == ["1 to 30: set 100.00"]
}

test "a day with no rate is never joined over" {
  expect timeline([during(1, 14, :set(100)), during(16, 30, :set(100)), during(1, 30, :cap(200))])
    == ["1 to 14: set 100.00", "15 to 15: ", "16 to 30: set 100.00"]
}

test "rules outside the period change nothing" {
  expect timeline([during(-5, 0, :set(100)), during(31, 40, :set(100))]) == ["1 to 30: "]
}

test "the period may be the whole calendar" {
  expect timeline([during(0, latest_day, :set(1))], Span { first: earliest_day, last: latest_day })
    == ["-719528 to -1: ", "0 to 2932896: set 1.00"]
}

test "a freeze takes its base from the rules above it, even outside the period" {
  expect timeline([
    during(-9, 99, :set(800)),
    during(-9, -1, :cap(700)),
    during(0, 20, :freeze(0, -1)),
    during(-9, -1, :discount(50, none)),
  ]) == ["1 to 20: set 800.00; frozen at 700.00 as of 1969-12-31", "21 to 30: set 800.00"]
}

test "a freeze's limit is rounded like a raise" {
  expect timeline([
    during(0, 0, :set(400.10)),
    during(1, 30, :set(500)),
    during(1, 30, :freeze(5, 0)),
  ]) == ["1 to 30: set 500.00; frozen at 400.10 as of 1970-01-01 plus 5% = 420.11"]
}

test "a freeze doesn't raise a rate, or give one to work that has none" {
  expect timeline([during(0, 0, :set(800)), during(1, 9, :set(700)), during(1, 30, :freeze(0, 0))])
    == ["1 to 9: set 700.00", "10 to 30: "]
}

test "a freeze with no base does nothing, but free work is a base" {
  later = [during(1, 30, :set(700)), during(1, 30, :freeze(0, 0))]
  expect timeline(later) == ["1 to 30: set 700.00"]
  expect timeline([during(0, 0, :set(0))] + later)
    == ["1 to 30: set 700.00; frozen at 0.00 as of 1970-01-01"]
}

test "a freeze whose limit is past the largest rate does nothing" {
  expect timeline([
    during(0, 0, :set(90000000000000000)),
    during(1, 30, :set(92233720368547758.07)),
    during(1, 30, :freeze(3, 0)),
  ]) == ["1 to 30: set 92233720368547758.07"]
}
