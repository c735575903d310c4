fn calculate(terms: [Term]) -> Calculation {
  var steps = List<Step>()
  for term in terms { term.apply_to(edit steps, none) }
  steps
}

fn worked(actions: [Action]) -> Text { describe(calculate(actions.map(action => Term { action }))) }

test "discounts and caps apply in their declared order" {
  expect worked([:set(500), :discount(10), :cap(400)])
    == "set 500.00; less 10% = 450.00; capped at 400.00"
  expect worked([:set(500), :cap(400), :discount(10)])
    == "set 500.00; capped at 400.00; less 10% = 360.00"
}

test "each discount is rounded to the cent, and half a cent goes up" {
  expect worked([:set(100.01), :discount(50), :discount(50)])
    == "set 100.01; less 50% = 50.01; less 50% = 25.01"
  expect worked([:set(100), :discount(33.3333)]) == "set 100.00; less 33.3333% = 66.67"
  expect worked([:set(0.04), :discount(90)]) == "set 0.04; less 90% = 0.00"
}

test "a set starts afresh" {
  expect worked([:set(500), :discount(10), :cap(100), :set(450)]) == "set 450.00"
  expect worked([:cap(100), :discount(10), :set(450)]) == "set 450.00"
}

test "a discount or a cap alone gives no rate" {
  expect calculate([Term { action: :discount(10) }, Term { action: :cap(100) }]).is_empty()
}

test "free work has a rate" {
  expect worked([:set(0)]) == "set 0.00"
  expect worked([:set(500), :discount(100)]) == "set 500.00; less 100% = 0.00"
}

test "a term that leaves the rate as it was isn't a step" {
  expect worked([:set(500), :cap(500), :cap(600), :discount(0)]) == "set 500.00"
}

test "the largest rate is discounted exactly" {
  expect worked([:set(92233720368547758.07), :discount(50)])
    == "set 92233720368547758.07; less 50% = 46116860184273879.04"
}

test "a step names its source" {
  steps = calculate([
    Term { action: :set(500), source: "Standard" },
    Term { action: :discount(12.5), source: "Acme letter" },
  ])

  expect describe(steps) == "set 500.00 (Standard); less 12.5% = 437.50 (Acme letter)"
}

test "each raise is rounded to the cent, and half a cent goes up" {
  expect worked([:set(400.10), :raise(5), :raise(2.50)])
    == "set 400.10; plus 5% = 420.11; plus 2.5% = 430.61"
}

test "a raise that changes nothing isn't a step" {
  expect worked([:raise(5)]) == ""
  expect worked([:raise(5), :set(0.09), :raise(0), :raise(5)]) == "set 0.09"
}

test "a raise may reach the largest rate, but not pass it" {
  expect worked([:set(76861433640456465.06), :raise(20)]).ends_with("= 92233720368547758.07")
  expect worked([:set(46116860184273879.04), :raise(100)]) fails TooLarge {}
}
