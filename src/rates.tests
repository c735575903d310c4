fn calculate(terms: [Term]) -> Calculation {
  var steps = List<Step>()
  for term in terms { term.apply_to(edit steps, none) }
  steps
}

fn worked(actions: [Action]) -> Text { describe(calculate(actions.map(action => Term { action }))) }

test "discounts and caps apply in their declared order" {
  expect worked([:set(500), :discount(10, none), :cap(400)])
    == "set 500.00; less 10% = 450.00; capped at 400.00"
  expect worked([:set(500), :cap(400), :discount(10, none)])
    == "set 500.00; capped at 400.00; less 10% = 360.00"
}

test "each discount is rounded to the cent, and half a cent goes up" {
  expect worked([:set(100.01), :discount(50, none), :discount(50, none)])
    == "set 100.01; less 50% = 50.01; less 50% = 25.01"
  expect worked([:set(100), :discount(33.3333, none)]) == "set 100.00; less 33.3333% = 66.67"
  expect worked([:set(0.04), :discount(90, none)]) == "set 0.04; less 90% = 0.00"
}

test "a set starts afresh" {
  expect worked([:set(500), :discount(10, none), :cap(100), :set(450)]) == "set 450.00"
  expect worked([:cap(100), :discount(10, none), :set(450)]) == "set 450.00"
}

test "a discount or a cap alone gives no rate" {
  expect calculate([Term { action: :discount(10, none) }, Term { action: :cap(100) }]).is_empty()
}

test "free work has a rate" {
  expect worked([:set(0)]) == "set 0.00"
  expect worked([:set(500), :discount(100, none)]) == "set 500.00; less 100% = 0.00"
}

test "a term that leaves the rate as it was isn't a step" {
  expect worked([:set(500), :cap(500), :cap(600), :discount(0, none)]) == "set 500.00"
}

test "the largest rate is discounted exactly" {
  expect worked([:set(92233720368547758.07), :discount(50, none)])
    == "set 92233720368547758.07; less 50% = 46116860184273879.04"
}

test "a step names its source" {
  steps = calculate([
    Term { action: :set(500), source: "Standard" },
    Term { action: :discount(12.5, none), source: "Acme letter" },
  ])

  expect describe(steps) == "set 500.00 (Standard); less 12.5% = 437.50 (Acme letter)"
}

test "each raise is rounded to the cent, and half a cent goes up" {
  expect worked([:set(400.10), :raise(5, none), :raise(2.50, none)])
    == "set 400.10; plus 5% = 420.11; plus 2.5% = 430.61"
}

test "a raise that changes nothing isn't a step" {
  expect worked([:raise(5, none)]) == ""
  expect worked([:raise(5, none), :set(0.09), :raise(0, none), :raise(5, none)]) == "set 0.09"
}

test "a raise may reach the largest rate, but not pass it" {
  expect worked([:set(76861433640456465.06), :raise(20, none)]).ends_with("= 92233720368547758.07")
  expect worked([:set(46116860184273879.04), :raise(100, none)]) fails TooLarge {}
}

test "a rate is rounded to the nearest multiple, and the next step starts from there" {
  expect worked([:set(785), :raise(4.5, 5), :discount(12.5, 1)])
    == "set 785.00; plus 4.5% to the nearest 5.00 = 820.00; less 12.5% to the nearest 1.00 = 718.00"
  expect worked([:set(400), :discount(10, 1000)])
    == "set 400.00; less 10% to the nearest 1000.00 = 0.00"
}

test "half a multiple goes up, and the figure isn't rounded to the cent first" {
  expect worked([:set(1000), :raise(0.25, 5)]).ends_with("= 1005.00")
  expect worked([:set(1000), :raise(0.2499, 5)]) == "set 1000.00"
  expect worked([:set(1), :discount(92.5, 0.03)]).ends_with("= 0.09")
  expect worked([:set(1), :discount(92.5001, 0.03)]).ends_with("= 0.06")
}

test "rounding never makes a discount raise a rate, or a raise lower one" {
  expect worked([:set(784), :discount(each(0, 0.1), 5)]) == "set 784.00"
  expect worked([:set(782), :raise(each(0, 0.05), 5)]) == "set 782.00"
  expect worked([:set(400), :raise(10, 1000)]) == "set 400.00"
}

test "rounding alone may move a rate the way that its action goes" {
  expect worked([:set(782), :discount(0, 5)]) == "set 782.00; less 0% to the nearest 5.00 = 780.00"
  expect worked([:set(784), :raise(0, 5)]) == "set 784.00; plus 0% to the nearest 5.00 = 785.00"
}

test "it's the rounded rate that may not pass the largest" {
  expect worked([:set(46116860184273879.03), :raise(100, 5)]) fails TooLarge {}
  expect worked([:set(46116860184273879.04), :raise(100, 1)]).ends_with("= 92233720368547758.00")
  expect worked([:set(largest_rate), :discount(0, 5)]) == "set 92233720368547758.07"
}

test "a rate may be rounded to the largest" {
  expect worked([:set(50000000000000000), :raise(1, largest_rate)]).ends_with("= {largest_rate}")
  expect worked([:set(largest_rate), :discount(50, largest_rate)]) == "set {largest_rate}"
  expect worked([:set(largest_rate), :discount(50.0001, largest_rate)]).ends_with("= 0.00")
}

test "rounding to 0.01 gives the same rate as a blank" (rate: Rate, percent: Adjustment) {
  expect discounted(rate, percent, 0.01) == discounted(rate, percent, none)
  expect raised(rate, percent, 0.01) == raised(rate, percent, none)
}
