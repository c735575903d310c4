// What a rule does to an hourly rate, and the calculation that a series of rules leaves behind.

pub type Money = Decimal(2)
pub type Rate = Money where it >= 0
pub type Percentage = Decimal(4)
pub type Discount = Percentage where 0 <= it <= 100

const hundred_percent = 1_000_000  // In a Percentage's units.

pub type Action = set(Rate) | discount(Discount) | cap(Rate)

// An action, and the agreement that it comes from. The source may be empty.
pub data Term { action: Action, source: Text = "" }

// A term that took effect, and the rate that it left.
pub data Step { term: Term, rate: Rate }

// The last `set`, and then each term that lowered the rate. It's empty if there's no rate.
pub type Calculation = List<Step>

// The rate in cents that these terms give. This is the definition, which the code is proved
// against.
pub spec fn cents_after(terms: [Term]) -> Int? {
  last = terms.last() else return none
  before = cents_after(terms[..terms.size - 1])
  match last.action {
    :set(rate) => rate.units
    :discount(percent) => ((try before) * (1_000_000 - percent.units) + 500_000) / 1_000_000
    :cap(limit) => min(try before, limit.units)
  }
}

// The rate in cents that a calculation ends with.
pub spec fn final_cents(steps: [Step]) -> Int? { (try steps.last()).rate.units }

// The calculation begins with a `set`, and each later step follows from the one before.
pub spec fn adds_up(steps: [Step]) -> Bool {
  (steps.size == 0 or steps[0].term.action == :set(steps[0].rate))
    and every at in 1..steps.size { steps[at].lowers(steps[at - 1].rate.units) }
}

// The step lowers these cents to its cap, or to within half a cent of its exact discount.
spec fn Step.lowers(self, cents: Int) -> Bool {
  @rate.units < cents and match @term.action {
    :set(_) => false
    :discount(percent) =>
      -500_000 <= (cents - @rate.units) * 1_000_000 - cents * percent.units <= 500_000
    :cap(limit) => @rate == limit
  }
}

// The calculation that these terms give, which ends with the rate that they give.
pub spec fn steps_after(terms: [Term]) -> [Step] {
  claim final_cents(result) == cents_after(terms)

  // A client who checks it finds no term that wasn't agreed, and no sum that's wrong.
  claim every step in result { terms.has(step.term) }
  claim adds_up(result)

  term = terms.last() else return []
  before = steps_after(terms[..terms.size - 1])
  rate = term.action.apply(before.last()?.rate) else return before
  if term.action is :set(_) { return [Step { term, rate }] }
  if before.last()?.rate == rate { before } else { before + [Step { term, rate }] }
}

// The rate that this action leaves, if the rate was `before`.
pub fn Action.apply(self, before: Rate?) -> Rate? {
  // A discount or a cap never invents a rate, loses one or raises one.
  claim if self is not :set(_) { (result is none) == (before is none) }
  claim if self is not :set(_) and before is some(was) and result is some(now) { 0 <= now <= was }

  match self {
    :set(rate) => rate
    :discount(percent) => discounted(try before, percent)
    :cap(limit) => min(try before, limit)
  }
}

fn discounted(rate: Rate, percent: Discount) -> Rate {
  rate.mul_div(hundred_percent - percent.units, hundred_percent, :half_up) else never
}

// Applies the terms in order.
pub fn calculate(terms: [Term]) -> Calculation {
  claim result == steps_after(terms)
  claim final_cents(result) == cents_after(terms)

  var steps = List<Step>()
  for term in terms {
    before = steps.last()?.rate
    rate = term.action.apply(before) else continue
    if term.action is :set(_) { steps.clear() } else if before == rate { continue }
    steps.push(Step { term, rate })
  }

  steps
}

// Spells a calculation out, as in "set 500.00 (Standard); less 10% = 450.00 (Acme letter)".
pub fn describe(steps: [Step]) -> Text { steps.map(step => step.describe()).join("; ") }

fn Step.describe(self) -> Text {
  arithmetic = match @term.action {
    :set(_) => "set {@rate}"
    :discount(percent) => "less {percent.text().without_trailing_zeros()}% = {@rate}"
    :cap(_) => "capped at {@rate}"
  }

  if @term.source.is_empty() { arithmetic } else { "{arithmetic} ({@term.source})" }
}
