// What a rule does to an hourly rate, and the calculation that a series of rules leaves behind.
import ./work { Day, date_text }

pub type Money = Decimal(2)
pub type Rate = Money where it >= 0
pub type Percentage = Decimal(4)
pub type Adjustment = Percentage where 0 <= it <= 100
pub type Increment = Money where it > 0

pub const largest_rate: Rate = 92_233_720_368_547_758.07
const hundred_percent = 1_000_000  // In a Percentage's units.

// A discount or a raise that has no `round_to` is rounded to the cent.
pub type Action =
  | set(Rate)
  | discount(Adjustment, round_to: Increment?)
  | cap(Rate)
  | raise(Adjustment, round_to: Increment?)
  | freeze(allowed: Adjustment, as_of: Day)

// An action, and the agreement that it comes from. The source may be empty.
pub data Term { action: Action, source: Text = "" }

// A term that took effect, and the rate that it left. Only a freeze has a base.
pub data Step { term: Term, base: Rate? = none, rate: Rate }

// The last `set`, and then each term that changed the rate. It's empty if there's no rate.
pub type Calculation = List<Step>

// A raise would take the rate past the largest.
pub data TooLarge {}

// The rate in cents that this action leaves. This is the definition, which the code is proved
// against.
pub spec fn Action.cents_after(self, before: Int?, base: Int?) -> Int? {
  match self {
    :set(rate) => rate.units
    :discount(percent, round_to) =>
      min(try before, cents_plus(try before, -percent.units, round_to))
    :cap(limit) => min(try before, limit.units)
    :raise(percent, round_to) => max(try before, cents_plus(try before, percent.units, round_to))
    :freeze(allowed, _) => if base is some(cents) {
      min(try before, cents_plus(cents, allowed.units, none))
    } else {
      before
    }
  }
}

// The cents plus so many millionths of them, to the nearest multiple, with a half going up.
spec fn cents_plus(cents: Int, millionths: Int, round_to: Increment?) -> Int {
  exact = cents * (1_000_000 + millionths)
  increment = round_to?.units else return (exact + 500_000) / 1_000_000
  (exact + increment * 500_000) / (increment * 1_000_000) * increment
}

// This action takes the rate to these cents, and with a blank `round_to` it wouldn't.
spec fn Action.only_rounding_gives(self, before: Int, cents: Int) -> Bool {
  blank: Action = match self {
    :discount(percent, _) => :discount(percent, none)
    :raise(percent, _) => :raise(percent, none)
    else => self
  }

  @cents_after(before, none) == cents and blank.cents_after(before, none) != cents
}

pub spec fn Action.rounding_frees(self, before: Int?) -> Bool {
  before is some(cents) and @only_rounding_gives(cents, 0)
}

pub spec fn Action.rounding_cancels(self, before: Int?) -> Bool {
  before is some(cents) and @only_rounding_gives(cents, cents)
}

pub spec fn is_too_large(rate: Int?) -> Bool { rate is some(cents) and cents > largest_rate.units }

// A step as the definitions have it, in cents that have no upper limit.
pub spec data ExactStep { term: Term, base: Int?, cents: Int }

pub spec fn in_cents(steps: [Step]) -> [ExactStep] {
  steps.map(step => ExactStep { term: step.term, base: step.base?.units, cents: step.rate.units })
}

// The rate in cents that a calculation ends with.
pub spec fn final_cents(steps: [ExactStep]) -> Int? { (try steps.last()).cents }

// The calculation begins with a `set`, and each later step follows from the one before.
pub spec fn adds_up(steps: [ExactStep]) -> Bool {
  (steps.size == 0 or (steps[0].term.action is :set(rate) and rate.units == steps[0].cents))
    and every at in 1..steps.size { steps[at].follows_from(steps[at - 1].cents) }
}

// The step moves the rate the right way, to its cap or to its percentage, rightly rounded.
spec fn ExactStep.follows_from(self, before: Int) -> Bool {
  match @term.action {
    :set(_) => false
    :discount(percent, round_to) =>
      @cents < before and is_rounded(@cents, before, -percent.units, round_to)
    :cap(limit) => @cents < before and @cents == limit.units
    :raise(percent, round_to) =>
      @cents > before and is_rounded(@cents, before, percent.units, round_to)
    :freeze(allowed, _) =>
      @cents < before and @base is some(base) and is_rounded(@cents, base, allowed.units, none)
  }
}

// These cents are the multiple of the increment that's nearest to the exact figure.
spec fn is_rounded(cents: Int, start: Int, millionths: Int, round_to: Increment?) -> Bool {
  cents % (round_to?.units else 1) == 0 and is_near(cents, start, millionths, round_to)
}

// These cents are within half an increment of the start plus so many millionths of it. Exactly half
// may be added, but not taken off.
spec fn is_near(cents: Int, start: Int, millionths: Int, round_to: Increment?) -> Bool {
  increment = round_to?.units else 1
  excess = (cents - start) * 1_000_000 - start * millionths
  -increment * 500_000 < excess <= increment * 500_000
}

// The rate that this action leaves, if the rate was `before`. Only a freeze looks at the base.
pub fn Action.apply(self, before: Rate?, base: Rate?) -> Rate? {
  claim if succeeds { result?.units == @cents_after(before?.units, base?.units) }
  claim fails == is_too_large(@cents_after(before?.units, base?.units))

  // Only a `set` gives a rate to work that had none, and nothing takes one away.
  claim if succeeds and self is not :set(_) { (result is none) == (before is none) }

  // A raise never lowers a rate, and the others never raise one.
  claim if succeeds and self is not :set(_) and before is some(was) and result is some(now) {
    if self is :raise(_, _) { now >= was } else { 0 <= now <= was }
  }

  // A rate that's moved with a `round_to` ends at a multiple of it.
  claim if succeeds
      and self is :discount(_, some(increment)) | :raise(_, some(increment))
      and result is some(now) {
    now == before or now.units % increment.units == 0
  }

  // Rounding costs neither side more than half an increment, even where the rate stays as it was.
  claim if succeeds and before is some(was) and result is some(now) {
    match self {
      :discount(percent, round_to) => is_near(now.units, was.units, -percent.units, round_to)
      :raise(percent, round_to) => is_near(now.units, was.units, percent.units, round_to)
      else => true
    }
  }

  // A client with a freeze never pays more than was allowed, but for half a cent of rounding.
  claim if succeeds and self is :freeze(allowed, _) and base is some(was) and result is some(now) {
    (now.units - was.units) * 1_000_000 <= was.units * allowed.units + 500_000
  }

  match self {
    :set(rate) => rate
    :discount(percent, round_to) => discounted(try before, percent, round_to)
    :cap(limit) => min(try before, limit)
    :raise(percent, round_to) => raised(try before, percent, round_to) else fail TooLarge {}
    :freeze(allowed, _) => frozen(try before, base else return before, allowed)
  }
}

pub fn Action.has_round_to(self) -> Bool { self is :discount(_, some(_)) | :raise(_, some(_)) }

// The action took one rate to the other, and with a blank `round_to` it wouldn't have.
pub fn Action.is_due_to_rounding(self, before: Rate, after: Rate) -> Bool {
  proved require @cents_after(before.units, none) == after.units
  claim result == @only_rounding_gives(before.units, after.units)

  match self {
    :discount(percent, _) => discounted(before, percent, none) != after
    :raise(percent, _) => raised(before, percent, none) != after
    :set(_) | :cap(_) | :freeze(_, _) => false
  }
}

fn frozen(rate: Rate, base: Rate, allowed: Adjustment) -> Rate {
  if rate <= base { return rate }
  limit = raised(base, allowed, none) else return rate  // No rate can reach that limit.
  min(rate, limit)
}

// The nearest multiple may be above the rate, but a discount never raises one.
fn discounted(rate: Rate, percent: Adjustment, round_to: Increment?) -> Rate {
  nearest = scaled(rate, hundred_percent - percent.units, round_to) else return rate
  min(rate, nearest)
}

// Returns none if that's past the largest rate. The nearest multiple may be below the rate, but a
// raise never lowers one.
pub fn raised(rate: Rate, percent: Adjustment, round_to: Increment?) -> Rate? {
  max(rate, try scaled(rate, hundred_percent + percent.units, round_to))
}

// So many millionths of the rate, rounded just once. Returns none if that's past the largest rate.
fn scaled(rate: Rate, millionths: Int, round_to: Increment?) -> Rate? {
  increment = round_to else return try rate.mul_div(millionths, hundred_percent, :half_up)
  exact = i128(rate.units) * millionths
  multiples = exact.div_round(i128(increment.units) * hundred_percent, :half_up) else never
  Money.units(try Int.of(multiples * increment.units))
}

// Applies one more term to a calculation.
pub fn Term.apply_to(self, edit steps: Calculation, base: Rate?) {
  before = steps.last()?.rate
  rate = @action.apply(before, base) else return
  if @action is :set(_) { steps.clear() } else if before == rate { return }
  steps.push(Step { term: self, base, rate })
}

// Spells a calculation out, as in "set 500.00 (Standard); less 10% = 450.00 (Acme letter)".
pub fn describe(steps: [Step]) -> Text { steps.map(step => step.describe()).join("; ") }

fn Step.describe(self) -> Text {
  arithmetic = match @term.action {
    :set(_) => "set {@rate}"
    :discount(percent, round_to) =>
      "less {percent_text(percent)}{rounding_text(round_to)} = {@rate}"
    :cap(_) => "capped at {@rate}"
    :raise(percent, round_to) => "plus {percent_text(percent)}{rounding_text(round_to)} = {@rate}"
    :freeze(allowed, as_of) => {
      base = @base else panic("a freeze with no base is never a step")
      held = "frozen at {base} as of {date_text(as_of)}"
      if allowed == 0 { held } else { "{held} plus {percent_text(allowed)} = {@rate}" }
    }
  }

  if @term.source.is_empty() { arithmetic } else { "{arithmetic} ({@term.source})" }
}

fn percent_text(percent: Adjustment) -> Text { "{percent.text().without_trailing_zeros()}%" }

fn rounding_text(round_to: Increment?) -> Text {
  if round_to is some(increment) { " to the nearest {increment}" } else { "" }
}
