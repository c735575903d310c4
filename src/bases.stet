// Works out the base of each freeze, for rules that all select one matter, seniority and office.
//
// A base may depend on every freeze above it, so each is worked out once, from the top down.
// Following the definition would take twice as long for each freeze.
import ./rates { Rate }
import ./rules { SharedRule }
import ./work { Day }

// The raise on this line takes a rate past the largest.
pub data Overflow { line: Size }

pub fn unchecked_overflow() -> never { panic("overflow.check refuses these rules") }

// Returns a base for each rule, which is none unless it's a freeze that finds a rate.
pub fn find_bases(rules: [SharedRule]) -> List<Rate?> {
  var bases = List<Rate?>()
  for at, rule in rules {
    base = if rule.as_of() is some(day) { rate_on(rules[..at], bases, day) } else { none }
    bases.push(base)
  }

  bases
}

pub fn rate_on(rules: [SharedRule], bases: [Rate?], day: Day) -> Rate? {
  var rate: Rate? = none
  for at, rule in rules {
    if not rule.days.has(day) { continue }
    rate = rule.term.action.apply(rate, bases[at]) catch _ { fail Overflow { line: rule.line } }
  }

  rate
}
