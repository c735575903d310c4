// Works out the base of each freeze, and the rate on any day, for rules that all select one matter,
// seniority and office. It fails if a raise takes one past the largest rate.
//
// A base may depend on every freeze above it, so each is worked out once, from the top down.
// Following the definition would take twice as long for each freeze.
import ./rates { Rate, is_too_large }
import ./rules { SharedRule, all_select, cents_for }
import ./work { Day, Work }

// The raise on this line takes the work's rate past the largest.
pub spec fn overflows(rules: [SharedRule], line: Size, work: Work) -> Bool {
  rule = rules.last() else return false
  above = rules[..rules.size - 1]
  overflows(above, line, work)
    or (rule.line == line
      and rule.term.action is :raise(_, _)
      and not is_too_large(cents_for(above, work))
      and is_too_large(cents_for(rules, work)))
}

// The raise on this line takes a rate past the largest.
pub data Overflow { line: Size }

pub fn unchecked_overflow() -> never { panic("overflow.check refuses these rules") }

pub spec fn are_bases(bases: [Rate?], rules: [SharedRule], work: Work) -> Bool {
  bases.size == rules.size
    and every at in 0..rules.size { bases[at]?.units == rules[at].base_for(rules[..at], work) }
}

// The rules that apply to this work are just those in force on the day.
pub spec fn apply_as_on(rules: [SharedRule], day: Day, work: Work) -> Bool {
  every rule in rules { rule.applies_to(work) == rule.days.has(day) }
}

// Returns a base for each rule, which is none unless it's a freeze that finds a rate.
pub fn find_bases(rules: [SharedRule]) -> List<Rate?> {
  claim if succeeds {
    every work: Work {
      if all_select(rules, work) { are_bases(result, rules, work) }
    }
  }

  claim if fails Overflow { line } {
    every work: Work {
      if all_select(rules, work) {
        any day: Day { overflows(rules, line, work.on(day)) }
      }
    }
  }

  var bases = List<Rate?>()
  for at, rule in rules {
    invariant every work: Work {
      if all_select(rules, work) { are_bases(bases, rules[..at], work) }
    }

    base = if rule.as_of() is some(day) { rate_on(rules[..at], bases, day) } else { none }
    bases.push(base)
  }

  bases
}

pub fn rate_on(rules: [SharedRule], bases: [Rate?], day: Day) -> Rate? {
  claim if succeeds {
    every work: Work {
      if apply_as_on(rules, day, work) and are_bases(bases, rules, work) {
        result?.units == cents_for(rules, work)
          and every line: Size { not overflows(rules, line, work) }
      }
    }
  }

  claim if fails Overflow { line } {
    every work: Work {
      if apply_as_on(rules, day, work) and are_bases(bases, rules, work) {
        overflows(rules, line, work)
      }
    }
  }

  var rate: Rate? = none
  for at, rule in rules {
    invariant every work: Work {
      if apply_as_on(rules, day, work) and are_bases(bases, rules, work) {
        rate?.units == cents_for(rules[..at], work)
          and every line: Size { not overflows(rules[..at], line, work) }
      }
    }

    if not rule.days.has(day) { continue }
    rate = rule.term.action.apply(rate, bases[at]) catch _ { fail Overflow { line: rule.line } }
  }

  rate
}
