// Works out the base of each freeze, and the rate on any day, for rules that all select one matter,
// seniority and office. It fails if a raise takes one past the largest rate.
//
// A base may depend on every freeze above it, so each is worked out once, from the top down.
// Following the definition would take twice as long for each freeze.
import ./rates { Rate, is_too_large }
import ./rules { Rule, SharedRule, all_select, cents_for, in_line_order }
import ./work { Day, Work, latest_day }

// The raise on this line takes the work's rate past the largest.
pub spec fn overflows(rules: [SharedRule], line: Size, work: Work) -> Bool {
  rule = rules.last() else return false
  above = rules[..rules.size - 1]
  overflows(above, line, work)
    or (rule.line == line
      and rule.term.action is :raise(_, _)
      and not is_too_large(cents_for(above, work))
      and is_too_large(cents_for(rules, work)))
}

// The raise on this line takes a rate past the largest.
pub data Overflow { line: Size }

pub fn unchecked_overflow() -> never { panic("overflow.check refuses these rules") }

pub spec fn are_bases(bases: [Rate?], rules: [SharedRule], work: Work) -> Bool {
  bases.size == rules.size
    and every at in 0..rules.size { bases[at]?.units == rules[at].base_for(rules[..at], work) }
}

// The rules that apply to this work are just those in force on the day.
pub spec fn apply_as_on(rules: [SharedRule], day: Day, work: Work) -> Bool {
  every rule in rules { rule.applies_to(work) == rule.days.has(day) }
}

// Returns a base for each rule, which is none unless it's a freeze that finds a rate.
pub fn find_bases(rules: [SharedRule]) -> List<Rate?> {
  claim if succeeds {
    every work: Work {
      if all_select(rules, work) { are_bases(result, rules, work) }
    }
  }

  claim if fails Overflow { line } {
    every work: Work {
      if all_select(rules, work) {
        any day: Day { overflows(rules, line, work.on(day)) }
      }
    }
  }

  var bases = List<Rate?>()
  for at, rule in rules {
    invariant every work: Work {
      if all_select(rules, work) { are_bases(bases, rules[..at], work) }
    }

    base = if rule.as_of() is some(day) { rate_on(rules[..at], bases, day) } else { none }
    bases.push(base)
  }

  bases
}

pub fn rate_on(rules: [SharedRule], bases: [Rate?], day: Day) -> Rate? {
  claim if succeeds {
    every work: Work {
      if apply_as_on(rules, day, work) and are_bases(bases, rules, work) {
        result?.units == cents_for(rules, work)
          and every line: Size { not overflows(rules, line, work) }
      }
    }
  }

  claim if fails Overflow { line } {
    every work: Work {
      if apply_as_on(rules, day, work) and are_bases(bases, rules, work) {
        overflows(rules, line, work)
      }
    }
  }

  var rate: Rate? = none
  for at, rule in rules {
    invariant every work: Work {
      if apply_as_on(rules, day, work) and are_bases(bases, rules, work) {
        rate?.units == cents_for(rules[..at], work)
          and every line: Size { not overflows(rules[..at], line, work) }
      }
    }

    if not rule.days.has(day) { continue }
    rate = rule.term.action.apply(rate, bases[at]) catch _ { fail Overflow { line: rule.line } }
  }

  rate
}

// The rule's base misses a freeze that's on this line or above it.
pub spec fn misses_freeze(rules: [SharedRule], work: Work, rule: Rule, last_line: Size) -> Bool {
  any freeze in rules { freeze.is_missed_by(rule, work) and freeze.line <= last_line }
}

spec fn is_first_missed(line: Size?, rules: [SharedRule], work: Work, rule: Rule) -> Bool {
  every last: Size {
    (line is some(first) and first <= last) == misses_freeze(rules, work, rule, last)
  }
}

pub spec fn are_first_missed(lines: [Size?], rules: [SharedRule], work: Work) -> Bool {
  lines.size == rules.size
    and every at, rule in rules { is_first_missed(lines[at], rules, work, rule.value) }
}

// For each rule, the line of the first freeze below it that covers its `as_of` day.
pub fn first_missed_freezes(rules: [SharedRule]) -> List<Size?> {
  proved require in_line_order(rules)
  claim every work: Work {
    if all_select(rules, work) { are_first_missed(result, rules, work) }
  }

  var lines: List<Size?> = List.filled(rules.size, none), first_frozen_day = latest_day
  for at, rule in reverse rules {
    invariant every below in at..rules.size {
      rules[below].as_of() is none or first_frozen_day <= rules[below].days.first
    }

    invariant every work: Work {
      if all_select(rules, work) {
        every done in at..rules.size {
          is_first_missed(lines[done], rules, work, rules[done].value)
        }
      }
    }

    as_of = rule.as_of() else continue

    // Freezes that come earliest first need no search.
    if first_frozen_day <= as_of {
      lines[at] = rules[at + 1..].first_where(
        below => below.as_of() is not none and below.days.has(as_of)
      )?.line
    }

    first_frozen_day = min(first_frozen_day, rule.days.first)
  }

  lines
}
