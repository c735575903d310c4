// Proves when a rule can be deleted without changing some work's calculation.
import ./rules { SharedRule, is_set_by_any, steps_for }
import ./work { Work }

pub spec fn without(rules: [SharedRule], at: Size) -> [SharedRule] {
  if at < rules.size { rules[..at] + rules[at + 1..] } else { rules }
}

// No freeze that could cover this work takes its base from the rule at this position.
pub spec fn is_in_no_base(rules: [SharedRule], at: Size, work: Work) -> Bool {
  every below in at + 1..rules.size {
    if rules[below].term.action is :freeze(_, as_of)
        and as_of < work.day
        and rules[below].selects_names(work)
        and rules[at].applies_to(work.on(as_of)) {
      is_set_by_any(rules[at + 1..below], work.on(as_of))
    }
  }
}

// Unless it's in a base, a rule makes no difference to work that it doesn't cover, that a later
// `set` covers, or that has no rate.
pub proof fn deleting_keeps_steps(rules: [SharedRule], at: Size, work: Work) {
  require at < rules.size and is_in_no_base(rules, at, work)
  require not rules[at].applies_to(work)
    or is_set_by_any(rules[at + 1..], work)
    or not is_set_by_any(rules, work)

  claim steps_for(without(rules, at), work) == steps_for(rules, work)

  above = rules[..rules.size - 1]
  last = rules[rules.size - 1]
  if at < above.size {
    if not (last.term.action is :set(_) and last.applies_to(work)) {
      deleting_keeps_steps(above, at, work)
    }

    if last.term.action is :freeze(_, as_of) and last.applies_to(work) {
      deleting_keeps_steps(above, at, work.on(as_of))
    }
  }
}
