// What one piece of work can show about a rule. The claims of fates.stet take a rule's fate apart
// into these facts, and it has one pass for each kind.
import ./cutting { is_drawn_from, stand_in_for }
import ./rules { Rule, SharedRule, all_select, cents_above, cents_for, is_set_by_any }
import ./work { Block, Work }

pub type Fact =
  | read_by_freeze          // Found by `add_reads`.
  | base(BaseFact)          // Found by `add_bases`.
  | below(BelowFact)        // Found by `add_rules_below`.
  | rounding(RoundingFact)  // Found by `add_rounding`.

// A case that ends in `by_line` is about some rule that's on that line or above it.
pub type BaseFact = lacking | missed_freeze_by_line(Size)

pub type BelowFact =
  | survives_past(Size)
  | set_by_line(Size)
  | firm_wide_set_by_line(Size)
  | firm_wide_raise_by_line(Size)

pub type RoundingFact = frees | cancels

// This work shows the fact about the rule on this line.
pub spec fn shows(rules: [SharedRule], work: Work, line: Size, fact: Fact) -> Bool {
  match fact {
    :read_by_freeze => is_read(rules, work, line)
    :base(of_base) => is_set_by_any(rules, work) and any rule in rules {
      rule.line == line and rule.applies_to(work) and of_base.holds(rules, work, rule.value)
    }
    :below(of_below) => is_set_by_any(rules, work)
      and (any rule in rules { rule.line == line and rule.applies_to(work) })
      and of_below.holds(rules, work, line)
    :rounding(of_rounding) => any rule in rules {
      rule.line == line
        and rule.applies_to(work)
        and of_rounding.holds(rule.value, cents_above(rules, line, work))
    }
  }
}

pub spec fn is_read(rules: [SharedRule], work: Work, line: Size) -> Bool {
  any rule in rules {
    rule.line == line and any freeze in rules { freeze.reads(rule.value, rules, work) }
  }
}

// The rule is a freeze, and this is what's wrong with its base for the work.
pub spec fn BaseFact.holds(self, rules: [SharedRule], work: Work, rule: Rule) -> Bool {
  match self {
    :lacking => rule.term.action is :freeze(_, as_of) and every set in rules {
      not (set.line < rule.line and set.term.action is :set(_) and set.applies_to(work.on(as_of)))
    }
    :missed_freeze_by_line(last) => any freeze in rules {
      freeze.is_missed_by(rule, work) and freeze.line <= last
    }
  }
}

// This is what the rules below the line do to the work.
pub spec fn BelowFact.holds(self, rules: [SharedRule], work: Work, line: Size) -> Bool {
  match self {
    :survives_past(last) => every set in rules { set.line > last or not set.replaces(line, work) }
    :set_by_line(last) => any set in rules { set.replaces(line, work) and set.line <= last }
    :firm_wide_set_by_line(last) => any set in rules {
      set.replaces(line, work) and set.line <= last and set.clients is :all
    }
    :firm_wide_raise_by_line(last) => any raise in rules {
      raise.raises_after(line, work) and raise.line <= last
    }
  }
}

// Only its `round_to` makes the rule do this to the rate.
spec fn RoundingFact.holds(self, rule: Rule, before: Int?) -> Bool {
  match self {
    :frees => rule.term.action.rounding_frees(before)
    :cancels => rule.term.action.rounding_cancels(before)
  }
}

pub proof fn stand_ins_show_the_same(few: [SharedRule], rules: [SharedRule], block: Block) {
  require is_drawn_from(few, rules)
  require every work: Work {
    if block.covers(work) { stand_in_for(few, rules, work) }
  }

  claim every work: Work, line: Size, fact: Fact {
    if block.covers(work) {
      shows(few, work, line, fact) == shows(rules, work, line, fact)
    }
  }
}

// Two pieces of work show the same facts, if no rule tells them apart.
pub proof fn alike_work_shows_the_same(
  rules: [SharedRule],
  a: Work,
  b: Work,
  line: Size,
  fact: Fact,
) {
  require all_select(rules, a) and all_select(rules, b)
  require every rule in rules { rule.days.has(a.day) == rule.days.has(b.day) }
  claim shows(rules, a, line, fact) == shows(rules, b, line, fact)

  alike_work_has_one_rate(rules.filter(rule => rule.line < line), a, b)
}

proof fn alike_work_has_one_rate(rules: [SharedRule], a: Work, b: Work) {
  require all_select(rules, a) and all_select(rules, b)
  require every rule in rules { rule.days.has(a.day) == rule.days.has(b.day) }
  claim cents_for(rules, a) == cents_for(rules, b)

  if rules.last() is some(last) {
    above = rules[..rules.size - 1]
    alike_work_has_one_rate(above, a, b)
    if last.term.action is :freeze(_, as_of) {
      alike_work_has_one_rate(above, a.on(as_of), b.on(as_of))
    }
  }
}
