// Finds the rules that were probably meant to count for more than they do.
import ./catalog { Catalog }
import ./deletion { deleting_keeps_steps, is_in_no_base, without }
import ./facts { Fact, shows }
import ./fates { Fate, Fates }
import ./repeats { is_nearest_with_same_cells, nearest_with_same_cells }
import ./rules {
  Rule, SharedRule, cents_for, in_line_order, is_set_by_any, only_a_set_gives_a_rate, steps_for,
}
import ./work { Day, Span, Work, date_text }

pub type Reason =
  | starts_late
  | wholly_replaced(set_line: Size)
  | partly_replaced(set_line: Size)
  | followed_by_raise(raise_line: Size)
  | no_base(as_of: Day)
  | belongs_below(freeze_line: Size)
  | rounded_to_free
  | canceled_by_rounding
  | repeats(earlier_line: Size)

pub data Warning { line: Size, reason: Reason }

pub fn Reason.message(self) -> Text {
  match self {
    :starts_late => "starts after the period"
    :wholly_replaced(line) => "wholly replaced, first by the set on line {line}"
    :partly_replaced(line) => "partly replaced by the firm-wide set on line {line}"
    :followed_by_raise(line) => "followed by the firm-wide raise on line {line}"
    :no_base(as_of) => "no rate to freeze on {date_text(as_of)}"
    :belongs_below(line) => "belongs below the freeze on line {line}"
    :rounded_to_free => "rounding makes some work free"
    :canceled_by_rounding => "rounding cancels it for some work"
    :repeats(line) => "repeats line {line}"
  }
}

// A rule, and all that its warning depends on.
spec data Case { catalog: Catalog, rules: List<SharedRule>, period: Span, rule: Rule }

// A rule's work is what it covers, within the period, that has a rate.
spec fn Case.has_work(self, work: Work) -> Bool {
  @rule.applies_to(work)
    and @catalog.has_work(work, @period)
    and cents_for(@rules, work) is not none
}

spec fn Case.loses_work_to(self, set: Rule) -> Bool {
  any work: Work { @has_work(work) and set.replaces(@rule.line, work) }
}

spec fn Case.is_wholly_replaced(self) -> Bool {
  (any work: Work { @has_work(work) }) and every work: Work {
    if @has_work(work) {
      any set in @rules { set.replaces(@rule.line, work) }
    }
  }
}

spec fn Case.is_read(self) -> Bool {
  any work: Work {
    @catalog.has_work(work, @period) and any freeze in @rules { freeze.reads(@rule, @rules, work) }
  }
}

spec fn Case.is_followed_by(self, raise: Rule) -> Bool {
  any work: Work { @has_work(work) and raise.raises_after(@rule.line, work) }
}

spec fn Case.above(self) -> [SharedRule] { @rules.filter(other => other.line < @rule.line) }

spec fn Case.lacks_base(self) -> Bool {
  @rule.term.action is :freeze(_, _)
    and any work: Work { @has_work(work) and @rule.base_for(@above(), work) is none }
}

spec fn Case.belongs_below(self, freeze: Rule) -> Bool {
  any work: Work { @has_work(work) and freeze.is_missed_by(@rule, work) }
}

spec fn Case.is_rounded_to_free(self) -> Bool {
  any work: Work {
    @has_work(work) and @rule.term.action.rounding_frees(cents_for(@above(), work))
  }
}

spec fn Case.is_canceled_by_rounding(self) -> Bool {
  any work: Work {
    @has_work(work) and @rule.term.action.rounding_cancels(cents_for(@above(), work))
  }
}

spec fn Case.repeats(self, earlier: Rule) -> Bool {
  @rule.repeats_cells_of(earlier) and any work: Work {
    @has_work(work) and every set in @rules {
      set.line >= @rule.line or not set.replaces(earlier.line, work)
    }
  }
}

// The definition of the warning that a rule gets, which the code is proved against.
spec fn Case.calls_for(self, reason: Reason?) -> Bool {
  if @rule.days.first > @period.last {
    reason is some(:starts_late)
  } else if @is_wholly_replaced() and not @is_read() {
    reason is some(:wholly_replaced(line))
      and (any set in @rules { set.line == line and @loses_work_to(set.value) })
      and every set in @rules { set.line >= line or not @loses_work_to(set.value) }
  } else if @rule.clients is :only(_)
      and (any set in @rules { set.clients is :all and @loses_work_to(set.value) }) {
    reason is some(:partly_replaced(line))
      and (any set in @rules {
        set.line == line and set.clients is :all and @loses_work_to(set.value)
      })
      and every set in @rules {
        set.line >= line or not (set.clients is :all and @loses_work_to(set.value))
      }
  } else if @rule.clients is :only(_)
      and @rule.term.action is :set(_) | :cap(_) | :freeze(_, _)
      and (any raise in @rules { @is_followed_by(raise.value) }) {
    reason is some(:followed_by_raise(line))
      and (any raise in @rules { raise.line == line and @is_followed_by(raise.value) })
      and every raise in @rules { raise.line >= line or not @is_followed_by(raise.value) }
  } else if @lacks_base() and @rule.term.action is :freeze(_, as_of) {
    reason is some(:no_base(day)) and day == as_of
  } else if (any freeze in @rules { @belongs_below(freeze.value) }) {
    reason is some(:belongs_below(line))
      and (any freeze in @rules { freeze.line == line and @belongs_below(freeze.value) })
      and every freeze in @rules { freeze.line >= line or not @belongs_below(freeze.value) }
  } else if @is_rounded_to_free() {
    reason is some(:rounded_to_free)
  } else if @is_canceled_by_rounding() {
    reason is some(:canceled_by_rounding)
  } else if (any earlier in @rules { @repeats(earlier.value) }) {
    reason is some(:repeats(line))
      and (any earlier in @rules { earlier.line == line and @repeats(earlier.value) })
      and every earlier in @rules { earlier.line <= line or not @repeats(earlier.value) }
  } else {
    reason is none
  }
}

pub fn find(catalog: Catalog, rules: [SharedRule], period: Span) -> List<Warning> {
  proved require in_line_order(rules)

  // Each warning is the one that its rule calls for, and none is left out.
  claim every warning in result {
    any rule in rules {
      rule.line == warning.line
        and Case { catalog, rules, period, rule: rule.value }.calls_for(warning.reason)
    }
  }

  claim every rule in rules {
    Case { catalog, rules, period, rule: rule.value }.calls_for(none)
      or any warning in result { warning.line == rule.line }
  }

  // They're in the order of the file, and no rule gets two.
  claim every j in 0..result.size {
    every i in 0..j { result[i].line < result[j].line }
  }

  found = Fates(catalog, rules, period)
  candidates = nearest_with_same_cells(rules)
  var warnings = List<Warning>()
  for at, rule in rules {
    invariant every j in 0..warnings.size {
      at > 0
        and warnings[j].line <= rules[at - 1].line
        and every i in 0..j { warnings[i].line < warnings[j].line }
    }

    fate = found.of_line(rule.line)
    repeated = repeated_line(rule.value, candidates[at], found)
    spec case = Case { catalog, rules, period, rule: rule.value }
    proof same_cells_give_repeat(case, at, candidates[at], found)
    proof fate_gives_reason(case, at, fate, repeated)
    reason = reason_for(rule.value, fate, repeated, period) else continue
    warnings.push(Warning { line: rule.line, reason })
  }

  warnings
}

// The candidate is the line of the nearest rule above with the same cells. The two have the same
// work, so this one is a repeat if any of the candidate's survives past it.
fn repeated_line(rule: Rule, candidate: Size?, found: Fates) -> Size? {
  if found.of_line(try candidate).survival.goes_past(rule.line) { candidate } else { none }
}

fn reason_for(rule: Rule, fate: Fate, repeated: Size?, period: Span) -> Reason? {
  if rule.days.first > period.last { return :starts_late }
  if fate.survival is :until(_) and not fate.is_read and fate.first_set is some(line) {
    return :wholly_replaced(line)
  }

  if rule.clients is :only(_) {
    if fate.first_firm_wide_set is some(line) { return :partly_replaced(line) }
    if rule.term.action is :set(_) | :cap(_) | :freeze(_, _)
        and fate.first_firm_wide_raise is some(line) {
      return :followed_by_raise(line)
    }
  }

  if fate.lacks_base { return :no_base(try rule.as_of()) }
  if fate.first_missed_freeze is some(line) { return :belongs_below(line) }
  if fate.is_rounded_to_free { return :rounded_to_free }
  if fate.is_canceled_by_rounding { return :canceled_by_rounding }
  :repeats(try repeated)
}

spec fn Case.is_nearest_repeated(self, line: Size?) -> Bool {
  (line is none or any earlier in @rules { earlier.line == line and @repeats(earlier.value) })
    and every earlier in @rules {
      if @repeats(earlier.value) { line is some(nearest) and earlier.line <= nearest }
    }
}

proof fn same_cells_give_repeat(case: Case, at: Size, candidate: Size?, found: Fates) {
  require in_line_order(case.rules)
    and at < case.rules.size
    and identical(case.rules[at].value, case.rule)
  require is_nearest_with_same_cells(candidate, case.rules, case.rule)
  require every line: Size, fact: Fact {
    found.of_line(line).has(fact) == any work: Work {
      case.catalog.has_work(work, case.period) and shows(case.rules, work, line, fact)
    }
  }

  claim case.is_nearest_repeated(repeated_line(case.rule, candidate, found))

  prove every work: Work {
    (cents_for(case.rules, work) is not none) == is_set_by_any(case.rules, work)
  } by {
    only_a_set_gives_a_rate(case.rules, work)
  }

  if candidate is some(line) {
    prove every work: Work {
      (any rule in case.rules { rule.line == line and rule.applies_to(work) })
        == case.rule.applies_to(work)
    }

    prove every work: Work {
      (case.catalog.has_work(work, case.period)
          and shows(case.rules, work, line, :below(:survives_past(case.rule.line))))
        == (case.has_work(work) and every set in case.rules {
          set.line >= case.rule.line or not set.replaces(line, work)
        })
    }
  }
}

proof fn fate_gives_reason(case: Case, at: Size, fate: Fate, repeated: Size?) {
  require in_line_order(case.rules)
    and at < case.rules.size
    and identical(case.rules[at].value, case.rule)
  require every fact: Fact {
    fate.has(fact) == any work: Work {
      case.catalog.has_work(work, case.period) and shows(case.rules, work, case.rule.line, fact)
    }
  }

  require case.is_nearest_repeated(repeated)
  claim case.calls_for(reason_for(case.rule, fate, repeated, case.period))

  prove every work: Work {
    (cents_for(case.rules, work) is not none) == is_set_by_any(case.rules, work)
  }

  prove (fate.survival is :to_the_end) == fate.has(:below(:survives_past(Size.largest())))
  prove every work: Work {
    (case.catalog.has_work(work, case.period)
        and shows(case.rules, work, case.rule.line, :below(:survives_past(Size.largest()))))
      == (case.has_work(work)
        and every set in case.rules { not set.replaces(case.rule.line, work) })
  }

  prove (fate.survival is :to_the_end) == any work: Work {
    case.has_work(work) and every set in case.rules { not set.replaces(case.rule.line, work) }
  }

  prove every set in case.rules {
    if case.loses_work_to(set.value) { fate.has(:below(:set_by_line(set.line))) }
  }

  prove every set in case.rules {
    if set.clients is :all and case.loses_work_to(set.value) {
      fate.has(:below(:firm_wide_set_by_line(set.line)))
    }
  }

  prove fate.has(:read_by_freeze) == case.is_read()
  prove every work: Work {
    (cents_for(case.above(), work) is none) == every set in case.rules {
      not (set.line < case.rule.line and set.term.action is :set(_) and set.applies_to(work))
    }
  } by {
    only_a_set_gives_a_rate(case.above(), work)
  }

  prove fate.has(:base(:lacking)) == case.lacks_base()
  prove fate.has(:rounding(:frees)) == case.is_rounded_to_free()
  prove fate.has(:rounding(:cancels)) == case.is_canceled_by_rounding()
  prove every raise in case.rules {
    if case.is_followed_by(raise.value) { fate.has(:below(:firm_wide_raise_by_line(raise.line))) }
  }

  if fate.first_firm_wide_raise is some(line) {
    prove fate.has(:below(:firm_wide_raise_by_line(line)))
  }

  prove every freeze in case.rules {
    if case.belongs_below(freeze.value) { fate.has(:base(:missed_freeze_by_line(freeze.line))) }
  }

  if fate.first_missed_freeze is some(line) {
    prove fate.has(:base(:missed_freeze_by_line(line)))
    prove any freeze in case.rules { freeze.line == line and case.belongs_below(freeze.value) }
  }

  if fate.first_set is some(line) {
    prove fate.has(:below(:set_by_line(line)))
    prove any set in case.rules { set.line == line and case.loses_work_to(set.value) }
  }

  if fate.first_firm_wide_set is some(line) {
    prove fate.has(:below(:firm_wide_set_by_line(line)))
    prove any set in case.rules {
      set.line == line and set.clients is :all and case.loses_work_to(set.value)
    }
  }
}

// Staff who delete a rule that's wholly replaced, or starts late, change no rate or calculation.
pub proof fn deleting_changes_nothing(
  catalog: Catalog,
  rules: [SharedRule],
  period: Span,
  at: Size,
  warning: Warning,
  work: Work,
) {
  require in_line_order(rules) and at < rules.size and catalog.has_work(work, period)
  require find(catalog, rules, period).has(warning)
  require warning.line == rules[at].line and warning.reason is :starts_late | :wholly_replaced(_)

  claim steps_for(without(rules, at), work) == steps_for(rules, work)
  claim cents_for(without(rules, at), work) == cents_for(rules, work)

  only_a_set_gives_a_rate(rules, work)
  prove rules[at].days.first > period.last
    or every freeze in rules { not freeze.reads(rules[at].value, rules, work) }

  // A freeze only looks back, so a rule that starts late is in no base for the period either.
  prove is_in_no_base(rules, at, work)
  deleting_keeps_steps(rules, at, work)
}
