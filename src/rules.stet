// The source rules, and what they mean for any one piece of work.
import ./rates { ExactStep, Term, adds_up, final_cents, is_too_large }
import ./work { Axis, Day, Id, Span, Work }

pub type Selection = all | only(Set<Id>)

pub fn Selection.has(self, id: Id) -> Bool {
  match self {
    :all => true
    :only(ids) => ids.has(id)
  }
}

pub data Rule {
  line: Size,  // In the rules file.
  term: Term,
  clients: Selection = :all,
  matters: Selection = :all,
  seniorities: Selection = :all,
  offices: Selection = :all,
  days: Span,
  // A blank date covers the same days as the earliest or the latest, but isn't the same cell.
  is_from_blank: Bool = false,
  is_to_blank: Bool = false,
} where term.action is not :freeze(_, as_of) or as_of < days.first

pub fn Rule.is_set(self) -> Bool { @term.action is :set(_) }

pub fn Rule.is_firm_wide_raise(self) -> Bool { @term.action is :raise(_, _) and @clients is :all }

// The day that a freeze takes its base from. Other rules have none.
pub fn Rule.as_of(self) -> Day? {
  if @term.action is :freeze(_, day) { day } else { none }
}

// Cutting makes many short lists of rules, which share them.
pub type SharedRule = Frozen<Rule>

pub type Category = client | axis(Axis)

pub fn Rule.selection(self, category: Category) -> read Selection {
  match category {
    :client => @clients
    :axis(:matter) => @matters
    :axis(:seniority) => @seniorities
    :axis(:office) => @offices
  }
}

pub spec fn Rule.selects_names(self, work: Work) -> Bool {
  (@clients is not :only(clients) or clients.has(work.client))
    and (@matters is not :only(matters) or matters.has(work.matter))
    and (@seniorities is not :only(seniorities) or seniorities.has(work.seniority))
    and (@offices is not :only(offices) or offices.has(work.office))
}

pub spec fn Rule.applies_to(self, work: Work) -> Bool {
  @selects_names(work) and @days.first <= work.day <= @days.last
}

pub spec fn all_select(rules: [SharedRule], work: Work) -> Bool {
  every rule in rules { rule.selects_names(work) }
}

pub spec fn in_line_order(rules: [SharedRule]) -> Bool {
  every j in 0..rules.size {
    every i in 0..j { rules[i].line < rules[j].line }
  }
}

// This is a `set` that's below the line, and covers the work.
pub spec fn Rule.replaces(self, line: Size, work: Work) -> Bool {
  @term.action is :set(_) and @line > line and @applies_to(work)
}

// This is a firm-wide raise that's below the line, and covers the work.
pub spec fn Rule.raises_after(self, line: Size, work: Work) -> Bool {
  @term.action is :raise(_, _) and @clients is :all and @line > line and @applies_to(work)
}

// This is a freeze that reads the rule, for the work's matter, seniority and office.
pub spec fn Rule.reads(self, rule: Rule, rules: [SharedRule], work: Work) -> Bool {
  @term.action is :freeze(_, as_of)
    and @line > rule.line
    and @selects_names(work)
    and rule.applies_to(work.on(as_of))
    and every set in rules {
      set.line >= @line or not set.replaces(rule.line, work.on(as_of))
    }
}

// This is a freeze that covers the rule's `as_of` day, for the work's matter, seniority and office,
// but is too far down to count in the rule's base.
pub spec fn Rule.is_missed_by(self, rule: Rule, work: Work) -> Bool {
  @term.action is :freeze(_, _)
    and @line > rule.line
    and rule.term.action is :freeze(_, as_of)
    and @applies_to(work.on(as_of))
}

// This is a discount or a raise whose cells all read the same as those of the rule above it.
pub spec fn Rule.repeats_cells_of(self, earlier: Rule) -> Bool {
  @term.action is :discount(_, _) | :raise(_, _)
    and @line > earlier.line
    and @term == earlier.term
    and (@clients, @matters) == (earlier.clients, earlier.matters)
    and (@seniorities, @offices) == (earlier.seniorities, earlier.offices)
    and @days == earlier.days
    and (@is_from_blank, @is_to_blank) == (earlier.is_from_blank, earlier.is_to_blank)
}

// The rate in cents that the source rules give this work, or none if they give it no rate.
pub spec fn cents_for(rules: [SharedRule], work: Work) -> Int? {
  claim result is not some(cents) or cents >= 0

  rule = rules.last() else return none
  above = rules[..rules.size - 1]
  if not rule.applies_to(work) { return cents_for(above, work) }
  base = if rule.term.action is :freeze(_, as_of) { cents_for(above, work.on(as_of)) } else { none }
  rule.term.action.cents_after(cents_for(above, work), base)
}

// The base in cents of a freeze that comes below these rules.
pub spec fn Rule.base_for(self, above: [SharedRule], work: Work) -> Int? {
  if @term.action is :freeze(_, as_of) { cents_for(above, work.on(as_of)) } else { none }
}

// The calculation that the source rules give this work, which ends with the rate that they give.
pub spec fn steps_for(rules: [SharedRule], work: Work) -> [ExactStep] {
  claim final_cents(result) == cents_for(rules, work)

  // A client who checks it finds no term that wasn't agreed, and no sum that's wrong.
  claim every step in result {
    any agreed in rules { agreed.applies_to(work) and agreed.term == step.term }
  }

  claim adds_up(result)

  rule = rules.last() else return []
  above = rules[..rules.size - 1]
  before = steps_for(above, work)
  if not rule.applies_to(work) { return before }
  cents = cents_for(rules, work) else return before
  step = ExactStep { term: rule.term, base: rule.base_for(above, work), cents }
  if rule.term.action is :set(_) { return [step] }
  if cents_for(above, work) == cents { before } else { before + [step] }
}

// The rate in cents that the rules above this line give the work.
pub spec fn cents_above(rules: [SharedRule], line: Size, work: Work) -> Int? {
  cents_for(rules.filter(rule => rule.line < line), work)
}

pub proof fn lines_above_come_first(rules: [SharedRule], at: Size) {
  require in_line_order(rules) and at < rules.size
  claim identical(rules.filter(rule => rule.line < rules[at].line), rules[..at])
}

// Two pieces of work have one rate, if no rule tells them apart.
pub proof fn alike_work_has_one_rate(rules: [SharedRule], a: Work, b: Work) {
  require all_select(rules, a) and all_select(rules, b)
  require every rule in rules { rule.days.has(a.day) == rule.days.has(b.day) }
  claim cents_for(rules, a) == cents_for(rules, b)

  if rules.last() is some(last) {
    above = rules[..rules.size - 1]
    alike_work_has_one_rate(above, a, b)
    if last.term.action is :freeze(_, as_of) {
      alike_work_has_one_rate(above, a.on(as_of), b.on(as_of))
    }
  }
}

// The raise on this line takes the work's rate past the largest.
pub spec fn overflows(rules: [SharedRule], line: Size, work: Work) -> Bool {
  rule = rules.last() else return false
  above = rules[..rules.size - 1]
  overflows(above, line, work)
    or (rule.line == line
      and rule.term.action is :raise(_, _)
      and not is_too_large(cents_for(above, work))
      and is_too_large(cents_for(rules, work)))
}

pub spec fn is_set_by_any(rules: [SharedRule], work: Work) -> Bool {
  any rule in rules { rule.term.action is :set(_) and rule.applies_to(work) }
}

pub proof fn only_a_set_gives_a_rate(rules: [SharedRule], work: Work) {
  claim (cents_for(rules, work) is not none) == is_set_by_any(rules, work)

  if rules.size > 0 { only_a_set_gives_a_rate(rules[..rules.size - 1], work) }
}

pub spec fn without(rules: [SharedRule], at: Size) -> [SharedRule] {
  if at < rules.size { rules[..at] + rules[at + 1..] } else { rules }
}

// No freeze that could cover this work takes its base from the rule at this position.
pub spec fn is_in_no_base(rules: [SharedRule], at: Size, work: Work) -> Bool {
  every below in at + 1..rules.size {
    if rules[below].term.action is :freeze(_, as_of)
        and as_of < work.day
        and rules[below].selects_names(work)
        and rules[at].applies_to(work.on(as_of)) {
      is_set_by_any(rules[at + 1..below], work.on(as_of))
    }
  }
}

// Unless it's in a base, a rule makes no difference to work that it doesn't cover, that a later
// `set` covers, or that has no rate.
pub proof fn deleting_keeps_steps(rules: [SharedRule], at: Size, work: Work) {
  require at < rules.size and is_in_no_base(rules, at, work)
  require not rules[at].applies_to(work)
    or is_set_by_any(rules[at + 1..], work)
    or not is_set_by_any(rules, work)

  claim steps_for(without(rules, at), work) == steps_for(rules, work)

  above = rules[..rules.size - 1]
  last = rules[rules.size - 1]
  if at < above.size {
    if not (last.term.action is :set(_) and last.applies_to(work)) {
      deleting_keeps_steps(above, at, work)
    }

    if last.term.action is :freeze(_, as_of) and last.applies_to(work) {
      deleting_keeps_steps(above, at, work.on(as_of))
    }
  }
}
