// The source rules, and what they mean for any one piece of work. `cents_for` and `steps_for`
// are the definitions that the whole table is proved against.
part relations

import ./rates { ExactStep, Term, adds_up, final_cents }
import ./work { Axis, Day, Id, Span, Work }

pub type Selection = all | only(Set<Id>)

pub fn Selection.has(self, id: Id) -> Bool {
  match self {
    :all => true
    :only(ids) => ids.has(id)
  }
}

pub data Rule {
  line: Size,  // In the rules file.
  term: Term,
  clients: Selection = :all,
  matters: Selection = :all,
  seniorities: Selection = :all,
  offices: Selection = :all,
  days: Span,
  // A blank date covers the same days as the earliest or the latest, but isn't the same cell.
  is_from_blank: Bool = false,
  is_to_blank: Bool = false,
} where term.action is not :freeze(_, as_of) or as_of < days.first

// Cutting makes many short lists of rules, which share them.
pub type SharedRule = Frozen<Rule>

pub spec fn Rule.selects_names(self, work: Work) -> Bool {
  (@clients is not :only(clients) or clients.has(work.client))
    and (@matters is not :only(matters) or matters.has(work.matter))
    and (@seniorities is not :only(seniorities) or seniorities.has(work.seniority))
    and (@offices is not :only(offices) or offices.has(work.office))
}

pub spec fn Rule.applies_to(self, work: Work) -> Bool {
  @selects_names(work) and @days.first <= work.day <= @days.last
}

// The rate in cents that the source rules give this work, or none if they give it no rate.
pub spec fn cents_for(rules: [SharedRule], work: Work) -> Int? {
  claim result is not some(cents) or cents >= 0

  rule = rules.last() else return none
  above = rules[..rules.size - 1]
  if not rule.applies_to(work) { return cents_for(above, work) }
  base = if rule.term.action is :freeze(_, as_of) { cents_for(above, work.on(as_of)) } else { none }
  rule.term.action.cents_after(cents_for(above, work), base)
}

// The calculation that the source rules give this work, which ends with the rate that they give.
pub spec fn steps_for(rules: [SharedRule], work: Work) -> [ExactStep] {
  claim final_cents(result) == cents_for(rules, work)

  // A client who checks it finds no term that wasn't agreed, and no sum that's wrong.
  claim every step in result {
    any agreed in rules { agreed.applies_to(work) and agreed.term == step.term }
  }

  claim adds_up(result)

  rule = rules.last() else return []
  above = rules[..rules.size - 1]
  before = steps_for(above, work)
  if not rule.applies_to(work) { return before }
  cents = cents_for(rules, work) else return before
  step = ExactStep { term: rule.term, base: rule.base_for(above, work), cents }
  if rule.term.action is :set(_) { return [step] }
  if cents_for(above, work) == cents { before } else { before + [step] }
}

// The base in cents of a freeze that comes below these rules.
pub spec fn Rule.base_for(self, above: [SharedRule], work: Work) -> Int? {
  if @term.action is :freeze(_, as_of) { cents_for(above, work.on(as_of)) } else { none }
}

// The rate in cents that the rules above this line give the work.
pub spec fn cents_above(rules: [SharedRule], line: Size, work: Work) -> Int? {
  cents_for(rules.filter(rule => rule.line < line), work)
}

pub spec fn is_set_by_any(rules: [SharedRule], work: Work) -> Bool {
  any rule in rules { rule.term.action is :set(_) and rule.applies_to(work) }
}

pub proof fn only_a_set_gives_a_rate(rules: [SharedRule], work: Work) {
  claim (cents_for(rules, work) is not none) == is_set_by_any(rules, work)

  if rules.size > 0 { only_a_set_gives_a_rate(rules[..rules.size - 1], work) }
}

pub spec fn all_select(rules: [SharedRule], work: Work) -> Bool {
  every rule in rules { rule.selects_names(work) }
}

pub spec fn in_line_order(rules: [SharedRule]) -> Bool {
  every j in 0..rules.size {
    every i in 0..j { rules[i].line < rules[j].line }
  }
}

pub fn Rule.is_set(self) -> Bool { @term.action is :set(_) }

pub fn Rule.is_firm_wide_raise(self) -> Bool { @term.action is :raise(_, _) and @clients is :all }

// The day that a freeze takes its base from. Other rules have none.
pub fn Rule.as_of(self) -> Day? {
  if @term.action is :freeze(_, day) { day } else { none }
}

pub type Category = client | axis(Axis)

pub fn Rule.selection(self, category: Category) -> read Selection {
  match category {
    :client => @clients
    :axis(:matter) => @matters
    :axis(:seniority) => @seniorities
    :axis(:office) => @offices
  }
}
