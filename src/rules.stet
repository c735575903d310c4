// The source rules, and what they mean for any one piece of work.
import ./rates { Step, Term, cents_after, steps_after }
import ./work { Axis, Id, Span, Work }

pub type Selection = all | only(Set<Id>)

pub fn Selection.has(self, id: Id) -> Bool {
  match self {
    :all => true
    :only(ids) => ids.has(id)
  }
}

pub data Rule {
  line: Size,  // In the rules file.
  term: Term,
  clients: Selection = :all,
  matters: Selection = :all,
  seniorities: Selection = :all,
  offices: Selection = :all,
  days: Span,
}

pub fn Rule.is_set(self) -> Bool { @term.action is :set(_) }

// Cutting makes many short lists of rules, which share them.
pub type SharedRule = Frozen<Rule>

pub type Category = client | axis(Axis)

pub fn Rule.selection(self, category: Category) -> read Selection {
  match category {
    :client => @clients
    :axis(:matter) => @matters
    :axis(:seniority) => @seniorities
    :axis(:office) => @offices
  }
}

pub spec fn Rule.selects_names(self, work: Work) -> Bool {
  (@clients is not :only(clients) or clients.has(work.client))
    and (@matters is not :only(matters) or matters.has(work.matter))
    and (@seniorities is not :only(seniorities) or seniorities.has(work.seniority))
    and (@offices is not :only(offices) or offices.has(work.office))
}

pub spec fn Rule.applies_to(self, work: Work) -> Bool {
  @selects_names(work) and @days.first <= work.day <= @days.last
}

// The terms of the rules that apply to this work, in their declared order.
pub spec fn terms_for(rules: [SharedRule], work: Work) -> [Term] {
  rules.filter(rule => rule.applies_to(work)).map(rule => rule.term)
}

// The rate in cents that the source rules give this work, or none if they give it no rate.
pub spec fn cents_for(rules: [SharedRule], work: Work) -> Int? {
  cents_after(terms_for(rules, work))
}

// The calculation that the source rules give this work.
pub spec fn steps_for(rules: [SharedRule], work: Work) -> [Step] {
  steps_after(terms_for(rules, work))
}

// Leaving out rules that don't apply to some work doesn't change its terms.
pub proof fn narrowing_keeps_terms(rules: [SharedRule], keep: fn(SharedRule) -> Bool, work: Work) {
  claim if every rule in rules { keep(rule) or not rule.applies_to(work) } {
    terms_for(rules.filter(keep), work) == terms_for(rules, work)
  }

  if rules.size > 0 { narrowing_keeps_terms(rules[..rules.size - 1], keep, work) }
}
