// How one rule bears on another. The warnings are defined in these terms.
part of rules

// This is a `set` that's below the line, and covers the work.
pub spec fn Rule.replaces(self, line: Size, work: Work) -> Bool {
  @term.action is :set(_) and @line > line and @applies_to(work)
}

// This is a firm-wide raise that's below the line, and covers the work.
pub spec fn Rule.raises_after(self, line: Size, work: Work) -> Bool {
  @term.action is :raise(_, _) and @clients is :all and @line > line and @applies_to(work)
}

// This is a freeze that reads the rule, for the work's matter, seniority and office.
pub spec fn Rule.reads(self, rule: Rule, rules: [SharedRule], work: Work) -> Bool {
  @term.action is :freeze(_, as_of)
    and @line > rule.line
    and @selects_names(work)
    and rule.applies_to(work.on(as_of))
    and every set in rules {
      set.line >= @line or not set.replaces(rule.line, work.on(as_of))
    }
}

// This is a freeze that covers the rule's `as_of` day, for the work's matter, seniority and office,
// but is too far down to count in the rule's base.
pub spec fn Rule.is_missed_by(self, rule: Rule, work: Work) -> Bool {
  @term.action is :freeze(_, _)
    and @line > rule.line
    and rule.term.action is :freeze(_, as_of)
    and @applies_to(work.on(as_of))
}

// This is a discount or a raise whose cells all read the same as those of the rule above it.
pub spec fn Rule.repeats_cells_of(self, earlier: Rule) -> Bool {
  @term.action is :discount(_, _) | :raise(_, _)
    and @line > earlier.line
    and @term == earlier.term
    and (@clients, @matters) == (earlier.clients, earlier.matters)
    and (@seniorities, @offices) == (earlier.seniorities, earlier.offices)
    and @days == earlier.days
    and (@is_from_blank, @is_to_blank) == (earlier.is_from_blank, earlier.is_to_blank)
}
