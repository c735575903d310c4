// Finds the rules that were probably meant to count for more than they do.
import ./catalog { Catalog }
import ./fates { Fate, Fates }
import ./rules { Rule, SharedRule }
import ./work { Span }

pub type Reason = starts_late | wholly_replaced(set_line: Size) | partly_replaced(set_line: Size)

pub data Warning { line: Size, reason: Reason }

pub fn Reason.message(self) -> Text {
  match self {
    :starts_late => "starts after the period"
    :wholly_replaced(line) => "wholly replaced, first by the set on line {line}"
    :partly_replaced(line) => "partly replaced by the firm-wide set on line {line}"
  }
}

// Returns the warnings in the order of the rules.
pub fn find(catalog: Catalog, rules: [SharedRule], period: Span) -> List<Warning> {
  found = Fates(catalog, rules, period)
  rules.filter_map(rule => {
    reason = try reason_for(rule.value, found.of_line(rule.line), period)
    Warning { line: rule.line, reason }
  })
}

fn reason_for(rule: Rule, fate: Fate, period: Span) -> Reason? {
  if rule.days.first > period.last { return :starts_late }
  if not fate.is_kept and fate.first_set is some(line) { return :wholly_replaced(line) }
  if rule.clients is :all { return none }
  :partly_replaced(try fate.first_firm_wide_set)
}
