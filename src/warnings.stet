// Finds the rules that were probably meant to count for more than they do.
import ./rules { Rule, SharedRule }
import ./work { Span }

pub type Reason = | starts_late

pub data Warning { line: Size, reason: Reason }

pub fn Reason.message(self) -> Text {
  match self {
    :starts_late => "starts after the period"
  }
}

// Returns the warnings in the order of the rules.
pub fn find(rules: [SharedRule], period: Span) -> List<Warning> {
  rules.filter_map(rule => Warning { line: rule.line, reason: try reason_for(rule.value, period) })
}

fn reason_for(rule: Rule, period: Span) -> Reason? {
  if rule.days.first > period.last { return :starts_late }
  none
}
