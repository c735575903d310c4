// Cuts a block's days apart wherever its calculation changes.
import ./bases { apply_as_on, are_bases, find_bases, unchecked_overflow }
import ./pieces { Piece, count_covering, follow_rules, none_lists_twice }
import ./rates { Calculation, Rate, in_cents }
import ./rules { SharedRule, steps_for }
import ./work { Block, Day, Span, Work }

// Returns the pieces in order of date.
pub fn cut_days(rules: [SharedRule], block: Block) -> List<Piece> {
  claim every work: Work { count_covering(result, work) == Int(block.covers(work)) }
  claim every work: Work {
    if every rule in rules { rule.selects_names(work) } { follow_rules(result, rules, work) }
  }

  claim every work: Work { block.lists_twice(work) or none_lists_twice(result, work) }

  bases = find_bases(rules) catch _ { unchecked_overflow() }
  var pieces = List<Piece>(), first: Int = block.days.first
  while first <= block.days.last {
    invariant if pieces.last() is some(previous) {
      previous.block == Block { ..block, days: previous.block.days }
        and previous.block.days.last == first - 1
    }

    // The days before `first` are covered once, with the calculations that the rules give.
    invariant every work: Work {
      count_covering(pieces, work) == Int(block.covers(work) and work.day < first)
        and if every rule in rules { rule.selects_names(work) } {
          follow_rules(pieces, rules, work)
        }
    }

    last = last_steady_day(rules, Span { first, last: block.days.last })
    calculation = calculation_on(rules, bases, first)

    // Only neighbors are joined, so days with no rate always keep the priced ones apart.
    if edit pieces.last() is some(previous) and previous.calculation == calculation {
      previous.block.days.last = last
    } else {
      pieces.push(Piece { block: Block { ..block, days: Span { first, last } }, calculation })
    }

    first = last + 1
  }

  pieces
}

fn calculation_on(rules: [SharedRule], bases: [Rate?], day: Day) -> Calculation {
  claim every work: Work {
    if are_bases(bases, rules, work) and apply_as_on(rules, day, work) {
      in_cents(result) == steps_for(rules, work)
    }
  }

  var steps: Calculation = []
  for at, rule in rules {
    invariant every work: Work {
      if are_bases(bases, rules, work) and apply_as_on(rules, day, work) {
        in_cents(steps) == steps_for(rules[..at], work)
      }
    }

    if not rule.days.has(day) { continue }
    rule.term.apply_to(edit steps, bases[at]) catch _ { unchecked_overflow() }
  }

  steps
}

// The last of these days on which just the same rules are in force as on the first.
pub fn last_steady_day(rules: [SharedRule], days: Span) -> Day {
  claim days.first <= result <= days.last
  claim every rule in rules {
    every day in days.first..=result { rule.days.has(day) == rule.days.has(days.first) }
  }

  var last = days.last
  for rule in rules {
    if rule.days.first > days.first {
      last = min(last, rule.days.first - 1)
    } else if rule.days.last >= days.first {
      last = min(last, rule.days.last)
    }
  }

  last
}
