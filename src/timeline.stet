// Cuts a block's days apart wherever its calculation changes.
import ./pieces { Piece }
import ./rates { calculate }
import ./rules { SharedRule }
import ./work { Block, Day, Span }

// Returns the pieces in order of date. Each rule has to select all of the block's names.
pub fn cut_days(rules: [SharedRule], block: Block) -> List<Piece> {
  var pieces = List<Piece>(), first: Int = block.days.first
  while first <= block.days.last {
    last = last_steady_day(rules, Span { first, last: block.days.last })
    calculation = calculate(rules.filter(rule => rule.days.has(first)).map(rule => rule.term))

    // Only neighbors are joined, so days with no rate always keep the priced ones apart.
    if edit pieces.last() is some(previous) and previous.calculation == calculation {
      previous.block.days.last = last
    } else {
      pieces.push(Piece { block: Block { ..block, days: Span { first, last } }, calculation })
    }

    first = last + 1
  }

  pieces
}

// The last of these days on which just the same rules are in force as on the first.
fn last_steady_day(rules: [SharedRule], days: Span) -> Day {
  var last = days.last
  for rule in rules {
    if rule.days.first > days.first {
      last = min(last, rule.days.first - 1)
    } else if rule.days.last >= days.first {
      last = min(last, rule.days.last)
    }
  }

  last
}
