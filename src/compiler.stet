// Turns ordered rules into rows that never overlap.
//
// A client's matters are grouped by the rules that select them, then each group's seniorities, then
// its offices, and last its days are cut. On the way back, pieces are joined on each axis in turn.
// Work with no rate is cut and joined like the rest, so the pieces always make up the whole block.
import ./cutting { Cut, narrowed, selects_except }
import ./pieces { Joiner, Piece, count_covering, follow_rules, none_lists_twice }
import ./rates { Calculation, Rate, in_cents }
import ./rule_index { RuleIndex }
import ./rules { SharedRule, cents_for, steps_for }
import ./timeline { cut_days }
import ./work { Axis, Block, Work }

// A row of the import table.
pub data Row { block: Block, rate: Rate, calculation: Calculation }

// A block's rows, and the gaps that have no rate. Both are in the catalog's order, then by date.
pub data Compiled { rows: List<Row> = [], gaps: List<Block> = [] }

pub fn compile(by_client: RuleIndex, block: Block) -> Compiled {
  require by_client.category == :client
  spec rules = by_client.rules

  // Work that has a rate matches exactly one row, and no other work matches any.
  claim every work: Work {
    result.rows.count(row => row.block.covers(work))
      == Int(block.covers(work) and cents_for(rules, work) is not none)
  }

  // That row has the rate and the calculation that the rules give.
  claim every work: Work {
    every row in result.rows {
      if row.block.covers(work) {
        cents_for(rules, work) == row.rate.units
          and in_cents(row.calculation) == steps_for(rules, work)
      }
    }
  }

  // Work that has no rate is in exactly one gap, and no other work is in any.
  claim every work: Work {
    result.gaps.count(gap => gap.covers(work))
      == Int(block.covers(work) and cents_for(rules, work) is none)
  }

  // Whatever the rules mean, no work is billed twice, or goes missing without being reported.
  claim every work: Work {
    result.rows.count(row => row.block.covers(work)) + result.gaps.count(gap => gap.covers(work))
      == Int(block.covers(work))
  }

  // No row lists a name twice, unless the block did.
  claim every work: Work {
    block.lists_twice(work) or every row in result.rows { not row.block.lists_twice(work) }
  }

  claim terminates

  var pieces = cut_block(narrowed(by_client, block.client), block, [:matter, :seniority, :office])
  prove every work: Work { follow_rules(pieces, rules, work) }
  pieces.sort_with((a, b) => a.block.comes_before(b.block))
  prove every work: Work { follow_rules(pieces, rules, work) }
  prove every work: Work { count_covering(pieces, work) == Int(block.covers(work)) }
  prove every work: Work { block.lists_twice(work) or none_lists_twice(pieces, work) }
  prove every work: Work {
    every piece in pieces {
      if piece.block.covers(work) {
        (piece.calculation.size == 0) == (cents_for(rules, work) is none)
      }
    }
  }

  prove every work: Work {
    pieces.count(piece => piece.block.covers(work) and piece.calculation.size > 0)
      == Int(block.covers(work) and cents_for(rules, work) is not none)
  } by {
    cases cents_for(rules, work) is none
  }

  prove every work: Work {
    pieces.count(piece => piece.block.covers(work) and piece.calculation.size == 0)
      == Int(block.covers(work) and cents_for(rules, work) is none)
  } by {
    cases cents_for(rules, work) is none
  }

  set_gaps_apart(pieces)
}

fn set_gaps_apart(pieces: [Piece]) -> Compiled {
  claim every work: Work {
    result.rows.count(row => row.block.covers(work))
      == pieces.count(piece => piece.block.covers(work) and piece.calculation.size > 0)
  }

  claim every work: Work {
    result.gaps.count(gap => gap.covers(work))
      == pieces.count(piece => piece.block.covers(work) and piece.calculation.size == 0)
  }

  claim every row in result.rows {
    row.calculation.last()?.rate == row.rate and any piece in pieces {
      piece.block == row.block and piece.calculation == row.calculation
    }
  }

  var compiled = Compiled {}
  for piece in pieces {
    if piece.calculation.last() is some(step) {
      compiled.rows.push(Row {
        block: piece.block,
        rate: step.rate,
        calculation: piece.calculation,
      })
    } else {
      compiled.gaps.push(piece.block)
    }
  }

  compiled
}

// Cuts the block on each of these axes, and then by date.
fn cut_block(rules: [SharedRule], block: Block, axes: [Axis]) -> List<Piece> {
  claim every work: Work { count_covering(result, work) == Int(block.covers(work)) }
  claim every work: Work {
    if every rule in rules { selects_except(rule.value, axes, work) } {
      follow_rules(result, rules, work)
    }
  }

  claim every work: Work { block.lists_twice(work) or none_lists_twice(result, work) }

  [axis, ..] = axes else return cut_days(rules, block)
  var joiner = Joiner(axis)
  cut = Cut(rules, block, axis)
  for at in 0..cut.part_count() {
    invariant every work: Work {
      count_covering(joiner.parts, work) == cut.times_covered(at, work)
    }

    invariant every work: Work {
      if every rule in rules { selects_except(rule.value, axes, work) } {
        follow_rules(joiner.parts, rules, work)
      }
    }

    invariant every work: Work {
      block.lists_twice(work) or none_lists_twice(joiner.parts, work)
    }

    part = cut.part(at)
    joiner.add_all(cut_block(part.rules, part.block, axes[1..]))
  }

  prove every work: Work {
    count_covering(joiner.parts, work) == Int(block.covers(work))
  }

  joiner.finish()
}
