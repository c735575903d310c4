// Turns ordered rules into rows that never overlap.
//
// A client's matters are grouped by the rules that select them, then each group's seniorities, then
// its offices, and last its days are cut. On the way back, pieces are joined on each axis in turn.
// Work with no rate is cut and joined like the rest, so the pieces always make up the whole block.
import ./pieces { Joiner, Piece, count_covering, follow_rules, none_lists_twice }
import ./rates { Calculation, Rate, in_cents }
import ./rule_index { RuleIndex }
import ./rules { Rule, SharedRule, cents_for, narrowing_keeps_steps, steps_for }
import ./timeline { cut_days }
import ./work { Axis, Block, Id, Work }

// A row of the import table.
pub data Row { block: Block, rate: Rate, calculation: Calculation }

// A block's rows, and the gaps that have no rate. Both are in the catalog's order, then by date.
pub data Compiled { rows: List<Row> = [], gaps: List<Block> = [] }

pub fn compile(by_client: RuleIndex, block: Block) -> Compiled {
  require by_client.category == :client
  spec rules = by_client.rules

  // Work that has a rate matches exactly one row, and no other work matches any.
  claim every work: Work {
    result.rows.count(row => row.block.covers(work))
      == Int(block.covers(work) and cents_for(rules, work) is not none)
  }

  // That row has the rate and the calculation that the rules give.
  claim every work: Work {
    every row in result.rows {
      if row.block.covers(work) {
        cents_for(rules, work) == row.rate.units
          and in_cents(row.calculation) == steps_for(rules, work)
      }
    }
  }

  // Work that has no rate is in exactly one gap, and no other work is in any.
  claim every work: Work {
    result.gaps.count(gap => gap.covers(work))
      == Int(block.covers(work) and cents_for(rules, work) is none)
  }

  // Whatever the rules mean, no work is billed twice, or goes missing without being reported.
  claim every work: Work {
    result.rows.count(row => row.block.covers(work)) + result.gaps.count(gap => gap.covers(work))
      == Int(block.covers(work))
  }

  // No row lists a name twice, unless the block did.
  claim every work: Work {
    block.lists_twice(work) or every row in result.rows { not row.block.lists_twice(work) }
  }

  claim terminates

  for_client = by_client.selecting(block.client)
  var pieces = cut(for_client, block, [:matter, :seniority, :office])
  prove every work: Work {
    if work.client == block.client { steps_for(for_client, work) == steps_for(rules, work) }
  } by {
    narrowing_keeps_steps(rules, rule => rule.selection(by_client.category).has(block.client), work)
  }

  prove every work: Work { follow_rules(pieces, rules, work) }
  pieces.sort_with((a, b) => a.block.comes_before(b.block))
  prove every work: Work { follow_rules(pieces, rules, work) }
  prove every work: Work { count_covering(pieces, work) == Int(block.covers(work)) }
  prove every work: Work { block.lists_twice(work) or none_lists_twice(pieces, work) }
  prove every work: Work {
    every piece in pieces {
      if piece.block.covers(work) {
        (piece.calculation.size == 0) == (cents_for(rules, work) is none)
      }
    }
  }

  prove every work: Work {
    pieces.count(piece => piece.block.covers(work) and piece.calculation.size > 0)
      == Int(block.covers(work) and cents_for(rules, work) is not none)
  } by {
    cases cents_for(rules, work) is none
  }

  prove every work: Work {
    pieces.count(piece => piece.block.covers(work) and piece.calculation.size == 0)
      == Int(block.covers(work) and cents_for(rules, work) is none)
  } by {
    cases cents_for(rules, work) is none
  }

  set_gaps_apart(pieces)
}

fn set_gaps_apart(pieces: [Piece]) -> Compiled {
  claim every work: Work {
    result.rows.count(row => row.block.covers(work))
      == pieces.count(piece => piece.block.covers(work) and piece.calculation.size > 0)
  }

  claim every work: Work {
    result.gaps.count(gap => gap.covers(work))
      == pieces.count(piece => piece.block.covers(work) and piece.calculation.size == 0)
  }

  claim every row in result.rows {
    row.calculation.last()?.rate == row.rate and any piece in pieces {
      piece.block == row.block and piece.calculation == row.calculation
    }
  }

  var compiled = Compiled {}
  for piece in pieces {
    if piece.calculation.last() is some(step) {
      compiled.rows.push(Row {
        block: piece.block,
        rate: step.rate,
        calculation: piece.calculation,
      })
    } else {
      compiled.gaps.push(piece.block)
    }
  }

  compiled
}

// The rule selects this work's client, and its names on every axis but these.
pub spec fn selects_except(rule: Rule, axes: [Axis], work: Work) -> Bool {
  rule.clients.has(work.client)
    and (axes.has(:matter) or rule.matters.has(work.matter))
    and (axes.has(:seniority) or rule.seniorities.has(work.seniority))
    and (axes.has(:office) or rule.offices.has(work.office))
}

// Cuts the block on each of these axes, and then by date.
fn cut(rules: [SharedRule], block: Block, axes: [Axis]) -> List<Piece> {
  claim every work: Work { count_covering(result, work) == Int(block.covers(work)) }
  claim every work: Work {
    if every rule in rules { selects_except(rule.value, axes, work) } {
      follow_rules(result, rules, work)
    }
  }

  claim every work: Work { block.lists_twice(work) or none_lists_twice(result, work) }

  [axis, ..] = axes else return cut_days(rules, block)
  var joiner = Joiner(axis)
  index = RuleIndex(rules, :axis(axis))
  groups = groups_treated_alike(index, block.ids(axis))
  for at, group in groups {
    invariant every work: Work {
      count_covering(joiner.parts, work)
        == if block.covers(work) { groups[..at].count(done => done.has(work.id(axis))) } else { 0 }
    }

    invariant every work: Work {
      if every rule in rules { selects_except(rule.value, axes, work) } {
        follow_rules(joiner.parts, rules, work)
      }
    }

    invariant every work: Work {
      block.lists_twice(work) or none_lists_twice(joiner.parts, work)
    }

    sample = group[0]
    selecting = index.selecting(sample)
    part = block.with_ids(axis, group)
    prove every work: Work {
      part.covers(work) == (block.covers(work) and group.has(work.id(axis)))
    }

    prove every work: Work {
      if group.has(work.id(axis)) { steps_for(selecting, work) == steps_for(rules, work) }
    } by {
      narrowing_keeps_steps(rules, rule => rule.selection(index.category).has(sample), work)
    }

    prove every work: Work { block.lists_twice(work) or not part.lists_twice(work) }
    joiner.add_all(cut(selecting, part, axes[1..]))
  }

  prove every work: Work {
    groups.count(group => group.has(work.id(axis))) == Int(block.ids(axis).has(work.id(axis)))
  }

  prove every work: Work {
    count_covering(joiner.parts, work) == Int(block.covers(work))
  }

  joiner.finish()
}

// Groups the names so that each rule selects all of a group, or none of it.
pub fn groups_treated_alike(index: RuleIndex, ids: [Id]) -> List<List<Id>> {
  claim every id: Id { result.count(group => group.has(id)) == Int(ids.has(id)) }
  claim every group in result {
    every id: Id { group.count_of(id) <= ids.count_of(id) }
  }

  claim every group in result {
    group.size > 0 and every id in group {
      every rule in index.rules {
        rule.selection(index.category).has(id) == rule.selection(index.category).has(group[0])
      }
    }
  }

  ids.group_by(id => copy index.naming(id)).values()
}
