// Turns ordered rules into rows that never overlap.
//
// A client's matters are grouped by the rules that select them, then each group's seniorities, then
// its offices, and last its days are cut. On the way back, pieces are joined on each axis in turn.
// Work with no rate is cut and joined like the rest, so the pieces always make up the whole block.
import ./pieces { Piece, join }
import ./rates { Calculation, Rate }
import ./rules { SharedRule }
import ./timeline { cut_days }
import ./work { Axis, Block, Id }

// A row of the import table.
pub data Row { block: Block, rate: Rate, calculation: Calculation }

// A block's rows, and the gaps that have no rate. Both are in the catalog's order, then by date.
pub data Compiled { rows: List<Row> = [], gaps: List<Block> = [] }

pub fn compile(rules: [SharedRule], block: Block) -> Compiled {
  for_client = rules.filter(rule => rule.clients.has(block.client))
  var pieces = cut(for_client, block, [:matter, :seniority, :office])
  pieces.sort_with((a, b) => a.block.comes_before(b.block))
  set_gaps_apart(pieces)
}

fn set_gaps_apart(pieces: [Piece]) -> Compiled {
  var compiled = Compiled {}
  for piece in pieces {
    if piece.calculation.last() is some(step) {
      compiled.rows.push(Row {
        block: piece.block,
        rate: step.rate,
        calculation: piece.calculation,
      })
    } else {
      compiled.gaps.push(piece.block)
    }
  }

  compiled
}

// Each rule has to select the client, and all of the block's names on the axes that aren't listed.
fn cut(rules: [SharedRule], block: Block, axes: [Axis]) -> List<Piece> {
  [axis, ..] = axes else return cut_days(rules, block)
  var pieces = List<Piece>()
  for group in groups_treated_alike(rules, axis, block.ids(axis)) {
    selecting = rules.filter(rule => rule.selects(axis, group[0]))
    pieces.append(cut(selecting, block.with_ids(axis, group), axes[1..]))
  }

  join(pieces, axis)
}

// Groups the names so that each rule selects all of a group, or none of it.
fn groups_treated_alike(rules: [SharedRule], axis: Axis, ids: [Id]) -> List<List<Id>> {
  ids.group_by(id => rules.map(rule => rule.selects(axis, id))).values()
}
