// Turns ordered rules into pieces that never overlap.
//
// A client's matters are grouped by the rules that select them, then each group's seniorities, then
// its offices, and last its days are cut. On the way back, pieces are joined on each axis in turn.
// Work with no rate is cut and joined like the rest, so the pieces always make up the whole block.
import ./pieces { Piece, join }
import ./rules { SharedRule }
import ./timeline { cut_days }
import ./work { Axis, Block, Id }

pub fn compile(rules: [SharedRule], block: Block) -> List<Piece> {
  cut(rules.filter(rule => rule.clients.has(block.client)), block, [:matter, :seniority, :office])
}

// Each rule has to select the client, and all of the block's names on the axes that aren't listed.
fn cut(rules: [SharedRule], block: Block, axes: [Axis]) -> List<Piece> {
  [axis, ..] = axes else return cut_days(rules, block)
  var pieces = List<Piece>()
  for group in groups_treated_alike(rules, axis, block.ids(axis)) {
    selecting = rules.filter(rule => rule.selects(axis, group[0]))
    pieces.append(cut(selecting, block.with_ids(axis, group), axes[1..]))
  }

  join(pieces, axis)
}

// Groups the names so that each rule selects all of a group, or none of it.
fn groups_treated_alike(rules: [SharedRule], axis: Axis, ids: [Id]) -> List<List<Id>> {
  ids.group_by(id => rules.map(rule => rule.selects(axis, id))).values()
}
