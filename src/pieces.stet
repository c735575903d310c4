// A block of work that has one calculation throughout.
import ./rates { Calculation }
import ./work { Axis, Block, Work }
import ./rules { SharedRule, steps_for }

pub data Piece { block: Block, calculation: Calculation }

pub spec fn count_covering(pieces: [Piece], work: Work) -> Int {
  pieces.count(piece => piece.block.covers(work))
}

// Any piece that covers this work has the calculation that the rules give it.
pub spec fn follow_rules(pieces: [Piece], rules: [SharedRule], work: Work) -> Bool {
  every piece in pieces {
    if piece.block.covers(work) { piece.calculation == steps_for(rules, work) }
  }
}

// Joins the pieces that have one calculation, and differ only in their names on this axis.
// A joined piece takes the place of its first part, and has its names in the catalog's order.
pub fn join(take pieces: List<Piece>, axis: Axis) -> List<Piece> {
  var joined = List<Piece>(), places = Map<Piece, Size>()
  for piece in take pieces {
    rest = Piece { ..piece, block: piece.block.with_ids(axis, []) }
    if places.get(rest) is some(place) {
      joined[place].block.ids(axis).extend(piece.block.ids(axis))
    } else {
      places[rest] = joined.size
      joined.push(piece)
    }
  }

  for edit piece in joined { piece.block.ids(axis).sort() }

  joined
}
