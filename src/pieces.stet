// A block of work that has one calculation throughout.
import ./rates { Calculation, in_cents }
import ./work { Axis, Block, Work }
import ./rules { SharedRule, steps_for }

pub data Piece { block: Block, calculation: Calculation }

pub spec fn count_covering(pieces: [Piece], work: Work) -> Int {
  pieces.count(piece => piece.block.covers(work))
}

pub spec fn none_repeats(pieces: [Piece], work: Work) -> Bool {
  every piece in pieces { not piece.block.repeats(work) }
}

// Any piece that covers this work has the calculation that the rules give it.
pub spec fn follow_rules(pieces: [Piece], rules: [SharedRule], work: Work) -> Bool {
  every piece in pieces {
    if piece.block.covers(work) { in_cents(piece.calculation) == steps_for(rules, work) }
  }
}

// Joins the pieces that have one calculation, and differ only in their names on this axis.
// A joined piece takes the place of its first part, and has its names in the catalog's order.
pub fn join(take pieces: List<Piece>, axis: Axis) -> List<Piece> {
  claim every work: Work { says_the_same(result, old pieces, work) }
  claim every work: Work { adds_no_repeat(result, old pieces, work) }

  var joined = merge(pieces, axis)
  spec merged = joined
  for edit piece in joined { piece.block.ids(axis).sort() }

  prove every work: Work {
    every at, piece in joined { piece.block.covers(work) == merged[at].block.covers(work) }
  }

  joined
}

// Joining doesn't list one of this work's names twice, unless the work was in two pieces.
pub spec fn adds_no_repeat(joined: [Piece], parts: [Piece], work: Work) -> Bool {
  if count_covering(parts, work) <= 1 and none_repeats(parts, work) {
    none_repeats(joined, work)
  } else {
    true
  }
}

// Joining neither gains nor loses this work, unless it was in two pieces, and keeps its
// calculation.
pub spec fn says_the_same(joined: [Piece], parts: [Piece], work: Work) -> Bool {
  (count_covering(parts, work) > 1 or count_covering(joined, work) == count_covering(parts, work))
    and every piece in joined {
      if piece.block.covers(work) {
        any part in parts {
          part.block.covers(work) and part.calculation == piece.calculation
        }
      }
    }
}

fn merge(take pieces: List<Piece>, axis: Axis) -> List<Piece> {
  claim every work: Work { says_the_same(result, old pieces, work) }
  claim every work: Work { adds_no_repeat(result, old pieces, work) }

  var joined = List<Piece>(), places = Map<Piece, Size>()
  for at, piece in take pieces {
    invariant every key, place in places {
      place < joined.size and key == joined[place].without(axis)
    }

    invariant every work: Work { says_the_same(joined, (old pieces)[..at], work) }
    invariant every work: Work { adds_no_repeat(joined, (old pieces)[..at], work) }

    rest = piece.without(axis)
    if places.get(rest) is some(place) {
      spec before = joined[place]
      joined[place].block.ids(axis).extend(piece.block.ids(axis))
      prove every work: Work {
        joined[place].block.covers(work) == (before.block.covers(work) or piece.block.covers(work))
      }

      prove every work: Work {
        if joined[place].block.repeats(work) {
          before.block.repeats(work)
            or piece.block.repeats(work)
            or (before.block.covers(work) and piece.block.covers(work))
        }
      }
    } else {
      places[rest] = joined.size
      joined.push(piece)
    }
  }

  joined
}

fn Piece.without(self, axis: Axis) -> Piece { Piece { ..self, block: @block.with_ids(axis, []) } }
