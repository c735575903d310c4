// A block of work that has one calculation throughout.
import ./rates { Calculation, in_cents }
import ./work { Axis, Block, Work }
import ./rules { SharedRule, steps_for }

pub data Piece { block: Block, calculation: Calculation }

pub spec fn count_covering(pieces: [Piece], work: Work) -> Int {
  pieces.count(piece => piece.block.covers(work))
}

pub spec fn none_lists_twice(pieces: [Piece], work: Work) -> Bool {
  every piece in pieces { not piece.block.lists_twice(work) }
}

// Any piece that covers this work has the calculation that the rules give it.
pub spec fn follow_rules(pieces: [Piece], rules: [SharedRule], work: Work) -> Bool {
  every piece in pieces {
    if piece.block.covers(work) { in_cents(piece.calculation) == steps_for(rules, work) }
  }
}

// Joining doesn't list one of this work's names twice, unless the work was in two pieces.
pub spec fn adds_no_name_twice(joined: [Piece], parts: [Piece], work: Work) -> Bool {
  if count_covering(parts, work) <= 1 and none_lists_twice(parts, work) {
    none_lists_twice(joined, work)
  } else {
    true
  }
}

// Joining neither gains nor loses this work, unless it was in two pieces, and keeps its
// calculation.
pub spec fn says_the_same(joined: [Piece], parts: [Piece], work: Work) -> Bool {
  (count_covering(parts, work) > 1 or count_covering(joined, work) == count_covering(parts, work))
    and every piece in joined {
      if piece.block.covers(work) {
        any part in parts {
          part.block.covers(work) and part.calculation == piece.calculation
        }
      }
    }
}

// Joins the pieces that have one calculation, and differ only in their names on one axis. It takes
// them as they're cut, since a large client may have a million, which join into a thousand.
pub type Joiner {
  axis: Axis,
  joined: List<Piece> = [],
  places: Map<Piece, Size> = Map(),
  pub readonly parts: ProofOnly<List<Piece>> = proof_only([]),  // All that it has been given.
}
  claim every key, place in @places {
    place < @joined.size and key == @joined[place].without(@axis)
  }

  claim every work: Work { says_the_same(@joined, @parts, work) }
  claim every work: Work { adds_no_name_twice(@joined, @parts, work) }

pub fn Joiner.new(axis: Axis) -> Joiner { Joiner { axis } }

pub fn Joiner.add_all(edit self, take pieces: List<Piece>) {
  claim identical(@parts[..], old @parts + old pieces)

  for piece in take pieces { @add(piece) }
}

fn Joiner.add(edit self, take piece: Piece) {
  claim identical(@parts[..], old @parts + [old piece])

  @parts = proof_only(@parts + [piece])
  rest = piece.without(@axis)
  if @places.get(rest) is some(place) {
    spec before = @joined[place]
    @joined[place].block.ids(@axis).extend(piece.block.ids(@axis))
    prove every work: Work {
      @joined[place].block.covers(work) == (before.block.covers(work) or piece.block.covers(work))
    }

    prove every work: Work {
      if @joined[place].block.lists_twice(work) {
        before.block.lists_twice(work)
          or piece.block.lists_twice(work)
          or (before.block.covers(work) and piece.block.covers(work))
      }
    }
  } else {
    @places[rest] = @joined.size
    @joined.push(piece)
  }
}

// A joined piece takes the place of its first part, and has its names in the catalog's order.
pub fn Joiner.finish(take self) -> List<Piece> {
  claim every work: Work { says_the_same(result, old @parts, work) }
  claim every work: Work { adds_no_name_twice(result, old @parts, work) }

  var joined = take @joined
  for edit piece in joined { piece.block.ids(@axis).sort() }

  prove every work: Work {
    every at, piece in joined {
      piece.block.covers(work) == (old @joined)[at].block.covers(work)
    }
  }

  joined
}

fn Piece.without(self, axis: Axis) -> Piece { Piece { ..self, block: @block.with_ids(axis, []) } }
