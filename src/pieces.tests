import ./rates { Rate, Step, Term }
import ./work { Id, Span }

fn piece(seniorities: [Id], offices: [Id], rate: Rate? = 100) -> Piece {
  Piece {
    block: Block {
      client: 0,
      matters: [0],
      seniorities,
      offices,
      days: Span { first: 1, last: 30 },
    },
    calculation: if rate is some(amount) {
      [Step { term: Term { action: :set(amount) }, rate: amount }]
    } else {
      []
    },
  }
}

fn join(pieces: [Piece], axis: Axis) -> List<Piece> {
  var joiner = Joiner(axis)
  joiner.add_all(pieces)
  joiner.finish()
}

test "pieces that differ on one axis are joined, with their names in order" {
  expect join([piece([0], [1, 3]), piece([1], [0]), piece([0], [0])], :office)
    == [piece([0], [0, 1, 3]), piece([1], [0])]
}

test "an L isn't joined into a square, whose fourth corner has no rate" {
  corners = [piece([0], [0]), piece([0], [1]), piece([1], [0]), piece([1], [1], none)]
  expect join(join(corners, :office), :seniority)
    == [piece([0], [0, 1]), piece([1], [0]), piece([1], [1], none)]
}

test "pieces with other rates, days or clients stay apart" {
  var other = piece([0], [1])
  match each(0..3) {
    0 => other = piece([0], [1], 100.01)
    1 => other.block.days.last = 29
    else => other.block.client = 1
  }

  expect join([piece([0], [0]), other], :office).size == 2
}
