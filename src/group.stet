// All the symmetries of a pattern, and the families of squares that they relate.
import ./grid { Point }
import ./lattice { Lattice }
import ./moves { Move, Turn }

// Every symmetry is one of `moves` followed by whole repeats. No two moves have the same turn, and
// the first leaves everything in place.
pub type Group { pub readonly lattice: Lattice, pub readonly moves: List<Move> }

pub fn Group.new(lattice: Lattice) -> Group { Group { lattice, moves: [Move {}] } }

pub fn Group.has_turn(self, turn: Turn) -> Bool { @moves.any(move => move.turn == turn) }

pub fn Group.has(self, other: Move) -> Bool {
  @moves.any(move => move.turn == other.turn and @lattice.has(move.shift.minus(other.shift)))
}

// Adds a move and all that follows from it. Returns none if that would include a new repeat, as
// two parallel mirrors do, because a repeat needs evidence of its own.
pub fn Group.with_move(self, added: Move) -> Group? {
  if not @lattice.allows(added.turn) { return none }

  generators = @moves + [added]
  var moves = copy @moves, done = 0
  while done < moves.size {
    for generator in generators {
      product = generator.after(moves[done])
      shift = @lattice.fold(product.shift)
      match moves.find_where(move => move.turn == product.turn) {
        some(at) => if moves[at].shift != shift { return none }
        none => moves.push(Move { turn: product.turn, shift })
      }
    }

    done += 1
  }

  Group { lattice: copy @lattice, moves }
}

pub fn Group.with_moves(self, added: [Move]) -> Group? {
  var group = copy self
  for move in added { group = try group.with_move(move) }
  group
}

// Returns one point that stands for all the squares that the symmetries carry this one to.
pub fn Group.family(self, point: Point) -> Point {
  var least = @lattice.fold(point)
  for move in @moves {
    image = @lattice.fold(move.apply(point))
    if (image.y, image.x) < (least.y, least.x) { least = image }
  }

  least
}
