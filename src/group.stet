// All the symmetries of a pattern, and the families of squares that they relate.
import ./grid { Point, Vector }
import ./lattice { Lattice, folds_alike, links_back, links_itself, links_shifted, links_through }
import ./moves { Move, Turn }

part proofs/group

// Every symmetry is one of `moves` followed by whole repeats. No two moves have the same turn, and
// the first leaves everything in place.
pub type Group { pub readonly lattice: Lattice, pub readonly moves: List<Move> }
  claim are_turns_of(@lattice, @moves)
  claim every move in @moves { is_closed_under(@lattice, @moves, move) }

spec fn are_turns_of(lattice: Lattice, moves: [Move]) -> Bool {
  moves.size >= 1
    and moves[0] == Move {}
    and (every j in 0..moves.size, i in 0..j { moves[i].turn != moves[j].turn })
    and every move in moves { lattice.is_kept_by(move.turn) }
}

// `product` does `first` and then `second`, give or take whole repeats.
spec fn is_product(lattice: Lattice, product: Move, second: Move, first: Move) -> Bool {
  opaque
  product.turn.does_both(second.turn, first.turn)
    and lattice.links(second.image(first.shift.exact()), product.shift.exact())
}

spec fn has_product(lattice: Lattice, moves: [Move], second: Move, first: Move) -> Bool {
  any product in moves { is_product(lattice, product, second, first) }
}

// Any of the moves and then `second` makes one of the moves again.
spec fn is_closed_under(lattice: Lattice, moves: [Move], second: Move) -> Bool {
  opaque
  every first in moves { has_product(lattice, moves, second, first) }
}

// One of the symmetries carries the first square to the second.
pub spec fn Group.relates(self, from: Point, to: Point) -> Bool {
  opaque
  any move in @moves { @lattice.links(move.image(from.exact()), to.exact()) }
}

// The point stands for its family, as the first of those that are in the tile at the origin.
pub spec fn Group.is_head(self, point: Point) -> Bool {
  opaque
  @lattice.is_folded(point.exact()) and every other: Point {
    if @relates(point, other) and @lattice.is_folded(other.exact()) {
      not other.comes_before(point)
    }
  }
}

pub fn Group.new(lattice: Lattice) -> Group {
  claim result.lattice == lattice and result.moves == [Move {}]

  Group { lattice, moves: [Move {}] }
}

// Makes one family of all the squares, by repeats alone.
pub fn one_family() -> Group {
  claim every from: Point, to: Point { result.relates(from, to) }

  Group(lattice.finest())
}

pub fn Group.has_turn(self, turn: Turn) -> Bool { @moves.any(move => move.turn == turn) }

// Whether it leaves every square by itself.
pub fn Group.is_trivial(self) -> Bool { @lattice.repeats.is_empty() and @moves.size == 1 }

pub fn Group.has(self, other: Move) -> Bool {
  @moves.any(move => move.turn == other.turn and @lattice.has(move.shift.minus(other.shift)))
}

pub spec fn Group.extends(self, smaller: Group) -> Bool {
  @lattice == smaller.lattice and smaller.moves.is_prefix_of(@moves)
}

// Adds a move and all that follows from it. Returns none if that would include a new repeat, as
// two parallel mirrors do, because a repeat needs evidence of its own.
pub fn Group.with_move(self, added: Move) -> Group? {
  claim if result is some(larger) { larger.extends(self) }

  if not @lattice.allows(added.turn) { return none }

  generators = @moves + [added]
  var moves = copy @moves, done = 0
  while done < moves.size {
    // Closing the moves under the generators is enough, as every move is made of generators.
    invariant every move in moves { follows_from(@lattice, generators, move) }
    invariant are_turns_of(@lattice, moves) and @moves.is_prefix_of(moves)

    // Each move that's done, followed by any generator, makes one of the moves.
    invariant every g in 0..generators.size, j in 0..done {
      has_product(@lattice, moves, generators[g], moves[j])
    }

    for tried, generator in generators {
      invariant every g in 0..tried { has_product(@lattice, moves, generators[g], moves[done]) }

      product = generator.after(moves[done])
      shift = @lattice.fold(product.shift)
      spec folded = Move { turn: product.turn, shift }
      proof product_follows(@lattice, generators, folded, generator, moves[done])
      match moves.find_where(move => move.turn == product.turn) {
        some(at) => if moves[at].shift != shift { return none }
        none => moves.push(Move { turn: product.turn, shift })
      }
    }

    done += 1
  }

  proof closed_under_all(@lattice, generators, moves)
  Group { lattice: copy @lattice, moves }
}

pub fn Group.with_moves(self, added: [Move]) -> Group? {
  claim if result is some(larger) { larger.extends(self) }

  var group = copy self
  for move in added { group = try group.with_move(move) }

  group
}

// Returns one point that stands for all the squares that the symmetries carry this one to.
pub fn Group.family(self, point: Point) -> Point {
  claim @relates(point, result) and @is_head(result)

  var least = @lattice.fold(point)
  for done, move in @moves {
    // No image so far folds to an earlier point, and every relative is a repeat of some image.
    invariant every at in 0..done {
      is_not_passed(@lattice, least, @moves[at].image(point.exact()))
    }

    image = @lattice.fold(move.apply(point))
    proof folded_is_not_passed(@lattice, image, move.image(point.exact()))
    if (image.y, image.x) < (least.y, least.x) { least = image }
  }

  proof least_is_head(self, point, least)
  least
}

// Related squares have one family, and unrelated squares have different ones.
pub proof fn families_are_exact(group: Group, a: Point, b: Point, head_a: Point, head_b: Point) {
  require group.relates(a, head_a) and group.is_head(head_a)
  require group.relates(b, head_b) and group.is_head(head_b)
  claim (head_a == head_b) == group.relates(a, b)

  if head_a == head_b { relates_through(group, a, head_a, b) }

  // The heads are related both ways, so neither comes before the other.
  if group.relates(a, b) {
    relates_back(group, a, head_a)
    relates_through(group, head_a, a, b)
    relates_through(group, head_a, b, head_b)
    relates_back(group, head_a, head_b)
  }
}
