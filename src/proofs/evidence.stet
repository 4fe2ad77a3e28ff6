// Why counting piles gives the same overlap as counting squares.
part of evidence

// A survivor folds onto this point.
spec fn is_occupied(point: Point, lattice: Lattice, survivors: [Survivor]) -> Bool {
  lattice.is_folded(point.exact())
    and any survivor in survivors { lattice.links(survivor.at.exact(), point.exact()) }
}

spec fn has_pile(piles: [Pile], point: Point) -> Bool {
  any pile in piles { pile.at == point }
}

spec fn has_leader(frame: Frame, leaders: [Pile?], point: Point) -> Bool {
  frame.holds(point) and leaders.get(frame.position(point)) is some(some(_))
}

// What `count` squares at one point add to a move's overlap.
spec fn weight(at: Point, count: Int, move: Move, lattice: Lattice, survivors: [Survivor]) -> Int {
  if is_overlapped(at, move, lattice, survivors) { count } else { 0 }
}

spec fn overlap_in(piles: [Pile], move: Move, lattice: Lattice, survivors: [Survivor]) -> Int {
  piles.sum(pile => weight(pile.at, pile.count, move, lattice, survivors))
}

spec fn are_piles_of(piles: [Pile], lattice: Lattice, survivors: [Survivor]) -> Bool {
  (every point: Point {
    has_pile(piles, point) == is_occupied(point, lattice, survivors)
  })
    and every move: Move {
      if lattice.is_kept_by(move.turn) {
        overlap_in(piles, move, lattice, survivors) == overlap_of(move, lattice, survivors)
      }
    }
}

proof fn order_is_ignored(before: [Pile], after: [Pile], lattice: Lattice, survivors: [Survivor]) {
  require are_piles_of(before, lattice, survivors), is_permutation(after, before)
  claim are_piles_of(after, lattice, survivors)
}

proof fn folds_only_to(lattice: Lattice, at: Point, folded: Point) {
  require lattice.links(at.exact(), folded.exact()), lattice.is_folded(folded.exact())
  claim every point: Point {
    if lattice.is_folded(point.exact()) and lattice.links(at.exact(), point.exact()) {
      point == folded
    }
  } by {
    folds_alike(lattice, at.exact(), at.exact(), folded.exact(), point.exact())
  }
}

proof fn repeats_overlap_alike(lattice: Lattice, a: Point, b: Point, survivors: [Survivor]) {
  require lattice.links(a.exact(), b.exact())
  claim every move: Move {
    if lattice.is_kept_by(move.turn) {
      is_overlapped(a, move, lattice, survivors) == is_overlapped(b, move, lattice, survivors)
    }
  } by {
    from_a = move.image(a.exact())
    from_b = move.image(b.exact())
    move_keeps_links(lattice, move, a.exact(), b.exact())
    linked_alike(lattice, from_a, from_b, a.exact())
    linked_alike(lattice, a.exact(), b.exact(), from_b)
    prove every other in survivors {
      lattice.links(other.at.exact(), from_a) == lattice.links(other.at.exact(), from_b)
    } by {
      linked_alike(lattice, from_a, from_b, other.at.exact())
    }
  }
}

proof fn overlapped_by_folding(
  lattice: Lattice,
  move: Move,
  at: Point,
  image: Point,
  survivors: [Survivor],
) {
  require lattice.is_folded(at.exact())
  require lattice.links(move.image(at.exact()), image.exact()), lattice.is_folded(image.exact())
  claim is_overlapped(at, move, lattice, survivors)
    == (image != at and is_occupied(image, lattice, survivors))

  moved = move.image(at.exact())
  folds_alike(lattice, at.exact(), moved, at.exact(), image.exact())
  prove every other in survivors {
    lattice.links(other.at.exact(), moved) == lattice.links(other.at.exact(), image.exact())
  } by {
    linked_alike(lattice, moved, image.exact(), other.at.exact())
  }
}

proof fn lands_by_folding(
  lattice: Lattice,
  move: Move,
  at: Point,
  image: Point,
  survivors: [Survivor],
) {
  require lattice.links(move.image(at.exact()), image.exact()), lattice.is_folded(image.exact())
  claim lands(at, move, lattice, survivors) == is_occupied(image, lattice, survivors)

  moved = move.image(at.exact())
  prove every other in survivors {
    lattice.links(other.at.exact(), moved) == lattice.links(other.at.exact(), image.exact())
  } by {
    linked_alike(lattice, moved, image.exact(), other.at.exact())
  }
}
