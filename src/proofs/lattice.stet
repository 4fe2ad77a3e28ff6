// Lemmas on points that are whole repeats apart.
part of lattice

spec fn zero() -> Vector { Vector { x: 0, y: 0 } }

proof fn links_by(lattice: Lattice, from: Vector, counts: Vector) {
  claim lattice.links(from, from.plus(lattice.sum_of(counts)))
}

pub proof fn links_itself(lattice: Lattice, point: Vector) { claim lattice.links(point, point) }

// Only the step between the points matters, and any multiple of it will do.
proof fn links_scaled(lattice: Lattice, from: Vector, to: Vector, factor: Int, start: Vector) {
  require lattice.links(from, to)
  claim lattice.links(start, start.plus(to.minus(from).times(factor)))

  prove every counts: Vector {
    if lattice.sum_of(counts) == to.minus(from) {
      lattice.links(start, start.plus(to.minus(from).times(factor)))
    }
  } by {
    links_by(lattice, start, counts.times(factor))
  }
}

pub proof fn links_back(lattice: Lattice, from: Vector, to: Vector) {
  claim lattice.links(from, to) == lattice.links(to, from)

  if lattice.links(from, to) { links_scaled(lattice, from, to, -1, to) }
  if lattice.links(to, from) { links_scaled(lattice, to, from, -1, from) }
}

pub proof fn links_shifted(lattice: Lattice, from: Vector, to: Vector, shift: Vector) {
  claim lattice.links(from, to) == lattice.links(from.plus(shift), to.plus(shift))
}

pub proof fn links_through(lattice: Lattice, from: Vector, middle: Vector, to: Vector) {
  require lattice.links(from, middle), lattice.links(middle, to)
  claim lattice.links(from, to)

  prove every first: Vector, second: Vector {
    if lattice.sum_of(first) == middle.minus(from) and lattice.sum_of(second) == to.minus(middle) {
      lattice.links(from, to)
    }
  } by {
    links_by(lattice, from, first.plus(second))
  }
}

// Points that are whole repeats apart are whole repeats from the same points.
pub proof fn linked_alike(lattice: Lattice, a: Vector, b: Vector, other: Vector) {
  require lattice.links(a, b)
  claim lattice.links(other, a) == lattice.links(other, b)
  claim lattice.links(a, other) == lattice.links(b, other)

  links_back(lattice, a, b)
  if lattice.links(other, a) { links_through(lattice, other, a, b) }
}

proof fn fractions_differ_by_less_than_one(first: Int, second: Int, whole: Int, count: Int) {
  claim if is_fraction(first, whole)
      and is_fraction(second, whole)
      and second - first == whole * count {
    count == 0
  }
}

// No two points of the tile are whole repeats apart.
proof fn folded_once(lattice: Lattice, from: Vector, to: Vector) {
  require lattice.links(from, to), lattice.is_folded(from), lattice.is_folded(to)
  claim from == to

  a = lattice.repeat(0)
  b = lattice.repeat(1)
  prove every counts: Vector {
    if lattice.sum_of(counts) == to.minus(from) { from == to }
  } by {
    if lattice.repeats.size == 1 {
      fractions_differ_by_less_than_one(from.x, to.x, a.x, counts.x)
      fractions_differ_by_less_than_one(from.y, to.y, a.y, counts.x)
    } else if lattice.repeats.size == 2 {
      cross_with_sum(a, b, from, to, counts)
      fractions_differ_by_less_than_one(from.cross(b), to.cross(b), a.cross(b), counts.x)
      fractions_differ_by_less_than_one(a.cross(from), a.cross(to), a.cross(b), counts.y)
    }
  }
}

proof fn cross_with_sum(a: Vector, b: Vector, from: Vector, to: Vector, counts: Vector) {
  require to == from.plus(a.times(counts.x)).plus(b.times(counts.y))
  claim to.cross(b) - from.cross(b) == a.cross(b) * counts.x
  claim a.cross(to) - a.cross(from) == a.cross(b) * counts.y
}

proof fn folds_along(lattice: Lattice, point: Vector, count: Int) {
  spec only = lattice.repeat(0)
  spec folded = point.minus(only.times(count))

  require lattice.repeats.size == 1
  require if only.y == 0 {
    is_fraction(point.x - only.x * count, only.x)
  } else {
    is_fraction(point.y - only.y * count, only.y)
  }

  claim lattice.links(point, folded) and lattice.is_folded(folded)

  links_by(lattice, point, Vector { x: -count, y: 0 })
}

proof fn folds_across(lattice: Lattice, point: Vector, firsts: Int, seconds: Int) {
  spec a = lattice.repeat(0)
  spec b = lattice.repeat(1)
  spec folded = point.minus(a.times(firsts)).minus(b.times(seconds))

  require lattice.repeats.size == 2
  require is_fraction(point.cross(b) - a.cross(b) * firsts, a.cross(b))
  require is_fraction(a.cross(point) - a.cross(b) * seconds, a.cross(b))

  claim lattice.links(point, folded) and lattice.is_folded(folded)

  links_by(lattice, point, Vector { x: -firsts, y: -seconds })
  cross_with_sum(a, b, folded, point, Vector { x: firsts, y: seconds })
}

// Two points fold to the same place exactly when they are whole repeats apart.
pub proof fn folds_alike(
  lattice: Lattice,
  a: Vector,
  b: Vector,
  folded_a: Vector,
  folded_b: Vector,
) {
  require lattice.links(a, folded_a), lattice.is_folded(folded_a)
  require lattice.links(b, folded_b), lattice.is_folded(folded_b)
  claim (folded_a == folded_b) == lattice.links(a, b)

  links_back(lattice, a, folded_a)
  if folded_a == folded_b { links_through(lattice, a, folded_a, b) }
  if lattice.links(a, b) { folded_once(lattice, folded_a, folded_b) }
}

// Whole repeats add up to whole repeats.
proof fn links_sum(lattice: Lattice, from: Vector, a: Vector, b: Vector, counts: Vector) {
  require lattice.links(zero(), a), lattice.links(zero(), b)
  claim lattice.links(from, from.plus(a.times(counts.x)).plus(b.times(counts.y)))

  middle = from.plus(a.times(counts.x))
  links_scaled(lattice, zero(), a, counts.x, from)
  links_scaled(lattice, zero(), b, counts.y, middle)
  links_through(lattice, from, middle, middle.plus(b.times(counts.y)))
}

proof fn has_own_repeats(lattice: Lattice) {
  claim every repeat in lattice.repeats { lattice.links(zero(), repeat.exact()) }

  links_by(lattice, zero(), Vector { x: 1, y: 0 })
  links_by(lattice, zero(), Vector { x: 0, y: 1 })
}

// A lattice that has another's repeats has all the steps that those were made of.
pub proof fn joining_keeps_steps(known: Lattice, steps: [Point], step: Point, finer: Lattice) {
  require known.is_made_of(steps), finer.joins(known, step)
  claim finer.is_made_of(steps + [step])

  prove every earlier in steps { finer.links(zero(), earlier.exact()) } by {
    prove every counts: Vector {
      if known.sum_of(counts) == earlier.exact() { finer.links(zero(), earlier.exact()) }
    } by {
      links_sum(finer, zero(), known.repeat(0), known.repeat(1), counts)
    }
  }
}

proof fn repeats_decide(lattice: Lattice, turn: Turn) {
  claim if every repeat in lattice.repeats { lattice.links(zero(), turn.image(repeat.exact())) } {
    lattice.is_kept_by(turn)
  }

  if every repeat in lattice.repeats { lattice.links(zero(), turn.image(repeat.exact())) } {
    a = turn.image(lattice.repeat(0))
    b = turn.image(lattice.repeat(1))
    prove every from: Vector, to: Vector, counts: Vector {
      if lattice.sum_of(counts) == to.minus(from) {
        lattice.links(turn.image(from), turn.image(to))
      }
    } by {
      links_sum(lattice, turn.image(from), a, b, counts)
    }
  }
}

spec fn drift(move: Move, x: Int, y: Int) -> Vector {
  move.image(Vector { x, y }).minus(Vector { x, y })
}

proof fn three_points_decide(lattice: Lattice, move: Move) {
  claim if lattice.links(zero(), drift(move, 0, 0))
      and lattice.links(zero(), drift(move, 1, 0))
      and lattice.links(zero(), drift(move, 0, 1)) {
    every point: Vector { lattice.links(point, move.image(point)) }
  }

  if lattice.links(zero(), drift(move, 0, 0))
      and lattice.links(zero(), drift(move, 1, 0))
      and lattice.links(zero(), drift(move, 0, 1)) {
    prove every point: Vector { lattice.links(point, move.image(point)) } by {
      rest = 1 - point.x - point.y
      middle = point.plus(drift(move, 0, 0).times(rest))
      links_scaled(lattice, zero(), drift(move, 0, 0), rest, point)
      links_sum(lattice, middle, drift(move, 1, 0), drift(move, 0, 1), point)

      links_through(lattice, point, middle, move.image(point))
    }
  }
}

proof fn spaced_links(lattice: Lattice, spacing: Int, spaced: Lattice, from: Vector, to: Vector) {
  require spaced.repeat(0) == lattice.repeat(0).times(spacing)
  require spaced.repeat(1) == lattice.repeat(1).times(spacing)
  claim spaced.links(from, to) == lattice.links_every(spacing, from, to)

  prove every counts: Vector {
    spaced.sum_of(counts) == lattice.sum_of(counts.times(spacing))
  }
}
