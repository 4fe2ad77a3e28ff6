// Lemmas on why a group's moves sort the squares into families.
part of group

proof fn turns_compose(product: Turn, second: Turn, first: Turn, point: Vector) {
  require product.does_both(second, first)
  claim product.image(point) == second.image(first.image(point))
}

proof fn product_does_both(
  lattice: Lattice,
  product: Move,
  second: Move,
  first: Move,
  point: Vector,
) {
  require product.turn.does_both(second.turn, first.turn)
  claim is_product(lattice, product, second, first)
    == lattice.links(second.image(first.image(point)), product.image(point))

  turns_compose(product.turn, second.turn, first.turn, point)
}

pub proof fn move_keeps_links(lattice: Lattice, move: Move, from: Vector, to: Vector) {
  require lattice.is_kept_by(move.turn), lattice.links(from, to)
  claim lattice.links(move.image(from), move.image(to))

  links_shifted(lattice, move.turn.image(from), move.turn.image(to), move.shift.exact())
}

// A list of any length, which `every moves: List<Move>` wouldn't cover.
spec data AnyMoves { moves: List<Move> }

// Whatever is closed under the generators is closed under this move too.
spec fn follows_from(lattice: Lattice, generators: [Move], move: Move) -> Bool {
  opaque
  lattice.is_kept_by(move.turn) and every all: AnyMoves {
    if every generator in generators { is_closed_under(lattice, all.moves, generator) } {
      is_closed_under(lattice, all.moves, move)
    }
  }
}

spec fn product_in(lattice: Lattice, moves: [Move], second: Move, first: Move) -> Move {
  opaque

  claim if has_product(lattice, moves, second, first) {
    moves.has(result) and is_product(lattice, result, second, first)
  }

  moves.first_where(product => is_product(lattice, product, second, first)) else Move {}
}

// (c b) a is c (b a).
proof fn products_regroup(
  lattice: Lattice,
  a: Move,
  b: Move,
  c: Move,
  ba: Move,
  cb: Move,
  cba: Move,
) {
  require lattice.is_kept_by(c.turn)
  require is_product(lattice, ba, b, a),
    is_product(lattice, cb, c, b),
    is_product(lattice, cba, c, ba)
  claim is_product(lattice, cba, cb, a)

  turns_compose(cb.turn, c.turn, b.turn, a.turn.image(Vector { x: 1, y: 2 }))
  start = a.shift.exact()
  product_does_both(lattice, cb, c, b, start)
  links_back(lattice, c.image(b.image(start)), cb.image(start))
  move_keeps_links(lattice, c, b.image(start), ba.shift.exact())
  links_through(lattice, cb.image(start), c.image(b.image(start)), c.image(ba.shift.exact()))
}

proof fn product_follows(
  lattice: Lattice,
  generators: [Move],
  product: Move,
  generator: Move,
  move: Move,
) {
  require generators.has(generator), lattice.is_kept_by(generator.turn)
  require follows_from(lattice, generators, move), is_product(lattice, product, generator, move)
  claim lattice.is_kept_by(product.turn) and follows_from(lattice, generators, product)

  prove every from: Vector, to: Vector {
    if lattice.links(from, to) {
      lattice.links(product.turn.image(from), product.turn.image(to))
    }
  } by {
    turns_compose(product.turn, generator.turn, move.turn, from)
  }

  prove every all: AnyMoves {
    if is_closed_under(lattice, all.moves, generator)
        and is_closed_under(lattice, all.moves, move) {
      is_closed_under(lattice, all.moves, product)
    }
  } by {
    prove every first in all.moves { has_product(lattice, all.moves, product, first) } by {
      middle = product_in(lattice, all.moves, move, first)
      products_regroup(
        lattice,
        first,
        move,
        generator,
        middle,
        product,
        product_in(lattice, all.moves, generator, middle),
      )
    }
  }
}

proof fn closed_under_all(lattice: Lattice, generators: [Move], moves: List<Move>) {
  require every move in moves { follows_from(lattice, generators, move) }
  require every g in 0..generators.size, j in 0..moves.size {
    has_product(lattice, moves, generators[g], moves[j])
  }

  claim every move in moves { is_closed_under(lattice, moves, move) }
}

spec fn move_between(group: Group, from: Point, to: Point) -> Move {
  opaque

  claim if group.relates(from, to) {
    group.moves.has(result) and group.lattice.links(result.image(from.exact()), to.exact())
  }

  group.moves.first_where(move => group.lattice.links(move.image(from.exact()), to.exact()))
    else Move {}
}

pub proof fn relates_itself(group: Group, point: Point) { claim group.relates(point, point) }

pub proof fn relates_through(group: Group, from: Point, middle: Point, to: Point) {
  require group.relates(from, middle), group.relates(middle, to)
  claim group.relates(from, to)

  first = move_between(group, from, middle)
  second = move_between(group, middle, to)
  product = product_in(group.lattice, group.moves, second, first)
  both = second.image(first.image(from.exact()))
  product_does_both(group.lattice, product, second, first, from.exact())
  links_back(group.lattice, both, product.image(from.exact()))
  move_keeps_links(group.lattice, second, first.image(from.exact()), middle.exact())
  links_through(group.lattice, product.image(from.exact()), both, to.exact())
}

proof fn four_times_is_upright(once: Turn, twice: Turn, thrice: Turn, four_times: Turn) {
  require twice.does_both(once, once),
    thrice.does_both(twice, once),
    four_times.does_both(thrice, once)
  claim four_times is :upright
}

// A move is undone by doing it three more times.
proof fn undone(group: Group, move: Move, from: Point, to: Point) {
  require group.moves.has(move), group.lattice.links(move.image(from.exact()), to.exact())
  claim group.relates(to, from)

  twice = product_in(group.lattice, group.moves, move, move)
  thrice = product_in(group.lattice, group.moves, twice, move)
  four_times = product_in(group.lattice, group.moves, thrice, move)
  four_times_is_upright(move.turn, twice.turn, thrice.turn, four_times.turn)
  back = thrice.image(move.image(from.exact()))
  product_does_both(group.lattice, four_times, thrice, move, from.exact())
  move_keeps_links(group.lattice, thrice, move.image(from.exact()), to.exact())
  links_back(group.lattice, back, thrice.image(to.exact()))
  links_through(group.lattice, thrice.image(to.exact()), back, from.exact())
}

pub proof fn relates_back(group: Group, from: Point, to: Point) {
  claim group.relates(from, to) == group.relates(to, from)

  if group.relates(from, to) { undone(group, move_between(group, from, to), from, to) }
}

// Related squares have the same relatives.
pub proof fn relatives_alike(group: Group, a: Point, b: Point, other: Point) {
  require group.relates(a, b)
  claim group.relates(a, other) == group.relates(b, other)
  claim group.relates(other, a) == group.relates(a, other)
    and group.relates(other, b) == group.relates(b, other)

  relates_back(group, a, b)
  if group.relates(a, other) { relates_through(group, b, a, other) }
}

// The image doesn't fold to a point that comes before `least`.
spec fn is_not_passed(lattice: Lattice, least: Point, image: Vector) -> Bool {
  every other: Point {
    if lattice.links(image, other.exact()) and lattice.is_folded(other.exact()) {
      not other.comes_before(least)
    }
  }
}

proof fn folded_is_not_passed(lattice: Lattice, folded: Point, image: Vector) {
  require lattice.links(image, folded.exact()), lattice.is_folded(folded.exact())
  claim is_not_passed(lattice, folded, image)

  prove every other: Point {
    if lattice.links(image, other.exact()) and lattice.is_folded(other.exact()) { other == folded }
  } by {
    folds_alike(lattice, image, image, folded.exact(), other.exact())
  }
}

proof fn least_is_head(group: Group, point: Point, least: Point) {
  require group.relates(point, least), group.lattice.is_folded(least.exact())
  require every move in group.moves {
    is_not_passed(group.lattice, least, move.image(point.exact()))
  }

  claim group.is_head(least)

  prove every other: Point {
    if group.relates(least, other) and group.lattice.is_folded(other.exact()) {
      not other.comes_before(least)
    }
  } by {
    relates_through(group, point, least, other)
  }
}
