// Why folding finds the same copies of a square as counting tiles does.
part of details

// The colors of the survivors that are whole repeats from this point.
spec fn colors_of(at: Point, lattice: Lattice, survivors: [Survivor]) -> [Color] {
  survivors.filter(other => lattice.links(at.exact(), other.at.exact())).map(other => other.color)
}

proof fn only_own_place_links(lattice: Lattice, at: Point, own: Point) {
  require lattice.links(at.exact(), own.exact()), lattice.is_folded(own.exact())
  claim every place: Point {
    if lattice.is_folded(place.exact()) {
      (place == own) == lattice.links(place.exact(), at.exact())
    }
  } by {
    folds_alike(lattice, place.exact(), at.exact(), place.exact(), own.exact())
  }
}

proof fn recurs_by_folding(
  tile: Lattice,
  spacing: Int,
  spaced: Lattice,
  at: Point,
  place: Point,
  survivors: [Survivor],
) {
  require every from: Vector, to: Vector {
    spaced.links(from, to) == tile.links_every(spacing, from, to)
  }

  require spaced.links(at.exact(), place.exact())
  claim recurs_every(spacing, at, tile, survivors)
    == is_constant(colors_of(place, spaced, survivors))

  prove every other in survivors {
    tile.links_every(spacing, at.exact(), other.at.exact())
      == spaced.links(place.exact(), other.at.exact())
  } by {
    linked_alike(spaced, at.exact(), place.exact(), other.at.exact())
  }
}
