// Finds the details that recur from tile to tile, which are the design and not damage.
import ./chart { Color, Survivor }
import ./grid { Point, Vector }
import ./lattice { Lattice, folds_alike, linked_alike }

part proofs/details

spec fn is_constant(colors: [Color]) -> Bool {
  colors.size >= 3 and every color in colors { color == colors[0] }
}

// In every `spacing`th tile, this place survived at least three times, always in the same color.
spec fn recurs_every(spacing: Int, at: Point, tile: Lattice, survivors: [Survivor]) -> Bool {
  opaque
  copies = survivors.filter(other => tile.links_every(spacing, at.exact(), other.at.exact()))
  is_constant(copies.map(other => other.color))
}

// The place recurs in every tile, or in every second, third or fourth.
pub spec fn recurs(at: Point, tile: Lattice, survivors: [Survivor]) -> Bool {
  any spacing in 1..5 { recurs_every(spacing, at, tile, survivors) }
}

// The places in the lattice's tile whose colors are constant.
fn constant_places(lattice: Lattice, survivors: [Survivor]) -> Set<Point> {
  claim every place: Point {
    if lattice.is_folded(place.exact()) {
      result.has(place) == is_constant(colors_of(place, lattice, survivors))
    }
  }

  var places = Map<Point, List<Color>>()
  for done, survivor in survivors {
    invariant every place: Point {
      if lattice.is_folded(place.exact()) {
        (places.get(place) else []) == colors_of(place, lattice, survivors[..done])
      }
    }

    own = lattice.fold(survivor.at)
    proof only_own_place_links(lattice, survivor.at, own)
    places.get_or_insert(own, []).push(survivor.color)
  }

  var constant = Set<Point>()
  for place, colors in places {
    invariant every other: Point {
      constant.has(other) == (not _rest.has(other) and is_constant(places.get(other) else []))
    }

    if colors.size >= 3 and colors.all(color => color == colors[0]) { _ = constant.add(place) }
  }

  constant
}

// Marks the survivors that recur at this spacing.
fn mark(edit marks: List<Bool>, tile: Lattice, spacing: Int, survivors: [Survivor]) {
  proved require marks.size == survivors.size and spacing >= 1
  claim marks.size == survivors.size and every at, survivor in survivors {
    marks[at] == ((old marks)[at] or recurs_every(spacing, survivor.at, tile, survivors))
  }

  spaced = tile.spaced(spacing)
  constant = constant_places(spaced, survivors)
  for done, survivor in survivors {
    invariant marks.size == survivors.size and every at, other in survivors {
      marks[at]
        == ((old marks)[at] or (at < done and recurs_every(spacing, other.at, tile, survivors)))
    }

    if marks[done] { continue }

    place = spaced.fold(survivor.at)
    proof recurs_by_folding(tile, spacing, spaced, survivor.at, place, survivors)
    marks[done] = constant.has(place)
  }
}

// The squares of all the details that recur in any of these tiles.
pub fn recurring(tiles: [Lattice], survivors: [Survivor]) -> List<Survivor> {
  claim every survivor: Survivor {
    result.has(survivor)
      == (survivors.has(survivor) and any tile in tiles { recurs(survivor.at, tile, survivors) })
  }

  var marks = List.filled(survivors.size, false)
  for done, tile in tiles {
    invariant marks.size == survivors.size and every at, survivor in survivors {
      marks[at] == any earlier in tiles[..done] { recurs(survivor.at, earlier, survivors) }
    }

    spec before = marks
    for spacing in 1..5 {
      invariant marks.size == survivors.size and every at, survivor in survivors {
        marks[at]
          == (before[at]
            or any less in 1..spacing { recurs_every(less, survivor.at, tile, survivors) })
      }

      mark(edit marks, tile, spacing, survivors)
    }
  }

  var found = List<Survivor>()
  for done, survivor in survivors {
    invariant every other: Survivor {
      found.has(other) == any at in 0..done { marks[at] and survivors[at] == other }
    }

    if marks[done] { found.push(survivor) }
  }

  found
}
