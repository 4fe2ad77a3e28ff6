// The whole job for one part, from a chart to all that is shown about it.
import ./chart { Chart, Color, Survivor }
import ./details { recurs }
import ./evidence { Limits }
import ./finding { Symmetry }
import ./floor { Floor, Sides }
import ./grid { Point }
import ./group { Group }
import ./lattice { Lattice }
import ./patch
import ./plain
import ./poll { Poll, ballots_for, every_survivor_votes, relatives_share_ballots }
import ./search

part proofs/restoration

// What the search found, and the limits that it kept to.
pub data Pattern {
  limits: Limits,
  group: Group,
  symmetries: List<Symmetry>,
  tiles: List<Lattice>,  // The repeats whose details are kept, whether given up or final.
}

// What a part of each kind is mended by. A plain part isn't searched, so it has no pattern.
pub type Design = patterned(Pattern) | plain

pub data Restoration { chart: Chart, design: Design, floor: Floor, patch: List<Point> }

// The two squares are of one family.
spec fn Design.relates(self, from: Point, to: Point) -> Bool {
  match self {
    :patterned(pattern) => pattern.group.relates(from, to)
    :plain => true
  }
}

// The votes on a square. In a plain part, every survivor has one.
spec fn Design.ballots(self, point: Point, survivors: [Survivor]) -> [Color] {
  match self {
    :patterned(pattern) => ballots_for(point, pattern.group, survivors)
    :plain => survivors.map(survivor => survivor.color)
  }
}

// Each square is what the vote of all its surviving relatives makes it, unless it isn't floor.
pub spec fn Restoration.follows_votes(self, survivors: [Survivor]) -> Bool {
  every point: Point {
    if @floor.frame.holds(point) {
      if @chart.is_floor(point) {
        floor.is_right(
          @floor.square(point),
          @chart.square(point),
          @design.ballots(point, survivors),
        )
      } else {
        @floor.square(point) is :no_floor
      }
    }
  }
}

// What must never happen, said without counting votes: that a fill is invented, that a surviving
// relative is overlooked, or that two relatives differ and neither is marked.
pub spec fn Restoration.is_harmless_at(self, point: Point) -> Bool {
  square = @floor.square(point)
  is_invented = square is :filled(color) and every source: Point {
    not (@design.relates(point, source) and @chart.square(source) == color)
  }

  not is_invented and every other: Point {
    if @design.relates(point, other) and @chart.square(other) is some(color) {
      match square {
        :no_votes => false
        :no_floor => not @chart.is_floor(point)
        :kept(shown) | :filled(shown) => shown == color or @floor.square(other) is :disputed(..)
        :disputed(..) | :tied => true
      }
    }
  }
}

spec fn Restoration.keeps_details_of(self, tile: Lattice, survivors: [Survivor]) -> Bool {
  every survivor in survivors {
    if recurs(survivor.at, tile, survivors) { @floor.square(survivor.at) == :kept(survivor.color) }
  }
}

// No square of a recurring detail is outvoted or marked. A plain part's tile is one square.
pub spec fn Restoration.keeps_details(self, survivors: [Survivor]) -> Bool {
  match @design {
    :patterned(pattern) => pattern.tiles.has(pattern.group.lattice)
      and every tile in pattern.tiles { @keeps_details_of(tile, survivors) }
    :plain => @keeps_details_of(lattice.finest(), survivors)
  }
}

pub fn restore(chart: Chart, limits: Limits, margin: Size, open: Sides = Sides {}) -> Restoration {
  claim identical(result.chart, chart)

  // Whatever the search finds, every surviving square is on the floor in its own color.
  claim every y in 0..chart.rows.size, x in 0..chart.width {
    result.floor.frame.has(Point { x, y })
      and if chart.rows[y][x] is :stone(color) { result.floor.at(Point { x, y }).color() == color }
  }

  claim chart.is_listed_by(chart.survivors()) and result.follows_votes(chart.survivors())
  claim chart.survivors().count(survivor => result.floor.square(survivor.at) is :disputed(..))
    <= limits.mismatches
  claim every point: Point {
    if result.floor.frame.holds(point) { result.is_harmless_at(point) }
  } by {
    votes_do_no_harm(result, chart.survivors(), point)
  }

  claim result.keeps_details(chart.survivors())
  claim result.design is :patterned(pattern)
    and pattern.limits == limits
    and finding.account_for(pattern.symmetries, pattern.group, chart.survivors(), limits)
    and patch.is_generating_patch(result.patch, pattern.group, chart)

  found = search.discover(chart, limits)
  Restoration {
    chart,
    design: :patterned(Pattern {
      limits,
      group: found.poll.group,
      symmetries: found.symmetries,
      tiles: found.tiles,
    }),
    floor: floor.mend(chart, found.poll, floor.extended_frame(chart, found.poll, margin, open)),
    patch: patch.generating_patch(found.poll.group, chart),
  }
}

// Mends a chart that's said to be of one color. All of its squares are one family, so every
// survivor votes on each of them.
pub fn restore_plain(chart: Chart, margin: Size, open: Sides = Sides {}) -> Restoration {
  proved require plain.may_be_plain(chart.survivors())
  claim identical(result.chart, chart) and result.design is :plain
  claim every point: Point {
    if chart.place(point) is not :no_floor { result.floor.frame.holds(point) }
  }

  claim chart.is_listed_by(chart.survivors()) and result.follows_votes(chart.survivors())
  claim result.keeps_details(chart.survivors())
  claim every point: Point {
    if result.floor.frame.holds(point) { result.is_harmless_at(point) }
  } by {
    votes_do_no_harm(result, chart.survivors(), point)
  }

  claim every one: Point, other: Point {
    not floor.are_filled_differently(result.floor.square(one), result.floor.square(other))
  }

  claim result.patch.size == 1 and chart.place(result.patch[0]) is not :no_floor

  votes = Poll(group.one_family(), chart.survivors())
  mended = floor.mend(chart, votes, floor.extended_frame(chart, votes, margin, open))

  // The patch's one square stands for all the others, so it mustn't be an odd stone.
  squares = chart.squares()
  source = squares.first_where(at => mended.at(at) is :kept(_)) else squares[0]
  Restoration { chart, design: :plain, floor: mended, patch: [source] }
}
