// The repeats of a pattern, and all the steps that they add up to.
import ./grid { Point, Vector }
import ./moves { Move, Turn }

part proofs/lattice

// A medallion has no repeats, a border has one, and an all-over pattern has two.
pub data Lattice { repeats: List<Point> = [] } where is_independent(repeats)

fn is_independent(repeats: [Point]) -> Bool {
  match repeats {
    [] => true
    [only] => only != grid.origin
    [first, second] => first.cross(second) != 0
    else => false
  }
}

// A repeat that the lattice doesn't have counts as no step at all.
spec fn Lattice.repeat(self, index: Int) -> Vector {
  (@repeats.get(index) else grid.origin).exact()
}

// The step made of `counts.x` of the first repeat and `counts.y` of the second.
spec fn Lattice.sum_of(self, counts: Vector) -> Vector {
  @repeat(0).times(counts.x).plus(@repeat(1).times(counts.y))
}

// The two points are a whole number of repeats apart.
pub spec fn Lattice.links(self, from: Vector, to: Vector) -> Bool {
  opaque
  any counts: Vector { @sum_of(counts) == to.minus(from) }
}

// The same, counting only every `spacing`th repeat, in each direction.
pub spec fn Lattice.links_every(self, spacing: Int, from: Vector, to: Vector) -> Bool {
  opaque
  any counts: Vector { @sum_of(counts.times(spacing)) == to.minus(from) }
}

// The turn takes points that are whole repeats apart to others that are.
pub spec fn Lattice.is_kept_by(self, turn: Turn) -> Bool {
  opaque
  every from: Vector, to: Vector {
    if @links(from, to) { @links(turn.image(from), turn.image(to)) }
  }
}

// `part / whole` is at least 0, and less than 1.
spec fn is_fraction(part: Int, whole: Int) -> Bool { 0 <= part < whole or whole < part <= 0 }

// The point is in the tile at the origin.
pub spec fn Lattice.is_folded(self, point: Vector) -> Bool {
  opaque
  first = @repeat(0)
  second = @repeat(1)
  match @repeats.size {
    0 => true
    1 => if first.y == 0 { is_fraction(point.x, first.x) } else { is_fraction(point.y, first.y) }
    else => is_fraction(point.cross(second), first.cross(second))
      and is_fraction(first.cross(point), first.cross(second))
  }
}

// The repeats that carry any square to any other.
pub fn finest() -> Lattice {
  claim every from: Vector, to: Vector { result.links(from, to) }

  Lattice { repeats: [Point { x: 1, y: 0 }, Point { x: 0, y: 1 }] }
}

// Returns none unless the step goes in a new direction.
pub fn Lattice.with_repeat(self, step: Point) -> Lattice? {
  repeats = @repeats + [step]
  if is_independent(repeats) { Lattice { repeats } } else { none }
}

// Keeps every `spacing`th repeat, in each direction.
pub fn Lattice.spaced(self, spacing: Int) -> Lattice {
  require spacing >= 1
  claim every from: Vector, to: Vector {
    result.links(from, to) == @links_every(spacing, from, to)
  } by {
    spaced_links(self, spacing, result, from, to)
  }

  Lattice { repeats: @repeats.map(repeat => repeat.times(spacing)) }
}

// Each repeat is one of the steps, and each step is made of whole repeats.
pub spec fn Lattice.is_made_of(self, steps: [Point]) -> Bool {
  opaque
  (every repeat in @repeats { steps.has(repeat) })
    and every step in steps { @links(grid.origin.exact(), step.exact()) }
}

// This has the step and the other's repeats, and needs nothing else.
pub spec fn Lattice.joins(self, other: Lattice, step: Point) -> Bool {
  @is_made_of(other.repeats + [step])
}

// The step takes the place of a repeat, if that's still a repeat afterward and the step is either
// new or shorter.
fn Lattice.replacing(self, at: Int, step: Point) -> Lattice? {
  claim if result is some(finer) { finer.joins(self, step) } by {
    if result is some(finer) { has_own_repeats(finer) }
  }

  replaced = try @repeats.get(at)
  var repeats = copy @repeats
  repeats[at] = step
  if not is_independent(repeats) { return none }

  finer = Lattice { repeats }
  is_better = not @has(step) or step.length_squared() < replaced.length_squared()
  if is_better and finer.has(replaced) { finer } else { none }
}

// Takes in a step, as a repeat in a new direction or in place of one, and loses no repeat by it.
// Returns none if it would gain nothing, or would bring in a repeat that isn't either of them, as
// a step of 4 does with a repeat of 6.
pub fn Lattice.improved_by(self, step: Point) -> Lattice? {
  claim if result is some(finer) { finer.joins(self, step) } by {
    if result is some(finer) { has_own_repeats(finer) }
  }

  @with_repeat(step) else @replacing(0, step) else @replacing(1, step)
}

// Takes whole repeats off a point. Two points give the same answer exactly when they are a whole
// number of repeats apart.
pub fn Lattice.fold(self, point: Point) -> Point {
  claim @links(point.exact(), result.exact()) and @is_folded(result.exact())

  match @repeats {
    [only] => {
      count = if only.y == 0 { point.x.floor_div(only.x) } else { point.y.floor_div(only.y) }

      proof folds_along(self, point.exact(), count)
      point.minus(only.times(count))
    }
    [first, second] => {
      area = first.cross(second)
      firsts = point.cross(second).floor_div(area)
      seconds = first.cross(point).floor_div(area)
      prove is_fraction(point.exact().cross(second.exact()) - area * firsts, area)
      prove is_fraction(first.exact().cross(point.exact()) - area * seconds, area)
      proof folds_across(self, point.exact(), firsts, seconds)
      point.minus(first.times(firsts)).minus(second.times(seconds))
    }
    else => point
  }
}

pub fn Lattice.has(self, step: Point) -> Bool {
  claim result == @links(grid.origin.exact(), step.exact())

  folded = @fold(step)
  proof folds_alike(self, grid.origin.exact(), step.exact(), grid.origin.exact(), folded.exact())
  folded == grid.origin
}

// A pattern can only have a symmetry that takes its repeats to repeats.
pub fn Lattice.allows(self, turn: Turn) -> Bool {
  claim if result { @is_kept_by(turn) } by { repeats_decide(self, turn) }

  @repeats.all(repeat => @has(turn.apply(repeat)))
}

// Whether the move takes every square to one of its own repeats, as a mirror across stripes does.
pub fn Lattice.implies(self, move: Move) -> Bool {
  claim if result {
    every point: Vector { @links(point, move.image(point)) }
  } by {
    three_points_decide(self, move)
  }

  [grid.origin, Point { x: 1, y: 0 }, Point { x: 0, y: 1 }].all(point => {
    @has(move.apply(point).minus(point))
  })
}
