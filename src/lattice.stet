// The repeats of a pattern, and all the steps that they add up to.
import ./grid { Point }
import ./moves { Move, Turn }

// A medallion has no repeats, a border has one, and an all-over pattern has two.
pub data Lattice { repeats: List<Point> = [] } where is_independent(repeats)

fn is_independent(repeats: [Point]) -> Bool {
  match repeats {
    [] => true
    [only] => only != grid.origin
    [first, second] => first.cross(second) != 0
    else => false
  }
}

// Returns none unless the step goes in a new direction.
pub fn Lattice.with_repeat(self, step: Point) -> Lattice? {
  repeats = @repeats + [step]
  if is_independent(repeats) { Lattice { repeats } } else { none }
}

// Takes whole repeats off a point. Two points give the same answer exactly when they are a whole
// number of repeats apart.
pub fn Lattice.fold(self, point: Point) -> Point {
  match @repeats {
    [only] => {
      count = if only.y == 0 { point.x.floor_div(only.x) } else { point.y.floor_div(only.y) }
      point.minus(only.times(count))
    }
    [first, second] => {
      area = first.cross(second)
      firsts = point.cross(second).floor_div(area)
      seconds = first.cross(point).floor_div(area)
      point.minus(first.times(firsts)).minus(second.times(seconds))
    }
    else => point
  }
}

pub fn Lattice.has(self, step: Point) -> Bool { @fold(step) == grid.origin }

// A pattern can only have a symmetry that takes its repeats to repeats.
pub fn Lattice.allows(self, turn: Turn) -> Bool { @repeats.all(repeat => @has(turn.apply(repeat))) }

// Whether the move takes every square to one of its own repeats, as a mirror across stripes does.
pub fn Lattice.implies(self, move: Move) -> Bool {
  [grid.origin, Point { x: 1, y: 0 }, Point { x: 0, y: 1 }].all(point => {
    @has(move.apply(point).minus(point))
  })
}
