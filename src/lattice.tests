type Small = Int where -9 <= it <= 9

fn lattice_of(steps: [(Int, Int)]) -> Lattice {
  Lattice { repeats: steps.map(((x, y)) => Point { x, y }) }
}

test "a repeat has to go in a new direction" {
  expect Lattice {}.with_repeat(grid.origin) is none
  expect lattice_of([(2, 1)]).with_repeat(Point { x: -4, y: -2 }) is none
  expect lattice_of([(2, 1)]).with_repeat(Point { x: 0, y: 3 }) == lattice_of([(2, 1), (0, 3)])
  expect lattice_of([(2, 0), (0, 2)]).with_repeat(Point { x: 1, y: 1 }) is none
}

test "points fold together exactly when they are whole repeats apart" (
  steps: [(Small, Small); 2],
  ends: [(Small, Small); 2],
) {
  var lattice = Lattice {}
  for (x, y) in steps[..each(0..=2)] {
    if lattice.with_repeat(Point { x, y }) is some(larger) { lattice = larger }
  }

  from = Point { x: ends[0].0, y: ends[0].1 }
  to = Point { x: ends[1].0, y: ends[1].1 }
  is_whole = match lattice.repeats {
    [only] => grid.Frame { left: -18, width: 37, height: 1 }.points()
      .any(count => { from.plus(only.times(count.x)) == to })
    [first, second] => {
      step = to.minus(from)
      step.cross(first) % first.cross(second) == 0 and step.cross(second) % first.cross(second) == 0
    }
    else => from == to
  }

  expect (lattice.fold(from) == lattice.fold(to)) == is_whole
}

test "an oblong repeat allows mirrors along its sides, but no quarter turn" {
  oblong = lattice_of([(3, 0), (0, 5)])
  expect Turn.all.filter(turn => oblong.allows(turn))
    == [:upright, :half, :flip_vertical, :flip_horizontal]
}

test "stripes imply a mirror across them, and none along them" {
  stripes = lattice_of([(1, 0), (0, 3)])
  expect stripes.implies(Move { turn: :flip_vertical })
  expect not stripes.implies(Move { turn: :flip_horizontal })
}

test "a step improves the repeats if it's new or shorter, and keeps them all" {
  expect lattice_of([(6, 0)]).improved_by(Point { x: 0, y: 1 }) == lattice_of([(6, 0), (0, 1)])
  expect lattice_of([(6, 0)]).improved_by(Point { x: -2, y: 0 }) == lattice_of([(-2, 0)])
  expect lattice_of([(6, 0)]).improved_by(Point { x: each(0, 4, 6, -6, 12), y: 0 }) is none

  slanted = lattice_of([(2, 0), (2, 2)])
  expect slanted.improved_by(Point { x: 0, y: 2 }) == lattice_of([(2, 0), (0, 2)])
  expect slanted.improved_by(Point { x: 1, y: 0 }) == lattice_of([(1, 0), (2, 2)])
  expect slanted.improved_by(Point { x: -2, y: 2 }) is none
}
