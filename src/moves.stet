// The ways to lay a grid of squares over itself.
import ./grid { Point, Vector }

// The eight ways to turn or flip the grid about the square at (0, 0). Each takes (x, y) to
// (xx * x + xy * y, yx * x + yy * y).
pub table Turn    | xx: Int | xy: Int | yx: Int | yy: Int {
  upright         | 1       | 0       | 0       | 1
  half            | -1      | 0       | 0       | -1
  clockwise       | 0       | -1      | 1       | 0
  anticlockwise   | 0       | 1       | -1      | 0
  flip_vertical   | -1      | 0       | 0       | 1
  flip_horizontal | 1       | 0       | 0       | -1
  flip_falling    | 0       | 1       | 1       | 0
  flip_rising     | 0       | -1      | -1      | 0
}

// What each turn means, said without the table.
pub spec fn Turn.image(self, point: Vector) -> Vector {
  Vector { x, y } = point
  match self {
    :upright => Vector { x, y }
    :half => Vector { x: -x, y: -y }
    :clockwise => Vector { x: -y, y: x }
    :anticlockwise => Vector { x: y, y: -x }
    :flip_vertical => Vector { x: -x, y }
    :flip_horizontal => Vector { x, y: -y }
    :flip_falling => Vector { x: y, y: x }
    :flip_rising => Vector { x: -y, y: -x }
  }
}

pub fn Turn.apply(self, point: Point) -> Point {
  claim result.exact() == @image(point.exact())

  Point { x: @xx * point.x + @xy * point.y, y: @yx * point.x + @yy * point.y }
}

pub fn Turn.is_flip(self) -> Bool { @xx * @yy - @xy * @yx < 0 }

// This turn does `first` and then `second`. No two turns take the point (1, 2) to the same place.
pub spec fn Turn.does_both(self, second: Turn, first: Turn) -> Bool {
  @image(Vector { x: 1, y: 2 }) == second.image(first.image(Vector { x: 1, y: 2 }))
}

// The turn that does `first` and then this one.
fn Turn.after(self, first: Turn) -> Turn {
  claim result.does_both(self, first)

  across = @apply(Point { x: first.xx, y: first.yx })
  down = @apply(Point { x: first.xy, y: first.yy })
  match (across.x, across.y, down.x, down.y) {
    (1, 0, 0, 1) => :upright
    (-1, 0, 0, -1) => :half
    (0, 1, -1, 0) => :clockwise
    (0, -1, 1, 0) => :anticlockwise
    (-1, 0, 0, 1) => :flip_vertical
    (1, 0, 0, -1) => :flip_horizontal
    (0, 1, 1, 0) => :flip_falling
    (0, -1, -1, 0) => :flip_rising
    else => panic("two turns always make a turn")
  }
}

// A turn and then a shift. Every repeat, mirror, rotation and sliding reflection is one of these.
pub data Move { turn: Turn = :upright, shift: Point = grid.origin }

pub spec fn Move.image(self, point: Vector) -> Vector { @turn.image(point).plus(@shift.exact()) }

pub fn Move.apply(self, point: Point) -> Point {
  claim result.exact() == @image(point.exact())

  @turn.apply(point).plus(@shift)
}

// The move that does `first` and then this one.
pub fn Move.after(self, first: Move) -> Move {
  claim result.turn.does_both(@turn, first.turn)
  claim result.shift.exact() == @image(first.shift.exact())

  Move { turn: @turn.after(first.turn), shift: @apply(first.shift) }
}

pub proof fn after_does_both(second: Move, first: Move, point: Point) {
  claim second.after(first).apply(point) == second.apply(first.apply(point))
}

test "a quarter turn goes clockwise on the page" {
  expect Turn.clockwise.apply(Point { x: 2, y: 0 }) == Point { x: 0, y: 2 }
}

test "a mirror can run between two columns" {
  mirror = Move { turn: :flip_vertical, shift: Point { x: 5, y: 0 } }
  expect mirror.apply(Point { x: 2, y: 7 }) == Point { x: 3, y: 7 }
  expect mirror.after(mirror) == Move {}
}

test "a sliding reflection, done twice, is a repeat" {
  glide = Move { turn: :flip_horizontal, shift: Point { x: 3, y: 4 } }
  expect glide.after(glide) == Move { shift: Point { x: 6, y: 0 } }
}
