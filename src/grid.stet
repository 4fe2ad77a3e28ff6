// Positions on the floor. x grows to the right and y grows downward, as in a chart.

// A square, or a step from one square to another.
pub data Point { x: Int, y: Int }

pub const origin = Point { x: 0, y: 0 }

pub fn Point.plus(self, other: Point) -> Point { Point { x: @x + other.x, y: @y + other.y } }
pub fn Point.minus(self, other: Point) -> Point { Point { x: @x - other.x, y: @y - other.y } }
pub fn Point.times(self, factor: Int) -> Point { Point { x: @x * factor, y: @y * factor } }
pub fn Point.dot(self, other: Point) -> Int { @x * other.x + @y * other.y }

pub fn Point.length_squared(self) -> Int { @dot(self) }

// This is zero when the two steps are parallel.
pub fn Point.cross(self, other: Point) -> Int { @x * other.y - @y * other.x }

// A point for claims, whose numbers can't overflow.
pub spec data Vector { x: Int, y: Int }

pub spec fn Point.exact(self) -> Vector { Vector { x: @x, y: @y } }

// This is where `own` lies, if that's counted from `corner`.
pub spec fn Point.is_at(self, own: Point, corner: Point) -> Bool {
  @x == corner.x + own.x and @y == corner.y + own.y
}

pub spec fn Vector.plus(self, other: Vector) -> Vector {
  Vector { x: @x + other.x, y: @y + other.y }
}

pub spec fn Vector.minus(self, other: Vector) -> Vector {
  Vector { x: @x - other.x, y: @y - other.y }
}

pub spec fn Vector.times(self, factor: Int) -> Vector { Vector { x: @x * factor, y: @y * factor } }
pub spec fn Vector.cross(self, other: Vector) -> Int { @x * other.y - @y * other.x }

// In reading order.
pub spec fn Point.comes_before(self, other: Point) -> Bool {
  @y < other.y or (@y == other.y and @x < other.x)
}

// A rectangle of squares.
pub data Frame { left: Int = 0, top: Int = 0, width: Size, height: Size }

pub fn Frame.first(self) -> Point { Point { x: @left, y: @top } }
pub fn Frame.right(self) -> Int { @left + @width }
pub fn Frame.bottom(self) -> Int { @top + @height }

pub spec fn Frame.holds(self, point: Point) -> Bool {
  @left <= point.x < @left + @width and @top <= point.y < @top + @height
}

pub spec fn Frame.is_within(self, other: Frame) -> Bool {
  other.left <= @left
    and @left + @width <= other.left + other.width
    and other.top <= @top
    and @top + @height <= other.top + other.height
}

pub fn Frame.has(self, point: Point) -> Bool {
  claim result == @holds(point)

  @left <= point.x < @right() and @top <= point.y < @bottom()
}

pub fn Frame.moved_by(self, step: Point) -> Frame {
  Frame { ..self, left: @left + step.x, top: @top + step.y }
}

// The square of the frame that's nearest to a point.
pub fn Frame.nearest(self, point: Point) -> Point {
  Point { x: max(@left, min(point.x, @right() - 1)), y: max(@top, min(point.y, @bottom() - 1)) }
}

pub fn Frame.corners(self) -> [Point; 4] {
  right = @right() - 1
  bottom = @bottom() - 1
  [
    Point { x: @left, y: @top },
    Point { x: right, y: @top },
    Point { x: @left, y: bottom },
    Point { x: right, y: bottom },
  ]
}

// How many squares are in both frames.
pub fn Frame.shared_area(self, other: Frame) -> Int {
  width = min(@right(), other.right()) - max(@left, other.left)
  height = min(@bottom(), other.bottom()) - max(@top, other.top)
  if width > 0 and height > 0 { width * height } else { 0 }
}

// The smallest frame that holds all the points.
pub fn frame_around(points: [Point]) -> Frame {
  claim every point in points { result.holds(point) }
  claim if points.is_empty() { result == Frame { width: 0, height: 0 } }
  claim every other: Frame {
    if not points.is_empty() and (every point in points { other.holds(point) }) {
      result.is_within(other)
    }
  }

  first = points.first() else return Frame { width: 0, height: 0 }
  var low = first, high = first
  for point in points {
    low = Point { x: min(low.x, point.x), y: min(low.y, point.y) }
    high = Point { x: max(high.x, point.x), y: max(high.y, point.y) }
  }

  Frame { left: low.x, top: low.y, width: high.x - low.x + 1, height: high.y - low.y + 1 }
}

pub spec fn Frame.position(self, point: Point) -> Int {
  opaque
  (point.y - @top) * @width + point.x - @left
}

pub proof fn positions_differ(frame: Frame, point: Point) {
  require frame.holds(point)
  claim every other: Point {
    if frame.holds(other) and other != point { frame.position(other) != frame.position(point) }
  }
}

// Where the square comes in reading order, or none if it's outside.
pub fn Frame.index_of(self, point: Point) -> Int? {
  claim if result is some(index) {
    @holds(point) and index == @position(point)
  } else {
    not @holds(point)
  }

  if @has(point) { (point.y - @top) * @width + point.x - @left } else { none }
}

// Lists the squares in reading order.
pub fn Frame.points(self) -> List<Point> {
  claim every point: Point { result.has(point) == @holds(point) }
  claim every j in 0..result.size, i in 0..j { result[i].comes_before(result[j]) }

  var points = List<Point>()
  for y in @top..@bottom() {
    for x in @left..@right() { points.push(Point { x, y }) }
  }

  points
}

test "a frame lists its squares in reading order" {
  frame = Frame { left: -1, top: 4, width: 2, height: 2 }
  expect frame.points().map(point => (point.x, point.y)) == [(-1, 4), (0, 4), (-1, 5), (0, 5)]
  expect frame.points().filter_map(point => frame.index_of(point)) == [0, 1, 2, 3]
  expect frame_around(frame.points()) == frame
  expect frame.points().all(point => frame.has(point))
  expect not frame.has(Point { x: 1, y: 4 }) and not frame.has(Point { x: 0, y: 6 })
}
