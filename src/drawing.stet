// The layers of the picture, in SVG. The square at (x, y) has its top left corner at (x, y) * unit.
import markup
import ./chart { Color }
import ./floor { Square }
import ./grid { Frame, Point }
import ./landmarks { Axis, Center }
import ./palette { Paint }

pub const unit = 20

pub type Paints = Map<Color, Paint>

// One square of the floor, and where to draw it.
pub data PlacedSquare { at: Point, square: Square }

fn paint_for(paints: Paints, color: Color) -> Paint {
  paints.get(color) else panic("every color on the floor is one that survived")
}

fn middle_of(point: Point) -> Point { point.times(unit).plus(Point { x: unit / 2, y: unit / 2 }) }

// Draws each square in its color, and a question mark on those that are unknown. A place with no
// floor is left blank.
pub fn faces(shown: [PlacedSquare], paints: Paints) -> Html {
  var shapes = Map<Color, Text>(), parts = List<Html>()
  for placed in shown {
    if placed.square is :no_floor { continue }

    corner = placed.at.times(unit)
    shape = "M{corner.x} {corner.y}h{unit}v{unit}h-{unit}z"
    if placed.square.color() is some(color) {
      shapes.get_or_insert(color, "").add(shape)
    } else {
      parts.push("<path class='mortar' d='{shape}'/>")
      parts.push("<text class='unknown' x='{corner.x + unit / 2}' y='{corner.y + 15}'>?</text>\n")
    }
  }

  for color, shape in shapes {
    parts.push("<path class='tiles' fill='{paint_for(paints, color).hex()}' d='{shape}'/>\n")
  }

  Html.join(parts)
}

// Puts a dot on each square that was filled.
pub fn dots(shown: [PlacedSquare], paints: Paints) -> Html {
  var parts = List<Html>()
  for placed in shown {
    :filled(color) = placed.square else continue
    middle = middle_of(placed.at)
    ink = if paint_for(paints, color).is_dark() { "#fff" } else { "#000" }
    parts.push("<circle class='filled' cx='{middle.x}' cy='{middle.y}' r='2.2' fill='{ink}'/>\n")
  }

  Html.join(parts)
}

// Rings each square that disagrees. The color that won the vote, if any, is set in its corner.
pub fn rings(shown: [PlacedSquare], paints: Paints) -> Html {
  var parts = List<Html>()
  for placed in shown {
    :disputed(_, voted) = placed.square else continue
    middle = middle_of(placed.at)
    if voted is some(color) {
      corner = "M{middle.x} {middle.y + unit / 2}h{unit / 2}v-{unit / 2}z"
      parts.push("<path class='voted' fill='{paint_for(paints, color).hex()}' d='{corner}'/>")
    }

    parts.push("<circle class='halo' cx='{middle.x}' cy='{middle.y}' r='16'/>")
    parts.push("<circle class='disputed' cx='{middle.x}' cy='{middle.y}' r='16'/>\n")
  }

  Html.join(parts)
}

fn boundary(frame: Frame) -> Text {
  width = frame.width * unit
  "M{frame.left * unit} {frame.top * unit}h{width}v{frame.height * unit}h-{width}z"
}

// Draws the edge of the original chart.
pub fn chart_edge(frame: Frame) -> Html {
  shape = boundary(frame)
  "<path class='halo' d='{shape}'/><path class='edge' d='{shape}'/>\n"
}

// Washes out a frame, so that what is drawn over it stands out.
pub fn veil(frame: Frame) -> Html { "<path class='veil' d='{boundary(frame)}'/>\n" }

// Shows where these squares lie in a frame. They come in reading order, so each run is one shape.
pub fn locator(frame: Frame, squares: [Point]) -> Html {
  var shape = "", first = 0
  for at, point in squares {
    if squares.get(at + 1) == Point { ..point, x: point.x + 1 } { continue }

    shape.add(boundary(grid.frame_around(squares[first..at + 1])))
    first = at + 1
  }

  "<path class='elsewhere' d='{boundary(frame)}'/><path class='here' d='{shape}'/>\n"
}

// Draws round the patch, along each side of a square that has no neighbor in it.
pub fn patch_outline(patch: [Point]) -> Html {
  inside = Set.of(patch)
  var shape = ""
  for point in patch {
    Point { x, y } = point.times(unit)
    if not inside.has(Point { ..point, y: point.y - 1 }) { shape.add("M{x} {y}h{unit}") }
    if not inside.has(Point { ..point, y: point.y + 1 }) { shape.add("M{x} {y + unit}h{unit}") }
    if not inside.has(Point { ..point, x: point.x - 1 }) { shape.add("M{x} {y}v{unit}") }
    if not inside.has(Point { ..point, x: point.x + 1 }) { shape.add("M{x + unit} {y}v{unit}") }
  }

  "<path class='halo' d='{shape}'/><path class='patch' d='{shape}'/>\n"
}

// Draws each side of a square that has one part within it, and another or none beyond.
pub fn borders(frame: Frame, owner_at: fn(Point) -> Size?) -> Html {
  var shape = ""
  for point in Frame { ..frame, width: frame.width + 1, height: frame.height + 1 }.points() {
    owners = [point, Point { ..point, y: point.y - 1 }, Point { ..point, x: point.x - 1 }].map(
      at => if frame.has(at) { owner_at(at) } else { none }
    )
    Point { x, y } = point.times(unit)
    if owners[0] != owners[1] { shape.add("M{x} {y}h{unit}") }
    if owners[0] != owners[2] { shape.add("M{x} {y}v{unit}") }
  }

  "<path class='halo' d='{shape}'/><path class='border' d='{shape}'/>\n"
}

fn undoubled(doubled: Point) -> Point { doubled.times(unit / 2).plus(middle_of(grid.origin)) }

// Where an axis enters and leaves a frame.
fn ends_of(axis: Axis, frame: Frame) -> (Point, Point) {
  // The axis is start + along * t. Each pair of sides that it crosses puts bounds on t.
  along = axis.slant.along
  start = undoubled(
    if along.y == 0 { Point { x: 0, y: axis.offset } } else { Point { x: axis.offset, y: 0 } }
  )
  sides = [
    (along.x, start.x, frame.left, frame.right()),
    (along.y, start.y, frame.top, frame.bottom()),
  ]
  var low = Int.min_value(), high = Int.max_value()
  for (step, from, near, far) in sides {
    if step == 0 { continue }
    bounds = ((near * unit - from) / step, (far * unit - from) / step)
    low = max(low, min(bounds.0, bounds.1))
    high = min(high, max(bounds.0, bounds.1))
  }

  (start.plus(along.times(low)), start.plus(along.times(high)))
}

fn square_under(at: Point) -> Point { Point { x: at.x.floor_div(unit), y: at.y.floor_div(unit) } }

// The stretches of an axis that have chosen squares on both sides. It can only pass from one square
// to another at a corner or the middle of a side, so it's followed half a square at a time.
fn stretches(axis: Axis, frame: Frame, is_chosen: fn(Point) -> Bool) -> List<(Point, Point)> {
  (first, last) = ends_of(axis, frame)
  step = axis.slant.along.times(unit / 2)
  var found = List<(Point, Point)>()
  for done in 0..last.minus(first).dot(step) / step.length_squared() {
    from = first.plus(step.times(done))
    middle = from.plus(axis.slant.along.times(unit / 4))
    if not [1, -1].all(
      side => is_chosen(square_under(middle.plus(axis.slant.across.times(side))))
    ) {
      continue
    }

    if found.last() is some((_, end)) and end == from {
      found[found.size - 1].1 = from.plus(step)
    } else {
      found.push((from, from.plus(step)))
    }
  }

  found
}

// Draws an axis where it crosses the chosen squares of a frame.
pub fn line(axis: Axis, frame: Frame, weight: F64, is_chosen: fn(Point) -> Bool) -> Html {
  Html.join(
    stretches(axis, frame, is_chosen).map(((first, last)) => stroke(axis, first, last, weight))
  )
}

// Draws a mirror as a solid line, `weight` wide, and a sliding reflection as a dashed one.
fn stroke(axis: Axis, first: Point, last: Point, weight: F64) -> Html {
  shape = "M{first.x} {first.y}L{last.x} {last.y}"
  if axis.is_mirror {
    return "<path class='mirror' stroke-width='{weight.to_fixed(2)}' d='{shape}'/>\n"
  }

  width = (0.7 * weight).to_fixed(2)
  dashes = "{(3.0 * weight).to_fixed(2)} {(2.5 * weight).to_fixed(2)}"
  "<path class='glide' stroke-width='{width}' stroke-dasharray='{dashes}' d='{shape}'/>\n"
}

// Draws a square for a quarter turn and a lens for a half turn, as crystallographers do.
pub fn pivot(center: Center, weight: F64) -> Html {
  at = undoubled(center.doubled)
  place = "translate({at.x} {at.y}) scale({weight.to_fixed(2)})"
  if center.is_quarter {
    "<path class='quarter-turn' transform='{place}' d='M-3-3h6v6h-6z'/>\n"
  } else {
    "<path class='half-turn' transform='{place}' d='M0-4Q4.4 0 0 4Q-4.4 0 0-4z'/>\n"
  }
}
