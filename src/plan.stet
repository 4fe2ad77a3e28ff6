// Divides a floor into its parts, as the chart's part lines say.
import ./chart { Chart, PartLine, Place, Problem, Rectangle }
import ./grid { Frame, Point }

// The part that has the squares which no line claims.
const rest = "rest"

// A part is patterned unless a line calls it plain.
pub type Kind = patterned | plain

// `frame` is the smallest rectangle round the part's squares.
pub data Part { name: Text, frame: Frame, kind: Kind = :patterned }

pub type Plan {
  pub readonly chart: Chart,
  pub readonly parts: List<Part>,  // In the order first named.
  owners: List<List<Size>>,        // For each place on the chart, a position in `parts`.
}
  claim covers(@owners, @chart)
  claim every each in @parts {
    each.frame.is_within(Frame { width: @chart.width, height: @chart.rows.size })
  }
  claim every point: Point {
    if @chart.place(point) is not :no_floor {
      @owners[point.y][point.x] < @parts.size
        and @parts[@owners[point.y][point.x]].frame.holds(point)
    }
  }

spec fn covers(owners: [List<Size>], chart: Chart) -> Bool {
  owners.size == chart.rows.size and every row in owners { row.size == chart.width }
}

pub spec fn Plan.owner(self, point: Point) -> Size? {
  nearest = @chart.nearest(point)
  if @chart.is_floor(point) { @owners[nearest.y][nearest.x] } else { none }
}

// What a part has at a place on the whole chart.
pub spec fn Plan.share(self, number: Size, point: Point) -> Place {
  if @owner(point) == number { @chart.place(point) } else { :no_floor }
}

// The chart has all of the part's squares, as they were charted, and no floor anywhere else.
pub spec fn Plan.is_cut_out(self, number: Size, corner: Point, alone: Chart) -> Bool {
  every point: Point, own: Point {
    if point.is_at(own, corner) { alone.place(own) == @share(number, point) }
  }
}

// The part of the last line that claims a square, or else the rest.
pub spec fn name_at(point: Point, lines: [PartLine]) -> Text {
  last = lines.last() else return rest
  if last.says is :claims(claimed) and claimed.holds(point.x, point.y) { return last.name }
  name_at(point, lines[..lines.size - 1])
}

// The parts' names in the order first named, each with its position.
type Roll { names: List<Text> = [], numbers: Map<Text, Size> = Map() }
  claim every name, number in @numbers { number < @names.size and @names[number] == name }

// Returns the name's position, and adds it if it's new.
fn Roll.enter(edit self, name: Text) -> Size {
  claim result < @names.size and @names[result] == name and (old @names).is_prefix_of(@names)

  if @numbers.get(name) is some(number) { return number }

  @numbers[name] = @names.size
  @names.push(name)
  @names.size - 1
}

// The places of the line's rectangle that come before `(x, y)` have the number, and no others
// changed.
spec fn is_handed_over(
  owners: [List<Size>],
  before: [List<Size>],
  claimed: Rectangle,
  number: Size,
  x: Int,
  y: Int,
) -> Bool {
  owners.size == before.size and every row in 0..owners.size {
    owners[row].size == before[row].size and every column in 0..owners[row].size {
      is_done = claimed.holds(column, row) and (row < y or (row == y and column < x))
      owners[row][column] == if is_done { number } else { before[row][column] }
    }
  }
}

// Gives a line's rectangle to the part with this number.
fn hand_over(edit owners: List<List<Size>>, claimed: Rectangle, number: Size) {
  claim is_handed_over(owners, old owners, claimed, number, claimed.first.x, claimed.last.y + 1)

  for y in claimed.first.y..claimed.last.y + 1 {
    for x in claimed.first.x..claimed.last.x + 1 { owners[y][x] = number }
  }
}

// The names, and for each place on the chart, the position of its part's.
fn owners_of(chart: Chart) -> (Roll, List<List<Size>>) {
  claim covers(result.1, chart) and are_named(result.1, result.0.names, chart.part_lines)

  var roll = Roll {}
  for each in chart.part_lines { _ = roll.enter(each.name) }

  var owners = List.filled(chart.rows.size, List.filled(chart.width, roll.enter(rest)))
  for done, each in chart.part_lines {
    invariant covers(owners, chart) and are_named(owners, roll.names, chart.part_lines[..done])

    if each.says is :claims(claimed) { hand_over(edit owners, claimed, roll.enter(each.name)) }
  }

  (roll, owners)
}

spec fn are_named(owners: [List<Size>], names: [Text], lines: [PartLine]) -> Bool {
  every point: Point {
    if 0 <= point.y < owners.size and 0 <= point.x < owners[point.y].size {
      number = owners[point.y][point.x]
      number < names.size and names[number] == name_at(point, lines)
    }
  }
}

// The squares of each of the first `count` parts.
fn squares_of(chart: Chart, owners: [List<Size>], count: Size) -> List<List<Point>> {
  proved require covers(owners, chart)
  claim result.size == count and every point: Point {
    if chart.place(point) is not :no_floor {
      owners[point.y][point.x] < count and result[owners[point.y][point.x]].has(point)
    }
  }

  claim every own in result, point in own { chart.place(point) is not :no_floor }

  var squares = List.filled(count, List<Point>())
  all = chart.squares()
  for done, point in all {
    invariant squares.size == count and every other in all[..done] {
      owners[other.y][other.x] < count and squares[owners[other.y][other.x]].has(other)
    }

    squares[owners[point.y][point.x]].push(point)
  }

  squares
}

pub fn divide(chart: Chart) -> Plan {
  claim if succeeds { identical(result.chart, chart) }
  claim if succeeds {
    every point: Point {
      if chart.place(point) is not :no_floor {
        result.owner(point) is some(number)
          and result.parts[number].name == name_at(point, chart.part_lines)
      }
    }
  }

  claim if succeeds {
    every each in result.parts {
      (each.kind is :plain)
        == any line in chart.part_lines { line.name == each.name and line.says is :plain }
    }
  }

  for each in chart.part_lines {
    :claims(claimed) = each.says else continue
    if not (chart.frame().has(claimed.first) and chart.frame().has(claimed.last)) {
      fail Problem.off_chart(each.line)
    }
  }

  (roll, owners) = owners_of(chart)
  squares = squares_of(chart, owners, roll.names.size)
  for each in chart.part_lines {
    if squares[roll.numbers[each.name]].is_empty() { fail Problem.empty_part(each.line, each.name) }
  }

  // Only `rest` can still be empty, and then no line names it, so it's the last.
  count = if squares[squares.size - 1].is_empty() { squares.size - 1 } else { squares.size }
  plain = Set.of(chart.part_lines.filter(each => each.says is :plain).map(each => each.name))
  parts = List.filled_by(count, number => {
    name = roll.names[number]
    kind: Kind = if plain.has(name) { :plain } else { :patterned }
    Part { name, frame: grid.frame_around(squares[number]), kind }
  })

  Plan { chart, parts, owners }
}

// The number of the part that has this square, or none if it isn't floor. A square past the chart's
// edge goes with the nearest one.
pub fn Plan.owner_at(self, point: Point) -> Size? {
  claim result == @owner(point)

  nearest = @chart.frame().nearest(point)
  if @chart.has_floor_at(point) { @owners[nearest.y][nearest.x] } else { none }
}

// A part as a chart by itself, with no floor where the others are.
pub fn Plan.cut_out(self, number: Size) -> Chart {
  claim @is_cut_out(number, @parts[number].frame.first(), result)
  claim result.width == @parts[number].frame.width
    and result.rows.size == @parts[number].frame.height

  frame = @parts[number].frame
  rows = List.filled_by(frame.height, y => List.filled_by(frame.width, x => {
    point = Point { x: frame.left + x, y: frame.top + y }
    if @owner_at(point) == number { @chart.place_at(point) } else { Place.no_floor }
  }))

  Chart { width: frame.width, rows }
}
