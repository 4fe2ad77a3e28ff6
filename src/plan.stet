// Divides a floor into its parts, as the chart's part lines say.
import ./chart { Chart, PartLine, Place, Problem }
import ./grid { Frame, Point }

// The part that has the squares which no line claims.
const rest = "rest"

// `frame` is the smallest rectangle round the part's squares.
pub data Part { name: Text, frame: Frame }

pub type Plan {
  pub readonly chart: Chart,
  pub readonly parts: List<Part>,  // In the order first named.
  owners: List<List<Size>>,        // For each place on the chart, a position in `parts`.
}

// For each place on the chart, the number of the last line's part to claim it, or else of `rest`.
fn owners_of(chart: Chart, numbers: Map<Text, Size>) -> List<List<Size>> {
  var owners = List.filled(chart.rows.size, List.filled(chart.width, numbers[rest]))
  for claimed in chart.part_lines {
    number = numbers[claimed.name]
    for y in claimed.first.y..claimed.last.y + 1 {
      for x in claimed.first.x..claimed.last.x + 1 { owners[y][x] = number }
    }
  }

  owners
}

pub fn divide(chart: Chart) -> Plan {
  var numbers = Map<Text, Size>()
  for claimed in chart.part_lines {
    if not (chart.frame().has(claimed.first) and chart.frame().has(claimed.last)) {
      fail Problem.off_chart(claimed.line)
    }

    _ = numbers.get_or_insert(claimed.name, numbers.size)
  }

  _ = numbers.get_or_insert(rest, numbers.size)
  owners = owners_of(chart, numbers)
  var squares = List.filled(numbers.size, List<Point>())
  for point in chart.squares() { squares[owners[point.y][point.x]].push(point) }

  if chart.part_lines.first_where(claimed => squares[numbers[claimed.name]].is_empty())
      is some(first) {
    fail Problem.empty_part(first.line, first.name)
  }

  // Only `rest` can still be empty, and then no line names it, so it's the last.
  var parts =
    numbers.map((name, number) => Part { name, frame: grid.frame_around(squares[number]) })
  if squares[numbers[rest]].is_empty() { _ = parts.pop() }

  Plan { chart, parts, owners }
}

// The number of the part that has this square, or none if it isn't floor. A square past the chart's
// edge goes with the nearest one.
pub fn Plan.owner_at(self, point: Point) -> Size? {
  nearest = @chart.frame().nearest(point)
  if @chart.has_floor_at(point) { @owners[nearest.y][nearest.x] } else { none }
}

// A part as a chart by itself, with no floor where the others are.
pub fn Plan.cut_out(self, number: Size) -> Chart {
  frame = @parts[number].frame
  rows = List.filled_by(frame.height, y => List.filled_by(frame.width, x => {
    point = Point { x: frame.left + x, y: frame.top + y }
    if @owner_at(point) == number { @chart.place_at(point) } else { Place.no_floor }
  }))

  Chart { width: frame.width, rows }
}
