// The restorer's chart of what remains of a floor.
import ./grid { Frame, Point }
import ./palette { Paint }
import ./wording

// The letter that stands for a color.
pub type Color = u8 where it is 'A'..='Z' | 'a'..='z'

pub data Survivor { at: Point, color: Color }

pub type Place = stone(Color) | hole | no_floor

// `first` and `last` are its top left and bottom right squares.
pub data Rectangle { first: Point, last: Point }

pub spec fn Rectangle.holds(self, x: Int, y: Int) -> Bool {
  @first.x <= x <= @last.x and @first.y <= y <= @last.y
}

// A part line either gives a rectangle to its part, or says that the part is of one color.
pub type Statement = claims(Rectangle) | plain

pub data PartLine { line: Int, name: Text, says: Statement }

// The top left square is at (0, 0).
pub data Chart {
  width: Size,
  rows: List<List<Place>>,
  legend: Map<Color, Paint> = Map(),
  part_lines: List<PartLine> = [],
} where every row in rows { row.size == width }

pub type Problem =
  | no_squares
  | bad_square(line: Int, found: Char)
  | ragged_row(line: Int, squares: Int, expected: Int)
  | bad_legend(line: Int)
  | repeated_legend(line: Int, color: Color)
  | bad_part(line: Int)
  | backward_range(line: Int)
  | off_chart(line: Int)
  | empty_part(line: Int, name: Text)
  | not_plain(line: Int, name: Text, detail: Point)

pub fn Problem.message(self) -> Text {
  match self {
    :no_squares => "the chart has no squares"
    :bad_square(line, found) =>
      "line {line}: '{found}' isn't a letter from A to Z or a '?' (or a '.' for no floor)"
    :ragged_row(line, squares, expected) =>
      "line {line}: this row has {wording.squares(squares)}, but the first has {expected}"
    :bad_legend(line) => "line {line}: expected a letter and its paint, as in r = #b23a30"
    :repeated_legend(line, color) => "line {line}: {Char(color)} already has a paint"
    :bad_part(line) => "line {line}: expected a part, as in field: rows 5-32, columns 5-44"
    :backward_range(line) => "line {line}: this range runs backwards"
    :off_chart(line) => "line {line}: this range runs off the chart"
    :empty_part(line, name) => "line {line}: the part {name} ends up with no squares"
    :not_plain(line, name, at) => {
      square = "row {at.y + 1}, column {at.x + 1}"
      "line {line}: the part {name} isn't plain, as a detail recurs at {square}"
    }
  }
}

// Reads a line such as "r = #b23a30".
fn parse_legend(text: Str) -> (Color, Paint)? {
  (name, some(value)) = text.cut('=') else return none
  [letter] = name.trim().bytes else return none
  (try Color.of(letter), try palette.parse_paint(value.trim()))
}

// Reads a range such as "rows 5-32", and returns its ends as counted from 0.
fn parse_range(text: Str, word: Str) -> (Int, Int)? {
  (low, some(high)) = (try text.trim().strip_prefix(word)).cut('-') else return none
  first = try low.trim().parse_digits(10)
  last = try high.trim().parse_digits(10)
  (first - 1, last - 1)
}

// Reads a line such as "field: rows 5-32, columns 5-44" or "band: plain".
fn parse_part(text: Str, line: Int) -> PartLine? {
  (label, some(said)) = text.cut(':') else return none
  name = label.trim()
  if name.is_empty() or not name.bytes.all(byte => byte.is_letter() or byte.is_digit()) {
    return none
  }

  if said.trim() == "plain" { return PartLine { line, name, says: :plain } }

  (rows, some(columns)) = said.cut(',') else return none
  (top, bottom) = try parse_range(rows, "rows")
  (left, right) = try parse_range(columns, "columns")
  claimed = Rectangle { first: Point { x: left, y: top }, last: Point { x: right, y: bottom } }
  PartLine { line, name, says: :claims(claimed) }
}

fn parse_row(text: Str, line: Int) -> List<Place> {
  var row = List<Place>()
  for found in text.chars {
    match found {
      ' ' | '\t' => {}
      '?' => row.push(:hole)
      '.' => row.push(:no_floor)
      'A'..='Z' | 'a'..='z' => row.push(:stone(u8(Int(found))))
      else => fail Problem.bad_square(line, found)
    }
  }

  row
}

// Reads a row from each line, apart from blank lines, legend lines, part lines and comments.
pub fn parse(text: Str) -> Chart {
  var rows = List<List<Place>>(), legend = Map<Color, Paint>(), part_lines = List<PartLine>()
  for index, untrimmed in text.trim_prefix("\u{feff}").lines() {
    line = untrimmed.trim()
    if line.is_empty() or line.starts_with("#") { continue }

    if line.has(':') {
      part_line = parse_part(line, index + 1) else fail Problem.bad_part(index + 1)
      if part_line.says is :claims(claimed)
          and (claimed.first.x > claimed.last.x or claimed.first.y > claimed.last.y) {
        fail Problem.backward_range(index + 1)
      }

      part_lines.push(part_line)
      continue
    }

    if line.has('=') {
      (color, paint) = parse_legend(line) else fail Problem.bad_legend(index + 1)
      if legend.has(color) { fail Problem.repeated_legend(index + 1, color) }
      legend[color] = paint
      continue
    }

    row = parse_row(line, index + 1)
    if rows.first() is some(first) and row.size != first.size {
      fail Problem.ragged_row(index + 1, row.size, first.size)
    }

    rows.push(row)
  }

  if rows.all(row => row.all(place => place is :no_floor)) { fail Problem.no_squares }
  Chart { width: rows[0].size, rows, legend, part_lines }
}

pub fn Chart.frame(self) -> Frame {
  claim every point: Point {
    result.holds(point) == (0 <= point.y < @rows.size and 0 <= point.x < @width)
  }

  Frame { width: @width, height: @rows.size }
}

pub spec fn Chart.place(self, point: Point) -> Place {
  if 0 <= point.y < @rows.size and 0 <= point.x < @width {
    @rows[point.y][point.x]
  } else {
    :no_floor
  }
}

pub fn Chart.place_at(self, point: Point) -> Place {
  claim result == @place(point)

  if @frame().has(point) { @rows[point.y][point.x] } else { :no_floor }
}

// Past its edge, there's floor wherever the chart's nearest square has some.
pub spec fn Chart.is_floor(self, point: Point) -> Bool { @place(@nearest(point)) is not :no_floor }

pub spec fn Chart.nearest(self, point: Point) -> Point {
  Point { x: max(0, min(point.x, @width - 1)), y: max(0, min(point.y, @rows.size - 1)) }
}

pub fn Chart.has_floor_at(self, point: Point) -> Bool {
  claim result == @is_floor(point)

  @place_at(@frame().nearest(point)) is not :no_floor
}

pub fn Chart.is_divided(self) -> Bool { not @part_lines.is_empty() }

// Whether it's one pattern from wall to wall.
pub fn Chart.is_wall_to_wall(self) -> Bool {
  not @is_divided() and @rows.all(row => not row.has(:no_floor))
}

// The places on the chart that are floor, whether they survived or not.
pub fn Chart.squares(self) -> List<Point> {
  claim every point: Point { result.has(point) == (@place(point) is not :no_floor) }

  @frame().points().filter(point => @place_at(point) is not :no_floor)
}

pub spec fn Chart.square(self, point: Point) -> Color? {
  if @place(point) is :stone(color) { color } else { none }
}

// Returns none for a square that is missing, isn't floor or is off the chart.
pub fn Chart.color_at(self, point: Point) -> Color? {
  claim result == @square(point)

  if @place_at(point) is :stone(color) { color } else { none }
}

// The list has each surviving square once, and nothing else.
pub spec fn Chart.is_listed_by(self, survivors: [Survivor]) -> Bool {
  (every survivor: Survivor {
    survivors.has(survivor) == (@square(survivor.at) == survivor.color)
  }) and every j in 0..survivors.size, i in 0..j { survivors[i].at.comes_before(survivors[j].at) }
}

pub fn Chart.survivors(self) -> List<Survivor> {
  claim @is_listed_by(result)

  @frame().points().filter_map(at => @color_at(at).map(color => Survivor { at, color }))
}

// The paint of each color that survives, in alphabetical order.
pub fn Chart.paints(self) -> Map<Color, Paint> {
  used = Set.of(@survivors().map(survivor => u8(survivor.color)))
  Map.of(used.keys().sorted(), letter => {
    (Color(letter), @legend.get(letter) else palette.default_paint(letter, used))
  })
}
