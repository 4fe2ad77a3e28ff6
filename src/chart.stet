// The restorer's chart of what remains of a floor.
import ./grid { Frame, Point }
import ./palette { Paint }
import ./wording

// The letter that stands for a color.
pub type Color = u8 where it is 'A'..='Z' | 'a'..='z'

pub data Survivor { at: Point, color: Color }

// The top left square is at (0, 0), and a missing square is none.
pub data Chart { width: Size, rows: List<List<Color?>>, legend: Map<Color, Paint> = Map() }
  where every row in rows { row.size == width }

pub type Problem =
  | no_squares
  | bad_square(line: Int, found: Char)
  | ragged_row(line: Int, squares: Int, expected: Int)
  | bad_legend(line: Int)
  | repeated_legend(line: Int, color: Color)

pub fn Problem.message(self) -> Text {
  match self {
    :no_squares => "the chart has no squares"
    :bad_square(line, found) => "line {line}: '{found}' isn't a letter from A to Z or a '?'"
    :ragged_row(line, squares, expected) =>
      "line {line}: this row has {wording.squares(squares)}, but the first has {expected}"
    :bad_legend(line) => "line {line}: expected a letter and its paint, as in r = #b23a30"
    :repeated_legend(line, color) => "line {line}: {Char(color)} already has a paint"
  }
}

// Reads a line such as "r = #b23a30".
fn parse_legend(text: Str) -> (Color, Paint)? {
  (name, some(value)) = text.cut('=') else return none
  [letter] = name.trim().bytes else return none
  (try Color.of(letter), try palette.parse_paint(value.trim()))
}

fn parse_row(text: Str, line: Int) -> List<Color?> {
  var row = List<Color?>()
  for found in text.chars {
    match found {
      ' ' | '\t' => {}
      '?' => row.push(none)
      'A'..='Z' | 'a'..='z' => row.push(u8(Int(found)))
      else => fail Problem.bad_square(line, found)
    }
  }

  row
}

// Reads a row from each line, apart from blank lines, legend lines and those that begin with #.
pub fn parse(text: Str) -> Chart {
  var rows = List<List<Color?>>(), legend = Map<Color, Paint>()
  for index, untrimmed in text.trim_prefix("\u{feff}").lines() {
    line = untrimmed.trim()
    if line.is_empty() or line.starts_with("#") { continue }

    if line.has('=') {
      (color, paint) = parse_legend(line) else fail Problem.bad_legend(index + 1)
      if legend.has(color) { fail Problem.repeated_legend(index + 1, color) }
      legend[color] = paint
      continue
    }

    row = parse_row(line, index + 1)
    if rows.first() is some(first) and row.size != first.size {
      fail Problem.ragged_row(index + 1, row.size, first.size)
    }

    rows.push(row)
  }

  first = rows.first() else fail Problem.no_squares
  Chart { width: first.size, rows, legend }
}

pub fn Chart.frame(self) -> Frame {
  claim every point: Point {
    result.holds(point) == (0 <= point.y < @rows.size and 0 <= point.x < @width)
  }

  Frame { width: @width, height: @rows.size }
}

pub spec fn Chart.square(self, point: Point) -> Color? {
  if 0 <= point.y < @rows.size and 0 <= point.x < @width { @rows[point.y][point.x] } else { none }
}

// Returns none for a square that is missing or off the chart.
pub fn Chart.color_at(self, point: Point) -> Color? {
  claim result == @square(point)

  if @frame().has(point) { @rows[point.y][point.x] } else { none }
}

// The list has each surviving square once, and nothing else.
pub spec fn Chart.is_listed_by(self, survivors: [Survivor]) -> Bool {
  (every survivor: Survivor {
    survivors.has(survivor) == (@square(survivor.at) == survivor.color)
  }) and every j in 0..survivors.size, i in 0..j { survivors[i].at.comes_before(survivors[j].at) }
}

pub fn Chart.survivors(self) -> List<Survivor> {
  claim @is_listed_by(result)

  @frame().points().filter_map(at => @color_at(at).map(color => Survivor { at, color }))
}

// The paint of each color that survives, in alphabetical order.
pub fn Chart.paints(self) -> Map<Color, Paint> {
  used = Set.of(@survivors().map(survivor => u8(survivor.color)))
  Map.of(used.keys().sorted(), letter => {
    (Color(letter), @legend.get(letter) else palette.default_paint(letter, used))
  })
}
