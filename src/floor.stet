// The mended floor: what survived, and what the votes put in the gaps.
import ./chart { Chart, Color }
import ./grid { Frame, Point }
import ./poll { Poll }
import ./vote { Verdict }

pub type Square =
  | kept(Color)
  | disputed(original: Color, voted: Color?)  // `voted` is none after a tie.
  | filled(Color)
  | tied
  | no_votes

// Returns none for a square that is unknown.
pub fn Square.color(self) -> Color? {
  match self {
    :kept(color) | :disputed(color, _) | :filled(color) => color
    :tied | :no_votes => none
  }
}

fn settle(charted: Color?, verdict: Verdict) -> Square {
  match (charted, verdict) {
    (some(original), :winner(voted)) if voted == original => :kept(original)
    (some(original), :winner(voted)) => :disputed(original, voted)
    (some(original), _) => :disputed(original, none)
    (none, :winner(voted)) => :filled(voted)
    (none, :tied) => :tied
    (none, :no_votes) => :no_votes
  }
}

// Squares keep the positions that they have on the chart.
pub type Floor { pub readonly frame: Frame, pub readonly rows: List<List<Square>> }

pub fn Floor.at(self, point: Point) -> Square { @rows[point.y - @frame.top][point.x - @frame.left] }

// The chart with a margin all round, less the outer rows and columns of the margin that no vote
// reaches. So a border grows only along its length, and a whole medallion doesn't grow at all.
pub fn extended_frame(chart: Chart, poll: Poll, margin: Size) -> Frame {
  claim result.left <= 0 and result.right() >= chart.width
  claim result.top <= 0 and result.bottom() >= chart.rows.size

  charted = chart.frame()
  var low = grid.origin, high = Point { x: charted.width - 1, y: charted.height - 1 }
  for y in -margin..charted.height + margin {
    for x in -margin..charted.width + margin {
      if poll.verdict_at(Point { x, y }) is :no_votes { continue }
      low = Point { x: min(low.x, x), y: min(low.y, y) }
      high = Point { x: max(high.x, x), y: max(high.y, y) }
    }
  }

  Frame { left: low.x, top: low.y, width: high.x - low.x + 1, height: high.y - low.y + 1 }
}

// A survivor keeps its color, and is marked exactly when that color didn't win its vote. A hole has
// a color exactly when that color won.
pub spec fn is_right(square: Square, charted: Color?, verdict: Verdict) -> Bool {
  match charted {
    some(original) =>
      square.color() == original and (square is :disputed(..)) == (verdict != :winner(original))
    none => square.color() == if verdict is :winner(color) { color } else { none }
  }
}

pub fn mend(chart: Chart, poll: Poll, frame: Frame) -> Floor {
  claim result.frame == frame
  claim every y in frame.top..frame.bottom(), x in frame.left..frame.right() {
    is_right(
      result.at(Point { x, y }),
      chart.color_at(Point { x, y }),
      poll.verdict_at(Point { x, y }),
    )
  }

  rows = List.filled_by(frame.height, row => List.filled_by(frame.width, column => {
    point = Point { x: frame.left + column, y: frame.top + row }
    settle(chart.color_at(point), poll.verdict_at(point))
  }))

  Floor { frame, rows }
}

// Writes the floor in the form of a chart.
pub fn Floor.letters(self) -> Text {
  var text = ""
  for row in @rows {
    for square in row { text.push(square.color() else '?') }
    text.push('\n')
  }

  text
}
