// The mended floor: what survived, and what the votes put in the gaps.
import ./chart { Chart, Color }
import ./grid { Frame, Point }
import ./group { Group }
import ./poll { Poll, ballots_for }
import ./vote { Verdict }

pub type Square =
  | kept(Color)
  | disputed(original: Color, voted: Color?)  // `voted` is none after a tie.
  | filled(Color)
  | tied
  | no_votes
  | no_floor

// Returns none for a square that is unknown, or isn't floor.
pub fn Square.color(self) -> Color? {
  match self {
    :kept(color) | :disputed(color, _) | :filled(color) => color
    :tied | :no_votes | :no_floor => none
  }
}

pub spec fn are_filled_differently(one: Square, other: Square) -> Bool {
  one is :filled(_) and other is :filled(_) and one != other
}

fn settle(charted: Color?, verdict: Verdict) -> Square {
  match (charted, verdict) {
    (some(original), :winner(voted)) if voted == original => :kept(original)
    (some(original), :winner(voted)) => :disputed(original, voted)
    (some(original), _) => :disputed(original, none)
    (none, :winner(voted)) => :filled(voted)
    (none, :tied) => :tied
    (none, :no_votes) => :no_votes
  }
}

// Squares keep the positions that they have on the chart.
pub type Floor { pub readonly frame: Frame, pub readonly rows: List<List<Square>> }
  claim @rows.size == @frame.height and every row in @rows { row.size == @frame.width }

pub inline fn Floor.new(frame: Frame, square_at: fn(Point) -> Square) -> Floor {
  rows = List.filled_by(frame.height, row => List.filled_by(frame.width, column => {
    square_at(Point { x: frame.left + column, y: frame.top + row })
  }))

  Floor { frame, rows }
}

pub spec fn Floor.square(self, point: Point) -> Square {
  if @frame.holds(point) { @rows[point.y - @frame.top][point.x - @frame.left] } else { :no_votes }
}

pub fn Floor.at(self, point: Point) -> Square {
  claim result == @square(point)

  @rows[point.y - @frame.top][point.x - @frame.left]
}

// The sides of a chart that may have a margin.
pub data Sides { left: Bool = true, top: Bool = true, right: Bool = true, bottom: Bool = true }

// The first and last squares of the margin that any vote could reach. The turns carry the chart
// only so far, and past that it spreads across or down only if it repeats that way.
fn reach_of(group: Group, charted: Frame, margin: Size, open: Sides) -> (Point, Point) {
  turned = grid.frame_around(
    group.moves.flat_map(move => charted.corners().map(corner => move.apply(corner)))
  )
  var first = grid.origin, last = Point { x: charted.width - 1, y: charted.height - 1 }
  if open.left { first.x -= margin }
  if open.top { first.y -= margin }
  if open.right { last.x += margin }
  if open.bottom { last.y += margin }

  if group.lattice.repeats.all(step => step.x == 0) {
    first.x = max(first.x, turned.left)
    last.x = min(last.x, turned.right() - 1)
  }

  if group.lattice.repeats.all(step => step.y == 0) {
    first.y = max(first.y, turned.top)
    last.y = min(last.y, turned.bottom() - 1)
  }

  (first, last)
}

// The chart with a margin on its open sides, less the outer rows and columns of the margin that no
// vote reaches. So a border grows only along its length, and a whole medallion doesn't grow at all.
pub fn extended_frame(chart: Chart, poll: Poll, margin: Size, open: Sides = Sides {}) -> Frame {
  claim result.left <= 0 and result.right() >= chart.width
  claim result.top <= 0 and result.bottom() >= chart.rows.size

  charted = chart.frame()
  (first, last) = reach_of(poll.group, charted, margin, open)
  var low = grid.origin, high = Point { x: charted.width - 1, y: charted.height - 1 }
  for y in first.y..=last.y {
    for x in first.x..=last.x {
      point = Point { x, y }
      if not chart.has_floor_at(point) or poll.verdict_at(point) is :no_votes { continue }
      low = Point { x: min(low.x, x), y: min(low.y, y) }
      high = Point { x: max(high.x, x), y: max(high.y, y) }
    }
  }

  Frame { left: low.x, top: low.y, width: high.x - low.x + 1, height: high.y - low.y + 1 }
}

// A survivor keeps its color, and is marked exactly when that color didn't win its vote. A hole has
// a color exactly when that color won.
pub spec fn is_right(square: Square, charted: Color?, ballots: [Color]) -> Bool {
  match square {
    :kept(color) => charted == color and vote.wins(ballots, color)
    :disputed(original, voted) => charted == original
      and not vote.wins(ballots, original)
      and if voted is some(color) { vote.wins(ballots, color) } else { vote.has_no_winner(ballots) }
    :filled(color) => charted is none and vote.wins(ballots, color)
    :tied => charted is none and not ballots.is_empty() and vote.has_no_winner(ballots)
    :no_votes => charted is none and ballots.is_empty()
    :no_floor => false
  }
}

pub fn mend(chart: Chart, poll: Poll, frame: Frame) -> Floor {
  claim result.frame == frame
  claim every point: Point {
    if frame.holds(point) and not chart.is_floor(point) { result.square(point) is :no_floor }
  }

  claim every point: Point {
    if frame.holds(point) and chart.is_floor(point) {
      is_right(
        result.square(point),
        chart.square(point),
        ballots_for(point, poll.group, poll.voters),
      )
    }
  }

  Floor(frame, point => {
    square = settle(chart.color_at(point), poll.verdict_at(point))
    if chart.has_floor_at(point) { square } else { Square.no_floor }
  })
}

// Writes the floor in the form of a chart.
pub fn Floor.letters(self) -> Text {
  var text = ""
  for row in @rows {
    for square in row {
      text.push(if square is :no_floor { '.' } else { square.color() else '?' })
    }

    text.push('\n')
  }

  text
}
