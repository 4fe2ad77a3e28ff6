// Where a group's axes and centers of rotation lie. They can fall between squares, so positions
// here are doubled: (0, 0) is the middle of the first square, and (1, 1) is its lower right corner.
import ./chart { Chart }
import ./grid { Frame, Point }
import ./group { Group }
import ./moves { Move, Turn }

// Whether there's floor all round a doubled position.
pub fn is_on_floor(doubled: Point, chart: Chart) -> Bool {
  [doubled.x.floor_div(2), doubled.x.ceil_div(2)].all(x => {
    [doubled.y.floor_div(2), doubled.y.ceil_div(2)].all(y => chart.has_floor_at(Point { x, y }))
  })
}

// The ways that an axis can run. A falling one goes down to the right.
pub table Slant | flip: Turn       | along: Point          | across: Point {
  vertical      | :flip_vertical   | Point { x: 0, y: 1 }  | Point { x: 1, y: 0 }
  horizontal    | :flip_horizontal | Point { x: 1, y: 0 }  | Point { x: 0, y: 1 }
  falling       | :flip_falling    | Point { x: 1, y: 1 }  | Point { x: 1, y: -1 }
  rising        | :flip_rising     | Point { x: 1, y: -1 } | Point { x: 1, y: 1 }
}

// The line of the doubled positions p where `slant.across.dot(p) == offset`.
pub data Axis { slant: Slant, offset: Int, is_mirror: Bool }

pub fn Axis.moved_by(self, step: Point) -> Axis {
  Axis { ..self, offset: @offset + 2 * @slant.across.dot(step) }
}

// The reflection in an axis that also slides `slide` steps along it. On a diagonal a step is half a
// square each way, and only every other slide lands on the grid.
fn reflection(slant: Slant, offset: Int, slide: Int) -> Move? {
  scale = slant.along.dot(slant.along)
  scaled = slant.across.times(offset).plus(slant.along.times(slide))
  if scaled.x % scale != 0 { return none }
  Move { turn: slant.flip, shift: Point { x: scaled.x / scale, y: scaled.y / scale } }
}

// The axes of mirrors and of sliding reflections that cross the frame. A mirror is also a sliding
// reflection, by whole repeats, but is only listed as a mirror.
pub fn axes(group: Group, frame: Frame) -> List<Axis> {
  var found = List<Axis>()
  for slant in Slant.all {
    // The slides on one axis differ by repeats, so the shortest is no longer than this.
    longest = group.lattice.repeats.sum(repeat => repeat.dot(slant.along).abs())
    offsets = frame.corners().map(corner => 2 * slant.across.dot(corner))
    for offset in (offsets.min() else continue)..=(offsets.max() else continue) {
      for slide in 0..=longest {
        if reflection(slant, offset, slide) is some(move) and group.has(move) {
          found.push(Axis { slant, offset, is_mirror: slide == 0 })
          break
        }
      }
    }
  }

  found
}

// The pattern looks the same after a half turn about this point, and perhaps after a quarter turn.
pub data Center { doubled: Point, is_quarter: Bool }

pub fn Center.moved_by(self, step: Point) -> Center {
  Center { ..self, doubled: @doubled.plus(step.times(2)) }
}

pub fn centers(group: Group, frame: Frame) -> List<Center> {
  var found = List<Center>()
  for y in 2 * frame.top..2 * frame.bottom() - 1 {
    for x in 2 * frame.left..2 * frame.right() - 1 {
      doubled = Point { x, y }
      if not group.has(Move { turn: :half, shift: doubled }) { continue }

      quarter = Move { turn: :clockwise, shift: Point { x: (x + y) / 2, y: (y - x) / 2 } }
      found.push(Center { doubled, is_quarter: (x + y) % 2 == 0 and group.has(quarter) })
    }
  }

  found
}
