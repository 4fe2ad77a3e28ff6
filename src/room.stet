// Mends each part of a floor as a chart by itself, and puts them together again.
import ./chart { Chart }
import ./evidence { Allowance, Evidence, Limits }
import ./floor { Floor, Sides, Square }
import ./grid { Frame, Point }
import ./plan { Plan }
import ./restoration { Restoration }

// The limits that the user set. Each part has its own default for one that isn't.
pub data Wishes { evidence: Evidence? = none, mismatches: Allowance? = none }

// A part's restoration counts from its own top left square, which is at `corner` on the whole
// chart.
pub data MendedPart { name: Text, corner: Point, restored: Restoration }

pub data Room { plan: Plan, parts: List<MendedPart>, floor: Floor }

fn limits_for(charted: Chart, wishes: Wishes) -> Limits {
  defaults = evidence.default_limits(charted.survivors())
  Limits {
    evidence: wishes.evidence else defaults.evidence,
    mismatches: wishes.mismatches else defaults.mismatches,
  }
}

// A part can only grow where it reaches the edge of the chart.
fn open_sides(frame: Frame, whole: Frame) -> Sides {
  Sides {
    left: frame.left == whole.left,
    top: frame.top == whole.top,
    right: frame.right() == whole.right(),
    bottom: frame.bottom() == whole.bottom(),
  }
}

fn mend_part(plan: Plan, number: Size, wishes: Wishes, margin: Size) -> MendedPart {
  frame = plan.parts[number].frame
  alone = plan.cut_out(number)
  open = open_sides(frame, plan.chart.frame())
  MendedPart {
    name: plan.parts[number].name,
    corner: Point { x: frame.left, y: frame.top },
    restored: restoration.restore(alone, limits_for(alone, wishes), margin, open),
  }
}

// Where the part lies on the whole floor, with as much margin as its votes reach.
pub fn MendedPart.frame(self) -> Frame { @restored.floor.frame.moved_by(@corner) }

// Whether a square of the whole floor belongs to this part.
pub fn MendedPart.has(self, point: Point) -> Bool {
  own = point.minus(@corner)
  @restored.floor.frame.has(own) and @restored.chart.has_floor_at(own)
}

// Its squares on the whole chart, in reading order.
pub fn MendedPart.squares(self) -> List<Point> {
  @restored.chart.squares().map(at => at.plus(@corner))
}

// The generating patch, by its positions on the whole chart.
pub fn MendedPart.patch(self) -> List<Point> { @restored.patch.map(at => at.plus(@corner)) }

// What the part makes of one of its squares, given by its position on the whole chart.
fn MendedPart.at(self, point: Point) -> Square {
  own = point.minus(@corner)
  if @restored.floor.frame.has(own) { @restored.floor.at(own) } else { :no_votes }
}

pub fn mend(plan: Plan, wishes: Wishes, margin: Size) -> Room {
  parts = List.filled_by(plan.parts.size, number => mend_part(plan, number, wishes, margin))
  frames = parts.map(each => each.frame()) + [plan.chart.frame()]
  frame = grid.frame_around(frames.flat_map(each => each.corners()))
  whole = Floor(frame, point => {
    if plan.owner_at(point) is some(number) { parts[number].at(point) } else { Square.no_floor }
  })

  Room { plan, parts, floor: whole }
}
