// Mends each part of a floor as a chart by itself, and puts them together again.
import ./chart { Chart, Color, Survivor }
import ./evidence { Allowance, Evidence, Limits }
import ./floor { Floor, Sides, Square }
import ./grid { Frame, Point }
import ./plain
import ./plan { Plan }
import ./restoration { Restoration }

part proofs/room

// The limits that the user set. Each part has its own default for one that isn't.
pub data Wishes { evidence: Evidence? = none, mismatches: Allowance? = none }

// A part's restoration counts from its own top left square, which is at `corner` on the whole
// chart.
pub data MendedPart { name: Text, corner: Point, restored: Restoration }

pub data Room { plan: Plan, parts: List<MendedPart>, floor: Floor }

fn limits_for(charted: Chart, wishes: Wishes) -> Limits {
  defaults = evidence.default_limits(charted.survivors())
  Limits {
    evidence: wishes.evidence else defaults.evidence,
    mismatches: wishes.mismatches else defaults.mismatches,
  }
}

// A part can only grow where it reaches the edge of the chart.
fn open_sides(frame: Frame, whole: Frame) -> Sides {
  Sides {
    left: frame.left == whole.left,
    top: frame.top == whole.top,
    right: frame.right() == whole.right(),
    bottom: frame.bottom() == whole.bottom(),
  }
}

// What must never happen to a square of some part: that it's taken for no floor, that a survivor
// changes color, or that a hole gets a color which none of its own part's survivors has.
spec fn is_sound(square: Square, point: Point, plan: Plan) -> Bool {
  match square {
    :no_floor => false
    :kept(color) | :disputed(color, _) => plan.chart.square(point) == color
    :tied | :no_votes => plan.chart.square(point) is none
    :filled(color) => plan.chart.square(point) is none and any source: Point {
      plan.owner(source) == plan.owner(point) and plan.chart.square(source) == color
    }
  }
}

fn mend_part(plan: Plan, number: Size, wishes: Wishes, margin: Size) -> MendedPart {
  proved require plain.spares_details(plan)
  claim result.name == plan.parts[number].name
  claim plan.is_cut_out(number, result.corner, result.restored.chart)
  claim every point: Point, square: Square {
    if plan.owner(point) == number and result.shows(point, square) { is_sound(square, point, plan) }
  } by {
    own_votes_are_sound(plan, number, result, point, square)
  }

  claim every own in result.restored.patch, point: Point {
    if point.is_at(own, result.corner) { plan.share(number, point) is not :no_floor }
  }

  claim result.restored.keeps_details(result.restored.chart.survivors())
  claim (result.restored.design is :plain) == (plan.parts[number].kind is :plain)
  claim every one: Point, other: Point {
    shown = result.restored.floor
    if plan.parts[number].kind is :plain {
      not floor.are_filled_differently(shown.square(one), shown.square(other))
    }
  }

  frame = plan.parts[number].frame
  alone = plan.cut_out(number)
  open = open_sides(frame, plan.chart.frame())
  restored = match plan.parts[number].kind {
    :patterned => restoration.restore(alone, limits_for(alone, wishes), margin, open)
    :plain => restoration.restore_plain(alone, margin, open)
  }

  MendedPart { name: plan.parts[number].name, corner: frame.first(), restored }
}

// Where the part lies on the whole floor, with as much margin as its votes reach.
pub fn MendedPart.frame(self) -> Frame { @restored.floor.frame.moved_by(@corner) }

// Whether a square of the whole floor belongs to this part.
pub fn MendedPart.has(self, point: Point) -> Bool {
  own = point.minus(@corner)
  @restored.floor.frame.has(own) and @restored.chart.has_floor_at(own)
}

// Its squares on the whole chart, in reading order.
pub fn MendedPart.squares(self) -> List<Point> {
  @restored.chart.squares().map(at => at.plus(@corner))
}

// The generating patch, by its positions on the whole chart.
pub fn MendedPart.patch(self) -> List<Point> { @restored.patch.map(at => at.plus(@corner)) }

spec fn MendedPart.shows(self, point: Point, square: Square) -> Bool {
  any own: Point {
    point.is_at(own, @corner) and square == @restored.floor.square(own)
  }
}

// What the part makes of one of its squares, given by its position on the whole chart.
fn MendedPart.at(self, point: Point) -> Square {
  claim @shows(point, result)

  own = point.minus(@corner)
  if @restored.floor.frame.has(own) { @restored.floor.at(own) } else { :no_votes }
}

pub fn mend(plan: Plan, wishes: Wishes, margin: Size) -> Room {
  proved require plain.spares_details(plan)
  claim identical(result.plan, plan) and result.parts.size == plan.parts.size
  claim every number in 0..plan.parts.size {
    identical(result.parts[number], mend_part(plan, number, wishes, margin))
  }

  // The floor has the whole chart, and each square is what its own part makes of it.
  claim every point: Point {
    if plan.chart.place(point) is not :no_floor { result.floor.frame.holds(point) }
  }

  claim every point: Point {
    if result.floor.frame.holds(point) {
      match plan.owner(point) {
        some(number) => result.parts[number].shows(point, result.floor.square(point))
          and is_sound(result.floor.square(point), point, plan)
        none => result.floor.square(point) is :no_floor
      }
    }
  }

  claim every each in result.parts { each.restored.keeps_details(each.restored.chart.survivors()) }

  // All that is filled in a plain part is of one color.
  claim every one: Point, other: Point {
    if plan.owner(one) is some(number)
        and plan.owner(other) == number
        and plan.parts[number].kind is :plain {
      not floor.are_filled_differently(result.floor.square(one), result.floor.square(other))
    }
  }

  parts = List.filled_by(plan.parts.size, number => mend_part(plan, number, wishes, margin))
  frames = parts.map(each => each.frame()) + [plan.chart.frame()]
  frame = grid.frame_around(frames.flat_map(each => each.corners()))
  whole = Floor(frame, point => {
    if plan.owner_at(point) is some(number) { parts[number].at(point) } else { Square.no_floor }
  })

  Room { plan, parts, floor: whole }
}

// However the other parts are colored, and whichever of them are plain, a part is mended in just
// the same way. Its number may differ, as a plain line can change the parts' order.
pub proof fn parts_are_independent(
  one: Plan,
  other: Plan,
  number: Size,
  other_number: Size,
  wishes: Wishes,
  margin: Size,
) {
  require plain.spares_details(one), plain.spares_details(other)
  require one.chart.width == other.chart.width, one.chart.rows.size == other.chart.rows.size
  require number < one.parts.size, other_number < other.parts.size
  require one.parts[number] == other.parts[other_number]
  require every point: Point { one.share(number, point) == other.share(other_number, point) }
  claim if mend_part(one, number, wishes, margin) returns ours
      and mend_part(other, other_number, wishes, margin) returns theirs {
    identical(ours, theirs)
  }

  prove if one.cut_out(number) returns ours and other.cut_out(other_number) returns theirs {
    identical(ours, theirs)
  }
}
