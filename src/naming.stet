// The standard names of the symmetry groups that fit on a square grid.
import ./grid { Point }
import ./group { Group }
import ./landmarks { Slant }

// Whether one of the axes at this slant is a mirror, and not only a sliding reflection. It is, if
// whole repeats can cancel the slide.
pub fn has_mirror(group: Group, slant: Slant) -> Bool {
  move = group.moves.first_where(move => move.turn == slant.flip) else return false
  var stride = 0
  for repeat in group.lattice.repeats { stride = stride.gcd(repeat.dot(slant.along)) }

  slide = move.shift.dot(slant.along)
  if stride == 0 { slide == 0 } else { slide % stride == 0 }
}

// Whether the repeats are staggered across the axes at this slant, as bricks are. Then some repeat
// is no longer one when only its part along the axis is kept.
fn is_staggered(group: Group, slant: Slant) -> Bool {
  group.lattice.repeats.any(repeat => {
    twice = repeat.plus(slant.flip.apply(repeat))
    is_whole = twice.x % 2 == 0 and twice.y % 2 == 0
    not (is_whole and group.lattice.has(Point { x: twice.x / 2, y: twice.y / 2 }))
  })
}

// `mirrors` counts the slants that have one, and `flips` those that have any axis.
table all_over_name(order: Int, flips: Int, mirrors: Int, staggered: Bool) -> Str {
  1 | 0 | _ | _     => "p1"
  1 | _ | 0 | _     => "pg"
  1 | _ | _ | false => "pm"
  1 | _ | _ | true  => "cm"
  2 | 0 | _ | _     => "p2"
  2 | _ | 0 | _     => "pgg"
  2 | _ | 1 | _     => "pmg"
  2 | _ | _ | false => "pmm"
  2 | _ | _ | true  => "cmm"
  _ | 0 | _ | _     => "p4"
  _ | _ | 4 | _     => "p4m"
  _ | _ | _ | _     => "p4g"
}

table border_name(order: Int, flips: Int, mirrors: Int, has_lengthwise_axis: Bool) -> Str {
  1 | 0 | _ | _     => "p1"
  1 | _ | 0 | _     => "p11g"
  1 | _ | _ | true  => "p11m"
  1 | _ | _ | false => "p1m1"
  _ | 0 | _ | _     => "p2"
  _ | _ | 1 | _     => "p2mg"
  _ | _ | _ | _     => "p2mm"
}

pub fn name(group: Group) -> Text {
  order = if group.has_turn(:clockwise) { 4 } else if group.has_turn(:half) { 2 } else { 1 }
  slants = Slant.all.filter(slant => group.has_turn(slant.flip))
  mirrors = slants.count(slant => has_mirror(group, slant))
  match group.lattice.repeats {
    [] if group.moves.size == 1 => "No symmetry found"
    [] => if mirrors == 0 { "Medallion, C{order}" } else { "Medallion, D{order}" }
    [repeat] => {
      is_lengthwise = slants.any(slant => slant.along.cross(repeat) == 0)
      "Border, {border_name(order, slants.size, mirrors, is_lengthwise)}"
    }
    else => {
      staggered = slants.any(slant => is_staggered(group, slant))
      "All-over pattern, {all_over_name(order, slants.size, mirrors, staggered)}"
    }
  }
}
