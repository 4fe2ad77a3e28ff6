// Tells a chart's stripes from its motif. Stripes match each other in many ways that the rest of
// the floor doesn't.
import ./chart { Color, Survivor }
import ./grid { Point }

pub type Lines = rows | columns

// Which row or column the square is in.
fn Lines.number_of(self, at: Point) -> Int {
  match self {
    :rows => at.y
    :columns => at.x
  }
}

spec fn line_through(at: Point, lines: Lines, survivors: [Survivor]) -> [Survivor] {
  survivors.filter(other => lines.number_of(other.at) == lines.number_of(at))
}

spec fn is_mostly_one_color(line: [Survivor]) -> Bool {
  opaque
  any color: Color {
    10 * line.count(survivor => survivor.color == color) >= 9 * line.size
  }
}

// At least nine in ten of the survivors in the square's row, or its column, have one color.
pub spec fn is_in_stripe(at: Point, lines: Lines, survivors: [Survivor]) -> Bool {
  opaque
  is_mostly_one_color(line_through(at, lines, survivors))
}

fn is_stripe(line: [Survivor]) -> Bool {
  proved require not line.is_empty()
  claim result == is_mostly_one_color(line)

  var colors = List<Color>()
  for done, survivor in line {
    invariant every at in 0..done { colors.has(line[at].color) }

    colors.push_unique(survivor.color)
  }

  colors.any(color => 10 * line.count(survivor => survivor.color == color) >= 9 * line.size)
}

// The list has just the survivors of the rows, or of the columns, that aren't stripes.
pub spec fn is_motif(motif: [Survivor], lines: Lines, survivors: [Survivor]) -> Bool {
  every survivor: Survivor {
    motif.has(survivor)
      == (survivors.has(survivor) and not is_in_stripe(survivor.at, lines, survivors))
  }
}

pub fn motif(lines: Lines, survivors: [Survivor]) -> List<Survivor> {
  claim is_motif(result, lines, survivors)

  var found = List<Survivor>()
  by_number = survivors.group_by(survivor => lines.number_of(survivor.at))
  for number, line in by_number {
    invariant every survivor: Survivor {
      found.has(survivor)
        == (survivors.has(survivor)
          and not _rest.has(lines.number_of(survivor.at))
          and not is_in_stripe(survivor.at, lines, survivors))
    }

    prove every at: Point {
      if lines.number_of(at) == number { identical(line_through(at, lines, survivors), line) }
    }

    if not is_stripe(line) { found.extend(line) }
  }

  found
}
