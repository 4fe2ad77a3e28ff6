// Says in words what was found and what was done.
import ./floor { Square }
import ./grid { Point }
import ./group { Group }
import ./landmarks { Slant }
import ./moves { Move }
import ./naming
import ./restoration { Restoration }
import ./wording { counted, squares }

fn describe_step(step: Point) -> Text {
  sideways = if step.x < 0 { "{-step.x} left" } else { "{step.x} right" }
  upright = if step.y < 0 { "{-step.y} up" } else { "{step.y} down" }
  if step.y == 0 { sideways } else if step.x == 0 { upright } else { "{sideways}, {upright}" }
}

table describe_slant(slant: Slant) -> Str {
  :vertical   => "vertical"
  :horizontal => "horizontal"
  :falling    => "diagonal, down to the right"
  :rising     => "diagonal, up to the right"
}

fn describe_reflection(group: Group, slant: Slant) -> Text {
  kind = if naming.has_mirror(group, slant) { "Mirror" } else { "Sliding reflection" }
  "{kind}, {describe_slant(slant)}"
}

fn describe_move(group: Group, move: Move) -> Text {
  match move.turn {
    :upright => "Repeat, {describe_step(move.shift)}"
    :half => "Half turn"
    :clockwise => "Quarter turn, clockwise"
    :anticlockwise => "Quarter turn, anticlockwise"
    :flip_vertical => describe_reflection(group, :vertical)
    :flip_horizontal => describe_reflection(group, :horizontal)
    :flip_falling => describe_reflection(group, :falling)
    :flip_rising => describe_reflection(group, :rising)
  }
}

fn count_charted(restored: Restoration, matches: fn(Square) -> Bool) -> Int {
  restored.chart.frame().points().count(point => matches(restored.floor.at(point)))
}

// One line on the holes in the chart, which leaves out the margin.
fn holes(restored: Restoration) -> Text {
  filled = count_charted(restored, square => square is :filled(_))
  tied = count_charted(restored, square => square is :tied)
  unvoted = count_charted(restored, square => square is :no_votes)
  line = "Filled {filled} of {counted(filled + tied + unvoted, "hole", "holes")}"
  if tied + unvoted == 0 { line } else { "{line} ({tied} tied, {unvoted} with no votes)" }
}

fn disagreements(restored: Restoration) -> List<Text> {
  var lines = List<Text>()
  for point in restored.chart.frame().points() {
    :disputed(original, voted) = restored.floor.at(point) else continue
    outcome = if voted is some(color) {
      "the vote is for {Char(color)}"
    } else {
      "the vote is tied"
    }

    lines.push("  Row {point.y + 1}, column {point.x + 1} is {Char(original)}, but {outcome}")
  }

  lines
}

// The main points, in one line.
pub fn headline(restored: Restoration) -> Text {
  repeats = restored.group.lattice.repeats.map(step => "Repeats {describe_step(step)}")
  disputed = counted(disagreements(restored).size, "square disagrees", "squares disagree")
  (repeats + ["Patch of {squares(restored.patch.size)}", holes(restored), disputed]).join(" · ")
}

pub fn summary(restored: Restoration) -> Text {
  needed = squares(restored.limits.evidence)
  var lines: List<Text> = ["{naming.name(restored.group)} (a symmetry has to overlap {needed})"]
  for symmetry in restored.symmetries {
    grounds = match symmetry.grounds {
      :overlap(count) => "overlaps {squares(count)}"
      :repeats => "follows from the repeats"
    }

    lines.push("  {describe_move(restored.group, symmetry.move)}: {grounds}")
  }

  if restored.symmetries.is_empty() {
    lines.push("  Try a lower --evidence, or a higher --mismatches")
  }

  lines.push("Generating patch: {squares(restored.patch.size)}")
  lines.push(holes(restored))
  charted = restored.chart.frame()
  whole = restored.floor.frame
  if whole != charted {
    lines.push("Extended from {charted.width} x {charted.height} to {whole.width} x {whole.height}")
  }

  disputed = disagreements(restored)
  lines.push("Disagreeing squares: {disputed.size} (up to {restored.limits.mismatches} allowed)")
  (lines + disputed).join("\n")
}
