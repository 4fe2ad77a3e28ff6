// Says in words what was found and what was done.
import ./floor { Square }
import ./grid { Point }
import ./group { Group }
import ./landmarks { Slant }
import ./moves { Move }
import ./naming
import ./plain
import ./plan { Plan }
import ./restoration { Design, Pattern, Restoration }
import ./room { MendedPart, Room }
import ./wording { counted, squares }

fn describe_step(step: Point) -> Text {
  sideways = if step.x < 0 { "{-step.x} left" } else { "{step.x} right" }
  upright = if step.y < 0 { "{-step.y} up" } else { "{step.y} down" }
  if step.y == 0 { sideways } else if step.x == 0 { upright } else { "{sideways}, {upright}" }
}

table describe_slant(slant: Slant) -> Str {
  :vertical   => "vertical"
  :horizontal => "horizontal"
  :falling    => "diagonal, down to the right"
  :rising     => "diagonal, up to the right"
}

fn describe_reflection(group: Group, slant: Slant) -> Text {
  kind = if naming.has_mirror(group, slant) { "Mirror" } else { "Sliding reflection" }
  "{kind}, {describe_slant(slant)}"
}

fn describe_move(group: Group, move: Move) -> Text {
  match move.turn {
    :upright => "Repeat, {describe_step(move.shift)}"
    :half => "Half turn"
    :clockwise => "Quarter turn, clockwise"
    :anticlockwise => "Quarter turn, anticlockwise"
    :flip_vertical => describe_reflection(group, :vertical)
    :flip_horizontal => describe_reflection(group, :horizontal)
    :flip_falling => describe_reflection(group, :falling)
    :flip_rising => describe_reflection(group, :rising)
  }
}

// All that's said of a part's design.
data Description {
  title: Text,
  opening: List<Text>,       // The report's first lines, with any symmetries and their grounds.
  repeats: List<Text> = [],  // The picture's lines on the final repeats.
  allowance: Text = "",      // What the report adds to its count of disagreeing squares.
}

fn describe_pattern(pattern: Pattern) -> Description {
  name = naming.name(pattern.group)
  needed = squares(pattern.limits.evidence)
  var opening: List<Text> = ["{name} (a symmetry has to overlap {needed})"]
  for symmetry in pattern.symmetries {
    grounds = match symmetry.grounds {
      :overlap(count) => "overlaps {squares(count)}"
      :repeats => "follows from the repeats"
    }

    opening.push("  {describe_move(pattern.group, symmetry.move)}: {grounds}")
  }

  if pattern.symmetries.is_empty() {
    opening.push("  Try a lower --evidence, or a higher --mismatches")
  }

  Description {
    title: name,
    opening,
    repeats: pattern.group.lattice.repeats.map(step => "Repeats {describe_step(step)}"),
    allowance: " (up to {pattern.limits.mismatches} allowed)",
  }
}

fn describe(design: Design) -> Description {
  match design {
    :patterned(pattern) => describe_pattern(pattern)
    :plain => Description { title: "Plain", opening: ["Plain"] }
  }
}

fn count_charted(restored: Restoration, matches: fn(Square) -> Bool) -> Int {
  restored.chart.frame().points().count(point => matches(restored.floor.at(point)))
}

// One line on the holes in the chart, which leaves out the margin.
fn holes(restored: Restoration) -> Text {
  filled = count_charted(restored, square => square is :filled(_))
  tied = count_charted(restored, square => square is :tied)
  unvoted = count_charted(restored, square => square is :no_votes)
  line = "Filled {filled} of {counted(filled + tied + unvoted, "hole", "holes")}"
  if tied + unvoted == 0 { line } else { "{line} ({tied} tied, {unvoted} with no votes)" }
}

fn disagreements(mended: MendedPart) -> List<Text> {
  var lines = List<Text>()
  for own in mended.restored.chart.frame().points() {
    :disputed(original, voted) = mended.restored.floor.at(own) else continue
    outcome = if voted is some(color) {
      "the vote is for {Char(color)}"
    } else {
      "the vote is tied"
    }

    point = own.plus(mended.corner)
    lines.push("  Row {point.y + 1}, column {point.x + 1} is {Char(original)}, but {outcome}")
  }

  lines
}

pub fn title(mended: MendedPart) -> Text { describe(mended.restored.design).title }

// The main points about a part.
pub fn highlights(mended: MendedPart) -> List<Text> {
  restored = mended.restored
  repeats = describe(restored.design).repeats
  disputed = counted(disagreements(mended).size, "square disagrees", "squares disagree")
  repeats + ["Patch of {squares(restored.patch.size)}", holes(restored), disputed]
}

// One line on all of the parts together.
pub fn totals(room: Room) -> Text {
  shown = room.plan.chart.frame().points().map(point => room.floor.at(point))
  filled = shown.count(square => square is :filled(_))
  lost = counted(shown.count(square => square is :filled(_) | :tied | :no_votes), "hole", "holes")
  disputed = shown.count(square => square is :disputed(..))
  "In all: filled {filled} of {lost}, disagreeing squares: {disputed}"
}

// The lines on what was found in a part, and what that filled.
fn findings(restored: Restoration) -> List<Text> {
  opening = describe(restored.design).opening
  opening + ["Generating patch: {squares(restored.patch.size)}", holes(restored)]
}

// The line on the margin, if there is one.
fn extension(room: Room) -> List<Text> {
  charted = room.plan.chart.frame()
  whole = room.floor.frame
  if whole == charted { return [] }
  ["Extended from {charted.width} x {charted.height} to {whole.width} x {whole.height}"]
}

fn objections(mended: MendedPart) -> List<Text> {
  disputed = disagreements(mended)
  allowance = describe(mended.restored.design).allowance
  ["Disagreeing squares: {disputed.size}{allowance}"] + disputed
}

// A line for each part that may have been laid in one color, but isn't called plain.
pub fn warnings(plan: Plan) -> List<Text> {
  var lines = List<Text>()
  for number, each in plan.parts {
    color = plain.nearly_plain_color(plan, number) else continue
    advice = "If it was laid in one color, add the line \"{each.name}: plain\"."
    lines.push("Part {each.name} is nearly all {Char(color)}. {advice}")
  }

  lines
}

pub fn summary(room: Room) -> Text {
  if not room.plan.chart.is_divided() {
    only = room.parts[0]
    return (findings(only.restored) + extension(room) + objections(only)).join("\n")
  }

  var lines = List<Text>()
  for mended in room.parts {
    lines.push("Part {mended.name}")
    lines += findings(mended.restored) + objections(mended)
  }

  (lines + extension(room) + [totals(room)]).join("\n")
}
