// Tests of the whole job: against floors whose design is known, and against a slow model.
import random
import ./chart { Color }
import ./floor { Square }
import ./grid { Frame }
import ./moves { Move, Turn }
import ./naming
import ./samples

const charted = Frame { width: 24, height: 24 }

// Gives each family one of eight colors, as far out as any test looks.
fn design(group: Group, edit rng: random.Rng) -> Map<Point, Color> {
  var of_family = Map<Point, Color>(), colors = Map<Point, Color>()
  for point in Frame { left: -2, top: -2, width: 28, height: 28 }.points() {
    colors[point] = of_family.get_or_insert(group.family(point), u8(97 + rng.below(8)))
  }

  colors
}

fn chart_of(frame: Frame, color_at: fn(Point) -> Color?) -> Chart {
  rows =
    List.filled_by(frame.height, y => List.filled_by(frame.width, x => color_at(Point { x, y })))
  Chart { width: frame.width, rows }
}

test "every kind of pattern is found under damage, and mended to its design" {
  var rng = random.new(each(1, 2, 3))
  for (name, group) in samples.catalog() {
    colors = design(group, edit rng)
    gap = Frame { left: rng.below(18), top: rng.below(18), width: 7, height: 7 }
    stray = Point { x: gap.left, y: (gap.top + 12) % 24 }
    chart = chart_of(charted, point => {
      if point == stray {
        'X'
      } else if gap.has(point) or rng.below(5) == 0 {
        none
      } else {
        colors[point]
      }
    })

    limits = Limits { ..evidence.default_limits(chart.survivors()), mismatches: 4 }
    restored = restore(chart, limits, 2)
    expect naming.name(restored.group) == name
    expect restored.patch.size == Set.of(charted.points().map(point => group.family(point))).size
    for point in restored.floor.frame.points() {
      is_strays_kin = group.family(point) == group.family(stray)
      if restored.floor.at(point).color() is some(color) and not is_strays_kin {
        expect color == colors[point]
      }
    }
  }
}

// The model's relatives of a square: it turns the square in each way, and asks which of the
// survivors are then a whole number of repeats away.
fn are_related(first: Point, second: Point, repeats: [Point], turns: [Move]) -> Bool {
  ([Move {}] + turns).any(move => {
    step = second.minus(move.apply(first))
    match repeats {
      [only] => step.cross(only) == 0 and step.dot(only) % only.dot(only) == 0
      [a, b] => step.cross(a) % a.cross(b) == 0 and step.cross(b) % a.cross(b) == 0
      else => step.x == 0 and step.y == 0
    }
  })
}

fn model_square(chart: Chart, point: Point, repeats: [Point], turns: [Move]) -> Square {
  voters = chart.survivors().filter(survivor => are_related(point, survivor.at, repeats, turns))
  votes = voters.map(voter => voters.count(other => other.color == voter.color))
  leaders =
    Set.of(range_of(voters.size).filter(at => votes[at] == votes.max()).map(at => voters[at].color))
  winner = if leaders.size == 1 { leaders.keys().first() } else { none }
  if chart.color_at(point) is some(original) {
    if winner == original { :kept(original) } else { :disputed(original, winner) }
  } else if winner is some(color) {
    :filled(color)
  } else if voters.is_empty() {
    :no_votes
  } else {
    :tied
  }
}

fn range_of(size: Size) -> List<Int> { List.filled_by(size, at => at) }

fn model_mismatches(chart: Chart, repeats: [Point], turns: [Move]) -> Int {
  chart.survivors()
    .count(survivor => model_square(chart, survivor.at, repeats, turns) is :disputed(..))
}

fn detail_of(colors: [Color]) -> Int {
  colors.size - (colors.map(color => colors.count(other => other == color)).max() else 0)
}

// The color that at least two repeats of a square have, if no repeat has another.
fn model_certain(chart: Chart, point: Point, repeats: [Point]) -> Color? {
  copies = chart.survivors().filter(survivor => are_related(point, survivor.at, repeats, []))
  if copies.size >= 2 and copies.all(other => other.color == copies[0].color) {
    copies[0].color
  } else {
    none
  }
}

// The move's overlap, or none if that isn't enough evidence, or the repeats contradict it.
fn model_overlap(chart: Chart, move: Move, repeats: [Point], limits: Limits) -> Int? {
  all = chart.survivors()
  for from in all {
    if model_certain(chart, from.at, repeats) is some(color)
        and model_certain(chart, move.apply(from.at), repeats) is some(other)
        and other != color {
      return none
    }
  }

  landed = all.filter(from => all.any(to => are_related(move.apply(from.at), to.at, repeats, [])))
  overlap = landed.count(from => not are_related(from.at, move.apply(from.at), repeats, []))
  detail = detail_of(landed.map(survivor => survivor.color))
  has_detail =
    2 * detail * all.size >= limits.evidence * detail_of(all.map(survivor => survivor.color))
  if overlap >= limits.evidence and has_detail { overlap } else { none }
}

// The squared length of the shortest step that fits, after the repeats that are known.
fn model_shortest(chart: Chart, known: [Point], limits: Limits) -> Int? {
  Frame { left: 1 - chart.width, width: 2 * chart.width - 1, height: chart.rows.size }.points()
    .filter(step => (step.y > 0 or step.x > 0) and known.all(repeat => repeat.cross(step) != 0))
    .filter(step => model_overlap(chart, Move { shift: step }, known, limits) is not none)
    .filter(step => model_mismatches(chart, known + [step], []) <= limits.mismatches)
    .map(step => step.x * step.x + step.y * step.y)
    .min()
}

// Whether any one mirror, sliding reflection or half turn fits along with the repeats.
fn model_any_turn_fits(chart: Chart, repeats: [Point], limits: Limits) -> Bool {
  turns = Turn.all.filter(turn => {
    turn is not :upright | :clockwise | :anticlockwise
      and repeats.all(repeat => are_related(grid.origin, turn.apply(repeat), repeats, []))
  })

  shifts = Frame { left: -4, top: -4, width: 13, height: 13 }.points()
  turns.flat_map(turn => shifts.map(shift => Move { turn, shift })).any(move => {
    are_related(grid.origin, move.apply(move.shift), repeats, [])
      and model_overlap(chart, move, repeats, limits) is not none
      and model_mismatches(chart, repeats, [move]) <= limits.mismatches
  })
}

fn check_against_model(chart: Chart, limits: Limits) {
  restored = restore(chart, limits, 1)
  moves = restored.symmetries.map(symmetry => symmetry.move)
  repeats = moves.filter(move => move.turn is :upright).map(move => move.shift)
  turns = moves.filter(move => move.turn is not :upright)

  for point in restored.floor.frame.points() {
    expect restored.floor.at(point) == model_square(chart, point, repeats, turns)
  }

  expect model_mismatches(chart, repeats, turns) <= limits.mismatches
  for at, symmetry in restored.symmetries {
    known = repeats.first_items(at)
    match symmetry.grounds {
      :overlap(overlap) => expect model_overlap(chart, symmetry.move, known, limits) == overlap
      :repeats => expect restored.floor.frame.points()
        .all(point => { are_related(point, symmetry.move.apply(point), repeats, []) })
    }
  }

  for at in 0..=min(repeats.size, 1) {
    expect model_shortest(chart, repeats[..at], limits)
      == repeats.get(at).map(step => step.dot(step))
  }

  if turns.is_empty() { expect not model_any_turn_fits(chart, repeats, limits) }

  for point in chart.frame().points() {
    expect restored.patch.count(source => are_related(source, point, repeats, turns)) == 1
  }
}

type Side = Int where 1 <= it <= 5
type Few = Int where 0 <= it <= 5

// Small charts of few colors are full of accidental symmetries, ties and near misses.
test "small charts match a slow model" (
  width: Side,
  height: Side,
  evidence: Few,
  mismatches: Few,
  seed: u32,
) {
  var rng = random.new(seed)
  letters = rng.choice(["ab?", "aaab?", "abc", "ab???"]) else panic("there are choices")
  chart = chart_of(Frame { width, height }, _ => Color.of(letters[rng.below(letters.size)]))
  check_against_model(chart, Limits { evidence: 2 * evidence + 1, mismatches })
}
