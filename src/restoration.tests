// Tests of the whole job: against floors whose design is known, and against a slow model.
import random
import ./chart { Color }
import ./floor { Square }
import ./grid { Frame }
import ./model { are_repeats }
import ./model_checks { check_against_model }
import ./naming
import ./samples { chart_of, pattern_of }

const charted = Frame { width: 24, height: 24 }

// Gives each family one of eight colors, as far out as any test looks.
fn design(group: Group, edit rng: random.Rng) -> Map<Point, Color> {
  var of_family = Map<Point, Color>(), colors = Map<Point, Color>()
  for point in Frame { left: -2, top: -2, width: 28, height: 28 }.points() {
    colors[point] = of_family.get_or_insert(group.family(point), u8(97 + rng.below(8)))
  }

  colors
}

test "every kind of pattern is found under damage, and mended to its design" {
  var rng = random.new(each(1, 2, 3))
  for (name, group) in samples.catalog() {
    colors = design(group, edit rng)
    gap = Frame { left: rng.below(18), top: rng.below(18), width: 7, height: 7 }
    stray = Point { x: gap.left, y: (gap.top + 12) % 24 }
    chart = chart_of(charted, point => {
      if point == stray {
        'X'
      } else if gap.has(point) or rng.below(5) == 0 {
        none
      } else {
        colors[point]
      }
    })

    limits = Limits { ..evidence.default_limits(chart.survivors()), mismatches: 4 }
    restored = restore(chart, limits, 2)
    expect naming.name(pattern_of(restored).group) == name
    expect restored.patch.size == Set.of(charted.points().map(point => group.family(point))).size
    for point in restored.floor.frame.points() {
      is_strays_kin = group.family(point) == group.family(stray)
      if restored.floor.at(point).color() is some(color) and not is_strays_kin {
        expect color == colors[point]
      }
    }
  }
}

type Side = Int where 1 <= it <= 5
type Few = Int where 0 <= it <= 5

// Small charts of few colors are full of accidental symmetries, ties and near misses.
test "small charts match a slow model" (
  width: Side,
  height: Side,
  evidence: Few,
  mismatches: Few,
  seed: u32,
) {
  var rng = random.new(seed)
  letters = rng.choice(["ab?", "aaab?", "abc", "ab???"]) else panic("there are choices")
  chart = chart_of(Frame { width, height }, _ => Color.of(letters[rng.below(letters.size)]))
  check_against_model(chart, Limits { evidence: 2 * evidence + 1, mismatches })
}

// Random charts seldom have a large group, or two repeats with ties, but these do.
test "damaged designs match a slow model" (seed: u32) {
  set_time_limit(120s)
  (chart, limits) = samples.damaged_floor(seed, longest_side: 9)
  check_against_model(chart, limits)
}

test "unevenly ruined floors match a slow model" (seed: u32) {
  set_time_limit(120s)
  (chart, limits) = samples.ruined_floor(seed)
  check_against_model(chart, limits)
}

test "floors with details match a slow model" (seed: u32) {
  set_time_limit(120s)
  (chart, limits) = samples.detailed_floor(seed)
  check_against_model(chart, limits)
}

test "floors of sparse dots match a slow model" (seed: u32) {
  set_time_limit(120s)
  (chart, limits) = samples.dotted_floor(seed)
  check_against_model(chart, limits)
}

type Spacing = Int where 2 <= it <= 4

// This doesn't go by the search's rules. The tiles differ only in their centers, which start over
// after `spacing` tiles. Three whole copies of that survive, and a fourth has a stray stone.
//
// It asks for more than the rules promise, so a long run can draw a floor that meets one of the
// limits in README.md. Two such floors are known, both with the default limits (`is_lax` false):
// - Spacing 2, all-over, seed 4425, where a detail has a stray among its copies. The stray falls on
//   a center that should be X, so the other Xs are no detail, and are outvoted.
// - Spacing 4, border, seed 259, where the tile is never found. The repeat of 3 doesn't fit, and
//   one of 9 does. That rings six centers, which aren't details of the larger tile.
test "a floor whose centers recur is mended to its design" (
  spacing: Spacing,
  is_border: Bool,
  is_lax: Bool,
  seed: u32,
) {
  var rng = random.new(seed), centers = Map<(Int, Int), Color>()
  block = 3 * spacing
  frame = Frame { width: 4 * block, height: if is_border { 3 } else { 3 * block } }
  whole = chart_of(frame, at => {
    if at.x % 3 != 1 or at.y % 3 != 1 { return u8(97 + at.y % 3 * 3 + at.x % 3) }
    centers.get_or_insert((at.x % block, at.y % block), if rng.below(3) == 0 { 'X' } else { 'Y' })
  })

  stray = Point { x: 3 * block + rng.below(block), y: rng.below(frame.height) }
  chart = chart_of(frame, at => {
    if at == stray { return 'Z' }
    is_sheltered = at.x < 3 * block and at.y < block
    if is_sheltered or rng.below(4) > 0 { whole.color_at(at) } else { none }
  })

  defaults = evidence.default_limits(chart.survivors())
  limits = if is_lax {
    Limits { ..defaults, mismatches: 4 * defaults.mismatches }
  } else {
    defaults
  }

  mended = restore(chart, limits, 0).floor
  expect frame.points().filter(at => mended.at(at) is :disputed(..)) == [stray]
  expect frame.points().filter(at => mended.at(at).color() != whole.color_at(at)) == [stray]
}

test "striped borders match a slow model" (seed: u32, is_upright: Bool) {
  set_time_limit(120s)
  var rng = random.new(seed)
  motif = List.filled_by(1 + rng.below(2), _ => ["ab", "ba", "abb", "kab"][rng.below(4)])
  chart = samples.striped_border(motif, 6 + rng.below(5), is_upright, edit rng)
  check_against_model(chart, Limits { evidence: 4 + rng.below(12), mismatches: rng.below(2) })
}

// This doesn't go by the search's rules. No two squares of the motif's tile are alike, so nothing
// but the border's own repeat can carry it anywhere.
test "no border grows sideways by its stripes" (seed: u32, is_upright: Bool) {
  var rng = random.new(seed)
  motif = ["ABCD", "EFGH", "IJKL"]
  chart = samples.striped_border(motif[rng.below(2)..], 32, is_upright, edit rng)
  restored = restore(chart, evidence.default_limits(chart.survivors()), 3)
  expect naming.name(pattern_of(restored).group) == "Border, p1"
  if is_upright {
    expect restored.floor.frame.width == chart.width
  } else {
    expect restored.floor.frame.height == chart.rows.size
  }
}

test "symmetries that need each other match the model" {
  text = each(
    "abccba\ndeffed\ndeffed\nxbccba",
    "abb?\nb?cb\nbccb\n?bxa",
    "?bxba\n?dedb\ncefec\nbdedy\n??cba",
  )

  check_against_model(chart.parse(text), Limits { evidence: 7, mismatches: each(0..=4) })
}

test "a floor has the same repeats when it's charted from the opposite corner" (seed: u32) {
  (chart, limits) = samples.ruined_floor(seed)
  far = Point { x: chart.width - 1, y: chart.rows.size - 1 }
  opposite = chart_of(chart.frame(), point => chart.color_at(far.minus(point)))
  ours = pattern_of(restore(chart, limits, 0)).group.lattice.repeats
  theirs = pattern_of(restore(opposite, limits, 0)).group.lattice.repeats
  expect ours.all(step => are_repeats(grid.origin, step, theirs))
  expect theirs.all(step => are_repeats(grid.origin, step, ours))
}

type TileSide = Int where 2 <= it <= 4

// This doesn't go by the search's rules. No two squares of the tile are alike, so only its own
// repeats can fit, and if what was found holds a whole tile, there's evidence for them all.
test "no tile is taken for a larger one" (width: TileSide, height: TileSide, seed: u32) {
  var rng = random.new(seed), is_lost = Map<(Int, Int), Bool>()
  chart = chart_of(Frame { width: 5 * width, height: 5 * height }, at => {
    if is_lost.get_or_insert((at.x / width, at.y / height), rng.below(3) > 0) { return none }
    u8(97 + at.y % height * width + at.x % width)
  })

  survivors = chart.survivors()
  lattice = pattern_of(restore(chart, evidence.default_limits(survivors), 0)).group.lattice
  [a, b] = lattice.repeats else return
  if Set.of(survivors.map(survivor => lattice.fold(survivor.at))).size == a.cross(b).abs() {
    expect [a.dot(a), b.dot(b)].sorted() == [width * width, height * height].sorted()
  }
}

fn plain_row(text: Str) -> List<Square> { restore_plain(chart.parse(text), 0).floor.rows[0] }

test "a plain chart's holes take its commonest color, even without a majority" {
  expect plain_row("x?k.yzk") == [
    :disputed('x', 'k'),
    :filled('k'),
    :kept('k'),
    :no_floor,
    :disputed('y', 'k'),
    :disputed('z', 'k'),
    :kept('k'),
  ]
}

test "a plain chart's holes stay unknown after a tie, or with no survivors" {
  expect plain_row("k?K") == [:disputed('k', none), :tied, :disputed('K', none)]
  expect plain_row("?.?") == [:no_votes, :no_floor, :no_votes]
}

test "stones in every fifth square of a plain chart are no detail" {
  row = plain_row("xkkkkxkkkkxkkkk?")
  expect row.count(square => square == :disputed('x', 'k')) == 3 and row[15] == :filled('k')
}

test "a plain chart grows every way, unless nothing of it survives" {
  (text, grown) =
    each(("xkk", "kkkkk\nkxkkk\nkkkkk\n"), ("xk", "????\n?xk?\n????\n"), ("??", "??\n"))

  expect restore_plain(chart.parse(text), 1).floor.letters() == grown
}

test "a plain chart's patch is one square, which has the commonest color if there is one" {
  (text, x) = each((".?xkxkk", 3), (".kx", 1), ("..?", 2))
  expect restore_plain(chart.parse(text), 1).patch == [Point { x, y: 0 }]
}
