import random
import ./chart { Color, Problem }
import ./samples { pattern_of, room_of }

test "each part has its own default limits, and the same ones that are set" {
  text = "{"abc".repeat(20)} xxxxxxx?\nend: rows 1-1, columns 61-68"
  expect room_of(text).parts.map(each => pattern_of(each.restored).limits)
    == [Limits { evidence: 6, mismatches: 0 }, Limits { evidence: 18, mismatches: 2 }]
  expect room_of(text, Wishes { evidence: 9 }).parts.map(each => pattern_of(each.restored).limits)
    == [Limits { evidence: 9, mismatches: 0 }, Limits { evidence: 9, mismatches: 2 }]
}

test "a margin costs nothing beside a part that doesn't reach the edge" {
  text = "a......\n.bbbbb.\n.bb?bb.\n.bbbbb.\n.......\nfield: rows 2-4, columns 2-6"
  expect room_of(text, margin: 1_000_000_000).floor.letters()
    == "a......\n.bbbbb.\n.bbbbb.\n.bbbbb.\n.......\n"
}

test "an added square stays unknown if its own part has no vote for it" {
  text = "abababab\ncdefghi.\ntop: rows 1-1, columns 1-8"
  expect room_of(text, margin: 2).floor.letters() == "abababababab\n??cdefghi...\n"
}

// The model's part for a square: that of the last line to claim the nearest square of the chart.
fn model_name(charted: Chart, point: Point) -> Text? {
  x = point.x.clamp(0, charted.width - 1)
  y = point.y.clamp(0, charted.rows.size - 1)
  if charted.rows[y][x] is :no_floor { return none }

  last = charted.part_lines.last_where(line => {
    :claims(claimed) = line.says else return false
    claimed.first.x <= x <= claimed.last.x and claimed.first.y <= y <= claimed.last.y
  })

  last?.name else "rest"
}

// Mends a part as its own chart: the smallest rectangle round it, with all other squares missing.
// It's extended on every side, and knows nothing of dots.
fn model_part(charted: Chart, name: Str, wishes: Wishes, margin: Size) -> (Point, Restoration) {
  own = charted.frame().points().filter(at => model_name(charted, at) == name)
  frame = grid.frame_around(own)
  corner = Point { x: frame.left, y: frame.top }
  alone = samples.chart_of(frame, at => {
    if own.has(at.plus(corner)) { charted.color_at(at.plus(corner)) } else { none }
  })

  var limits = evidence.default_limits(alone.survivors())
  if wishes.evidence is some(least) { limits.evidence = least }
  if wishes.mismatches is some(most) { limits.mismatches = most }
  (corner, restoration.restore(alone, limits, margin))
}

// What a plain part makes of a square, where `colors` has those of all its survivors.
fn model_plain(charted: Color?, colors: [Color]) -> Square {
  var counts = Map<Color, Int>()
  for color in colors { counts.increment(color) }

  commonest = counts.keys().filter(color => counts.values().max() == counts[color])
  match (charted, commonest) {
    (none, []) => :no_votes
    (none, [only]) => :filled(only)
    (none, _) => :tied
    (some(color), [only]) => if color == only { :kept(color) } else { :disputed(color, only) }
    (some(color), _) => :disputed(color, none)
  }
}

test "divided floors match a slow model" (seed: u32) {
  (text, wishes) = samples.each_divided_floor(seed)
  margin = seed % 4
  room = room_of(text, wishes, margin)
  charted = room.plan.chart
  around = Frame {
    left: -margin,
    top: -margin,
    width: charted.width + 2 * margin,
    height: charted.rows.size + 2 * margin,
  }

  var names = List<Text>(), squares = Map<Point, Square>()
  for line in charted.part_lines { names.push_unique(line.name) }
  if around.points().any(at => model_name(charted, at) == "rest") { names.push_unique("rest") }
  expect room.parts.map(each => each.name) == names

  for mended in room.parts {
    own = around.points().filter(at => model_name(charted, at) == mended.name)
    if charted.part_lines.any(line => line.name == mended.name and line.says is :plain) {
      colors = own.filter_map(at => charted.color_at(at))
      for at in own { squares[at] = model_plain(charted.color_at(at), colors) }

      [source] = mended.patch() else panic("the patch isn't one square")
      expect own.has(source) and charted.frame().has(source)
      expect (squares[source] is :kept(_)) == own.any(at => squares[at] is :kept(_))
      continue
    }

    (corner, alone) = model_part(charted, mended.name, wishes, margin)
    pattern = pattern_of(alone)
    expect mended.corner == corner and pattern_of(mended.restored).limits == pattern.limits
    expect pattern_of(mended.restored).symmetries == pattern.symmetries

    for at in own {
      moved = at.minus(corner)
      squares[at] = if alone.floor.frame.has(moved) { alone.floor.at(moved) } else { :no_votes }
    }

    sources = own.filter(at => charted.frame().has(at)).map(at => at.minus(corner))
    patch = mended.restored.patch
    expect patch.all(at => sources.has(at))
    expect Set.of(patch.map(at => pattern.group.family(at))).size == patch.size
    expect Set.of(sources.map(at => pattern.group.family(at))).size == patch.size
  }

  reached = squares.keys().filter(at => squares[at] is not :no_votes)
  expect room.floor.frame == grid.frame_around(charted.frame().points() + reached)
  for at in room.floor.frame.points() {
    expect room.floor.at(at) == (squares.get(at) else :no_floor)
  }
}

// The squares of details that would disagree if the part were plain, by their places on the chart.
fn model_lost_details(charted: Chart, name: Str) -> List<Point> {
  own = charted.survivors().filter(survivor => model_name(charted, survivor.at) == name)
  colors = own.map(survivor => survivor.color)
  own
    .filter(survivor => model_plain(survivor.color, colors) is :disputed(..))
    .filter(survivor => [2, 3, 4].any(spacing => {
      copies = own.filter(other => {
        (other.at.x - survivor.at.x) % spacing == 0 and (other.at.y - survivor.at.y) % spacing == 0
      })

      copies.size >= 3 and copies.all(other => other.color == survivor.color)
    }))
    .map(survivor => survivor.at)
}

fn problem_with(text: Str) -> Problem? {
  _ = samples.checked_plan(chart.parse(text)) catch problem { return problem }
  none
}

test "a plain line is refused just when a square of a detail would disagree" (seed: u32) {
  (text, _) = samples.each_divided_floor(seed)
  before = samples.checked_plan(chart.parse(text))
  for each in before.parts {
    called = "{text}\n{each.name}: plain\n{each.name}: plain"
    lost = model_lost_details(before.chart, each.name).first()
    expect problem_with(called)
      == lost.map(at => Problem.not_plain(called.lines().size - 1, each.name, at))
  }
}

// This doesn't go by how parts are mended.
test "changing colors in one part never changes how another is mended" (seed: u32) {
  (text, wishes) = samples.each_divided_floor(seed)
  before = room_of(text, wishes, 2)
  var rng = random.new(seed), changed = copy before.plan.chart
  name = before.parts[rng.below(before.parts.size)].name
  for at in changed.squares() {
    if model_name(changed, at) == name and rng.below(2) == 0 {
      changed.rows[at.y][at.x] = if rng.below(4) == 0 {
        :hole
      } else {
        :stone(Color(97 + rng.below(3)))
      }
    }
  }

  is_plain = before.plan.parts.any(each => each.name == name and each.kind is :plain)
  if is_plain and not model_lost_details(changed, name).is_empty() {
    expect samples.checked_plan(changed) fails :not_plain(..)
    return
  }

  after = mend(samples.checked_plan(changed), wishes, 2)
  expect after.parts.filter(each => each.name != name)
    == before.parts.filter(each => each.name != name)
  for at in before.floor.frame.points() {
    if model_name(changed, at) != name and after.floor.frame.has(at) {
      expect after.floor.at(at) == before.floor.at(at)
    }
  }
}

test "calling one part plain never changes how another is mended" (seed: u32) {
  (text, wishes) = samples.each_divided_floor(seed)
  before = room_of(text, wishes, 2)
  name = before.parts[seed % before.parts.size].name
  if not model_lost_details(before.plan.chart, name).is_empty() { return }

  after = room_of("{name}: plain\n{text}", wishes, 2)
  expect after.parts.filter(each => each.name != name)
    == before.parts.filter(each => each.name != name)

  // The margin that they share may grow, but what the others gain by that is unknown.
  for at in after.floor.frame.points() {
    owner = model_name(before.plan.chart, at) else continue
    had: Square = if before.floor.frame.has(at) { before.floor.at(at) } else { :no_votes }
    if owner != name { expect after.floor.at(at) == had }
  }

  expect before.floor.frame.corners().all(at => after.floor.frame.has(at))
}
