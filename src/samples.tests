// What the tests of several modules build their examples from.
import random
import ./chart { Chart, Color, Place, Problem, Survivor }
import ./evidence { Limits }
import ./grid { Frame, Point }
import ./group { Group }
import ./lattice { Lattice }
import ./moves { Move, Turn }
import ./plain
import ./plan { Plan }
import ./restoration { Pattern, Restoration }
import ./room { Room, Wishes }

pub fn move_of(turn: Turn, x: Int, y: Int) -> Move { Move { turn, shift: Point { x, y } } }

pub fn group_of(repeats: [(Int, Int)], moves: [Move] = []) -> Group {
  var lattice = Lattice {}
  for (x, y) in repeats {
    lattice = lattice.with_repeat(Point { x, y }) else panic("parallel")
  }

  var group = Group(lattice)
  for move in moves {
    group = group.with_move(move) else panic("these moves don't go together")
  }

  group
}

// Every kind of group that a square grid can have, by its name. They suit a chart of 24 by 24.
pub fn catalog() -> List<(Text, Group)> {
  vertical = move_of(:flip_vertical, 23, 0)
  horizontal = move_of(:flip_horizontal, 0, 23)
  falling = move_of(:flip_falling, 0, 0)
  half = move_of(:half, 23, 23)
  quarter = move_of(:clockwise, 23, 0)
  glide = move_of(:flip_horizontal, 4, 23)
  strip = [(8, 0)]
  oblong = [(8, 0), (0, 6)]
  square = [(8, 0), (0, 8)]
  bricks = [(8, 0), (4, 5)]
  [
    ("No symmetry found", group_of([])),
    ("Medallion, C2", group_of([], [half])),
    ("Medallion, C4", group_of([], [quarter])),
    ("Medallion, D1", group_of([], [falling])),
    ("Medallion, D2", group_of([], [vertical, horizontal])),
    ("Medallion, D4", group_of([], [vertical, falling])),
    ("Border, p1", group_of([(5, 2)])),
    ("Border, p11g", group_of(strip, [glide])),
    ("Border, p11g", group_of([(5, 5)], [move_of(:flip_falling, 2, 3)])),
    ("Border, p11m", group_of(strip, [horizontal])),
    ("Border, p1m1", group_of(strip, [vertical])),
    ("Border, p1m1", group_of([(0, 7)], [horizontal])),
    ("Border, p2", group_of(strip, [half])),
    ("Border, p2mg", group_of(strip, [vertical, glide])),
    ("Border, p2mm", group_of(strip, [vertical, horizontal])),
    ("All-over pattern, p1", group_of([(5, 1), (-2, 6)])),
    ("All-over pattern, p2", group_of([(7, 1), (2, 6)], [half])),
    ("All-over pattern, pm", group_of(oblong, [move_of(:flip_vertical, 0, 0)])),
    ("All-over pattern, pm", group_of([(4, 4), (-5, 5)], [falling])),
    ("All-over pattern, pg", group_of(oblong, [glide])),
    ("All-over pattern, cm", group_of(bricks, [vertical])),
    ("All-over pattern, cm", group_of([(7, 0), (0, 7)], [falling])),
    ("All-over pattern, pmm", group_of(oblong, [vertical, horizontal])),
    ("All-over pattern, pmg", group_of(oblong, [vertical, glide])),
    ("All-over pattern, pgg", group_of(oblong, [glide, move_of(:flip_vertical, 0, 3)])),
    ("All-over pattern, cmm", group_of(bricks, [vertical, horizontal])),
    ("All-over pattern, p4", group_of([(7, 2), (-2, 7)], [quarter])),
    ("All-over pattern, p4m", group_of(square, [vertical, falling])),
    ("All-over pattern, p4g", group_of(square, [quarter, move_of(:flip_falling, 4, 4)])),
  ]
}

pub fn chart_of(frame: Frame, color_at: fn(Point) -> Color?) -> Chart {
  rows = List.filled_by(frame.height, y => List.filled_by(frame.width, x => {
    if color_at(Point { x, y }) is some(color) { Place.stone(color) } else { Place.hole }
  }))

  Chart { width: frame.width, rows }
}

// Writes a grid as text, with `row_end` after each row.
pub fn text_of(frame: Frame, row_end: Str, letter_at: fn(Point) -> u8) -> Text {
  var text = ""
  for point in frame.points() {
    text.push(letter_at(point))
    if point.x == frame.right() - 1 { text.add(row_end) }
  }

  text
}

pub fn pattern_of(restored: Restoration) -> Pattern {
  :patterned(pattern) = restored.design else panic("a plain part has no pattern")
  pattern
}

// Divides a chart, and refuses it as the command does if a plain part has a detail.
pub fn checked_plan(charted: Chart) -> Plan {
  divided = plan.divide(charted)
  plain.check_parts(divided)
  divided
}

pub fn room_of(text: Str, wishes: Wishes = Wishes {}, margin: Size = 0) -> Room {
  room.mend(checked_plan(chart.parse(text)), wishes, margin)
}

pub fn room_with_limits(charted: Chart, limits: Limits, margin: Size) -> Room {
  wishes = Wishes { evidence: limits.evidence, mismatches: limits.mismatches }
  room.mend(checked_plan(charted), wishes, margin)
}

fn random_square(frame: Frame, edit rng: random.Rng) -> Point {
  Point { x: rng.below(frame.width), y: rng.below(frame.height) }
}

// Stones of a wrong color, anywhere in the frame. Two may fall on one square.
fn random_strays(count: Size, color: Color, frame: Frame, edit rng: random.Rng) -> List<Survivor> {
  List.filled_by(count, _ => Survivor { at: random_square(frame, edit rng), color })
}

// Charts a design with these strays. Each other square is lost with a chance of so many in ten.
fn damaged_chart(
  frame: Frame,
  strays: [Survivor],
  edit rng: random.Rng,
  tenths_lost_at: fn(Point, edit random.Rng) -> Int,
  design_at: fn(Point, edit random.Rng) -> Color,
) -> Chart {
  chart_of(frame, point => {
    if strays.first_where(stray => stray.at == point) is some(stray) { return stray.color }
    if rng.below(10) < tenths_lost_at(point, edit rng) { return none }
    design_at(point, edit rng)
  })
}

// Up to two repeats, and whichever of a few moves near the middle of the frame go with them.
fn random_group(frame: Frame, edit rng: random.Rng) -> Group {
  across = Point { x: 1 + rng.below(5), y: rng.below(2) * rng.below(4) }
  other = Point { x: rng.below(5) - 2, y: 1 + rng.below(4) }
  steps = [across, if rng.below(2) == 0 { Turn.clockwise.apply(across) } else { other }]
  var lattice = Lattice {}
  for step in steps {
    if rng.below(3) == 0 and lattice.with_repeat(step) is some(larger) { lattice = larger }
  }

  far = Point { x: frame.width - 1, y: frame.height - 1 }
  var group = Group(lattice)
  for _ in 0..rng.below(8) {
    turn = Turn.all[rng.below(8)]
    doubled = far.minus(turn.apply(far))
    slide = Point { x: rng.below(2) * rng.below(3), y: 0 }
    move = Move { turn, shift: Point { x: doubled.x / 2, y: doubled.y / 2 }.plus(slide) }
    if group.with_move(move) is some(larger) { group = larger }
  }

  group
}

// A random design with holes and a few stray squares, and limits that are close to its damage. So
// it's likely to have ties, and symmetries that only just fit or only just don't.
pub fn damaged_floor(seed: u32, longest_side: Size) -> (Chart, Limits) {
  var rng = random.new(seed), colors = Map<Point, Color>()
  frame = Frame { width: 2 + rng.below(longest_side - 1), height: 1 + rng.below(longest_side) }
  group = random_group(frame, edit rng)
  strays = random_strays(rng.below(4), 'X', frame, edit rng)
  color_count = 2 + rng.below(6)
  tenths_lost = rng.below(4)
  chart = damaged_chart(
    frame,
    strays,
    edit rng,
    (_, _) => tenths_lost,
    (point, edit dice) => {
      colors.get_or_insert(group.family(point), u8(97 + dice.below(color_count)))
    },
  )

  evidence = 1 + chart.survivors().size * (2 + rng.below(5)) / 10
  (chart, Limits { evidence, mismatches: max(0, strays.size + rng.below(4) - 1) })
}

// A floor of small tiles, each of which is whole, half gone or nearly gone. So the evidence for a
// step is uneven, and depends on which way it goes and on which repeats are already known.
pub fn ruined_floor(seed: u32) -> (Chart, Limits) {
  var rng = random.new(seed), colors = Map<Point, Color>(), tenths_lost = Map<Point, Int>()
  tile = Point { x: 1 + rng.below(3), y: 1 + rng.below(3) }
  slide = rng.below(2) * rng.below(tile.x)
  lattice = group_of([(tile.x, 0), (slide, tile.y)]).lattice
  frame = Frame { width: 4 + rng.below(7), height: 1 + rng.below(7) }
  strays = random_strays(rng.below(2), 'X', frame, edit rng)
  chart = damaged_chart(
    frame,
    strays,
    edit rng,
    (point, edit dice) => {
      place = Point { x: point.x / tile.x, y: point.y / tile.y }
      tenths_lost.get_or_insert(place, [0, 5, 9, 9][dice.below(4)])
    },
    (point, edit dice) => {
      colors.get_or_insert(lattice.fold(point), u8(97 + dice.below(6)))
    },
  )

  evidence = 1 + chart.survivors().size * (3 + rng.below(3)) / 10
  (chart, Limits { evidence, mismatches: strays.size })
}

// A border whose motif has these rows, over and over, with up to three stripes on each side. It has
// lost up to a fifth of its squares.
pub fn striped_border(motif: [Str], length: Size, is_upright: Bool, edit rng: random.Rng) -> Chart {
  stripes = ["k", "a", "k"]
  rows = stripes.first_items(rng.below(4)) + motif + stripes.first_items(rng.below(4))
  tenths_lost = rng.below(3)
  frame = if is_upright {
    Frame { width: rows.size, height: length }
  } else {
    Frame { width: length, height: rows.size }
  }

  chart_of(frame, point => {
    (along, row) = if is_upright { (point.y, rows[point.x]) } else { (point.x, rows[point.y]) }
    if rng.below(10) < tenths_lost { none } else { Color(row[along % row.size]) }
  })
}

// A floor of small tiles with an X in every second to fifth one, some holes and perhaps a stray.
// The allowance is often enough to outvote them all.
pub fn detailed_floor(seed: u32) -> (Chart, Limits) {
  var rng = random.new(seed)
  tile = Point { x: 1 + rng.below(2), y: 1 + rng.below(2) }
  spacing = 2 + rng.below(4)
  lattice =
    group_of([(spacing * tile.x, 0), (rng.below(2) * tile.x, (1 + rng.below(2)) * tile.y)]).lattice
  height = 1 + rng.below(6)
  frame = Frame { width: 5 + rng.below(4 + 12 / height), height }
  strays = random_strays(rng.below(2), 'Z', frame, edit rng)
  tenths_lost = rng.below(4)
  chart = damaged_chart(
    frame,
    strays,
    edit rng,
    (_, _) => tenths_lost,
    (point, _) => {
      if lattice.has(point) { 'X' } else { u8(97 + point.y % tile.y * tile.x + point.x % tile.x) }
    },
  )

  survivors = chart.survivors().size
  (chart, Limits { evidence: 1 + survivors * 3 / 10, mismatches: rng.below(2 + survivors / 3) })
}

// A ground with one dot in each tile, under three tiles a side, with some holes and perhaps a
// stray. Few copies of any square survive, so false mirrors and rotations often fit by ringing a
// stone.
pub fn dotted_floor(seed: u32) -> (Chart, Limits) {
  var rng = random.new(seed)
  width = 3 + rng.below(2)
  height = if rng.below(3) == 0 { 3 + rng.below(2) } else { width }
  lattice = group_of([(width, 0), (0, height)]).lattice
  frame = Frame { width: 2 * width - 1 + rng.below(3), height: 2 * height - 2 + rng.below(4) }
  strays = random_strays(rng.below(3) / 2, 'X', frame, edit rng)
  tenths_lost = rng.below(4)
  chart = damaged_chart(
    frame,
    strays,
    edit rng,
    (_, _) => tenths_lost,
    (point, _) => {
      if lattice.has(point) { 'k' } else { 'w' }
    },
  )

  evidence = 1 + chart.survivors().size * 3 / 10
  (chart, Limits { evidence, mismatches: 1 + strays.size * rng.below(3) })
}

fn random_rectangle(frame: Frame, edit rng: random.Rng) -> Frame {
  grid.frame_around([random_square(frame, edit rng), random_square(frame, edit rng)])
}

// The text of a chart with a few parts, each of its own design, and some places with no floor.
// Parts overlap, come in pieces and have holes and strays, and no name is left without squares.
fn divided_floor(seed: u32) -> (Text, Wishes) {
  var rng = random.new(seed)
  frame = Frame { width: 2 + rng.below(11), height: 1 + rng.below(10) }
  names = ["rest", "field", "Panel2", "band"]
  claims = List.filled_by(rng.below(5), _ => (rng.below(4), random_rectangle(frame, edit rng)))
  gaps = List.filled_by(rng.below(3), _ => random_rectangle(frame, edit rng))
  sure = random_square(frame, edit rng)
  groups = names.map(_ => random_group(frame, edit rng))

  var used = Set<Int>(), colors = Map<(Int, Point), Int>()
  var text = text_of(frame, "\n", at => {
    if at != sure and gaps.any(gap => gap.has(at)) { return '.' }

    number = claims.last_where(((_, claimed)) => claimed.has(at)).map(last => last.0) else 0
    _ = used.add(number)
    color = colors.get_or_insert((number, groups[number].family(at)), 97 + rng.below(4))
    match rng.below(30) {
      0 => 'X'
      1..=6 => '?'
      else => u8(color)
    }
  })

  for (number, claimed) in claims {
    if not used.has(number) { continue }
    rows = "rows {claimed.top + 1}-{claimed.bottom()}"
    text.add("{names[number]}: {rows}, columns {claimed.left + 1}-{claimed.right()}\n")
  }

  var wishes = Wishes {}
  if rng.below(2) == 0 { wishes.evidence = 1 + rng.below(8) }
  if rng.below(2) == 0 { wishes.mismatches = rng.below(4) }
  (text, wishes)
}

// The same chart, with lines that call some of its parts plain, anywhere and perhaps twice. A line
// that would be refused is left out.
fn with_plain_parts(text: Str, seed: u32) -> Text {
  var rng = random.new(seed), lines: List<Text> = text.lines().map(line => copy line)
  parts = plan.divide(chart.parse(text)).parts
  for _ in 0..=rng.below(3) {
    at = rng.below(lines.size + 1)
    line = "{parts[rng.below(parts.size)].name}: plain"
    _ = checked_plan(chart.parse("{line}\n{text}")) catch Problem.not_plain(..) { continue }
    lines.insert(at, line)
  }

  lines.join("\n")
}

// A test that calls this runs twice: on a divided floor, and on the same with plain parts.
pub fn each_divided_floor(seed: u32) -> (Text, Wishes) {
  (text, wishes) = divided_floor(seed)
  (each(text, with_plain_parts(text, seed)), wishes)
}

// The text of a chart whose rows make up to three parts, some of them perhaps called plain. Each
// row has its part's color, but for holes and up to three odd stones at even spacing.
pub fn nearly_plain_floor(seed: u32) -> Text {
  var rng = random.new(seed), text = ""
  width = 10 + rng.below(30)
  for row in 1..=1 + rng.below(4) {
    (name, ground) = [("rest", "k"), ("band", "g"), ("Sill2", "w")][rng.below(3)]
    spacing = 2 + rng.below(4)
    odd = List.filled_by(rng.below(4), count => count * spacing)
    for x in 0..width {
      is_lost = rng.below(10) == 0 or (x % spacing == 0 and odd.size == 3)
      text.add(if odd.has(x) { "x" } else if is_lost { "?" } else { ground })
    }

    text.add("\n")
    if name != "rest" { text.add("{name}: rows {row}-{row}, columns 1-{width}\n") }
  }

  if rng.below(3) == 0 { with_plain_parts(text, seed) } else { text }
}
