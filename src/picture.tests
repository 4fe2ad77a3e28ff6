import ./chart { Chart, Color }
import ./evidence { Limits }
import ./floor { Floor }
import ./group { Group }
import ./moves { Move, Turn }
import ./naming
import ./restoration { Pattern }
import ./samples { pattern_of }

fn svg_of(text: Str, margin: Size = 0) -> Text {
  svg(samples.room_with_limits(chart.parse(text), Limits { evidence: 6, mismatches: 1 }, margin))
}

// The part of the page from a caption to the end of its panel.
fn panel_of(page: Str, caption: Str) -> Text {
  (_, some(rest)) = page.cut_text(">{caption}</text>") else panic("no such panel")
  rest.cut_text("</svg>").0
}

// The squares that a panel draws in one paint, as (x, y).
fn painted(view: Str, paint: Str) -> List<(Int, Int)> {
  (_, some(rest)) = view.cut_text("class='tiles' fill='{paint}' d='M") else return []
  rest.cut('\'').0.split('M').map(shape => {
    (x, some(y)) = shape.cut('h').0.cut(' ') else panic("not a square")
    ((x.to_int() else panic("no x")) / unit, (y.to_int() else panic("no y")) / unit)
  })
}

const border = "a = #0000aa\nb = #0000bb\nx = #0000ff\nabc?abc?axc??bc?"

test "the mended floor has the original, the filled and the added squares" {
  view = panel_of(svg_of(border, margin: 1), "Mended")
  expect painted(view, "#0000aa") == [(0, 0), (4, 0), (8, 0), (12, 0), (16, 0)]
  expect painted(view, "#0000bb") == [(1, 0), (5, 0), (13, 0)]
  expect view.count("class='filled'") == 1 and view.contains("class='filled' cx='250'")
  expect view.count("class='unknown'") == 4
}

test "a square that disagrees is drawn in its own color, and ringed" {
  view = panel_of(svg_of(border), "Mended")
  expect painted(view, "#0000ff") == [(9, 0)]
  expect view.count("class='disputed'") == 1 and view.contains("class='disputed' cx='190'")
  expect view.contains("class='voted' fill='#0000bb'")
}

test "the chart is shown with its holes" {
  view = panel_of(svg_of(border), "As charted")
  expect painted(view, "#0000aa") == [(0, 0), (4, 0), (8, 0)]
  expect view.count("class='unknown'") == 5
}

test "a chart with nothing to go on still makes a picture" {
  expect svg_of(each("?", "a", "??\n??", "a\n".repeat(900)), margin: 2).ends_with("</svg>\n")
}

test "the axes and centers are drawn where they lie" {
  view = panel_of(svg_of("abcba\nd?fed\nghihg\ndefed\nabcba"), "Symmetries")
  expect view.count("class='mirror'") == 2 and view.count("class='glide'") == 0
  expect view.contains("d='M50 0L50 100'") and view.contains("d='M0 50L100 50'")
  expect view.count("-turn'") == 1
    and view.contains("class='half-turn' transform='translate(50 50)")
}

test "a diagonal axis stops at the edges of the floor" {
  frame = Frame { left: -1, top: 0, width: 4, height: 2 }
  falling = Axis { slant: :falling, offset: 1, is_mirror: true }
  expect drawing.line(falling, frame, 1.0, _ => true).text().contains("d='M10 0L50 40'")
  rising = Axis { slant: :rising, offset: -2, is_mirror: false }
  expect drawing.line(rising, frame, 1.0, _ => true).text().contains("d='M-20 20L0 0'")
}

test "the patch is shown by itself" {
  view = panel_of(svg_of(border), "Generating patch")
  expect painted(view, "#0000aa") == [(8, 0)]
  expect view.count("class='unknown'") == 1 and view.count("class='patch'") == 1
}

fn attribute(element: Str, name: Str) -> Text {
  (_, some(rest)) = element.replace("\"", "'").cut_text(" {name}='") else return ""
  rest.cut('\'').0
}

// Reads a panel back as what is drawn there and where, from the bottom layer up.
fn marks_in(view: Str) -> List<Text> {
  view.split('<').list().flat_map(element => {
    class = attribute(element, "class")
    fill = attribute(element, "fill")
    shapes = attribute(element, "d").split('M').list()[1..].map(shape => "M{shape}")
    match class {
      "tiles" | "voted" => shapes.map(shape => "{class} {shape} {fill}")
      "mortar" | "patch" | "border" => shapes.map(shape => "{class} {shape}")
      "unknown" => [
        "{element.cut('>').1 else ""} {attribute(element, "x")} {attribute(element, "y")}",
      ]
      "filled" | "disputed" => ["{class} {attribute(element, "cx")} {attribute(element, "cy")}"]
      else => []
    }
  })
}

// What a square should look like: its color, or else a question mark.
fn face_of(at: Point, color: Color?, paints: Paints) -> List<Text> {
  shape = "M{20 * at.x} {20 * at.y}h20v20h-20z"
  match color {
    some(known) => ["tiles {shape} {paints[known].hex()}"]
    none => ["mortar {shape}", "? {20 * at.x + 10} {20 * at.y + 15}"]
  }
}

fn ring_of(at: Point, square: Square, paints: Paints) -> List<Text> {
  :disputed(_, voted) = square else return []
  ring = "disputed {20 * at.x + 10} {20 * at.y + 10}"
  color = voted else return [ring]
  [ring, "voted M{20 * at.x + 10} {20 * at.y + 20}h10v-10z {paints[color].hex()}"]
}

// The sides that belong to just one of the squares.
fn outline_of(squares: [Point]) -> List<Text> {
  sides = squares.map(at => at.times(20)).flat_map(at => {
    ["M{at.x} {at.y}h20", "M{at.x} {at.y + 20}h20", "M{at.x} {at.y}v20", "M{at.x + 20} {at.y}v20"]
  })

  sides.filter(side => sides.count(other => other == side) == 1).map(side => "patch {side}")
}

// The panel shows the whole frame, and has these layers and no other marks, each above the last.
fn expect_panel(page: Str, caption: Str, frame: Frame, layers: [List<Text>]) {
  view = panel_of(page, caption)
  expect attribute(view, "viewBox")
    == "{20 * frame.left} {20 * frame.top} {20 * frame.width} {20 * frame.height}"

  var marks = marks_in(view)
  for layer in layers {
    expect marks.first_items(layer.size).sorted() == layer.sorted()
    marks.remove_range(0, layer.size)
  }

  expect marks == []
}

fn check_picture(restored: Room) {
  page = svg(restored)
  paints = restored.plan.chart.paints()
  mended = restored.floor
  charted = restored.plan.chart.frame()
  faces = mended.frame.points().flat_map(at => face_of(at, mended.at(at).color(), paints))
  dots = charted.points()
    .filter(at => restored.plan.chart.color_at(at) is none and mended.at(at).color() is not none)
    .map(at => "filled {20 * at.x + 10} {20 * at.y + 10}")
  rings = mended.frame.points().flat_map(at => ring_of(at, mended.at(at), paints))
  expect_panel(page, "Mended", mended.frame, [faces, dots, rings])

  sources = restored.parts[0].restored.patch
  patch: List<List<Text>> = [
    sources.flat_map(at => face_of(at, mended.at(at).color(), paints)),
    outline_of(sources),
    sources.flat_map(at => ring_of(at, mended.at(at), paints)),
  ]
  expect_panel(page, "Generating patch", grid.frame_around(sources), patch)
  expect_panel(page, "Symmetries", mended.frame, [faces] + patch)

  original = charted.points().flat_map(at => face_of(at, restored.plan.chart.color_at(at), paints))
  expect_panel(page, "As charted", charted, [original])
}

test "every panel has just the squares and marks of the floor" (seed: u32) {
  (charted, limits) = samples.damaged_floor(seed, longest_side: 10)
  check_picture(samples.room_with_limits(charted, limits, seed % 3))
}

test "a tie rings both sides with no color in their corners, and its hole stays unknown" {
  charted = chart.parse("abxde\nabyde\nab?de\nab?de")
  restored = samples.room_with_limits(charted, Limits { evidence: 12, mismatches: 2 }, 0)
  expect marks_in(panel_of(svg(restored), "Mended")).filter(mark => mark.cut(' ').0 != "tiles") == [
    "mortar M40 40h20v20h-20z",
    "? 50 55",
    "mortar M40 60h20v20h-20z",
    "? 50 75",
    "disputed 50 10",
    "disputed 50 30",
  ]

  expect restored.floor.at(Point { x: 2, y: 2 }) == :tied
  check_picture(restored)
}

fn point_in(text: Str) -> Point {
  [x, y] = text.words().filter_map(word => word.to_int()) else panic("not a point")
  Point { x, y }
}

fn line_through(point: Point, along: Point) -> Text {
  "along {along.x} {along.y} at {along.cross(point)}"
}

// The axes and centers that a panel draws.
fn landmarks_in(view: Str) -> List<Text> {
  view.split('<').filter_map(element => {
    class = attribute(element, "class")
    match class {
      "mirror" | "glide" => {
        ends = attribute(element, "d").trim_prefix("M").split('L').map(end => point_in(end))
        step = ends[1].minus(ends[0])
        "{class} {line_through(ends[0], Point { x: step.x.sign(), y: step.y.sign() })}"
      }
      "half-turn" | "quarter-turn" => "{class} {attribute(element, "transform").cut(')').0})"
      else => none
    }
  })
}

// Works the axes and centers out from the moves. Each lies halfway between a square and its image.
fn landmarks_of(group: Group, frame: Frame) -> Set<Text> {
  shifts = Frame { left: -40, top: -40, width: 81, height: 81 }.points()
  all = shifts
    .flat_map(shift => group.moves.map(move => Move { turn: move.turn, shift }))
    .filter(move => group.has(move))
  middles = frame.corners().map(at => Point { x: 20 * at.x + 10, y: 20 * at.y + 10 })
  directions = [(0, 1), (1, 0), (1, 1), (1, -1)].map(((x, y)) => Point { x, y })
  var found = Set<Text>(), is_mirror = Map<Text, Bool>()
  for move in all {
    at = Point { x: 10 * move.shift.x + 10, y: 10 * move.shift.y + 10 }
    if move.turn is :half and grid.frame_around(middles).has(at) {
      is_quarter = all.any(other => other.turn is :clockwise and other.after(other) == move)
      found.add("{if is_quarter { "quarter" } else { "half" }}-turn translate({at.x} {at.y})")
    }

    for along in directions {
      if move.turn is :upright or move.turn.apply(along) != along { continue }
      sides = middles.map(middle => along.cross(middle.minus(at)))
      if sides.any(side => side <= 0) and sides.any(side => side >= 0) {
        edit mirrors = is_mirror.get_or_insert(line_through(at, along), false)
        if move.after(move) == Move {} { mirrors = true }
      }
    }
  }

  for line, mirrors in is_mirror {
    found.add("{if mirrors { "mirror" } else { "glide" }} {line}")
  }

  found
}

// A floor of which nothing survives, as if it had been found to have this group.
fn blank_room(frame: Frame, group: Group) -> Room {
  charted = samples.chart_of(frame, _ => none)
  var blank = samples.room_with_limits(charted, Limits { evidence: 6, mismatches: 0 }, 0)
  edit restored = blank.parts[0].restored
  restored.design = :patterned(Pattern { ..pattern_of(restored), group })
  blank
}

test "the picture has every axis and center of the group, and no others" {
  (_, group) = each(samples.catalog())
  frame = Frame { width: 15, height: 14 }
  view = panel_of(svg(blank_room(frame, group)), "Symmetries")
  expect landmarks_in(view).sorted() == landmarks_of(group, frame).keys().sorted()
}

test "a place with no floor is blank" {
  page = svg_of("a = #0000aa\naaaa.aa?aa")
  expect painted(panel_of(page, "Mended"), "#0000aa").map(at => at.0) == [0, 1, 2, 3, 5, 6, 7, 8, 9]
  expect not panel_of(page, each("Mended", "Symmetries", "As charted")).contains("M80 0h20v20")
}

test "an axis breaks off at a pillar, and no center is drawn there" {
  view = panel_of(svg_of("abcba\nd?fed\ngh.hg\ndefed\nabcba"), "Symmetries")
  expect view.count("class='mirror'") == 4 and view.count("-turn'") == 0
  for shape in ["M50 0L50 40", "M50 60L50 100", "M0 50L40 50", "M60 50L100 50"] {
    expect view.contains("d='{shape}'")
  }
}

// A spot every quarter of a square along each axis that's drawn, and one at each center.
fn spots_in(view: Str) -> List<(Text, Point)> {
  var spots = List<(Text, Point)>()
  for element in view.split('<') {
    class = attribute(element, "class")
    if class is "mirror" | "glide" {
      ends = attribute(element, "d").trim_prefix("M").split('L').map(end => point_in(end))
      whole = ends[1].minus(ends[0])
      step = Point { x: whole.x.sign(), y: whole.y.sign() }
      for far in 5..max(whole.x.abs(), whole.y.abs()) by 10 {
        spots.push(("{class} {step.x} {step.y}", ends[0].plus(step.times(far))))
      }
    } else if class.ends_with("-turn") {
      spots.push(
        (class, point_in(attribute(element, "transform").cut(')').0.trim_prefix("translate(")))
      )
    }
  }

  spots
}

// The model draws a part's group on a whole rectangle, as checked above, and then leaves out what
// touches anything else. A plain part has none.
test "each part has its own axes and centers, wherever it lies all round them" (seed: u32) {
  mended = divided_room(seed)

  var expected = List<(Text, Point)>()
  for number, each in mended.parts {
    if mended.plan.parts[number].kind is :plain { continue }

    var whole = blank_room(each.restored.chart.frame(), pattern_of(each.restored).group)
    whole.parts[0].restored.floor = Floor(each.restored.floor.frame, _ => :no_votes)
    for (kind, own) in spots_in(panel_of(svg(whole), "Symmetries")) {
      spot = own.plus(each.corner.times(20))
      around = Frame { left: spot.x - 1, top: spot.y - 1, width: 2, height: 2 }.points()
      if around.all(
        at => mended.plan.owner_at(Point { x: at.x.floor_div(20), y: at.y.floor_div(20) }) == number
      ) {
        expected.push((kind, spot))
      }
    }
  }

  drawn = spots_in(panel_of(svg(mended), "Symmetries"))
  expect drawn.size == expected.size and Set.of(drawn) == Set.of(expected)
}

fn divided_room(seed: u32) -> Room {
  (text, wishes) = samples.each_divided_floor(seed)
  samples.room_of(text, wishes, seed % 3)
}

fn squares_of(mended: Room, number: Size) -> List<Point> {
  mended.floor.frame.points().filter(at => mended.plan.owner_at(at) == number)
}

test "a divided floor is drawn whole, with each part outlined and its dots blank" (seed: u32) {
  mended = divided_room(seed)
  page = svg(mended)
  charted = mended.plan.chart
  paints = charted.paints()
  shown = mended.floor.frame.points().filter(at => charted.has_floor_at(at))
  faces = shown.flat_map(at => face_of(at, mended.floor.at(at).color(), paints))
  dots = shown
    .filter(at => charted.place_at(at) is :hole and mended.floor.at(at).color() is not none)
    .map(at => "filled {20 * at.x + 10} {20 * at.y + 10}")
  rings = shown.flat_map(at => ring_of(at, mended.floor.at(at), paints))

  var sides = Set<Text>()
  for number in 0..mended.parts.size {
    sides.extend(
      outline_of(squares_of(mended, number)).map(side => side.replace("patch", "border"))
    )
  }

  if charted.is_wall_to_wall() { sides = Set() }
  expect_panel(page, "Mended", mended.floor.frame, [faces, dots, sides.keys(), rings])

  original = charted.squares().flat_map(at => face_of(at, charted.color_at(at), paints))
  expect_panel(page, "As charted", charted.frame(), [original])
}

fn number_in(element: Str, name: Str) -> Int {
  attribute(element, name).to_int() else panic("no number")
}

test "each part is named, clear of the floor and the other names, by a line that leads to it" (
  seed: u32,
) {
  mended = divided_room(seed)
  page = svg(mended)
  beside = page.cut_text(">Symmetries</text>").0.split('<').list()
  names = beside.filter(element => attribute(element, "class") == "name")
  leaders = beside.filter(element => attribute(element, "class") == "leader")
  if not mended.plan.chart.is_divided() {
    expect names.is_empty() and leaders.is_empty()
    return
  }

  expect names.size == mended.parts.size and leaders.size == names.size
  view = panel_of(page, "Mended")
  shown = Frame {
    left: number_in(view, "x"),
    top: number_in(view, "y"),
    width: number_in(view, "width"),
    height: number_in(view, "height"),
  }

  frame = mended.floor.frame
  var named = Set<Size>(), places = List<Point>()
  for at, name in names {
    ends = attribute(leaders[at], "d").trim_prefix("M").split('L').map(end => point_in(end))
    square = Point {
      x: frame.left + (ends[0].x - shown.left) * frame.width / shown.width,
      y: frame.top + (ends[0].y - shown.top) * frame.height / shown.height,
    }

    number = mended.plan.owner_at(square) else panic("the line leads to no part")
    expect name.ends_with(">{mended.parts[number].name}") and named.add(number)

    place = Point { x: number_in(name, "x"), y: number_in(name, "y") }
    expect place.minus(ends[1]).length_squared() <= 15 * 15 and not shown.has(place)
    expect places.all(other => (other.x - place.x).abs() >= 60 or (other.y - place.y).abs() >= 20)
    places.push(place)
  }
}

// The card of the part with this name.
fn card_of(page: Str, name: Str) -> Text {
  page.split_text("<path class='rule'")
      .list()[1..]
      .first_where(card => card.contains(">{name}</text>"))
    else panic("no such card")
}

test "each part's card has its kind of pattern, its repeats, its place and any patch" (seed: u32) {
  mended = divided_room(seed)
  charted = mended.plan.chart
  if not charted.is_divided() { return }

  page = svg(mended)
  var outlines = List<Text>()
  for number, each in mended.parts {
    card = card_of(page, each.name)
    is_plain = mended.plan.parts[number].kind is :plain
    kind = if is_plain { "Plain" } else { naming.name(pattern_of(each.restored).group) }
    expect card.contains(">{kind}</text>")
    expect card.count(">Repeats ")
      == if is_plain { 0 } else { pattern_of(each.restored).group.lattice.repeats.size }

    runs = attribute(card.cut_text("class='here'").1 else "", "d").split('M').list()[1..]
    located = runs.flat_map(run => {
      corner = point_in(run.cut('h').0)
      width = run.split('h').list()[1].cut('v').0.to_int() else panic("no width")
      Frame { left: corner.x / 20, top: corner.y / 20, width: width / 20, height: 1 }.points()
    })

    expect located == squares_of(mended, number).filter(at => charted.frame().has(at))
    if kind == "No symmetry found" {
      expect not card.contains(">Generating patch</text>\n<svg")
      continue
    }

    sources = each.restored.patch.map(at => at.plus(each.corner))
    outlines += outline_of(sources)
    shown = drawn_together(sources.map(at => PlacedSquare { at, square: mended.floor.at(at) }))
    places = shown.map(placed => placed.at)
    layers: List<List<Text>> = [
      shown.flat_map(placed => face_of(placed.at, placed.square.color(), charted.paints())),
      outline_of(places),
      shown.flat_map(placed => ring_of(placed.at, placed.square, charted.paints())),
    ]
    expect_panel(card, "Generating patch", grid.frame_around(places), layers)
  }

  expect marks_in(panel_of(page, "Symmetries")).filter(mark => mark.starts_with("patch ")).sorted()
    == outlines.sorted()
}

test "the pieces of a patch are drawn one square apart, each in its own shape" {
  far = [(4, 7), (5, 7), (5, 8), (40, 7), (41, 30)]
  shown = drawn_together(far.map(((x, y)) => PlacedSquare { at: Point { x, y }, square: :tied }))
  expect shown.map(placed => (placed.at.x, placed.at.y)) == [(0, 0), (1, 0), (1, 1), (3, 0), (4, 3)]
}
