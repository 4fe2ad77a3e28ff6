// Lays out the SVG page: the mended floor and its symmetries, and below them the chart, the
// generating patch and a key. A divided floor has a card for each part, which holds its patch.
import markup
import ./drawing { Paints, Tile, unit }
import ./floor { Square }
import ./grid { Frame, Point }
import ./labels { Side, View }
import ./landmarks { Axis, Center }
import ./palette
import ./report
import ./room { MendedPart, Room }
import ./wording

const style: Html = embed "style.html"
const parts_style: Html = embed "parts_style.html"

// These are in pixels.
const page_width = 1200
const gutter = 36
const column_width = (page_width - 3 * gutter) / 2
const second_column = column_width + 2 * gutter
const header_height = 130
const caption_height = 28
const tallest_panel = 720
const largest_square = 44
const footer_height = 220
const cards_in_row = 3
const card_width = (page_width - (cards_in_row + 1) * gutter) / cards_in_row
const line_height = 20
const thumbnail_height = 130

// A place on the page, in pixels.
data Area { x: Int, y: Int, width: Int, height: Int }

// Where the next row of panels begins.
fn Area.below(self) -> Int { @y + @height + gutter + caption_height }

// The pixels for each square that make a frame fit in this room.
fn scale_to_fit(frame: Frame, width: Int, height: Int) -> F64 {
  min(F64(largest_square), min(F64(width) / F64(frame.width), F64(height) / F64(frame.height)))
}

fn pixels(squares: Int, scale: F64) -> Int {
  (F64(squares) * scale).ceil().to_int() else panic("a panel fits on the page")
}

// Shows a frame of the floor at the top left of an area, below its caption.
fn panel(caption: Str, area: Area, frame: Frame, content: Html) -> Html {
  scale = scale_to_fit(frame, area.width, area.height)
  view = "{frame.left * unit} {frame.top * unit} {frame.width * unit} {frame.height * unit}"
  """
    <text class="caption" x="{area.x}" y="{area.y - 10}">{caption}</text>
    <svg x="{area.x}" y="{area.y}" width="{pixels(frame.width, scale)}" height="{pixels(frame.height, scale)}" viewBox="{view}" overflow="visible">
    {content}</svg>

    """
}

fn tiles_at(room: Room, points: [Point]) -> List<Tile> {
  points.map(at => Tile { at, square: room.floor.at(at) })
}

fn borders(room: Room) -> Html {
  if room.plan.chart.is_wall_to_wall() { return "" }
  drawing.borders(room.floor.frame, at => room.plan.owner_at(at))
}

fn mended_view(room: Room, paints: Paints) -> Html {
  charted = room.plan.chart.frame()
  inside = tiles_at(room, charted.points())
  Html.join([
    drawing.tiles(tiles_at(room, room.floor.frame.points()), paints),
    drawing.dots(inside, paints),
    borders(room),
    if room.floor.frame == charted { "" } else { drawing.chart_edge(charted) },
    drawing.rings(inside, paints),
  ])
}

fn patch_view(shown: [Tile], paints: Paints) -> Html {
  Html.join([
    drawing.tiles(shown, paints),
    drawing.patch_outline(shown.map(tile => tile.at)),
    drawing.rings(shown, paints),
  ])
}

fn patch_panel(area: Area, shown: [Tile], paints: Paints) -> Html {
  frame = grid.frame_around(shown.map(tile => tile.at))
  panel("Generating patch", area, frame, patch_view(shown, paints))
}

// With no symmetry, a part's patch is all of it, which is shown only if the floor isn't divided.
fn shows_patch(room: Room, mended: MendedPart) -> Bool {
  :patterned(pattern) = mended.restored.design else return true
  not (room.plan.chart.is_divided() and pattern.group.is_trivial())
}

// A part's axes and centers, where they lie on the part. `scale` is the pixels for each square.
fn landmarks_view(mended: MendedPart, scale: F64) -> Html {
  restored = mended.restored
  :patterned(pattern) = restored.design else return ""
  axes = landmarks.axes(pattern.group, restored.floor.frame)
  centers = landmarks.centers(pattern.group, restored.floor.frame)
    .filter(center => landmarks.is_on_floor(center.doubled, restored.chart))

  // Lines are 2 pixels wide, or thinner where a small patch crowds them together.
  weight = F64(unit) * min(2.0 / scale, F64(restored.patch.size).sqrt() / 45.0)
  Html.join(
    axes.map(
      axis => drawing.line(
        axis.moved_by(mended.corner),
        mended.frame(),
        weight,
        at => mended.has(at),
      )
    ) + centers.map(center => drawing.pivot(center.moved_by(mended.corner), weight))
  )
}

fn symmetry_view(room: Room, paints: Paints, scale: F64) -> Html {
  frame = room.floor.frame
  patches = room.parts.filter(mended => shows_patch(room, mended)).map(mended => mended.patch())
  Html.join([
    drawing.tiles(tiles_at(room, frame.points()), paints),
    drawing.veil(frame),
    borders(room),
    Html.join(patches.map(patch => patch_view(tiles_at(room, patch), paints))),
    Html.join(room.parts.map(mended => landmarks_view(mended, scale))),
  ])
}

fn charted_view(room: Room, paints: Paints) -> Html {
  shown = room.plan.chart.frame().points().map(at => {
    square: Square = match room.plan.chart.place_at(at) {
      :stone(color) => :kept(color)
      :hole => :no_votes
      :no_floor => :no_floor
    }

    Tile { at, square }
  })

  drawing.tiles(shown, paints)
}

// The key draws its samples with the same functions as the floor does.
fn key(left: Int, top: Int, has_borders: Bool) -> Html {
  paints: Paints = Map.of_pairs([
    ('a', palette.default_paint('a', Set())),
    ('b', palette.default_paint('b', Set())),
  ])
  one = Frame { width: 1, height: 1 }
  mirror = Axis { slant: :horizontal, offset: 0, is_mirror: true }
  var entries: List<(Html, Str)> = [
    (sample(:filled('b'), paints), "Filled by vote"),
    (sample(:no_votes, paints), "Unknown: no votes, or a tie"),
    (sample(:disputed('a', 'b'), paints), "Disagrees; corner shows the vote"),
    (drawing.chart_edge(one), "Edge of the chart"),
    (drawing.patch_outline([grid.origin]), "Generating patch"),
    (drawing.line(mirror, one, 2.0, _ => true), "Mirror"),
    (drawing.line(Axis { ..mirror, is_mirror: false }, one, 2.0, _ => true), "Sliding reflection"),
    (drawing.pivot(Center { doubled: grid.origin, is_quarter: true }, 2.0), "Quarter turn"),
    (drawing.pivot(Center { doubled: grid.origin, is_quarter: false }, 2.0), "Half turn"),
  ]

  if has_borders {
    entries.push((drawing.borders(one, _ => 0), "Edge of a part"))
  }

  var parts: List<Html> = ["<text class='caption' x='{left}' y='{top - 10}'>Key</text>\n"]
  for at, (symbol, meaning) in entries {
    place = "translate({left + 6 + at / 5 * 320} {top + 6 + at % 5 * 38})"
    parts.push("<g transform='{place}'>{symbol}<text x='36' y='15'>{meaning}</text></g>\n")
  }

  Html.join(parts)
}

fn sample(square: Square, paints: Paints) -> Html {
  shown = [Tile { at: grid.origin, square }]
  Html.join([
    drawing.tiles(shown, paints),
    drawing.dots(shown, paints),
    drawing.rings(shown, paints),
  ])
}

// Renumbers rows, or columns, so that just one is left empty wherever any are.
fn close_gaps(numbers: [Int]) -> Map<Int, Int> {
  var closed = Map<Int, Int>(), next = 0
  for number in Set.of(numbers).keys().sorted() {
    if not closed.is_empty() and not closed.has(number - 1) { next += 1 }
    closed[number] = next
    next += 1
  }

  closed
}

// A patch can have pieces on opposite sides of a room, which would be tiny at their true distance.
fn drawn_together(shown: [Tile]) -> List<Tile> {
  columns = close_gaps(shown.map(tile => tile.at.x))
  rows = close_gaps(shown.map(tile => tile.at.y))
  shown.map(tile => Tile { ..tile, at: Point { x: columns[tile.at.x], y: rows[tile.at.y] } })
}

// A part's name and its main points, and at the bottom of the area, where it lies and its patch.
fn card(room: Room, mended: MendedPart, area: Area, paints: Paints) -> Html {
  var shown: List<Html> = [
    "<path class='rule' d='M{area.x} {area.y - caption_height}h{area.width}'/>",
    labels.name(mended.name, Point { x: area.x, y: area.y - 6 }, "start"),
  ]
  for at, line in [report.title(mended)] + report.highlights(mended) {
    shown.push("<text x='{area.x}' y='{area.y + 16 + at * line_height}'>{line}</text>\n")
  }

  left = Area {
    ..area,
    y: area.y + area.height - thumbnail_height,
    width: (area.width - gutter) / 2,
    height: thumbnail_height,
  }

  charted = room.plan.chart.frame()
  shown.push(panel("Where it lies", left, charted, drawing.locator(charted, mended.squares())))
  if shows_patch(room, mended) {
    right = Area { ..left, x: left.x + left.width + gutter }
    shown.push(patch_panel(right, drawn_together(tiles_at(room, mended.patch())), paints))
  }

  Html.join(shown)
}

// A card for each part, in rows from `top` down, and where the last row ends.
fn cards(room: Room, top: Int, paints: Paints) -> (Html, Int) {
  lines = 1 + (room.parts.map(mended => report.highlights(mended).size).max() else 0)
  height = lines * line_height + gutter + thumbnail_height
  var area = Area { x: gutter, y: top, width: card_width, height }, shown = List<Html>()
  for at, mended in room.parts {
    area.x = gutter + at % cards_in_row * (card_width + gutter)
    if at > 0 and at % cards_in_row == 0 { area.y = area.below() }
    shown.push(card(room, mended, area, paints))
  }

  (Html.join(shown), area.y + height)
}

// The page's title, and the line below it.
fn heading(room: Room) -> (Text, Text) {
  if room.plan.chart.is_divided() {
    return ("A floor in {wording.counted(room.parts.size, "part", "parts")}", report.totals(room))
  }

  only = room.parts[0]
  (report.title(only), report.highlights(only).join(" · "))
}

pub fn svg(room: Room) -> Text {
  paints = room.plan.chart.paints()
  frame = room.floor.frame
  is_wall_to_wall = room.plan.chart.is_wall_to_wall()
  is_divided = room.plan.chart.is_divided()

  // The two large panels go side by side, unless the floor is long and low.
  is_stacked = frame.width > 2 * frame.height
  names_width = if is_divided { labels.width(room) } else { 0 }
  width = if is_stacked { page_width - 2 * gutter } else { column_width - names_width / 2 }
  scale = scale_to_fit(frame, width, tallest_panel)
  first = Area { x: gutter, y: header_height, width, height: pixels(frame.height, scale) }
  side: Side = if is_stacked { :below } else { :right }
  named = if is_divided {
    Area { ..first, height: labels.height(room, side, first.height) }
  } else {
    first
  }

  second = if is_stacked {
    Area { ..first, y: named.below() }
  } else {
    Area { ..first, x: page_width - gutter - width }
  }

  view = View {
    corner: Point { x: first.x, y: first.y },
    size: Point { x: pixels(frame.width, scale), y: first.height },
    scale,
  }

  footer = Area {
    x: gutter,
    y: max(named.below(), second.below()),
    width: if is_divided { column_width } else { (column_width - gutter) / 2 },
    height: footer_height,
  }

  (patches, bottom) = if is_divided {
    cards(room, footer.below(), paints)
  } else {
    beside = Area { ..footer, x: footer.x + footer.width + gutter }
    (patch_panel(beside, tiles_at(room, room.parts[0].patch()), paints), footer.y + footer.height)
  }

  page_height = bottom + gutter

  panels = [
    panel("Mended", first, frame, mended_view(room, paints)),
    if is_divided { labels.draw(room, view, side) } else { "" },
    panel("Symmetries", second, frame, symmetry_view(room, paints, scale)),
    panel("As charted", footer, room.plan.chart.frame(), charted_view(room, paints)),
    patches,
    key(second_column, footer.y, not is_wall_to_wall),
  ]

  (title, headline) = heading(room)
  styles = Html.join([style, if is_wall_to_wall { "" } else { parts_style }])
  page: Html = """
    <svg xmlns="http://www.w3.org/2000/svg" width="{page_width}" height="{page_height}" viewBox="0 0 {page_width} {page_height}">
    {styles}<rect class="paper" width="100%" height="100%"/>
    <text class="title" x="{gutter}" y="52">{title}</text>
    <text x="{gutter}" y="78">{headline}</text>
    {Html.join(panels)}</svg>

    """
  page.xml()
}
