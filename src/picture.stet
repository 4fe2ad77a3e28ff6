// Draws the SVG page's panels, where layout.stet puts them. An undivided floor has one kind of
// page, and a divided floor has another.
import markup
import ./drawing { Paints, PlacedSquare, unit }
import ./floor { Square }
import ./grid { Frame, Point }
import ./labels
import ./landmarks { Axis, Center }
import ./layout { Area, page_width }
import ./palette
import ./report
import ./room { MendedPart, Room }
import ./wording

const style: Html = embed "style.html"
const parts_style: Html = embed "parts_style.html"

// Shows a frame of the floor at the top left of an area, below its caption.
fn panel(caption: Str, area: Area, frame: Frame, content: Html) -> Html {
  size = layout.size_at(frame, layout.scale_to_fit(frame, area.width, area.height))
  view = "{frame.left * unit} {frame.top * unit} {frame.width * unit} {frame.height * unit}"
  """
    <text class="caption" x="{area.x}" y="{area.y - 10}">{caption}</text>
    <svg x="{area.x}" y="{area.y}" width="{size.x}" height="{size.y}" viewBox="{view}" overflow="visible">
    {content}</svg>

    """
}

fn squares_at(room: Room, points: [Point]) -> List<PlacedSquare> {
  points.map(at => PlacedSquare { at, square: room.floor.at(at) })
}

fn borders(room: Room) -> Html {
  if room.plan.chart.is_wall_to_wall() { return "" }
  drawing.borders(room.floor.frame, at => room.plan.owner_at(at))
}

fn mended_view(room: Room, paints: Paints) -> Html {
  charted = room.plan.chart.frame()
  inside = squares_at(room, charted.points())
  Html.join([
    drawing.faces(squares_at(room, room.floor.frame.points()), paints),
    drawing.dots(inside, paints),
    borders(room),
    if room.floor.frame == charted { "" } else { drawing.chart_edge(charted) },
    drawing.rings(inside, paints),
  ])
}

fn patch_view(shown: [PlacedSquare], paints: Paints) -> Html {
  Html.join([
    drawing.faces(shown, paints),
    drawing.patch_outline(shown.map(placed => placed.at)),
    drawing.rings(shown, paints),
  ])
}

fn patch_panel(area: Area, shown: [PlacedSquare], paints: Paints) -> Html {
  frame = grid.frame_around(shown.map(placed => placed.at))
  panel("Generating patch", area, frame, patch_view(shown, paints))
}

// A part's axes and centers, where they lie on the part. `scale` is the pixels for each square.
fn landmarks_view(mended: MendedPart, scale: F64) -> Html {
  restored = mended.restored
  :patterned(pattern) = restored.design else return ""
  axes = landmarks.axes(pattern.group, restored.floor.frame)
  centers = landmarks.centers(pattern.group, restored.floor.frame)
    .filter(center => landmarks.is_on_floor(center.doubled, restored.chart))

  // Lines are 2 pixels wide, or thinner where a small patch crowds them together.
  weight = F64(unit) * min(2.0 / scale, F64(restored.patch.size).sqrt() / 45.0)
  Html.join(
    axes.map(
      axis => drawing.line(
        axis.moved_by(mended.corner),
        mended.frame(),
        weight,
        at => mended.has(at),
      )
    ) + centers.map(center => drawing.pivot(center.moved_by(mended.corner), weight))
  )
}

// The floor with every part's axes and centers, and these patches.
fn symmetry_view(room: Room, patches: [List<Point>], paints: Paints, scale: F64) -> Html {
  frame = room.floor.frame
  Html.join([
    drawing.faces(squares_at(room, frame.points()), paints),
    drawing.veil(frame),
    borders(room),
    Html.join(patches.map(patch => patch_view(squares_at(room, patch), paints))),
    Html.join(room.parts.map(mended => landmarks_view(mended, scale))),
  ])
}

fn charted_view(room: Room, paints: Paints) -> Html {
  shown = room.plan.chart.frame().points().map(at => {
    square: Square = match room.plan.chart.place_at(at) {
      :stone(color) => :kept(color)
      :hole => :no_votes
      :no_floor => :no_floor
    }

    PlacedSquare { at, square }
  })

  drawing.faces(shown, paints)
}

// The key draws its samples with the same functions as the floor does.
fn key(corner: Point, has_borders: Bool) -> Html {
  paints: Paints = Map.of_pairs([
    ('a', palette.default_paint('a', Set())),
    ('b', palette.default_paint('b', Set())),
  ])
  one = Frame { width: 1, height: 1 }
  mirror = Axis { slant: :horizontal, offset: 0, is_mirror: true }
  var entries: List<(Html, Str)> = [
    (sample(:filled('b'), paints), "Filled by vote"),
    (sample(:no_votes, paints), "Unknown: no votes, or a tie"),
    (sample(:disputed('a', 'b'), paints), "Disagrees; corner shows the vote"),
    (drawing.chart_edge(one), "Edge of the chart"),
    (drawing.patch_outline([grid.origin]), "Generating patch"),
    (drawing.line(mirror, one, 2.0, _ => true), "Mirror"),
    (drawing.line(Axis { ..mirror, is_mirror: false }, one, 2.0, _ => true), "Sliding reflection"),
    (drawing.pivot(Center { doubled: grid.origin, is_quarter: true }, 2.0), "Quarter turn"),
    (drawing.pivot(Center { doubled: grid.origin, is_quarter: false }, 2.0), "Half turn"),
  ]

  if has_borders {
    entries.push((drawing.borders(one, _ => 0), "Edge of a part"))
  }

  var parts: List<Html> = ["<text class='caption' x='{corner.x}' y='{corner.y - 10}'>Key</text>\n"]
  for at, (symbol, meaning) in entries {
    place = "translate({corner.x + 6 + at / 5 * 320} {corner.y + 6 + at % 5 * 38})"
    parts.push("<g transform='{place}'>{symbol}<text x='36' y='15'>{meaning}</text></g>\n")
  }

  Html.join(parts)
}

fn sample(square: Square, paints: Paints) -> Html {
  shown = [PlacedSquare { at: grid.origin, square }]
  Html.join([
    drawing.faces(shown, paints),
    drawing.dots(shown, paints),
    drawing.rings(shown, paints),
  ])
}

// Renumbers rows, or columns, so that just one is left empty wherever any are.
fn close_gaps(numbers: [Int]) -> Map<Int, Int> {
  var closed = Map<Int, Int>(), next = 0
  for number in Set.of(numbers).keys().sorted() {
    if not closed.is_empty() and not closed.has(number - 1) { next += 1 }
    closed[number] = next
    next += 1
  }

  closed
}

// A patch can have pieces on opposite sides of a room, which would be tiny at their true distance.
fn drawn_together(shown: [PlacedSquare]) -> List<PlacedSquare> {
  columns = close_gaps(shown.map(placed => placed.at.x))
  rows = close_gaps(shown.map(placed => placed.at.y))
  shown.map(placed => PlacedSquare {
    ..placed,
    at: Point { x: columns[placed.at.x], y: rows[placed.at.y] },
  })
}

// With no symmetry, a part's patch is all of it, and a divided floor doesn't show that.
fn shows_patch(mended: MendedPart) -> Bool {
  match mended.restored.design {
    :patterned(pattern) => not pattern.group.is_trivial()
    :plain => true
  }
}

// A part's name and these lines, and at the bottom of the area, where it lies and its patch.
fn card(room: Room, mended: MendedPart, lines: [Text], area: Area, paints: Paints) -> Html {
  var shown: List<Html> = [
    "<path class='rule' d='M{area.x} {area.y - layout.caption_height}h{area.width}'/>",
    labels.name(mended.name, Point { x: area.x, y: area.y - 6 }, "start"),
  ]
  for at, line in lines {
    shown.push("<text x='{area.x}' y='{area.y + 16 + at * layout.line_height}'>{line}</text>\n")
  }

  (left, right) = layout.thumbnails(area)
  charted = room.plan.chart.frame()
  shown.push(panel("Where it lies", left, charted, drawing.locator(charted, mended.squares())))
  if shows_patch(mended) {
    shown.push(patch_panel(right, drawn_together(squares_at(room, mended.patch())), paints))
  }

  Html.join(shown)
}

// All that differs between the two pages. `key` is where the key's top left corner goes.
data Page { title: Text, headline: Text, panels: Html, key: Point, height: Int }

// The mended floor and its symmetries, and below them the chart and the generating patch.
fn undivided_page(room: Room, paints: Paints) -> Page {
  only = room.parts[0]
  patch = only.patch()
  frame = room.floor.frame
  places = layout.undivided(frame)
  Page {
    title: report.title(only),
    headline: report.highlights(only).join(" · "),
    panels: Html.join([
      panel("Mended", places.mended, frame, mended_view(room, paints)),
      panel(
        "Symmetries",
        places.symmetries,
        frame,
        symmetry_view(room, [patch], paints, places.scale),
      ),
      panel("As charted", places.charted, room.plan.chart.frame(), charted_view(room, paints)),
      patch_panel(places.patch, squares_at(room, patch), paints),
    ]),
    key: places.key,
    height: places.height,
  }
}

// The mended floor with its parts' names, its symmetries, the chart, and a card for each part.
fn divided_page(room: Room, paints: Paints) -> Page {
  lines = room.parts.map(mended => [report.title(mended)] + report.highlights(mended))
  patches = room.parts.filter(mended => shows_patch(mended)).map(mended => mended.patch())
  frame = room.floor.frame
  places = layout.divided(room, card_lines: lines.map(each => each.size).max() else 0)
  var shown: List<Html> = [
    panel("Mended", places.mended, frame, mended_view(room, paints)),
    labels.draw(room, places.named, places.names),
    panel(
      "Symmetries",
      places.symmetries,
      frame,
      symmetry_view(room, patches, paints, places.named.scale),
    ),
    panel("As charted", places.charted, room.plan.chart.frame(), charted_view(room, paints)),
  ]
  for at, mended in room.parts {
    shown.push(card(room, mended, lines[at], places.cards[at], paints))
  }

  Page {
    title: "A floor in {wording.counted(room.parts.size, "part", "parts")}",
    headline: report.totals(room),
    panels: Html.join(shown),
    key: places.key,
    height: places.height,
  }
}

pub fn svg(room: Room) -> Text {
  charted = room.plan.chart
  paints = charted.paints()
  page = if charted.is_divided() {
    divided_page(room, paints)
  } else {
    undivided_page(room, paints)
  }

  // Even an undivided floor has borders, if some of its places have no floor.
  has_borders = not charted.is_wall_to_wall()
  styles = Html.join([style, if has_borders { parts_style } else { "" }])
  whole: Html = """
    <svg xmlns="http://www.w3.org/2000/svg" width="{page_width}" height="{page.height}" viewBox="0 0 {page_width} {page.height}">
    {styles}<rect class="paper" width="100%" height="100%"/>
    <text class="title" x="{layout.gutter}" y="52">{page.title}</text>
    <text x="{layout.gutter}" y="78">{page.headline}</text>
    {page.panels}{key(page.key, has_borders)}</svg>

    """
  whole.xml()
}
