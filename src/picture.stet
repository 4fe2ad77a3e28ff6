// Lays out the SVG page: the mended floor and its symmetries, and below them the chart, the
// generating patch and a key.
import markup
import ./drawing { Paints, Tile, unit }
import ./floor { Square }
import ./grid { Frame, Point }
import ./landmarks { Axis, Center }
import ./naming
import ./palette
import ./report
import ./restoration { Restoration }

const style: Html = embed "style.html"

// These are in pixels.
const page_width = 1200
const gutter = 36
const column_width = (page_width - 3 * gutter) / 2
const second_column = column_width + 2 * gutter
const header_height = 130
const caption_height = 28
const tallest_panel = 720
const largest_square = 44
const footer_height = 220

// A place on the page, in pixels.
data Area { x: Int, y: Int, width: Int, height: Int }

// Where the next row of panels begins.
fn Area.below(self) -> Int { @y + @height + gutter + caption_height }

// The pixels for each square that make a frame fit in this room.
fn scale_to_fit(frame: Frame, width: Int, height: Int) -> F64 {
  min(F64(largest_square), min(F64(width) / F64(frame.width), F64(height) / F64(frame.height)))
}

fn pixels(squares: Int, scale: F64) -> Int {
  (F64(squares) * scale).ceil().to_int() else panic("a panel fits on the page")
}

// Shows a frame of the floor at the top left of an area, below its caption.
fn panel(caption: Str, area: Area, frame: Frame, content: Html) -> Html {
  scale = scale_to_fit(frame, area.width, area.height)
  view = "{frame.left * unit} {frame.top * unit} {frame.width * unit} {frame.height * unit}"
  """
    <text class="caption" x="{area.x}" y="{area.y - 10}">{caption}</text>
    <svg x="{area.x}" y="{area.y}" width="{pixels(frame.width, scale)}" height="{pixels(frame.height, scale)}" viewBox="{view}" overflow="visible">
    {content}</svg>

    """
}

fn tiles_at(restored: Restoration, points: [Point]) -> List<Tile> {
  points.map(at => Tile { at, square: restored.floor.at(at) })
}

fn mended_view(restored: Restoration, paints: Paints) -> Html {
  charted = restored.chart.frame()
  inside = tiles_at(restored, charted.points())
  Html.join([
    drawing.tiles(tiles_at(restored, restored.floor.frame.points()), paints),
    drawing.dots(inside, paints),
    if restored.floor.frame == charted { "" } else { drawing.chart_edge(charted) },
    drawing.rings(inside, paints),
  ])
}

fn patch_view(restored: Restoration, paints: Paints) -> Html {
  shown = tiles_at(restored, restored.patch)
  Html.join([
    drawing.tiles(shown, paints),
    drawing.patch_outline(restored.patch),
    drawing.rings(shown, paints),
  ])
}

// `scale` is the pixels for each square.
fn symmetry_view(restored: Restoration, paints: Paints, scale: F64) -> Html {
  frame = restored.floor.frame

  // Lines are 2 pixels wide, or thinner where a small patch crowds them together.
  weight = F64(unit) * min(2.0 / scale, F64(restored.patch.size).sqrt() / 45.0)
  Html.join([
    drawing.tiles(tiles_at(restored, frame.points()), paints),
    drawing.veil(frame),
    patch_view(restored, paints),
    Html.join(landmarks.axes(restored.group, frame).map(axis => drawing.line(axis, frame, weight))),
    Html.join(
      landmarks.centers(restored.group, frame).map(center => drawing.pivot(center, weight))
    ),
  ])
}

fn charted_view(restored: Restoration, paints: Paints) -> Html {
  shown = restored.chart.frame().points().map(at => {
    square: Square = match restored.chart.place_at(at) {
      :stone(color) => :kept(color)
      :hole => :no_votes
      :no_floor => :no_floor
    }

    Tile { at, square }
  })

  drawing.tiles(shown, paints)
}

// The key draws its samples with the same functions as the floor does.
fn key(left: Int, top: Int) -> Html {
  paints: Paints = Map.of_pairs([
    ('a', palette.default_paint('a', Set())),
    ('b', palette.default_paint('b', Set())),
  ])
  one = Frame { width: 1, height: 1 }
  mirror = Axis { slant: :horizontal, offset: 0, is_mirror: true }
  entries: List<(Html, Str)> = [
    (sample(:filled('b'), paints), "Filled by vote"),
    (sample(:no_votes, paints), "Unknown: no votes, or a tie"),
    (sample(:disputed('a', 'b'), paints), "Disagrees; corner shows the vote"),
    (drawing.chart_edge(one), "Edge of the chart"),
    (drawing.patch_outline([grid.origin]), "Generating patch"),
    (drawing.line(mirror, one, 2.0), "Mirror"),
    (drawing.line(Axis { ..mirror, is_mirror: false }, one, 2.0), "Sliding reflection"),
    (drawing.pivot(Center { doubled: grid.origin, is_quarter: true }, 2.0), "Quarter turn"),
    (drawing.pivot(Center { doubled: grid.origin, is_quarter: false }, 2.0), "Half turn"),
  ]

  var parts: List<Html> = ["<text class='caption' x='{left}' y='{top - 10}'>Key</text>\n"]
  for at, (symbol, meaning) in entries {
    place = "translate({left + 6 + at / 5 * 320} {top + 6 + at % 5 * 38})"
    parts.push("<g transform='{place}'>{symbol}<text x='36' y='15'>{meaning}</text></g>\n")
  }

  Html.join(parts)
}

fn sample(square: Square, paints: Paints) -> Html {
  shown = [Tile { at: grid.origin, square }]
  Html.join([
    drawing.tiles(shown, paints),
    drawing.dots(shown, paints),
    drawing.rings(shown, paints),
  ])
}

pub fn svg(restored: Restoration) -> Text {
  paints = restored.chart.paints()
  frame = restored.floor.frame

  // The two large panels go side by side, unless the floor is long and low.
  is_stacked = frame.width > 2 * frame.height
  width = if is_stacked { page_width - 2 * gutter } else { column_width }
  scale = scale_to_fit(frame, width, tallest_panel)
  first = Area { x: gutter, y: header_height, width, height: pixels(frame.height, scale) }
  second = if is_stacked {
    Area { ..first, y: first.below() }
  } else {
    Area { ..first, x: second_column }
  }

  footer = Area {
    x: gutter,
    y: second.below(),
    width: (column_width - gutter) / 2,
    height: footer_height,
  }

  page_height = footer.y + footer.height + gutter

  panels = [
    panel("Mended", first, frame, mended_view(restored, paints)),
    panel("Symmetries", second, frame, symmetry_view(restored, paints, scale)),
    panel("As charted", footer, restored.chart.frame(), charted_view(restored, paints)),
    panel(
      "Generating patch",
      Area { ..footer, x: footer.x + footer.width + gutter },
      grid.frame_around(restored.patch),
      patch_view(restored, paints),
    ),
    key(second_column, footer.y),
  ]

  page: Html = """
    <svg xmlns="http://www.w3.org/2000/svg" width="{page_width}" height="{page_height}" viewBox="0 0 {page_width} {page_height}">
    {style}<rect class="paper" width="100%" height="100%"/>
    <text class="title" x="{gutter}" y="52">{naming.name(restored.group)}</text>
    <text x="{gutter}" y="78">{report.headline(restored)}</text>
    {Html.join(panels)}</svg>

    """
  page.xml()
}
