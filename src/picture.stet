// Lays out the SVG page: the mended floor, with the chart and a key below it.
import markup
import ./drawing { Paints, Tile, unit }
import ./floor { Square }
import ./grid { Frame, Point }
import ./naming
import ./palette
import ./report
import ./restoration { Restoration }

const style: Html = embed "style.html"

// These are in pixels.
const page_width = 1200
const gutter = 36
const caption_height = 28
const tallest_panel = 720
const largest_square = 44
const footer_height = 220

// A place on the page, in pixels.
data Area { x: Int, y: Int, width: Int, height: Int }

// The pixels for each square that make a frame fit in this room.
fn scale_to_fit(frame: Frame, width: Int, height: Int) -> F64 {
  min(F64(largest_square), min(F64(width) / F64(frame.width), F64(height) / F64(frame.height)))
}

fn pixels(squares: Int, scale: F64) -> Int {
  (F64(squares) * scale).ceil().to_int() else panic("a panel fits on the page")
}

// Shows a frame of the floor at the top left of an area, below its caption.
fn panel(caption: Str, area: Area, frame: Frame, content: Html) -> Html {
  scale = scale_to_fit(frame, area.width, area.height)
  view = "{frame.left * unit} {frame.top * unit} {frame.width * unit} {frame.height * unit}"
  """
    <text class="caption" x="{area.x}" y="{area.y - 10}">{caption}</text>
    <svg x="{area.x}" y="{area.y}" width="{pixels(frame.width, scale)}" height="{pixels(frame.height, scale)}" viewBox="{view}" overflow="visible">
    {content}</svg>

    """
}

fn tiles_at(restored: Restoration, points: [Point]) -> List<Tile> {
  points.map(at => Tile { at, square: restored.floor.at(at) })
}

fn mended_view(restored: Restoration, paints: Paints) -> Html {
  charted = restored.chart.frame()
  inside = tiles_at(restored, charted.points())
  Html.join([
    drawing.tiles(tiles_at(restored, restored.floor.frame.points()), paints),
    drawing.dots(inside, paints),
    if restored.floor.frame == charted { "" } else { drawing.chart_edge(charted) },
    drawing.rings(inside, paints),
  ])
}

fn charted_view(restored: Restoration, paints: Paints) -> Html {
  shown = restored.chart.frame().points().map(at => {
    Tile {
      at,
      square: if restored.chart.color_at(at) is some(color) { :kept(color) } else { :no_votes },
    }
  })

  drawing.tiles(shown, paints)
}

// The key draws its samples with the same functions as the floor does.
fn key(area: Area) -> Html {
  paints: Paints = Map.of_pairs([
    ('a', palette.default_paint('a', Set())),
    ('b', palette.default_paint('b', Set())),
  ])
  entries: List<(Html, Str)> = [
    (sample(:filled('b'), paints), "Filled by vote"),
    (sample(:no_votes, paints), "Unknown: no votes, or a tie"),
    (sample(:disputed('a', 'b'), paints), "Disagrees; corner shows the vote"),
    (drawing.chart_edge(Frame { width: 1, height: 1 }), "Edge of the chart"),
  ]

  var parts: List<Html> = ["<text class='caption' x='{area.x}' y='{area.y - 10}'>Key</text>\n"]
  for at, (symbol, meaning) in entries {
    place = "translate({area.x + at / 5 * 300} {area.y + 6 + at % 5 * 38})"
    parts.push("<g transform='{place}'>{symbol}<text x='36' y='15'>{meaning}</text></g>\n")
  }

  Html.join(parts)
}

fn sample(square: Square, paints: Paints) -> Html {
  shown = [Tile { at: grid.origin, square }]
  Html.join([
    drawing.tiles(shown, paints),
    drawing.dots(shown, paints),
    drawing.rings(shown, paints),
  ])
}

pub fn svg(restored: Restoration) -> Text {
  paints = restored.chart.paints()
  frame = restored.floor.frame
  width = page_width - 2 * gutter
  height = pixels(frame.height, scale_to_fit(frame, width, tallest_panel))
  first = Area { x: gutter, y: 130, width, height }
  footer = first.y + height + gutter + caption_height
  page_height = footer + footer_height + gutter

  mended = panel("Mended", first, frame, mended_view(restored, paints))
  charted = panel(
    "As charted",
    Area { x: gutter, y: footer, width: 300, height: footer_height },
    restored.chart.frame(),
    charted_view(restored, paints),
  )
  explained =
    key(Area { x: (page_width + gutter) / 2, y: footer, width: 500, height: footer_height })
  page: Html = """
    <svg xmlns="http://www.w3.org/2000/svg" width="{page_width}" height="{page_height}" viewBox="0 0 {page_width} {page_height}">
    {style}<rect class="paper" width="100%" height="100%"/>
    <text class="title" x="{gutter}" y="52">{naming.name(restored.group)}</text>
    <text x="{gutter}" y="78">{report.holes(restored)}</text>
    {mended}{charted}{explained}</svg>

    """
  page.xml()
}
