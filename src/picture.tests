import ./chart
import ./evidence { Limits }

fn svg_of(text: Str, margin: Size = 0) -> Text {
  svg(restoration.restore(chart.parse(text), Limits { evidence: 6, mismatches: 1 }, margin))
}

// The part of the page from a caption to the end of its panel.
fn panel_of(page: Str, caption: Str) -> Text {
  (_, some(rest)) = page.cut_text(">{caption}</text>") else panic("no such panel")
  rest.cut_text("</svg>").0
}

// The squares that a panel draws in one paint, as (x, y).
fn painted(view: Str, paint: Str) -> List<(Int, Int)> {
  (_, some(rest)) = view.cut_text("class='tiles' fill='{paint}' d='M") else return []
  rest.cut('\'').0.split('M').map(shape => {
    (x, some(y)) = shape.cut('h').0.cut(' ') else panic("not a square")
    ((x.to_int() else panic("no x")) / unit, (y.to_int() else panic("no y")) / unit)
  })
}

const border = "a = #0000aa\nb = #0000bb\nx = #0000ff\nabc?abc?axc??bc?"

test "the mended floor has the original, the filled and the added squares" {
  view = panel_of(svg_of(border, margin: 1), "Mended")
  expect painted(view, "#0000aa") == [(0, 0), (4, 0), (8, 0), (12, 0), (16, 0)]
  expect painted(view, "#0000bb") == [(1, 0), (5, 0), (13, 0)]
  expect view.count("class='filled'") == 1 and view.contains("class='filled' cx='250'")
  expect view.count("class='unknown'") == 4
}

test "a square that disagrees is drawn in its own color, and ringed" {
  view = panel_of(svg_of(border), "Mended")
  expect painted(view, "#0000ff") == [(9, 0)]
  expect view.count("class='disputed'") == 1 and view.contains("class='disputed' cx='190'")
  expect view.contains("class='voted' fill='#0000bb'")
}

test "the chart is shown with its holes" {
  view = panel_of(svg_of(border), "As charted")
  expect painted(view, "#0000aa") == [(0, 0), (4, 0), (8, 0)]
  expect view.count("class='unknown'") == 5
}

test "a chart with nothing to go on still makes a picture" {
  expect svg_of(each("?", "a", "??\n??", "a\n".repeat(900)), margin: 2).ends_with("</svg>\n")
}

test "the axes and centers are drawn where they lie" {
  view = panel_of(svg_of("abcba\nd?fed\nghihg\ndefed\nabcba"), "Symmetries")
  expect view.count("class='mirror'") == 2 and view.count("class='glide'") == 0
  expect view.contains("d='M50 0L50 100'") and view.contains("d='M0 50L100 50'")
  expect view.count("-turn'") == 1
    and view.contains("class='half-turn' transform='translate(50 50)")
}

test "a diagonal axis stops at the edges of the floor" {
  frame = Frame { left: -1, top: 0, width: 4, height: 2 }
  falling = Axis { slant: :falling, offset: 1, is_mirror: true }
  expect drawing.line(falling, frame, 1.0).text().contains("d='M10 0L50 40'")
  rising = Axis { slant: :rising, offset: -2, is_mirror: false }
  expect drawing.line(rising, frame, 1.0).text().contains("d='M-20 20L0 0'")
}

test "the patch is shown by itself" {
  view = panel_of(svg_of(border), "Generating patch")
  expect painted(view, "#0000aa") == [(8, 0)]
  expect view.count("class='unknown'") == 1 and view.count("class='patch'") == 1
}
