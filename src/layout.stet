// Where the panels go, in pixels: on the page of an undivided floor, and on that of a divided one.
import ./grid { Frame, Point }
import ./labels { Side, View }
import ./room { Room }

pub const page_width = 1200
pub const gutter = 36
pub const caption_height = 28
pub const line_height = 20
const full_width = page_width - 2 * gutter
const column_width = (page_width - 3 * gutter) / 2
const second_column = column_width + 2 * gutter
const header_height = 130
const tallest_panel = 720
const largest_square = 44
const footer_height = 220
const cards_in_row = 3
const card_width = (page_width - (cards_in_row + 1) * gutter) / cards_in_row
const thumbnail_height = 130

// A place on the page.
pub data Area { x: Int, y: Int, width: Int, height: Int }

fn Area.bottom(self) -> Int { @y + @height }

// Where the next row of panels begins.
fn Area.below(self) -> Int { @bottom() + gutter + caption_height }

// Its left and right halves, with a gutter between them.
fn Area.halves(self) -> (Area, Area) {
  left = Area { ..self, width: (@width - gutter) / 2 }
  (left, Area { ..left, x: left.x + left.width + gutter })
}

// The pixels for each square that make a frame fit in this space.
pub fn scale_to_fit(frame: Frame, width: Int, height: Int) -> F64 {
  min(F64(largest_square), min(F64(width) / F64(frame.width), F64(height) / F64(frame.height)))
}

fn pixels(squares: Int, scale: F64) -> Int {
  (F64(squares) * scale).ceil().to_int() else panic("a panel fits on the page")
}

pub fn size_at(frame: Frame, scale: F64) -> Point {
  Point { x: pixels(frame.width, scale), y: pixels(frame.height, scale) }
}

// The two large panels go side by side, unless the floor is long and low.
fn is_stacked(frame: Frame) -> Bool { frame.width > 2 * frame.height }

// The first large panel, if it has this width, and its pixels for each square.
fn first_panel(frame: Frame, width: Int) -> (Area, F64) {
  scale = scale_to_fit(frame, width, tallest_panel)
  (Area { x: gutter, y: header_height, width, height: pixels(frame.height, scale) }, scale)
}

// The space to the left of the key.
fn footer_at(top: Int) -> Area {
  Area { x: gutter, y: top, width: column_width, height: footer_height }
}

pub data Undivided {
  mended: Area,
  symmetries: Area,
  scale: F64,  // The pixels for each square, in those two.
  charted: Area,
  patch: Area,
  key: Point,
  height: Int,
}

// The two large panels, and below them a row with the chart, the patch and the key.
pub fn undivided(frame: Frame) -> Undivided {
  (mended, scale) = first_panel(frame, if is_stacked(frame) { full_width } else { column_width })
  symmetries = if is_stacked(frame) {
    Area { ..mended, y: mended.below() }
  } else {
    Area { ..mended, x: second_column }
  }

  footer = footer_at(symmetries.below())
  (charted, patch) = footer.halves()
  key = Point { x: second_column, y: footer.y }
  Undivided { mended, symmetries, scale, charted, patch, key, height: footer.bottom() + gutter }
}

pub data Divided {
  mended: Area,
  symmetries: Area,
  named: View,  // The mended floor, which the names point to.
  names: Side,
  charted: Area,
  key: Point,
  cards: List<Area>,
  height: Int,
}

// The two large panels with the parts' names between them, then a row with the chart and the key,
// and then rows of cards that have room for `card_lines` lines of text.
pub fn divided(room: Room, card_lines: Size) -> Divided {
  frame = room.floor.frame
  (names, width): (Side, Int) = if is_stacked(frame) {
    (:below, full_width)
  } else {
    (:right, column_width - labels.width(room) / 2)
  }

  (mended, scale) = first_panel(frame, width)
  named = View { corner: Point { x: mended.x, y: mended.y }, size: size_at(frame, scale), scale }
  below_names = Area { ..mended, height: labels.height(room, names, mended.height) }.below()
  symmetries = match names {
    :below => Area { ..mended, y: below_names }
    :right => Area { ..mended, x: page_width - gutter - width }
  }

  charted = footer_at(max(below_names, symmetries.below()))
  key = Point { x: second_column, y: charted.y }
  cards = card_areas(room.parts.size, card_lines, charted.below())
  height = cards[cards.size - 1].bottom() + gutter
  Divided { mended, symmetries, named, names, charted, key, cards, height }
}

// Places `count` cards in rows, from `top` down.
fn card_areas(count: Size, lines: Size, top: Int) -> List<Area> {
  height = lines * line_height + gutter + thumbnail_height
  List.filled_by(count, at => Area {
    x: gutter + at % cards_in_row * (card_width + gutter),
    y: top + at / cards_in_row * (height + gutter + caption_height),
    width: card_width,
    height,
  })
}

// The two small panels at the bottom of a card.
pub fn thumbnails(card: Area) -> (Area, Area) {
  Area { ..card, y: card.bottom() - thumbnail_height, height: thumbnail_height }.halves()
}
