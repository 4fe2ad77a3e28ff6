// Names the parts in the picture. The names stand beside the floor, where they hide nothing and
// can't run into each other, and an arrow leads from each to a square of its part. All in pixels.
import markup
import ./grid { Point }
import ./room { MendedPart, Room }

const letter_width = 10
const widest_name = 160
const gap = 24
const line_height = 24
const names_in_row = 6

// Where the names go: in a column to the right of the floor, or in rows below it.
pub type Side = right | below

// The floor on the page: its top left corner, its size, and the pixels for each square.
pub data View { corner: Point, size: Point, scale: F64 }

// How far across one name reaches, with the gap before it.
pub fn width(room: Room) -> Int {
  longest = room.parts.map(mended => mended.name.size).max() else 0
  gap + min(longest * letter_width, widest_name)
}

// How far down the floor and its names reach.
pub fn height(room: Room, side: Side, floor_height: Int) -> Int {
  match side {
    :right => max(floor_height, room.parts.size * line_height)
    :below => floor_height + gap + room.parts.size.ceil_div(names_in_row) * line_height
  }
}

// Writes a name, and squeezes it if it's too long.
pub fn name(text: Str, at: Point, align: Str) -> Html {
  if text.size * letter_width <= widest_name {
    "<text class='name' x='{at.x}' y='{at.y}' text-anchor='{align}'>{text}</text>\n"
  } else {
    "<text class='name' x='{at.x}' y='{at.y}' text-anchor='{align}' textLength='{widest_name}' lengthAdjust='spacingAndGlyphs'>{text}</text>\n"
  }
}

// Where the line to the name of this rank ends. The names are evenly spread.
fn slot(room: Room, view: View, side: Side, rank: Int) -> Point {
  count = room.parts.size
  match side {
    :right => Point {
      x: view.size.x + gap - 4,
      y: height(room, side, view.size.y) * (2 * rank + 1) / (2 * count),
    }
    :below => {
      across = min(count, names_in_row)
      Point {
        x: max(view.size.x, across * width(room)) * (2 * (rank % across) + 1) / (2 * across),
        y: view.size.y + gap + rank / across * line_height,
      }
    }
  }
}

fn to_pixels(squares: F64, scale: F64) -> Int {
  (squares * scale).round().to_int() else panic("the floor fits on the page")
}

// The middle of the part's square that's nearest to a place on the panel.
fn nearest(room: Room, mended: MendedPart, view: View, to: Point) -> Point {
  first = Point { x: room.floor.frame.left, y: room.floor.frame.top }
  middles = mended.squares().map(at => at.minus(first)).map(at => {
    Point { x: to_pixels(F64(at.x) + 0.5, view.scale), y: to_pixels(F64(at.y) + 0.5, view.scale) }
  })

  middles.min_by(middle => middle.minus(to).length_squared()) else panic("every part has squares")
}

pub fn draw(room: Room, view: View, side: Side) -> Html {
  // The names go in the order that their parts lie in, so that few of the lines cross.
  places = room.parts.map(mended => match side {
    :right => nearest(room, mended, view, Point { x: view.size.x, y: view.size.y / 2 }).y
    :below => nearest(room, mended, view, Point { x: view.size.x / 2, y: view.size.y }).x
  })

  var lines = List<Html>(), names = List<Html>()
  for rank, number in List.filled_by(places.size, at => at).sorted_by(at => places[at]) {
    mended = room.parts[number]
    end = slot(room, view, side, rank)
    from = nearest(room, mended, view, end).plus(view.corner)
    to = end.plus(view.corner)
    shape = "M{from.x} {from.y}L{to.x} {to.y}"
    lines.push(
      "<path stroke='#fff' stroke-width='2.5' d='{shape}'/><path class='leader' d='{shape}'/>\n"
    )
    names.push(match side {
      :right => name(mended.name, to.plus(Point { x: 4, y: 5 }), "start")
      :below => name(mended.name, to.plus(Point { x: 0, y: 15 }), "middle")
    })
  }

  Html.join(lines + names)
}
