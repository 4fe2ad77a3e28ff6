// The layers of the picture, in SVG. The square at (x, y) has its top left corner at (x, y) * unit.
import markup
import ./chart { Color }
import ./floor { Square }
import ./grid { Frame, Point }
import ./palette { Paint }

pub const unit = 20

pub type Paints = Map<Color, Paint>

pub data Tile { at: Point, square: Square }

fn paint_for(paints: Paints, color: Color) -> Paint {
  paints.get(color) else panic("every color on the floor is one that survived")
}

fn middle_of(point: Point) -> Point { point.times(unit).plus(Point { x: unit / 2, y: unit / 2 }) }

// Draws each tile in its color, and a question mark on those that are unknown.
pub fn tiles(shown: [Tile], paints: Paints) -> Html {
  var shapes = Map<Color, Text>(), parts = List<Html>()
  for tile in shown {
    corner = tile.at.times(unit)
    if tile.square.color() is some(color) {
      shapes.get_or_insert(color, "").add("M{corner.x} {corner.y}h{unit}v{unit}h-{unit}z")
    } else {
      parts.push("<text class='unknown' x='{corner.x + unit / 2}' y='{corner.y + 15}'>?</text>\n")
    }
  }

  for color, shape in shapes {
    parts.push("<path class='tiles' fill='{paint_for(paints, color).hex()}' d='{shape}'/>\n")
  }

  Html.join(parts)
}

// Puts a dot on each square that was filled.
pub fn dots(shown: [Tile], paints: Paints) -> Html {
  var parts = List<Html>()
  for tile in shown {
    :filled(color) = tile.square else continue
    middle = middle_of(tile.at)
    ink = if paint_for(paints, color).is_dark() { "#fff" } else { "#000" }
    parts.push("<circle class='filled' cx='{middle.x}' cy='{middle.y}' r='2.2' fill='{ink}'/>\n")
  }

  Html.join(parts)
}

// Rings each square that disagrees. The color that won the vote, if any, is set in its corner.
pub fn rings(shown: [Tile], paints: Paints) -> Html {
  var parts = List<Html>()
  for tile in shown {
    :disputed(_, voted) = tile.square else continue
    middle = middle_of(tile.at)
    if voted is some(color) {
      corner = "M{middle.x} {middle.y + unit / 2}h{unit / 2}v-{unit / 2}z"
      parts.push("<path class='voted' fill='{paint_for(paints, color).hex()}' d='{corner}'/>")
    }

    parts.push("<circle class='halo' cx='{middle.x}' cy='{middle.y}' r='16'/>")
    parts.push("<circle class='disputed' cx='{middle.x}' cy='{middle.y}' r='16'/>\n")
  }

  Html.join(parts)
}

// Draws the edge of the original chart.
pub fn chart_edge(frame: Frame) -> Html {
  shape = "M{frame.left * unit} {frame.top * unit}H{frame.right() * unit}V{frame.bottom() * unit}H{frame.left * unit}z"
  "<path class='halo' d='{shape}'/><path class='edge' d='{shape}'/>\n"
}
