// The smallest patch from which the symmetries make the whole floor.
import ./grid { Frame, Point }
import ./group { Group }
import ./landmarks

// The seed's position is kept in hundredths of half a square.
const fineness = 100

// The patch grows from just beside a central point of rotation, which gives it the familiar shapes:
// a wedge between mirrors, or a quadrant of a pinwheel.
fn seed(group: Group, frame: Frame) -> Point {
  middle = Point { x: frame.left + frame.right() - 1, y: frame.top + frame.bottom() - 1 }
  nearest = landmarks.centers(group, frame).min_by(center => {
    (not center.is_quarter, center.doubled.minus(middle).length_squared())
  })

  nudge = if group.has_turn(:clockwise) { Point { x: 11, y: 10 } } else { Point { x: 10, y: 1 } }
  (nearest?.doubled else middle).times(fineness).plus(nudge)
}

// Picks one square from each family in the frame: the one nearest to the seed.
pub fn generating_patch(group: Group, frame: Frame) -> List<Point> {
  from = seed(group, frame)
  nearest_first =
    frame.points().sorted_by(point => point.times(2 * fineness).minus(from).length_squared())
  one_of_each_family(group, nearest_first)
}

fn one_of_each_family(group: Group, points: [Point]) -> List<Point> {
  var families = Set<Point>(), chosen = List<Point>()
  for point in points {
    if families.add(group.family(point)) { chosen.push(point) }
  }

  chosen
}
