// The smallest patch from which the symmetries make the whole floor.
import ./chart { Chart }
import ./grid { Frame, Point }
import ./group { Group, families_are_exact, relatives_alike }
import ./landmarks

// The seed's position is kept in hundredths of half a square.
const fineness = 100

// The doubled position of the chart's middle or, if it isn't all floor, of the middle of the
// largest square block that is. That leaves a patch the most room to be in one piece.
fn middle_of(chart: Chart, squares: [Point]) -> Point {
  middle = Point { x: chart.width - 1, y: chart.rows.size - 1 }
  if squares.size == chart.width * chart.rows.size { return middle }

  // `sides[y + 1][x + 1]` is for the largest block whose bottom right square is at (x, y).
  var sides = List.filled(chart.rows.size + 1, List.filled(chart.width + 1, 0))
  blocks = squares.map(at => {
    side = 1 + min(sides[at.y][at.x], min(sides[at.y][at.x + 1], sides[at.y + 1][at.x]))
    sides[at.y + 1][at.x + 1] = side
    (side, Point { x: 2 * at.x - side + 1, y: 2 * at.y - side + 1 })
  })

  largest = blocks.min_by(((side, at)) => (-side, at.minus(middle).length_squared()))
  largest.map(((_, at)) => at) else middle
}

// The patch grows from just beside a central point of rotation, which gives it the familiar shapes:
// a wedge between mirrors, or a quadrant of a pinwheel. From a point between two pieces of floor,
// it would take some of each.
fn seed(group: Group, chart: Chart, squares: [Point]) -> Point {
  middle = middle_of(chart, squares)
  centers = landmarks.centers(group, chart.frame())
  nearest = centers
    .filter(center => landmarks.is_on_floor(center.doubled, chart))
    .min_by(center => {
      (not center.is_quarter, center.doubled.minus(middle).length_squared())
    })

  nudge = if group.has_turn(:clockwise) { Point { x: 11, y: 10 } } else { Point { x: 10, y: 1 } }
  (nearest?.doubled else middle).times(fineness).plus(nudge)
}

// No two of the squares are related.
spec fn are_unrelated(group: Group, squares: [Point]) -> Bool {
  every i in 0..squares.size, j in 0..squares.size {
    i == j or not group.relates(squares[i], squares[j])
  }
}

spec fn generates(group: Group, patch: [Point], point: Point) -> Bool {
  any source in patch { group.relates(source, point) }
}

// The patch is on the chart's floor, and has exactly one square from each family there.
pub spec fn is_generating_patch(patch: [Point], group: Group, chart: Chart) -> Bool {
  (every source in patch { chart.place(source) is not :no_floor })
    and (every point: Point {
      if chart.place(point) is not :no_floor { generates(group, patch, point) }
    })
    and are_unrelated(group, patch)
}

// Picks one square from each family on the chart's floor: the one nearest to the seed.
pub fn generating_patch(group: Group, chart: Chart) -> List<Point> {
  claim is_generating_patch(result, group, chart)

  squares = chart.squares()
  from = seed(group, chart, squares)
  nearest_first = squares.sorted_by(point => point.times(2 * fineness).minus(from).length_squared())
  one_of_each_family(group, nearest_first)
}

fn one_of_each_family(group: Group, points: [Point]) -> List<Point> {
  claim every source in result { points.has(source) }
  claim every point in points { generates(group, result, point) }
  claim are_unrelated(group, result)

  var families = Set<Point>(), chosen = List<Point>()
  for point in points {
    invariant every head: Point {
      families.has(head) == (group.is_head(head) and generates(group, chosen, head))
    }

    family = group.family(point)
    prove every source in chosen {
      group.relates(source, point) == group.relates(source, family)
        and group.relates(point, source) == group.relates(source, family)
    }

    // A family has only one head, so adding this one accounts for all of it.
    prove every head: Point {
      if group.is_head(head) and group.relates(point, head) { head == family }
    } by {
      families_are_exact(group, point, point, family, head)
    }

    if families.add(family) { chosen.push(point) }
  }

  chosen
}
