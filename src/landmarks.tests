import ./samples { group_of, move_of }

fn lines_of(group: Group, side: Size) -> List<(Slant, Int, Bool)> {
  axes(group, Frame { width: side, height: side })
    .map(axis => (axis.slant, axis.offset, axis.is_mirror))
}

test "mirrors recur at half the repeat" {
  expect lines_of(group_of([(3, 0)], [move_of(:flip_vertical, 1, 0)]), 5)
    == [(:vertical, 1, true), (:vertical, 4, true), (:vertical, 7, true)]
}

test "a sliding reflection isn't a mirror" {
  expect lines_of(group_of([(6, 0)], [move_of(:flip_horizontal, 3, 3)]), 4)
    == [(:horizontal, 3, false)]
}

test "sliding axes lie between diagonal mirrors" {
  expect lines_of(group_of([(3, 0), (0, 3)], [move_of(:flip_falling, 0, 0)]), 3)
    == [(:falling, -3, false), (:falling, 0, true), (:falling, 3, false)]
}

test "half turns lie between quarter turns" {
  found =
    centers(group_of([(3, 0), (0, 3)], [move_of(:clockwise, 0, 0)]), Frame { width: 3, height: 3 })
  expect found.map(center => (center.doubled.x, center.doubled.y, center.is_quarter))
    == [(0, 0, true), (3, 0, false), (0, 3, false), (3, 3, true)]
}

test "a reflection keeps its axis in place" (offset: i8, slide: i8, x: i8, y: i8) {
  slant = each(Slant.all)
  move = reflection(slant, offset, slide) else return
  point = Point { x, y }
  expect slant.across.dot(point.plus(move.apply(point))) == offset
  expect slant.along.dot(move.apply(point).minus(point)) == slide
}
