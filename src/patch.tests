import ./samples { group_of, move_of }

// Draws the patch of a 12 by 12 chart, with a slash after each row.
fn shape_of(group: Group) -> Text {
  patch = generating_patch(group, Frame { width: 12, height: 12 })
  frame = grid.frame_around(patch)
  var shape = ""
  for point in frame.points() {
    shape.add(if patch.has(point) { "#" } else { "." })
    if point.x == frame.right() - 1 { shape.add("/") }
  }

  shape
}

test "a plain repeat needs its whole tile" {
  expect shape_of(group_of([(3, 0), (0, 2)])) == "###/###/"
}

test "a pinwheel needs a quarter of its tile" {
  expect shape_of(group_of([(6, 0), (0, 6)], [move_of(:clockwise, 5, 0)])) == "###/###/###/"
}

test "a kaleidoscope needs a wedge" {
  mirrors = [move_of(:flip_vertical, 5, 0), move_of(:flip_falling, 0, 0)]
  expect shape_of(group_of([(6, 0), (0, 6)], mirrors)) == "###/.##/..#/"
}

test "with no symmetry, the patch is the whole chart" {
  expect shape_of(group_of([])) == "############/".repeat(12)
}
