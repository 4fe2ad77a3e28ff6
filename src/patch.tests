import ./samples { group_of, move_of }

const whole_floor = "????????????\n".repeat(12)

// Draws the patch of a chart, with a slash after each row.
fn shape_of(group: Group, text: Str = whole_floor) -> Text {
  patch = generating_patch(group, chart.parse(text))
  samples.text_of(grid.frame_around(patch), "/", at => if patch.has(at) { '#' } else { '.' })
}

test "repeats alone need their whole tile" {
  expect shape_of(group_of([(3, 0), (0, 2)])) == "###/###/"
}

test "a pinwheel needs a quarter of its tile" {
  expect shape_of(group_of([(6, 0), (0, 6)], [move_of(:clockwise, 5, 0)])) == "###/###/###/"
}

test "a kaleidoscope needs a wedge" {
  mirrors = [move_of(:flip_vertical, 5, 0), move_of(:flip_falling, 0, 0)]
  expect shape_of(group_of([(6, 0), (0, 6)], mirrors)) == "###/.##/..#/"
}

test "with no symmetry, the patch is the whole chart" {
  expect shape_of(group_of([])) == "############/".repeat(12)
}

test "a place with no floor is never in the patch, and its family needs no square" {
  expect shape_of(group_of([]), "???\n?.?\n??.") == "###/#.#/##./"
  expect shape_of(group_of([(3, 0)]), "??.??.??.") == "##/"
}

test "the patch keeps to one piece of floor, if that has every family" {
  strips = "????????\n".repeat(2) + "........\n".repeat(5) + "????????\n".repeat(2)
  expect shape_of(group_of([(3, 0), (0, 7)]), strips) == "###/###/"
}

test "a panel in the middle doesn't break up the patch round it" {
  ring = "??????????????????\n".repeat(6)
  text = ring + "??????......??????\n".repeat(6) + ring
  mirrors = [move_of(:flip_vertical, 5, 0), move_of(:flip_falling, 0, 0)]
  expect shape_of(group_of([(6, 0), (0, 6)], mirrors), text) == "###/.##/..#/"
  expect shape_of(group_of([(5, 0), (0, 4)]), text) == "#####/".repeat(4)
}
