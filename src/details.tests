import ./samples { group_of }

// Where the details are in a chart, in reading order.
fn details_in(text: Str, repeats: [(Int, Int)]) -> List<(Int, Int)> {
  recurring([group_of(repeats).lattice], chart.parse(text).survivors())
    .map(survivor => (survivor.at.x, survivor.at.y))
}

test "a detail has survived three times, and always in one color" {
  expect details_in("a?aa", [(1, 0)]) == [(0, 0), (2, 0), (3, 0)]
  expect details_in(each("a??a", "aaab", "???"), [(1, 0)]) == []
}

test "on an all-over floor, the spacing is the same both ways" {
  expect details_in("aba\ncde\naf?", [(1, 0), (0, 1)]) == [(0, 0), (2, 0), (0, 2)]
  expect details_in("aaa\ncde\nbfg", [(1, 0), (0, 1)]) == []
}

test "with no tile, nothing recurs" { expect details_in("aaaa", []) == [] }
