import ./samples { group_of, move_of }

fn weight_of(text: Str, move: Move, limits: Limits, repeats: [(Int, Int)] = []) -> Weight {
  Overlay(chart.parse(text).survivors(), group_of(repeats).lattice).weigh(move, limits)
}

const lenient = Limits { evidence: 1, mismatches: 99 }

test "only squares that land on a survivor are evidence" {
  shift = move_of(:upright, 2, 0)
  expect weight_of("abab?bab", shift, Limits { evidence: 3, mismatches: 0 })
    == :fits(Fit { overlap: 4, clashes: 0 })
  expect weight_of("abab?bab", shift, Limits { evidence: 5, mismatches: 0 }) is :too_little
}

test "a lost partner is replaced by one of its repeats" {
  mirror = move_of(:flip_vertical, 3, 0)
  expect weight_of("ab????ba", mirror, lenient) is :too_little
  expect weight_of("ab????ba", mirror, lenient, [(4, 0)]) == :fits(Fit { overlap: 4, clashes: 0 })
}

test "a mirror gets no evidence from the squares on its own axis" {
  expect weight_of("abab", move_of(:flip_horizontal, 0, 0), lenient, [(2, 0)]) is :too_little
}

test "an overlap of just one color is no evidence" {
  expect weight_of("aaaabcaaaa", move_of(:upright, 6, 0), lenient) is :too_little
  expect weight_of("aaaaaaaaaa", move_of(:upright, 6, 0), lenient)
    == :fits(Fit { overlap: 4, clashes: 0 })
}

test "one stray square clashes twice, and is still one mismatch" {
  shift = move_of(:upright, 2, 0)
  expect weight_of("ababcbabab", shift, Limits { evidence: 1, mismatches: 1 })
    == :fits(Fit { overlap: 8, clashes: 2 })
  expect weight_of("ababcbabab", shift, Limits { evidence: 1, mismatches: 0 }) is :contradicted
}

test "a move has a clash if just one square lands on another color, and not if none lands" {
  overlay = Overlay(chart.parse("ababx").survivors(), Lattice {})
  expect overlay.has_clash(move_of(:upright, each(2, 4), 0))
  expect not overlay.has_clash(move_of(:flip_vertical, 2, 0))
  expect not overlay.has_clash(move_of(:upright, 5, 0))
}

test "the default limits follow the size of the chart, and its rarer colors" {
  expect default_limits([]) == Limits { evidence: 6, mismatches: 0 }
  expect default_limits(chart.parse("aaaaaaaab".repeat(21)).survivors())
    == Limits { evidence: 57, mismatches: 2 }
}
