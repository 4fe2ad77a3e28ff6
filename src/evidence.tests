import ./samples { group_of, move_of }

fn fit_of(text: Str, move: Move, limits: Limits, repeats: [(Int, Int)] = []) -> Fit? {
  Overlay(chart.parse(text).survivors(), group_of(repeats).lattice).fit(move, limits)
}

const lenient = Limits { evidence: 1, mismatches: 99 }

test "only squares that land on a survivor are evidence" {
  shift = move_of(:upright, 2, 0)
  expect fit_of("abab?bab", shift, Limits { evidence: 3, mismatches: 0 })
    == Fit { overlap: 4, clashes: 0 }
  expect fit_of("abab?bab", shift, Limits { evidence: 5, mismatches: 0 }) is none
}

test "a lost partner is replaced by one of its repeats" {
  mirror = move_of(:flip_vertical, 3, 0)
  expect fit_of("ab????ba", mirror, lenient) is none
  expect fit_of("ab????ba", mirror, lenient, [(4, 0)]) == Fit { overlap: 4, clashes: 0 }
}

test "a mirror gets no evidence from the squares on its own axis" {
  expect fit_of("abab", move_of(:flip_horizontal, 0, 0), lenient, [(2, 0)]) is none
}

test "an overlap of one plain color is no evidence" {
  expect fit_of("aaaabcaaaa", move_of(:upright, 6, 0), lenient) is none
  expect fit_of("aaaaaaaaaa", move_of(:upright, 6, 0), lenient) == Fit { overlap: 4, clashes: 0 }
}

test "one stray square clashes twice, and is still one mismatch" {
  shift = move_of(:upright, 2, 0)
  expect fit_of("ababcbabab", shift, Limits { evidence: 1, mismatches: 1 })
    == Fit { overlap: 8, clashes: 2 }
  expect fit_of("ababcbabab", shift, Limits { evidence: 1, mismatches: 0 }) is none
}

test "the default limits follow the size of the chart, and its detail" {
  expect default_limits([]) == Limits { evidence: 6, mismatches: 0 }
  expect default_limits(chart.parse("aaaaaaaab".repeat(21)).survivors())
    == Limits { evidence: 57, mismatches: 2 }
}
