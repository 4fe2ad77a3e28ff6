fn found_in(text: Str, limits: Limits? = none) -> Finding {
  charted = chart.parse(text)
  discover(charted, limits else evidence.default_limits(charted.survivors()))
}

fn repeats_in(text: Str, limits: Limits? = none) -> List<(Int, Int)> {
  found_in(text, limits).poll.group.lattice.repeats.map(step => (step.x, step.y))
}

test "finds the shortest repeats, on the slant if need be" {
  expect repeats_in("abcabcab?abc") == [(3, 0)]
  expect repeats_in("abab\nba?a\nabab\nbaba") == [(1, 1), (-1, 1)]
  expect repeats_in("aaaaaa\nbb?bbb\ncccccc\n".repeat(2)) == [(1, 0), (0, 3)]
  expect repeats_in("aaaa\na?aa\naaaa") == [(1, 0), (0, 1)]
}

test "a chart with nothing left, or too little, has no repeats" {
  expect repeats_in(each("?", "a", "???\n???", "abab")) == []
}

test "the limits are exact" {
  chart = "abcabcaxcabc"
  expect repeats_in(chart, Limits { evidence: 9, mismatches: 1 }) == [(3, 0)]
  expect repeats_in(chart, Limits { evidence: 10, mismatches: 1 }) == []
  expect repeats_in(chart, Limits { evidence: 9, mismatches: 0 }) == []
}

test "wide stripes aren't taken for a plain floor, though few neighbors differ" {
  stripes = ("a".repeat(30) + "b".repeat(30)).repeat(2)
  expect repeats_in(stripes) == [(60, 0)]
}

test "sparse dots aren't dismissed as mistakes" {
  tile = "baaaaaaa".repeat(3) + "\n" + ("a".repeat(24) + "\n").repeat(7)
  expect repeats_in(tile.repeat(3)) == [(8, 0), (0, 8)]
}

test "a border's matching edges don't make it repeat across" {
  rows = ["kkkk", "aaba", "abba", "aaab", "baaa", "kkkk"]
  expect repeats_in(rows.map(row => row.repeat(5)).join("\n")) == [(4, 0)]
}
