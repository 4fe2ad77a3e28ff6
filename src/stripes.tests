fn motif_size(text: Str, lines: Lines) -> Int { motif(lines, chart.parse(text).survivors()).size }

test "a stripe has nine in ten of its survivors in one color" {
  expect motif_size(each("aaaaaaaaab", "b???aaaaaaaaa", "?a?", "???"), :rows) == 0
  expect motif_size("aaaaaaaab?", :rows) == 9
  expect motif_size("a".repeat(17) + "bc", :rows) == 19
}

test "rows and columns are judged apart" {
  expect motif_size("aaa\nab?", :rows) == 2
  expect motif_size("aaa\nbb?", :rows) == 0
  expect motif_size("aaa\nbb?", :columns) == 4
}
