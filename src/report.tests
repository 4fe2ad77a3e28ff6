import ./chart
import ./evidence { Evidence, Limits }
import ./samples

fn summary_of(text: Str, evidence: Evidence, mismatches: Size) -> Text {
  summary(samples.room_with_limits(chart.parse(text), Limits { evidence, mismatches }, 2))
}

test "lists each symmetry with its grounds" {
  expect summary_of("aaddddaadddd\nbcddddbcdddd\ndddbcddddbcd\ndddaaddddaad", 20, 0) == """
    Border, p11g (a symmetry has to overlap 20 squares)
      Repeat, 6 right: overlaps 24 squares
      Sliding reflection, horizontal: overlaps 48 squares
    Generating patch: 12 squares
    Filled 0 of 0 holes
    Extended from 12 x 4 to 16 x 4
    Disagreeing squares: 0 (up to 0 allowed)
    """
  expect summary_of("abab\nba?a\nabab\nbaba", 6, 0).lines()[1..4] == [
    "  Repeat, 1 right, 1 down: overlaps 7 squares",
    "  Repeat, 1 left, 1 down: overlaps 12 squares",
    "  Mirror, vertical: follows from the repeats",
  ]
}

test "tells a tie from a square with no votes" {
  expect summary_of("ab?dex?b?dey?b?de?", 7, 2).lines().last_items(5) == [
    "Filled 2 of 6 holes (1 tied, 3 with no votes)",
    "Extended from 18 x 1 to 22 x 1",
    "Disagreeing squares: 2 (up to 2 allowed)",
    "  Row 1, column 6 is x, but the vote is tied",
    "  Row 1, column 12 is y, but the vote is tied",
  ]
}

test "says what to try when nothing is found" {
  expect summary_of("ab?", 6, 0).lines()[..2] == [
    "No symmetry found (a symmetry has to overlap 6 squares)",
    "  Try a lower --evidence, or a higher --mismatches",
  ]
}

test "says which way a repeat goes" {
  steps = [Point { x: -3, y: 0 }, Point { x: 0, y: -2 }, Point { x: 1, y: -4 }]
  expect steps.map(step => describe_step(step)) == ["3 left", "2 up", "1 right, 4 up"]
}

test "a repeat that gave way is listed, as the shorter one's evidence rests on it" {
  expect summary_of("abc???abc???abcabc", 6, 0).lines()[1..4] == [
    "  Repeat, 6 right: overlaps 6 squares",
    "  Repeat, 3 right: overlaps 12 squares",
    "Generating patch: 3 squares",
  ]
}

test "a count of a thousand or more is in plain digits" {
  expect summary_of("abc".repeat(4) + "?".repeat(1200), 6, 0).lines()[3]
    == "Filled 1200 of 1200 holes"
}

test "each part has its report, with the whole chart's rows and columns, and then come the totals" {
  text = """
    ............k?
    abcabcabcab?m?
    ..defdefdxfdef
    edge: rows 3-3, columns 1-14
    post: rows 1-2, columns 13-14
    """
  expect summary_of(text, 6, 1) == """
    Part edge
    Border, p1 (a symmetry has to overlap 6 squares)
      Repeat, 3 right: overlaps 9 squares
    Generating patch: 3 squares
    Filled 0 of 0 holes
    Disagreeing squares: 1 (up to 1 allowed)
      Row 3, column 10 is x, but the vote is for e
    Part post
    No symmetry found (a symmetry has to overlap 6 squares)
      Try a lower --evidence, or a higher --mismatches
    Generating patch: 4 squares
    Filled 0 of 2 holes (0 tied, 2 with no votes)
    Disagreeing squares: 0 (up to 1 allowed)
    Part rest
    Border, p1 (a symmetry has to overlap 6 squares)
      Repeat, 3 right: overlaps 8 squares
    Generating patch: 3 squares
    Filled 1 of 1 hole
    Disagreeing squares: 0 (up to 1 allowed)
    Extended from 14 x 3 to 18 x 3
    In all: filled 1 of 3 holes, disagreeing squares: 1
    """
}

test "with dots and no part lines, the report has no headings" {
  expect summary_of("............\n.abcabcaxcab", 6, 1) == """
    Border, p1 (a symmetry has to overlap 6 squares)
      Repeat, 3 right: overlaps 8 squares
    Generating patch: 3 squares
    Filled 0 of 0 holes
    Extended from 12 x 2 to 14 x 2
    Disagreeing squares: 1 (up to 1 allowed)
      Row 2, column 9 is x, but the vote is for b
    """
}

test "a plain part's section has no search and no limits, and counts toward the totals" {
  text = """
    band: plain
    band: rows 1-1, columns 1-14
    k?k??k?kxkk?kk
    .g?h..........
    rest: plain
    """
  expect summary_of(text, 50, 0) == """
    Part band
    Plain
    Generating patch: 1 square
    Filled 5 of 5 holes
    Disagreeing squares: 1
      Row 1, column 9 is x, but the vote is for k
    Part rest
    Plain
    Generating patch: 1 square
    Filled 0 of 1 hole (1 tied, 0 with no votes)
    Disagreeing squares: 2
      Row 2, column 2 is g, but the vote is tied
      Row 2, column 4 is h, but the vote is tied
    Extended from 14 x 2 to 18 x 6
    In all: filled 5 of 6 holes, disagreeing squares: 3
    """
}
