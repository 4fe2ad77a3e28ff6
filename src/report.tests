import ./chart
import ./evidence { Evidence, Limits }

fn summary_of(text: Str, evidence: Evidence, mismatches: Size) -> Text {
  summary(restoration.restore(chart.parse(text), Limits { evidence, mismatches }, 2))
}

test "lists each symmetry with its grounds" {
  expect summary_of("aaddddaadddd\nbcddddbcdddd\ndddbcddddbcd\ndddaaddddaad", 20, 0) == """
    Border, p11g (a symmetry has to overlap 20 squares)
      Repeat, 6 right: overlaps 24 squares
      Sliding reflection, horizontal: overlaps 48 squares
    Generating patch: 12 squares
    Filled 0 of 0 holes
    Extended from 12 x 4 to 16 x 4
    Disagreeing squares: 0 (up to 0 allowed)
    """
  expect summary_of("abab\nba?a\nabab\nbaba", 6, 0).lines()[1..4] == [
    "  Repeat, 1 right, 1 down: overlaps 7 squares",
    "  Repeat, 1 left, 1 down: overlaps 12 squares",
    "  Mirror, vertical: follows from the repeats",
  ]
}

test "tells a tie from a square with no votes" {
  expect summary_of("ab?dex?b?dey?b?de?", 7, 2).lines().last_items(5) == [
    "Filled 2 of 6 holes (1 tied, 3 with no votes)",
    "Extended from 18 x 1 to 22 x 1",
    "Disagreeing squares: 2 (up to 2 allowed)",
    "  Row 1, column 6 is x, but the vote is tied",
    "  Row 1, column 12 is y, but the vote is tied",
  ]
}

test "says what to try when nothing is found" {
  expect summary_of("ab?", 6, 0).lines()[..2] == [
    "No symmetry found (a symmetry has to overlap 6 squares)",
    "  Try a lower --evidence, or a higher --mismatches",
  ]
}

test "says which way a repeat goes" {
  steps = [Point { x: -3, y: 0 }, Point { x: 0, y: -2 }, Point { x: 1, y: -4 }]
  expect steps.map(step => describe_step(step)) == ["3 left", "2 up", "1 right, 4 up"]
}

test "a repeat that gave way is listed, as the shorter one's evidence rests on it" {
  expect summary_of("abc???abc???abcabc", 6, 0).lines()[1..4] == [
    "  Repeat, 6 right: overlaps 6 squares",
    "  Repeat, 3 right: overlaps 12 squares",
    "Generating patch: 3 squares",
  ]
}

test "a count of a thousand or more is in plain digits" {
  expect summary_of("abc".repeat(4) + "?".repeat(1200), 6, 0).lines()[3]
    == "Filled 1200 of 1200 holes"
}
