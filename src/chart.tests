test "letters are colors, and question marks are holes" {
  chart = parse("ab?\n?Ba\n")
  expect chart.frame() == Frame { width: 3, height: 2 }
  expect chart.color_at(Point { x: 1, y: 1 }) == 'B'
  expect chart.color_at(Point { x: 2, y: 0 }) is none
  expect chart.color_at(Point { x: -1, y: 0 }) is none
  expect chart.survivors().map(survivor => survivor.color) == ['a', 'b', 'B', 'a']
}

test "comments, blank lines, spaces and an editor's marks are ignored" {
  expect parse("\u{feff}# The nave\r\n\r\n  a b\t? \r\n? B a") == parse("ab?\n?Ba\n")
}

test "a mistake is reported with its line" {
  expect parse(each("", "# Nothing yet\n\n")) fails :no_squares
  expect parse("# Nave\nab\na1") fails :bad_square(3, '1')
  expect parse("aé") fails :bad_square(1, 'é')
  expect parse("ab\n\nabc") fails :ragged_row(3, 3, 2)
}

test "any text is either read or refused" (text: Text) {
  chart = parse(text) catch _ { return }
  expect chart.width > 0
}

test "a legend line chooses a letter's paint" {
  paints = parse("r = #010203\nq=#ffffff\nrb?").paints()
  expect paints.map((color, paint) => "{Char(color)}{paint.hex()}") == ["b#2d5a8a", "r#010203"]
  expect parse(each("r = red", "rr = #010203", "? = #010203", "=")) fails :bad_legend(1)
  expect parse("r = #010203\nr = #010204\nr") fails :repeated_legend(2, 'r')
}

test "a dot is a place with no floor, and so is whatever lies beyond it" {
  chart = parse("a.\n?b")
  expect chart.rows == [[:stone('a'), :no_floor], [:hole, :stone('b')]]
  expect chart.survivors().size == 2
  expect Frame { left: -1, top: -1, width: 4, height: 4 }.points()
      .filter(at => not chart.has_floor_at(at))
      .map(at => (at.x, at.y))
    == [(1, -1), (2, -1), (1, 0), (2, 0)]
  expect parse(each(".", "...\n. . .")) fails :no_squares
}
