test "letters are colors, and question marks are holes" {
  chart = parse("ab?\n?Ba\n")
  expect chart.frame() == Frame { width: 3, height: 2 }
  expect chart.color_at(Point { x: 1, y: 1 }) == 'B'
  expect chart.color_at(Point { x: 2, y: 0 }) is none
  expect chart.color_at(Point { x: -1, y: 0 }) is none
  expect chart.survivors().map(survivor => survivor.color) == ['a', 'b', 'B', 'a']
}

test "comments, blank lines, spaces and an editor's marks are ignored" {
  expect parse("\u{feff}# The nave\r\n\r\n  a b\t? \r\n? B a") == parse("ab?\n?Ba\n")
}

test "a mistake is reported with its line" {
  expect parse(each("", "# Nothing yet\n\n")) fails :no_squares
  expect parse("# Nave\nab\na1") fails :bad_square(3, '1')
  expect parse("aé") fails :bad_square(1, 'é')
  expect parse("ab\n\nabc") fails :ragged_row(3, 3, 2)
}

test "any text is either read or refused" (text: Text) {
  chart = parse(text) catch _ { return }
  expect chart.width > 0
}

test "a legend line chooses a letter's paint" {
  paints = parse("r = #010203\nq=#ffffff\nrb?").paints()
  expect paints.map((color, paint) => "{Char(color)}{paint.hex()}") == ["b#2d5a8a", "r#010203"]
  expect parse(each("r = red", "rr = #010203", "? = #010203", "=")) fails :bad_legend(1)
  expect parse("r = #010203\nr = #010204\nr") fails :repeated_legend(2, 'r')
}

test "a dot is a place with no floor, and so is whatever lies beyond it" {
  chart = parse("a.\n?b")
  expect chart.rows == [[:stone('a'), :no_floor], [:hole, :stone('b')]]
  expect chart.survivors().size == 2
  expect Frame { left: -1, top: -1, width: 4, height: 4 }.points()
      .filter(at => not chart.has_floor_at(at))
      .map(at => (at.x, at.y))
    == [(1, -1), (2, -1), (1, 0), (2, 0)]
  expect parse(each(".", "...\n. . .")) fails :no_squares
}

test "a part line may stand anywhere, and counts from 1" {
  line = each("Nave2: rows 5-32, columns 1-44", " Nave2 :rows  5 - 32 ,columns\t1-44 ")
  chart = parse("ab\n{line}\n# Not a part: rows 1-2\ncd")
  expect chart.rows == parse("ab\ncd").rows
  claimed = Rectangle { first: Point { x: 0, y: 4 }, last: Point { x: 43, y: 31 } }
  expect chart.part_lines == [PartLine { line: 2, name: "Nave2", says: :claims(claimed) }]
}

test "a part line may say that its part is plain" {
  name = each("band", "plain")
  chart = parse("ab\n{name}{each(": plain", ":plain", " :\tplain \r")}\ncd")
  expect chart.rows == parse("ab\ncd").rows and chart.is_divided()
  expect chart.part_lines == [PartLine { line: 2, name, says: :plain }]
}

test "a malformed part line is refused" {
  line = each(
    ": rows 1-1, columns 1-1",
    "side aisle: rows 1-1, columns 1-1",
    "a_b: rows 1-1, columns 1-1",
    "a: rows 1-1",
    "a: rows 1, columns 1-1",
    "a: rows 1-, columns 1-1",
    "a: rows -1-1, columns 1-1",
    "a: rows +1-1, columns 1-1",
    "a: rows 1-1 1, columns 1-1",
    "a: rows 1-1 columns 1-1",
    "a: columns 1-1, rows 1-1",
    "a: rows 1-1, columns 1-1, rows 1-1",
    "a: rows = 1-1, columns = 1-1",
    "a: rows 1-99999999999999999999, columns 1-1",
    ": plain",
    "a b: plain",
    "a: Plain",
    "a: plainer",
    "a: plain k",
    "a: plain # a band",
    "a: plain, rows 1-1, columns 1-1",
    "a: rows 1-1, columns 1-1, plain",
  )

  expect parse("ab\n{line}") fails :bad_part(2)
}

test "a range can't run backwards" {
  expect parse(
    "ab\ncd\na: {each("rows 2-1, columns 1-2", "rows 1-2, columns 2-1")}"
  ) fails :backward_range(3)
}
