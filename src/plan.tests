import ./samples

fn plan_of(text: Str) -> Plan { divide(chart.parse(text)) }

fn names_in(text: Str) -> List<Text> { plan_of(text).parts.map(each => each.name) }

// Draws the first letter of each square's part, with a slash after each row.
fn initials_of(plan: Plan, frame: Frame) -> Text {
  samples.text_of(frame, "/", at => plan.owner_at(at).map(own => plan.parts[own].name[0]) else '.')
}

const hall = """
  a: rows 1-3, columns 1-2
  klmn
  b: rows 2-3, columns 2-3
  op?q
  .st.
  a: rows 1-1, columns 4-4
  """

test "the later line wins, lines of one name make one part, and a dot is in none" {
  plan = plan_of(hall)
  expect initials_of(plan, plan.chart.frame()) == "aara/abbr/.bb./"
}

test "an added square goes with the nearest square of the chart" {
  expect initials_of(plan_of(hall), Frame { left: -1, top: -1, width: 6, height: 5 })
    == "aaaraa/aaaraa/aabbrr/..bb../..bb../"
}

test "a part is cut out as the smallest rectangle round it" {
  plan = plan_of(hall)
  expect plan.cut_out(0) == chart.parse("kl.n\no...")
  expect plan.cut_out(1) == chart.parse("p?\nst")
  expect plan.cut_out(2) == chart.parse("m.\n.q")
  expect plan_of("...\n.a?").parts
    == [Part { name: "rest", frame: Frame { left: 1, top: 1, width: 2, height: 1 } }]
}

test "parts come in the order first named, and then the rest if it has squares" {
  expect names_in(hall) == ["a", "b", "rest"]
  expect names_in("ab.\nz: rows 1-1, columns 1-2\nRest: rows 1-1, columns 1-1") == ["z", "Rest"]
}

test "a line may name the rest, which also keeps what no line claims" {
  plan = plan_of("abcd\nrest: rows 1-1, columns 1-1\nz: rows 1-1, columns 2-3")
  expect plan.parts.map(each => each.name) == ["rest", "z"]
  expect initials_of(plan, plan.chart.frame()) == "rzzr/"
}

test "a range has to be on the chart" {
  range = each(
    "rows 1-3, columns 1-3",
    "rows 1-2, columns 3-4",
    "rows 0-1, columns 1-1",
    "rows 1-1, columns 0-0",
    "rows 1-9223372036854775807, columns 1-1",
    "rows 0-9223372036854775807, columns 9223372036854775807-9223372036854775807",
  )

  expect plan_of("abc\na: {range}\ndef") fails :off_chart(2)
}

test "a name with no squares is refused at its first line" {
  name = each("a", "rest")
  expect plan_of(
    "ab\n{name}: rows 1-1, columns 1-1\n{name}: rows 1-1, columns 2-2\nb: rows 1-1, columns 1-2"
  ) fails :empty_part(2, _)
  expect plan_of("a.\n\npillar: rows 1-1, columns 2-2") fails :empty_part(3, "pillar")
}

test "a plain line claims no squares, wherever and however often it stands" {
  plan = plan_of(each("b: plain\n{hall}", "{hall}\nb: plain", "b: plain\n{hall}\nb: plain"))
  expect initials_of(plan, plan.chart.frame()) == "aara/abbr/.bb./"
  expect plan.parts.filter(each => each.kind is :plain).map(each => each.name) == ["b"]
}

test "a plain line counts as naming its part" {
  expect names_in("rest: plain\nb: plain\n{hall}") == ["rest", "b", "a"]
  expect plan_of("ab\na: rows 1-1, columns 1-2\nrest: plain") fails :empty_part(3, "rest")
  expect plan_of("a.\nb: plain\nb: rows 1-1, columns 2-2") fails :empty_part(2, "b")
}
