// These tests run the real main on a simulated machine.
import server/scenarios { CommandResult, read_file, read_file_bytes, run_command, write_file }
import ./chart { Color }
import ./restoration
import ./samples

fn with_tool(scene: fn()) {
  scenarios.run(main, autostart: false, files: [("in", "abcabcaxcab?\n")], scene)
}

// The command mends the chart just so, and its report has these words.
fn expect_mended(chart: Str, options: Str, mended: Str, reported: Str) {
  with_tool(() => {
    printed = run_command("--text {options}", chart)
    expect printed.exit_code == 0
    expect printed.stdout == "{mended}\n"
    expect printed.stderr.contains(reported)
  })
}

// ---- Reading, options and printing ----

test "reads a file or standard input" with scenarios {
  with_tool(() => {
    expect run_command("in --text --extend 0") == CommandResult {
      stdout: "abcabcaxcabc\n",
      stderr: """
        Border, p1 (a symmetry has to overlap 6 squares)
          Repeat, 3 right: overlaps 8 squares
        Generating patch: 3 squares
        Filled 1 of 1 hole
        Disagreeing squares: 1 (up to 1 allowed)
          Row 1, column 8 is x, but the vote is for b

        """,
    }

    expect run_command("--text", input: "a?").stdout == "a?\n"
  })
}

test "the limits can be set" with scenarios {
  with_tool(() => {
    expect run_command("in --text --evidence 8 --mismatches 1").stdout == "cabcabcabcaxcabcabca\n"
    expect run_command("in --text --evidence 9").stdout == "abcabcaxcab?\n"
    expect run_command("in --text --evidence 8 --mismatches 0").stdout == "abcabcaxcab?\n"
    expect run_command("in --text --evidence 9223372036854775807").stdout == "abcabcaxcab?\n"
    expect run_command("in --text --mismatches 9223372036854775807").exit_code == 0
    expect run_command("in --text --evidence 0").exit_code == 2
    expect run_command("in --text --mismatches -1").exit_code == 2
  })
}

test "a chart with no symmetry is printed as it is, and isn't an error" with scenarios {
  expect_mended("abcabcaxcab?\n", "--evidence 9", "abcabcaxcab?", "No symmetry found")
}

fn has_grouped_digits(text: Str) -> Bool {
  for at in 2..text.size {
    if text[at - 2].is_digit() and text[at - 1] == ',' and text[at].is_digit() { return true }
  }

  false
}

// Between them, these charts take every count past a thousand.
test "no number is written with commas" with scenarios {
  (input, options) = each(
    ("a".repeat(1200) + "?".repeat(1200), "--evidence 5000"),
    ("aaabc".repeat(520) + "?".repeat(1200), "--evidence 1100 --mismatches 1100"),
    ("a\n" + "a".repeat(1200), ""),
  )

  with_tool(() => {
    printed = run_command(options, input)
    expect not has_grouped_digits(printed.stderr)
    expect not has_grouped_digits(printed.stdout)
    expect printed.stderr.contains("1200")
  })
}

// No claim covers reading the chart and the options, or writing the results, so this test does.
test "what is printed and reported is the restored floor" (seed: u32) with scenarios {
  (charted, limits) = samples.damaged_floor(seed, longest_side: 10)
  input = samples.text_of(charted.frame(), "\n", at => charted.color_at(at) else '?')
  options = "--evidence {limits.evidence} --mismatches {limits.mismatches} --extend {seed % 3}"
  restored = restoration.restore(charted, limits, seed % 3)
  mended = restored.floor

  disagreements = mended.frame.points().filter_map(at => {
    :disputed(original, voted) = mended.at(at) else return none
    outcome = voted.map(color => "for {Char(color)}") else "tied"
    "  Row {at.y + 1}, column {at.x + 1} is {Char(original)}, but the vote is {outcome}"
  })

  holes = charted.frame().points().filter(at => charted.color_at(at) is none)
  filled = holes.count(at => mended.at(at).color() is not none)
  with_tool(() => {
    printed = run_command("--text {options}", input)
    expect printed.exit_code == 0
    expect printed.stdout
      == samples.text_of(mended.frame, "\n", at => mended.at(at).color() else '?')
    expect printed.stderr.contains("\nFilled {filled} of {holes.size} hole")
    expect printed.stderr.lines().last_items(disagreements.size + 1).join("\n")
      == (
        ["Disagreeing squares: {disagreements.size} (up to {limits.mismatches} allowed)"]
          + disagreements
      ).join("\n")
    expect run_command(options, input) == CommandResult {
      stdout: picture.svg(samples.room_with_limits(charted, limits, seed % 3)),
      stderr: printed.stderr,
    }
  })
}

// ---- Saving with -o ----

test "the picture is printed or saved, but never over the chart" with scenarios {
  with_tool(() => {
    printed = run_command("in")
    expect printed.stdout.starts_with("<svg xmlns=")
    expect run_command("in -o out.svg") == CommandResult { stderr: printed.stderr }
    expect read_file("out.svg") == printed.stdout

    expect run_command("in -o ./in")
      == CommandResult { exit_code: 2, stderr: "mend: --out would overwrite the chart\n" }
    expect read_file("in") == "abcabcaxcab?\n"
  })
}

test "a chart that's piped in isn't saved over" with scenarios {
  with_tool(() => {
    write_file("floor.txt", "abcabcabcab?\n")
    expect run_command("-o floor.txt", input: "abcabcabcab?\n")
      == CommandResult { exit_code: 2, stderr: "mend: --out would overwrite the chart\n" }

    printed = run_command("floor.txt --text --extend 0")
    expect printed.exit_code == 0 and printed.stdout == "abcabcabcabc\n"
    expect printed.stderr.contains("Filled 1 of 1 hole")
  })
}

// The bytes needn't be a chart, and the file may be longer, shorter or differ in one byte.
test "a file is spared just when it has the bytes that were piped in" (seed: u32, tail: List<u8>)
    with scenarios {
  input = concat([each("", "abcabcab?\n# "), tail])
  var changed = copy input
  if not changed.is_empty() { changed[seed % changed.size] ^= 1 }
  had = each(input, changed, concat([input, "\n"]), copy input[..seed % (input.size + 1)])
  with_tool(() => {
    printed = run_command("--text", input)
    write_file("out", had)
    saved = run_command("--text -o out", input)
    if had == input {
      expect saved
        == CommandResult { exit_code: 2, stderr: "mend: --out would overwrite the chart\n" }
    } else {
      expect saved == CommandResult { ..printed, stdout: "" }
    }

    expect read_file_bytes("out")
      == if saved.exit_code == 0 { copy printed.stdout.bytes } else { had }
  })
}

// ---- Mistakes in a chart ----

test "a bad chart exits with 1, and a missing one with 2" with scenarios {
  with_tool(() => {
    expect run_command("", input: "ab\na") == CommandResult {
      exit_code: 1,
      stderr: "mend: line 2: this row has 1 square, but the first has 2\n",
    }

    expect run_command("", input: "a!") == CommandResult {
      exit_code: 1,
      stderr: "mend: line 1: '!' isn't a letter from A to Z or a '?' (or a '.' for no floor)\n",
    }

    expect run_command("x")
      == CommandResult { exit_code: 2, stderr: "mend: \"x\": no such file or folder\n" }
  })
}

test "a second paint or a short row exits with 1, and gives its line" with scenarios {
  (input, message) = each(
    ("r = #8c2f22\nrwrwrwrw\nr = #b23a30\n", "line 3: r already has a paint"),
    ("abcabc\n\nabca?\n", "line 3: this row has 5 squares, but the first has 6"),
  )

  with_tool(() => {
    expect run_command("--text", input)
      == CommandResult { exit_code: 1, stderr: "mend: {message}\n" }
  })
}

test "a chart of only dots has no squares" with scenarios {
  with_tool(() => {
    expect run_command("", input: "..\n..")
      == CommandResult { exit_code: 1, stderr: "mend: the chart has no squares\n" }
  })
}

test "a mistake in a part line exits with 1, and gives its line" with scenarios {
  rows = "abcabcabcabc\ndefdefdefdef\n"
  covered = "panel: rows 1-1, columns 4-6\nfield: rows 1-2, columns 1-12\n"
  (input, message) = each(
    ("{rows}field: rows 1-3, columns 1-12\n", "line 3: this range runs off the chart"),
    ("{rows}field: rows 2-1, columns 1-12\n", "line 3: this range runs backwards"),
    ("{rows}field: rows 1-2\n", "line 3: expected a part, as in field: rows 5-32, columns 5-44"),
    (
      "# The later line takes all of the panel.\n{covered}{rows}",
      "line 2: the part panel ends up with no squares",
    ),
    (
      "band: rows 1-1, columns 1-6\nkkk?kk\nababab\nBand: plain\n",
      "line 4: the part Band ends up with no squares",
    ),
    ("kkk?kk\nrest: plain k\n", "line 2: expected a part, as in field: rows 5-32, columns 5-44"),
  )

  with_tool(() => {
    expect run_command("--text", input)
      == CommandResult { exit_code: 1, stderr: "mend: {message}\n" }
  })
}

test "a plain line that would outvote a recurring detail is a mistake" with scenarios {
  band = "band: rows 2-4, columns 1-12\nband: plain\n"
  (input, line, part, square) = each(
    ("rest: plain\nkkkxkkkxkkk?kkkx\n", 1, "rest", "row 1, column 4"),
    (
      "rest: plain\n{band}ggggg?gggggg\nkkkkkkkkkkkk\nkxkkxkk?kkxk\nkkkkk?kkkkkk\nband: plain\n",
      3,
      "band",
      "row 3, column 2",
    ),
    ("kxkxkx?\nrest: plain\n", 2, "rest", "row 1, column 1"),
  )

  with_tool(() => {
    expect run_command("--text {each("", "-o out")}", input) == CommandResult {
      exit_code: 1,
      stderr: "mend: line {line}: the part {part} isn't plain, as a detail recurs at {square}\n",
    }

    expect read_file("out") is none
  })
}

// ---- Symmetries and votes ----

test "a long repeat is listed before the shorter one that it lends evidence" with scenarios {
  expect_mended(
    "abc???abc???abcabc\n",
    "--extend 1",
    "cabcabcabcabcabcabca",
    "Repeat, 6 right: overlaps 6 squares\n  Repeat, 3 right: overlaps 12 squares",
  )
}

test "a medallion is mended by its quarter turns" with scenarios {
  chart = "abcma\nme?eb\ncfgfc\nbef??\namc??\n"
  expect_mended(chart, "", "abcma\nmefeb\ncfgfc\nbefem\namcba", "Medallion, C4")
}

test "a square that's lost in every repeat is filled by a sliding reflection" with scenarios {
  chart = """
    aaddddaaddddaadddd
    b?ddddb?ddddb?dddd
    dddbcddddbcddddbcd
    dddaaddddaaddddaad
    """
  expect_mended(chart, "--extend 0", chart.replace("?", "c"), "Sliding reflection, horizontal")
}

test "a panel that's cut off is extended as far as its mirror reaches" with scenarios {
  chart = """
    # A panel, cut off on its right.
    r = #8c2f22

    r b c d c b
    e f g h g ?
    i j k l k j
    """
  expect_mended(chart, "", "rbcdcbr\nefghgfe\nijklkji", "Extended from 6 x 3 to 7 x 3")
}

test "a hole with a tied vote or no votes stays unknown" with scenarios {
  expect_mended(
    "ab?dex?b?dey?b?de?\n",
    "--extend 0 --evidence 7 --mismatches 2",
    "ab?dexab?deyab?de?",
    "Filled 2 of 6 holes (1 tied, 3 with no votes)",
  )
}

test "no dots are invented in the holes of a sound floor" with scenarios {
  chart = """
    kwwwkwwwk
    w?www?www
    wwwwwwwww
    wwwwwwwww
    kwwwkwwwk
    w?wwwwwww
    wwwwwwwww
    wwwwwwwww
    kwwwkwwwk
    """
  expect_mended(chart, "--extend 0", chart.replace("?", "w"), "p4m")
}

test "no dots are invented in the margin of a whole floor" with scenarios {
  chart = """
    kwwwkww
    wwwwwww
    wwwwwww
    wwwwwww
    kwwwkww
    wwwwwww
    """
  mended = """
    wwwwwwwwwww
    wwwwwwwwwww
    wwkwwwkwwwk
    wwwwwwwwwww
    wwwwwwwwwww
    wwwwwwwwwww
    wwkwwwkwwwk
    wwwwwwwwwww
    wwwwwwwwwww
    wwwwwwwwwww
    """
  expect_mended(chart, "--extend 2", mended, "Disagreeing squares: 0")
}

// ---- Stripes ----

test "a border with stripes on one side gains no rows" with scenarios {
  chart = """
    kkkkkkkkkkkkkkkkkkkk
    aaaaaaaaaaaaaaaaaaaa
    kkkkkkkkkkkkkkkkkkkk
    rbwwrbwwrbwwrbwwrbww
    rrwbrrwbrrwbrrwbrrwb
    wrrwwrrwwrrwwrrwwrrw
    """
  mended = """
    kkkkkkkkkkkkkkkkkkkkkkkkkkkk
    aaaaaaaaaaaaaaaaaaaaaaaaaaaa
    kkkkkkkkkkkkkkkkkkkkkkkkkkkk
    rbwwrbwwrbwwrbwwrbwwrbwwrbww
    rrwbrrwbrrwbrrwbrrwbrrwbrrwb
    wrrwwrrwwrrwwrrwwrrwwrrwwrrw
    """
  expect_mended(chart, "", mended, "Border")
}

test "a damaged border with stripes on both sides gains no rows" with scenarios {
  chart = """
    kkkkkkkkkkkkkkkkkkkkkkkk
    aaaaakaaaaaaaaaaaaaaaaaa
    kkkkkkkkkkkkkkkkkkkkkkkk
    rbwwrrbwr?wwrrbwrbwwrrbw
    rrwbwbbwrr??wbbwrrwbwbbw
    wrrwbwrrwrrwbwrrwrrwbwrr
    kkkkkkkkkkkkkkkkkkkkkkkk
    aaaaaaaaaaaaaaaaaaaa?aaa
    kkkkkkkkkkkkkkkkkkkkkkkk
    """
  mended = """
    kkkkkkkkkkkkkkkkkkkkkkkkkkkk
    aaaaaaakaaaaaaaaaaaaaaaaaaaa
    kkkkkkkkkkkkkkkkkkkkkkkkkkkk
    bwrbwwrrbwrbwwrrbwrbwwrrbwrb
    bwrrwbwbbwrrwbwbbwrrwbwbbwrr
    rrwrrwbwrrwrrwbwrrwrrwbwrrwr
    kkkkkkkkkkkkkkkkkkkkkkkkkkkk
    aaaaaaaaaaaaaaaaaaaaaaaaaaaa
    kkkkkkkkkkkkkkkkkkkkkkkkkkkk
    """
  expect_mended(chart, "--extend 2", mended, "Border")
}

test "a motif on a mirror's axis lets the stripes restore a lost one" with scenarios {
  chart = """
    kkkkkkkkkkkkkkkk
    aaaaaaaaaaaaaaaa
    bbbbbbbbbbbbbbbb
    rwwtrwwtrwwtrwwt
    bbbbbbbbbbbbbbbb
    aaaaaaaaaaaaaaaa
    ????????????????
    """
  mended = """
    kkkkkkkkkkkkkkkk
    aaaaaaaaaaaaaaaa
    bbbbbbbbbbbbbbbb
    rwwtrwwtrwwtrwwt
    bbbbbbbbbbbbbbbb
    aaaaaaaaaaaaaaaa
    kkkkkkkkkkkkkkkk
    """
  expect_mended(chart, "--extend 0", mended, "Mirror")
}

// ---- Details that recur ----

// A border of tiles that differ only in their sixth square.
fn border_of(sixths: Str) -> Text { sixths.char_list().map(sixth => "abcde{sixth}gh").join("") }

test "a detail in every third tile is kept if it survived three times" with scenarios {
  chart = "abc?efgh" + border_of("fxff?ffxffx")
  expect_mended(chart, "--extend 0", border_of("ffxffxffxffx"), "Disagreeing squares: 0 (")
}

test "a detail in every third tile is outvoted if it survived only twice" with scenarios {
  chart = border_of("ffxff?ffx")
  expect_mended(chart, "--extend 0", border_of("ffxfffffx"), "Disagreeing squares: 2 (")
}

test "tile centers that alternate are kept, and a stray stone is ringed" with scenarios {
  chart = """
    ?bcdeabcdeabcdeabcde
    fghijfghijfghijfghij
    klXmnkl?mnklXmnklYmn
    opqrsopqrsopqrsopqrs
    tuvwztuvwztuvwztuvwz
    abcdeabcdeabcdeabcde
    fghijfghijfghijfghij
    kl?mnklXmnklYmnklXmn
    opqrsopqrsopqrsopqrs
    tuvwztuvwztuvwztuvwz
    abcdeabcdeabcdeabcde
    fghijfghijfghijfghij
    klXmnklYmnkl?mnkl?mn
    opqrsopqrsopqrsopqrs
    tuvwztuvwatuvwztuvwz
    abcdeabcdeabcdeabcde
    fghijfghijfghijfghij
    klYmnklXmnklYmnklXmn
    opqrsopqrsopqrsopqrs
    tuvwztuvwztuvwztuvwz
    """
  mended = """
    abcdeabcdeabcdeabcde
    fghijfghijfghijfghij
    klXmnklYmnklXmnklYmn
    opqrsopqrsopqrsopqrs
    tuvwztuvwztuvwztuvwz
    abcdeabcdeabcdeabcde
    fghijfghijfghijfghij
    klYmnklXmnklYmnklXmn
    opqrsopqrsopqrsopqrs
    tuvwztuvwztuvwztuvwz
    abcdeabcdeabcdeabcde
    fghijfghijfghijfghij
    klXmnklYmnklXmnklYmn
    opqrsopqrsopqrsopqrs
    tuvwztuvwatuvwztuvwz
    abcdeabcdeabcdeabcde
    fghijfghijfghijfghij
    klYmnklXmnklYmnklXmn
    opqrsopqrsopqrsopqrs
    tuvwztuvwztuvwztuvwz
    """
  expect_mended(chart, "--extend 0", mended, "Disagreeing squares: 1 (")
}

test "a detail is kept whatever the allowance" with scenarios {
  chart = """
    abcabcabcabcabc
    dXedoedXedoedXe
    fghfghfghfghfgh
    abcabcabcabcabc
    doed?edoedoedoe
    fghfghfghfghfgh
    abcabcabcabcabc
    dXedoed?edoedXe
    fghfghfghfghfgh
    abcabcabcabcabc
    doedoedoedoedoe
    fghfghfghfghfgh
    """
  mended = """
    abcabcabcabcabc
    dXedoedXedoedXe
    fghfghfghfghfgh
    abcabcabcabcabc
    doedoedoedoedoe
    fghfghfghfghfgh
    abcabcabcabcabc
    dXedoedXedoedXe
    fghfghfghfghfgh
    abcabcabcabcabc
    doedoedoedoedoe
    fghfghfghfghfgh
    """
  expect_mended(chart, "--extend 0 --mismatches 10", mended, "Disagreeing squares: 0 (")
}

// ---- Parts, and places with no floor ----

test "an L-shaped room with a pillar is mended, and isn't extended" with scenarios {
  chart = """
    abcabc......
    de?def......
    abcab?......
    defdefdefdef
    abc.bcab??bc
    defdefdefdef
    """
  mended = """
    abcabc......
    defdef......
    abcabc......
    defdefdefdef
    abc.bcabcabc
    defdefdefdef
    """
  expect_mended(chart, "", mended, "Filled 4 of 4 holes")
}

test "a field inside a one-color band is mended, and so is the band" with scenarios {
  chart = """
    field: rows 2-7, columns 2-13
    kkk??kkkkkkkkk
    kabc?bcabcabck
    kdefdefde?defk
    ?abcabcab??bck
    ?defdefdefdefk
    kab?abcabcabck
    kdefdefdefdef?
    kkkkkkkkkkkkkk
    """
  mended = """
    kkkkkkkkkkkkkk
    kabcabcabcabck
    kdefdefdefdefk
    kabcabcabcabck
    kdefdefdefdefk
    kabcabcabcabck
    kdefdefdefdefk
    kkkkkkkkkkkkkk
    """
  expect_mended(chart, "", mended, "In all: filled 10 of 10 holes, disagreeing squares: 0")
}

test "a stray is reported by its place on the whole chart" with scenarios {
  chart = """
    abcabcabc abbaabbaabba
    bca?cabca ccabccabcc?b
    abcabcaxc abbaabbaabba
    bcabcabca ccab?cabccab
    a?cabcabc abbaabbaxbba
    bcabcabca ccabccabccab
    west: rows 1-6, columns 1-9
    """
  mended = """
    abcabcabcabbaabbaabba
    bcabcabcaccabccabccab
    abcabcaxcabbaabbaabba
    bcabcabcaccabccabccab
    abcabcabcabbaabbaxbba
    bcabcabcaccabccabccab
    """
  expect_mended(chart, "--mismatches 1", mended, "Row 5, column 18 is x")
}

test "a border is mended as two pairs of sides, and its corners as the rest" with scenarios {
  chart = """
    sides: rows 2-13, columns 1-14
    ends: rows 1-14, columns 2-13
    field: rows 2-13, columns 2-13
    k rwtrwt???rwt k
    r abababababab r
    w cdcdcd??cdcd w
    t ababab??abab ?
    r cdcdcdcdcdcd ?
    w abababababab ?
    t cdcdcdcdcdcd t
    ? ?bababababab r
    ? ??cdcdcdcdcd w
    t abababababab t
    r cdcdcdcdcdcd r
    w abababababab w
    t cdcdcdcdcd?d t
    k rwtrwtrwtr?t ?
    """
  mended = """
    krwtrwtrwtrwtk
    rababababababr
    wcdcdcdcdcdcdw
    tababababababt
    rcdcdcdcdcdcdr
    wababababababw
    tcdcdcdcdcdcdt
    rababababababr
    wcdcdcdcdcdcdw
    tababababababt
    rcdcdcdcdcdcdr
    wababababababw
    tcdcdcdcdcdcdt
    krwtrwtrwtrwt?
    """
  expect_mended(chart, "", mended, "Part sides")
}

test "each added square goes with the nearest square of the chart" with scenarios {
  chart = """
    upper: rows 1-4, columns 1-12
    abcabca?cabc
    defdefdefdef
    abcabcabcabc
    d?fdefdefdef
    rwgr?grwgr..
    tnhtnhtnht..
    """
  mended = """
    bcabcabcabcabcab
    efdefdefdefdefde
    bcabcabcabcabcab
    efdefdefdefdefde
    bcabcabcabcabcab
    efdefdefdefdefde
    wgrwgrwgrwgr....
    nhtnhtnhtnht....
    """
  expect_mended(chart, "--extend 2", mended, "Extended from 12 x 6 to 16 x 8")
}

test "a part's pieces vote together, and a part with no symmetry keeps its holes" with scenarios {
  chart = """
    runner: rows 1-1, columns 1-12
    panel: rows 3-4, columns 5-8
    runner: rows 1-1, columns 17-20
    rwtnrwtnrwtnabab????
    cdcdcdcdcdcdcdcdcdcd
    abab????abababab?bab
    cdcd????cdcdcdcdcdcd
    abababababababababab
    """
  mended = """
    rwtnrwtnrwtnababrwtn
    cdcdcdcdcdcdcdcdcdcd
    abab????abababababab
    cdcd????cdcdcdcdcdcd
    abababababababababab
    """
  expect_mended(chart, "", mended, "In all: filled 5 of 13 holes")
}

test "what is printed and reported of a divided floor is the mended room" (seed: u32)
    with scenarios {
  (input, wishes) = samples.each_divided_floor(seed)
  charted = chart.parse(input)
  mended = samples.room_of(input, wishes, seed % 3)
  var options = "--text --extend {seed % 3}"
  if wishes.evidence is some(least) { options.add(" --evidence {least}") }
  if wishes.mismatches is some(most) { options.add(" --mismatches {most}") }

  holes = charted.frame().points().filter(at => charted.place_at(at) is :hole)
  filled = holes.count(at => mended.floor.at(at).color() is not none)
  disputed = charted.frame().points().filter(at => mended.floor.at(at) is :disputed(..))
  with_tool(() => {
    printed = run_command(options, input)
    expect printed.exit_code == 0 and printed.stdout == mended.floor.letters()

    lines = printed.stderr.lines()
    expect lines
        .filter(line => line.starts_with("  Row "))
        .map(line => copy line.cut_text(" is ").0)
        .sorted()
      == disputed.map(at => "  Row {at.y + 1}, column {at.x + 1}").sorted()

    counts = lines.filter(line => line.starts_with("Filled ")).map(line => line.words().list())
    expect counts.size == mended.parts.size
    expect counts.filter_map(words => words[1].to_int()).sum() == filled
    expect counts.filter_map(words => words[3].to_int()).sum() == holes.size

    noun = if holes.size == 1 { "hole" } else { "holes" }
    total = "In all: filled {filled} of {holes.size} {noun}, disagreeing squares: {disputed.size}"
    expect (lines[lines.size - 1] == total) == not charted.part_lines.is_empty()
  })
}

// ---- Plain parts ----

test "a band that's called plain is filled in spite of its odd stones" with scenarios {
  chart = """
    field: rows 2-7, columns 2-13
    rest: plain
    kkk??kkkxkkkkk
    kabc?bcabcabck
    kdefdefde?defy
    ?abcabcab??bck
    ?defdefdefdefk
    kab?abcabcabck
    kdefdefdefdef?
    kkkzkkkkkkkkkk
    """
  mended = """
    kkkkkkkkxkkkkk
    kabcabcabcabck
    kdefdefdefdefy
    kabcabcabcabck
    kdefdefdefdefk
    kabcabcabcabck
    kdefdefdefdefk
    kkkzkkkkkkkkkk
    """
  expect_mended(chart, "", mended, "In all: filled 10 of 10 holes, disagreeing squares: 3")
}

test "a lost corner is filled from the other three if they're called plain" with scenarios {
  chart = """
    corners: plain
    corners: rows 1-6, columns 1-12
    field: rows 2-5, columns 1-12
    field: rows 1-6, columns 2-11
    rbcabcabcabr
    defdefdefdef
    abca?cabcabc
    defdefdefdef
    abcabcabcabc
    refdefdefde?
    """
  mended = """
    rbcabcabcabr
    defdefdefdef
    abcabcabcabc
    defdefdefdef
    abcabcabcabc
    refdefdefder
    """
  expect_mended(chart, "", mended, "Plain")
}

test "the limits don't apply to a plain part" with scenarios {
  expect_mended(
    "rest: plain\nkx?k.\nyk?zw\n",
    "--evidence 50 --mismatches 0",
    "kxkk.\nykkzw",
    "Row 2, column 5 is w, but the vote is for k",
  )
}

test "a plain line may be repeated, and needs no other part line" with scenarios {
  expect_mended("kk?kx\nk?kkk\nrest: plain\nrest: plain\n", "", "kkkkx\nkkkkk", "Part rest")
}

test "a square that's added to a plain part takes its color" with scenarios {
  expect_mended(
    "sill: rows 1-1, columns 1-3\nsill: plain\nrest: plain\n?g?k.\nxk?kk\n",
    "--extend 1",
    "ggggk..\nggggk..\nkxkkkkk\nkkkkkkk",
    "Extended from 5 x 2 to 7 x 4",
  )
}

test "two odd stones are no detail, and a tie still leaves a plain part's holes" with scenarios {
  expect_mended(
    "sill: rows 2-2, columns 1-16\nsill: plain\nrest: plain\nkkkxkkkxkkk?kkkk\nggrrb???????????\n",
    "",
    "kkkxkkkxkkkkkkkk\nggrrb???????????",
    "In all: filled 1 of 12 holes, disagreeing squares: 7",
  )
}

// ---- The warning that a part may be plain ----

fn warning(name: Str, color: Color) -> Text {
  "Part {name} is nearly all {Char(color)}. If it was laid in one color, add the line \"{name}: plain\"."
}

test "a part that's nearly all one color keeps its answer, with a warning" with scenarios {
  chart = "band: rows 1-1, columns 1-10\nkkkxkkkkkk\nabcabca?ca\ndefdefdefd\n"
  expect_mended(
    chart,
    "",
    "kkkxkkkkkk\nabcabcabca\ndefdefdefd",
    "Part band is nearly all k. If it was laid in one color, add the line \"band: plain\".\n",
  )
}

test "the warnings come first, and only where a plain line would help" with scenarios {
  rows = "kkkxkkkkkk\ngggggggg?g\nwwwwwwwwwx\n"
  dots = "kkkx".repeat(3)
  (input, warned): (Text, List<(Text, Color)>) = each(
    ("kkkxkkkkkk?", [("rest", 'k')]),
    ("kkkxkkkkk?", []),
    ("kkkkkkkkkk?", []),
    ("???", []),
    ("kkkxkkkkkk?\nrest: plain", []),
    (dots + "kkk?".repeat(6), []),
    (dots + "kkkk".repeat(6), [("rest", 'k')]),
    ("{rows}z: rows 3-3, columns 1-10\na: rows 2-2, columns 1-10", [("z", 'w'), ("rest", 'k')]),
  )

  with_tool(() => {
    lines = run_command("", input).stderr.lines()
    expect lines.count(line => line.contains("nearly all")) == warned.size
    for at, (name, color) in warned { expect lines[at] == warning(name, color) }
  })
}

test "a chart that's refused gets no warning" with scenarios {
  input = "band: rows 1-1, columns 1-10\nkkkxkkkkkk\nkxkxkxk?k?\nrest: plain\n"
  with_tool(() => {
    expect run_command("", input) == CommandResult {
      exit_code: 1,
      stderr: "mend: line 4: the part rest isn't plain, as a detail recurs at row 2, column 2\n",
    }
  })
}

// The advice is tried out, to see whether it would be refused.
test "just the parts that are nearly all one color and could be plain are warned of" (seed: u32)
    with scenarios {
  input = samples.nearly_plain_floor(seed)
  divided = plan.divide(chart.parse(input))
  with_tool(() => {
    var expected = List<Text>()
    for number, each in divided.parts {
      own = divided.chart.survivors().filter(survivor => divided.owner_at(survivor.at) == number)
      for color in Set.of(own.map(survivor => survivor.color)) {
        others = own.count(survivor => survivor.color != color)
        if 0 < 10 * others <= own.size
            and each.kind is :patterned
            and run_command("--text", "{input}\n{each.name}: plain").exit_code == 0 {
          expected.push(warning(each.name, color))
        }
      }
    }

    lines = run_command("--text", input).stderr.lines()
    expect lines.first_items(expected.size).join("\n") == expected.join("\n")
    expect lines.count(line => line.contains("nearly all")) == expected.size
  })
}
