// These tests run the real main on a simulated machine.
import server/scenarios { CommandResult, read_file, run_command }

fn with_tool(scene: fn()) {
  scenarios.run(main, autostart: false, files: [("in", "abcabcaxcab?\n")], scene)
}

test "reads a file or standard input" with scenarios {
  with_tool(() => {
    expect run_command("in --text --extend 0") == CommandResult {
      stdout: "abcabcaxcabc\n",
      stderr: """
        Border, p1 (a symmetry has to overlap 6 squares)
          Repeat, 3 right: overlaps 8 squares
        Generating patch: 3 squares
        Filled 1 of 1 hole
        Disagreeing squares: 1 (up to 1 allowed)
          Row 1, column 8 is x, but the vote is for b

        """,
    }

    expect run_command("--text", input: "a?").stdout == "a?\n"
  })
}

test "the limits can be set" with scenarios {
  with_tool(() => {
    expect run_command("in --text --evidence 8 --mismatches 1").stdout == "cabcabcabcaxcabcabca\n"
    expect run_command("in --text --evidence 9").stdout == "abcabcaxcab?\n"
    expect run_command("in --text --evidence 8 --mismatches 0").stdout == "abcabcaxcab?\n"
    expect run_command("in --text --evidence 9223372036854775807").stdout == "abcabcaxcab?\n"
    expect run_command("in --text --mismatches 9223372036854775807").exit_code == 0
    expect run_command("in --text --evidence 0").exit_code == 2
    expect run_command("in --text --mismatches -1").exit_code == 2
  })
}

test "a bad chart exits with 1, and a missing one with 2" with scenarios {
  with_tool(() => {
    expect run_command("", input: "ab\na") == CommandResult {
      exit_code: 1,
      stderr: "mend: line 2: this row has 1 square, but the first has 2\n",
    }

    expect run_command("", input: "a.") == CommandResult {
      exit_code: 1,
      stderr: "mend: line 1: '.' isn't a letter from A to Z or a '?'\n",
    }

    expect run_command("x")
      == CommandResult { exit_code: 2, stderr: "mend: \"x\": no such file or folder\n" }
  })
}

test "the picture is printed or saved, but never over the chart" with scenarios {
  with_tool(() => {
    printed = run_command("in")
    expect printed.stdout.starts_with("<svg xmlns=")
    expect run_command("in -o out.svg") == CommandResult { stderr: printed.stderr }
    expect read_file("out.svg") == printed.stdout

    expect run_command("in -o ./in")
      == CommandResult { exit_code: 2, stderr: "mend: --out would overwrite the chart\n" }
    expect read_file("in") == "abcabcaxcab?\n"
  })
}
