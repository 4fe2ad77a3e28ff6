// These tests run the real main on a simulated machine.
import server/scenarios { CommandResult, run_command }

fn with_tool(scene: fn()) {
  scenarios.run(main, autostart: false, files: [("in", "abab\nba?a\n")], scene)
}

test "reads a file or standard input" with scenarios {
  with_tool(() => {
    expect run_command("in") == CommandResult { stderr: "Surviving squares: 7\n" }
    expect run_command("", input: "a?") == CommandResult { stderr: "Surviving squares: 1\n" }
  })
}

test "a bad chart exits with 1, and a missing one with 2" with scenarios {
  with_tool(() => {
    expect run_command("", input: "ab\na") == CommandResult {
      exit_code: 1,
      stderr: "mend: line 2: this row has 1 square, but the first has 2\n",
    }

    expect run_command("", input: "a.") == CommandResult {
      exit_code: 1,
      stderr: "mend: line 1: '.' isn't a letter from A to Z or a '?'\n",
    }

    expect run_command("x")
      == CommandResult { exit_code: 2, stderr: "mend: \"x\": no such file or folder\n" }
  })
}
