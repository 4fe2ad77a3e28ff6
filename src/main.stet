// The command: reads a chart, and writes the mended floor.
import cli
import io
import system
import ./chart
import ./evidence { Allowance, Evidence, Limits }
import ./report
import ./restoration

// Finds the repeats and symmetries of a damaged floor, fills its holes and extends it.
data Options {
  chart: cli.File?,        // letters for colors and ? for holes (default: standard input)
  extend: Size = 4,        // how many squares to add on each side
  evidence: Evidence?,     // the fewest squares a symmetry must overlap (default: 30% of them)
  mismatches: Allowance?,  // the most squares that may disagree (default: 1 in 20 of the detail)
}

Options is cli.Cli { chart as "CHART" }

fn run(options: Options) {
  charted = chart.parse(io.reader_or_stdin(options.chart?.path()).read_all().utf8_lossy())
  defaults = evidence.default_limits(charted.survivors())
  limits = Limits {
    evidence: options.evidence else defaults.evidence,
    mismatches: options.mismatches else defaults.mismatches,
  }

  restored = restoration.restore(charted, limits, options.extend)
  io.write_stdout(restored.floor.letters())
  io.print_error(report.summary(restored))
}

fn report_error(exit_code: u8, message: Str) -> u8 {
  io.report(exit_code, "mend: {system.unquoted_line(message)}")
}

fn main() -> u8 {
  options = cli.read<Options>("mend") catch e { return cli.report(e) }
  run(options) catch failure {
    return match failure {
      chart.Problem(problem) => report_error(1, problem.message())
      io.Error(error) => report_error(2, "{error}")
    }
  }

  0
}
