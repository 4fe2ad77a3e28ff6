// The command: reads a chart, and writes the mended floor.
import cli
import io
import system
import ./chart
import ./evidence { Allowance, Evidence }
import ./picture
import ./plain
import ./plan { Plan }
import ./report
import ./room { Wishes }
import ./source { OverwritesChart }

// Finds the repeats and symmetries of a damaged floor, fills its holes and extends it.
data Options {
  chart: cli.File?,  // letters for colors, ? for holes and . for no floor (default: standard input)
  out: cli.File?,  // where to save the picture (default: standard output)
  text: Bool,  // write letters, as in a chart, and not SVG
  extend: Size?,  // how many squares to add on each side (default: 4, or 0 with parts or dots)
  evidence: Evidence?,  // the fewest squares a symmetry must overlap (default: 30% of them)
  mismatches: Allowance?,  // the most squares that may disagree (default: 5% of rarer colors)
}

Options is cli.Cli { chart as "CHART", out as "-o --out" }

const default_margin = 4

fn warn(divided: Plan) {
  for line in report.warnings(divided) { io.print_error(line) }
}

fn run(options: Options) {
  // The search can take minutes, so the warnings don't wait for it.
  claim before room.mend(_, _, _) { warn returned _ }

  bytes = source.read_chart(options.chart, options.out?.path())
  charted = chart.parse(bytes.utf8_lossy())
  wishes = Wishes { evidence: options.evidence, mismatches: options.mismatches }
  margin = options.extend else if charted.is_wall_to_wall() { default_margin } else { 0 }
  divided = plan.divide(charted)
  plain.check_parts(divided)
  warn(divided)
  mended = room.mend(divided, wishes, margin)
  output = if options.text { mended.floor.letters() } else { picture.svg(mended) }
  io.save_or_print(options.out?.path(), add => add(output))
  io.print_error(report.summary(mended))
}

fn report_error(exit_code: u8, message: Str) -> u8 {
  io.report(exit_code, "mend: {system.unquoted_line(message)}")
}

fn main() -> u8 {
  options = cli.read<Options>("mend") catch e { return cli.report(e) }
  run(options) catch failure {
    return match failure {
      chart.Problem(problem) => report_error(1, problem.message())
      OverwritesChart(_) => report_error(2, "--out would overwrite the chart")
      io.Error(error) => report_error(2, "{error}")
    }
  }

  0
}
