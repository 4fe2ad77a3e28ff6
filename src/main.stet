// The command: reads a chart, and writes the mended floor.
import cli
import io
import system
import ./chart
import ./evidence { Allowance, Evidence }
import ./picture
import ./plain
import ./plan { Plan }
import ./report
import ./room { Wishes }

// Finds the repeats and symmetries of a damaged floor, fills its holes and extends it.
data Options {
  chart: cli.File?,  // letters for colors, ? for holes and . for no floor (default: standard input)
  out: cli.File?,  // where to save the picture (default: standard output)
  text: Bool,  // write letters, as in a chart, and not SVG
  extend: Size?,  // how many squares to add on each side (default: 4, or 0 with parts or dots)
  evidence: Evidence?,  // the fewest squares a symmetry must overlap (default: 30% of them)
  mismatches: Allowance?,  // the most squares that may disagree (default: 5% of rarer colors)
}

Options is cli.Cli { chart as "CHART", out as "-o --out" }

const default_margin = 4

type OverwritesChart {}

// Reads the chart, unless it's the file that the result would be saved over.
fn read_chart(options: Options) -> List<u8> {
  if options.chart is some(from) {
    if options.out is some(to) and io.is_same_file(from.path(), to.path()) {
      fail OverwritesChart {}
    }

    return io.reader(from.path()).read_all()
  }

  redirected = io.open_stdin() else return io.read_stdin()
  if options.out is some(to)
      and io.stat(to.path()) is some(saved)
      and saved.is_same_file(redirected.stat()) {
    fail OverwritesChart {}
  }

  redirected.read_all()
}

// Whether the chart comes on standard input or through a pipe, so that any file may be its source.
fn is_streamed(options: Options) -> Bool {
  from = options.chart else return true
  from.text() is "/dev/stdin" | "/dev/fd/0" or io.stat(from.path())?.kind != :file
}

// Whether it's a file with exactly these bytes. A device or a pipe is never read.
fn has_bytes(path: Path, bytes: [u8]) -> Bool {
  saved = io.stat(path) else return false
  saved.kind is :file and saved.size == bytes.size and io.read(path) == bytes
}

fn warn(divided: Plan) {
  for line in report.warnings(divided) { io.print_error(line) }
}

fn run(options: Options) {
  // The search can take minutes, so the warnings don't wait for it.
  claim before room.mend(_, _, _) { warn returned _ }

  bytes = read_chart(options)
  if options.out is some(to) and is_streamed(options) and has_bytes(to.path(), bytes) {
    fail OverwritesChart {}
  }

  charted = chart.parse(bytes.utf8_lossy())
  wishes = Wishes { evidence: options.evidence, mismatches: options.mismatches }
  margin = options.extend else if charted.is_wall_to_wall() { default_margin } else { 0 }
  divided = plan.divide(charted)
  plain.check_parts(divided)
  warn(divided)
  mended = room.mend(divided, wishes, margin)
  output = if options.text { mended.floor.letters() } else { picture.svg(mended) }
  io.save_or_print(options.out?.path(), add => add(output))
  io.print_error(report.summary(mended))
}

fn report_error(exit_code: u8, message: Str) -> u8 {
  io.report(exit_code, "mend: {system.unquoted_line(message)}")
}

fn main() -> u8 {
  options = cli.read<Options>("mend") catch e { return cli.report(e) }
  run(options) catch failure {
    return match failure {
      chart.Problem(problem) => report_error(1, problem.message())
      OverwritesChart(_) => report_error(2, "--out would overwrite the chart")
      io.Error(error) => report_error(2, "{error}")
    }
  }

  0
}
