// The command: reads a chart, and writes the mended floor.
import cli
import io
import system
import ./chart

// Finds the repeats and symmetries of a damaged floor, fills its holes and extends it.
data Options {
  chart: cli.File?,  // letters for colors and ? for holes (default: standard input)
}

Options is cli.Cli { chart as "CHART" }

fn run(options: Options) {
  text = io.reader_or_stdin(options.chart?.path()).read_all().utf8_lossy()
  survivors = chart.parse(text).survivors()
  io.print_error("Surviving squares: {survivors.size}")
}

fn report_error(exit_code: u8, message: Str) -> u8 {
  io.report(exit_code, "mend: {system.unquoted_line(message)}")
}

fn main() -> u8 {
  options = cli.read<Options>("mend") catch e { return cli.report(e) }
  run(options) catch failure {
    return match failure {
      chart.Problem(problem) => report_error(1, problem.message())
      io.Error(error) => report_error(2, "{error}")
    }
  }

  0
}
