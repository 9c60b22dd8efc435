import cli
import io
import system
import ./exclusions
import ./matrix { Matrix }
import ./matrix_file { MatrixFile }
import ./report { Listing }
import ./rule_list
import ./syntax

// Prints the jobs that a test matrix's exclusions leave.
data Options { file: cli.File }

Options is cli.Cli { file as "FILE" }

fn print_lines(lines: [Text]) {
  io.with_stdout(add => for line in lines { add("{line}\n") })
}

fn print_jobs(file: MatrixFile) -> u8 {
  list = rule_list.read(file.axes, file.exclusions) catch rejected {
    listing = Listing { lines: file.exclusions, first_line: file.first_exclusion_line() }
    io.print_error(report.rejections(listing, rejected).join("\n"))
    return 1
  }

  selection = exclusions.select_jobs(Matrix.new(file.axes), list.rules)
  print_lines(selection.remaining.map(job => syntax.job_line(file.axes, job)))
  0
}

fn run(options: Options) -> u8 {
  print_jobs(matrix_file.parse(io.read_text(options.file.path())))
}

fn main() -> u8 {
  options = cli.read<Options>("exclusions") catch e { return cli.report(e) }
  run(options) catch e {
    message = match e {
      io.Error(error) => "{error}"
      matrix_file.FormatError(error) => error.message()
    }

    io.report(2, "exclusions: {system.unquoted_line(message)}")
  }
}
