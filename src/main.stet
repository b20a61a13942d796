// The command, and the only module that touches files or streams.
import cli
import io
import system
import ./cutting_table
import ./design
import ./plan

// Plans the rings of a segmented bowl, and prints the cutting table.
data Options {
  design: cli.FileOrDash,  // the design file, or - for standard input
}

Options is cli.Cli { design as "DESIGN" }

// Each way that a run can fail holds the message for the user.
type Failure = no_plan(Text) | bad_input(Text) | write_failed(Text)

fn read_design(source: cli.FileOrDash) -> design.Design {
  bytes = io.reader_or_stdin(source.path()).read_all() catch e { fail Failure.bad_input("{e}") }
  text = bytes.utf8() else fail Failure.bad_input("the design isn't UTF-8 text")
  design.parse(text) catch e { fail Failure.bad_input(e.message()) }
}

fn run(options: Options) {
  wanted = read_design(options.design)
  made = plan.make(wanted) catch e { fail Failure.no_plan(e.message()) }
  io.with_stdout(add => add(cutting_table.text(made))) catch e {
    fail Failure.write_failed("the table is incomplete: {e}")
  }
}

fn report_error(exit_code: u8, message: Str) -> u8 {
  io.report(exit_code, "bowlplan: {system.unquoted_line(message)}")
}

fn main() -> u8 {
  options = cli.read<Options>("bowlplan") catch e { return cli.report(e) }
  run(options) catch failure {
    return match failure {
      :no_plan(message) => report_error(1, message)
      :bad_input(message) => report_error(2, message)
      :write_failed(message) => report_error(3, message)
    }
  }

  0
}
