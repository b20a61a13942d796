// The command, and the only module that touches files or streams.
import cli
import io
import system
import ./circles
import ./cutting_table
import ./design
import ./plan
import ./section

// Plans the rings of a segmented bowl, and prints the cutting table.
data Options {
  design: cli.FileOrDash,  // the design file, or - for standard input
  out: cli.File?,          // also save the table and the drawings in this folder
}

Options is cli.Cli { design as "DESIGN", out as "-o --out FOLDER" }

// Each way that a run can fail holds the message for the user.
type Failure = no_plan(Text) | bad_input(Text) | write_failed(Text)

fn read_design(source: cli.FileOrDash) -> design.Design {
  bytes = io.reader_or_stdin(source.path()).read_all() catch e { fail Failure.bad_input("{e}") }
  text = bytes.utf8() else fail Failure.bad_input("the design isn't UTF-8 text")
  design.parse(text) catch e { fail Failure.bad_input(e.message()) }
}

data File { name: Text, contents: Text }

fn save(files: [File], folder: Path, design_path: Path?) {
  if design_path is some(source) {
    for file in files {
      if io.is_same_file(source, "{folder}/{file.name}") {
        fail Failure.bad_input("saving {file.name} would overwrite the design")
      }
    }
  }

  io.make_folders(folder)
  for file in files { io.save("{folder}/{file.name}", file.contents) }
}

fn run(options: Options) {
  wanted = read_design(options.design)
  made = plan.make(wanted) catch e { fail Failure.no_plan(e.message()) }
  table = cutting_table.text(made)
  if options.out is some(folder) {
    files: List<File> = [
      File { name: "section.svg", contents: section.svg(made) },
      File { name: "circles.svg", contents: circles.svg(made) },
      File { name: "table.txt", contents: table },
    ]
    save(files, folder.path(), options.design.path()) catch io.Error(e) {
      fail Failure.write_failed("the plan wasn't saved in full, so don't cut from that folder: {e}")
    }
  }

  io.with_stdout(add => add(table)) catch e {
    fail Failure.write_failed("the table is incomplete: {e}")
  }
}

fn report_error(exit_code: u8, message: Str) -> u8 {
  io.report(exit_code, "bowlplan: {system.unquoted_line(message)}")
}

fn main() -> u8 {
  options = cli.read<Options>("bowlplan") catch e { return cli.report(e) }
  run(options) catch failure {
    return match failure {
      :no_plan(message) => report_error(1, message)
      :bad_input(message) => report_error(2, message)
      :write_failed(message) => report_error(3, message)
    }
  }

  0
}
