// The command, and the only module that touches files or streams.
import cli
import io
import system
import ./boards
import ./circles
import ./cutting_table
import ./design
import ./design_file
import ./plan
import ./ring_lines
import ./section

// A design that is refused leaves nothing to cut from.
claim before io.save(_, _, _) { plan.make returned _ }
claim before io.with_stdout(_) { plan.make returned _ }
claim never uses files except [files.read, io.make_folders, io.save]
claim never uses Stdout except [io.with_stdout, cli.read, cli.report]  // cli prints --help.

// Plans the rings of a segmented bowl, and prints the cutting table.
data Options {
  design: cli.FileOrDash,  // the design file, or - for standard input
  out: cli.File?,          // also save the table and the drawings in this folder
}

Options is cli.Cli { design as "DESIGN", out as "-o --out FOLDER" }

// Each way that a run can fail holds the message for the user.
type Failure = no_plan(Text) | bad_input(Text) | write_failed(Text)

// The design as it was given. It has no path if it came by standard input.
data Source { path: Path?, bytes: List<u8> }

fn read_source(path: Path?) -> Source {
  bytes = io.reader_or_stdin(path).read_all() catch e { fail Failure.bad_input("{e}") }
  Source { path, bytes }
}

fn Source.parse(self) -> design.Design {
  text = @bytes.utf8() else fail Failure.bad_input("the design isn't UTF-8 text")
  design_file.parse(text) catch e { fail Failure.bad_input(e.message()) }
}

// A pipe doesn't say which file fed it, even if it has a path, such as /dev/stdin. So the design is
// also known by what it holds.
fn Source.is_at(self, place: Path) -> Bool {
  if @path is some(path) and io.is_same_file(path, place) { return true }

  found = io.stat(place) else return false
  found.kind is :file and found.size == @bytes.size and io.read(place) == @bytes
}

data File { name: Text, contents: Text }

fn save(files: [File], folder: Path, source: Source) {
  for file in files {
    if source.is_at("{folder}/{file.name}") {
      fail Failure.bad_input("saving {file.name} would overwrite the design")
    }
  }

  io.make_folders(folder)
  for file in files { io.save("{folder}/{file.name}", file.contents) }
}

fn run(options: Options) {
  source = read_source(options.design.path())
  wanted = source.parse()
  made = plan.make(wanted) catch e {
    match e {
      ring_lines.Misfit(misfit) => fail Failure.bad_input(misfit.message())
      boards.NoBoard(refusal) => fail Failure.no_plan(refusal.message())
    }
  }

  table = cutting_table.text(made)
  if options.out is some(folder) {
    files: List<File> = [
      File { name: "section.svg", contents: section.svg(made) },
      File { name: "circles.svg", contents: circles.svg(made) },
      File { name: "table.txt", contents: table },
    ]
    save(files, folder.path(), source) catch io.Error(e) {
      fail Failure.write_failed("the plan wasn't saved in full, so don't cut from that folder: {e}")
    }
  }

  io.with_stdout(add => add(table)) catch e {
    fail Failure.write_failed("the table is incomplete: {e}")
  }
}

fn report_error(exit_code: u8, message: Str) -> u8 {
  io.report(exit_code, "bowlplan: {system.unquoted_line(message)}")
}

// The message may have a line for each ring.
fn report_no_plan(message: Str) -> u8 {
  io.print_error("bowlplan: {message}")
  1
}

fn main() -> u8 {
  options = cli.read<Options>("bowlplan") catch e { return cli.report(e) }
  run(options) catch failure {
    return match failure {
      :no_plan(message) => report_no_plan(message)
      :bad_input(message) => report_error(2, message)
      :write_failed(message) => report_error(3, message)
    }
  }

  0
}
