// fretboard DESIGN [--out FOLDER] [--inches]
//
// Exits with 1 for a design that can't be built, 2 for a wrong command line or a design that can't
// be read, and 3 if output was lost.
import cli
import io
import system
import ./board
import ./board_template
import ./bridge
import ./bridge_template
import ./design
import ./neck_limits
import ./nut_template
import ./report
import ./units { Unit }

// Lays out a fanned fretboard, and prints each fret's position, wire length and pitch error.
data Options {
  design: cli.FileOrDash,  // the design file, or - for standard input
  out: cli.File?,          // save the full-size SVG templates in this folder
  inches: Bool,            // show lengths in inches (a bare number in the design is still mm)
}

Options is cli.Cli { design as "DESIGN", out as "-o --out FOLDER" }

fn Options.unit(self) -> Unit {
  if @inches { :inches } else { :millimeters }
}

type Failure { exit_code: u8, message: Text }

fn run(options: Options) {
  plan = design.read(read_source(options.design))
  built = board.build(plan)
  if options.out is some(folder) {
    save(folder.path(), templates(plan.title, built, options.unit())) catch io.Error(e) {
      fail Failure { exit_code: 3, message: "the templates weren't all saved: {e}" }
    }
  }

  io.with_stdout(add => add(report.write(plan, built, options.unit()))) catch e {
    fail Failure { exit_code: 3, message: "the report is incomplete: {e}" }
  }
}

data Template { name: Text, svg: Text }

fn Template.path_in(self, folder: Path) -> Path { "{folder}/{@name}" }

fn templates(title: Str, built: board.Board, unit: Unit) -> List<Template> {
  [
    Template { name: "board.svg", svg: board_template.draw(title, built, unit) },
    Template { name: "nut.svg", svg: nut_template.draw(title, built.neck, unit) },
    Template { name: "bridge.svg", svg: bridge_template.draw(title, built, unit) },
  ]
}

fn save(folder: Path, files: [Template]) {
  // No file is replaced without a look at whether it's a design.
  claim before io.save(path, _, _) { holds_design(path) returned false }
  claim never uses files except [files.read, io.make_folders, io.save]

  for at, file in files {
    invariant every k in 0..at { holds_design(files[k].path_in(folder)) returned false }

    if holds_design(file.path_in(folder)) {
      fail Failure { exit_code: 2, message: "{file.name} would replace a design" }
    }
  }

  io.make_folders(folder)
  for file in files { io.save(file.path_in(folder), file.svg) }
}

// This goes by what's in the file, since a pipe doesn't say which file a design came from.
fn holds_design(path: Path) -> Bool {
  if io.stat(path)?.kind is not some(:file) { return false }
  design.is_whole(io.read(path).utf8_lossy())
}

fn read_source(name: cli.FileOrDash) -> Text {
  bytes = io.reader_or_stdin(name.path()).read_all() catch e {
    fail Failure { exit_code: 2, message: "{e}" }
  }

  bytes.into_text() else fail Failure { exit_code: 2, message: "the design isn't UTF-8 text" }
}

fn complain(exit_code: u8, message: Str) -> u8 {
  io.report(exit_code, "fretboard: {system.unquoted_line(message)}")
}

fn main() -> u8 {
  // A refused design writes nothing.
  claim before save(_, _) { board.build returned _ }
  claim never uses files except [files.read, save]

  options = cli.read<Options>("fretboard") catch e { return cli.report(e) }
  run(options) catch e {
    return match e {
      design.Mistake { line: some(line), message } => complain(1, "line {line}: {message}")
      design.Mistake { line: none, message } => complain(1, message)
      neck_limits.NeckError(problem) => complain(1, problem.message)
      board.BoardError(problem) => complain(1, problem.message)
      bridge.BridgeError(problem) => complain(1, problem.message)
      bridge.TooLittleTravel(problem) => complain(1, problem.message(options.unit()))
      Failure { exit_code, message } => complain(exit_code, message)
    }
  }

  0
}
