// fretboard DESIGN [--out FOLDER]
//
// Exits with 1 for a design that can't be built, 2 for a wrong command line or a design that can't
// be read, and 3 if output was lost.
import cli
import io
import system
import ./board
import ./board_template
import ./bridge_template
import ./design
import ./neck
import ./nut_template
import ./report

// Lays out a fanned fretboard, and prints each fret's position, wire length and pitch error.
data Options {
  design: cli.FileOrDash,  // the design file, or - for standard input
  out: cli.File?,          // save the full-size SVG templates in this folder
}

Options is cli.Cli { design as "DESIGN", out as "-o --out FOLDER" }

type Failure { exit_code: u8, message: Text }

fn run(options: Options) {
  source = read_source(options.design)
  plan = design.read(source.text)
  built = board.build(plan)
  if options.out is some(folder) {
    save(folder.path(), templates(plan.title, built), source) catch io.Error(e) {
      fail Failure { exit_code: 3, message: "the templates weren't all saved: {e}" }
    }
  }

  io.with_stdout(add => add(report.write(plan, built))) catch e {
    fail Failure { exit_code: 3, message: "the report is incomplete: {e}" }
  }
}

data Template { name: Text, svg: Text }

fn templates(title: Str, built: board.Board) -> List<Template> {
  [
    Template { name: "board.svg", svg: board_template.draw(title, built) },
    Template { name: "nut.svg", svg: nut_template.draw(title, built.neck) },
    Template { name: "bridge.svg", svg: bridge_template.draw(title, built) },
  ]
}

fn save(folder: Path, files: [Template], source: Source) {
  for file in files {
    if source.is_at("{folder}/{file.name}") {
      fail Failure { exit_code: 2, message: "{file.name} would replace the design" }
    }
  }

  io.make_folders(folder)
  for file in files { io.save("{folder}/{file.name}", file.svg) }
}

// A design's text, and the file that holds it, unless it was piped in.
data Source { text: Text, file: io.Stat? }

fn Source.is_at(self, path: Path) -> Bool {
  @file is some(own) and io.stat(path) is some(other) and own.is_same_file(other)
}

fn read_source(name: cli.FileOrDash) -> Source {
  (bytes, file) = read_input(name.path()) catch e { fail Failure { exit_code: 2, message: "{e}" } }
  text = bytes.into_text()
    else fail Failure { exit_code: 2, message: "the design isn't UTF-8 text" }
  Source { text, file }
}

fn read_input(name: Path?) -> (List<u8>, io.Stat?) {
  if name is some(path) { return (io.reader(path).read_all(), io.stat(path)) }

  // Standard input may have been redirected from a file.
  if io.open_stdin() is some(file) { return (file.read_all(), file.stat()) }
  (io.read_stdin(), none)
}

fn complain(exit_code: u8, message: Str) -> u8 {
  io.report(exit_code, "fretboard: {system.unquoted_line(message)}")
}

fn main() -> u8 {
  // A refused design writes nothing.
  claim before save(_, _, _) { board.build returned _ }
  claim never uses files except [files.read, save]

  options = cli.read<Options>("fretboard") catch e { return cli.report(e) }
  run(options) catch e {
    return match e {
      design.Mistake { line: some(line), message } => complain(1, "line {line}: {message}")
      design.Mistake { line: none, message } => complain(1, message)
      neck.NeckError(problem) => complain(1, problem.message)
      board.BoardError(problem) => complain(1, problem.message)
      Failure { exit_code, message } => complain(exit_code, message)
    }
  }

  0
}
