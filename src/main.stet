// fretboard DESIGN
//
// Exits with 1 for a design that can't be built, 2 for a wrong command line or a design that can't
// be read, and 3 if output was lost.
import cli
import io
import system
import ./board
import ./design
import ./neck
import ./report

// Lays out a fanned fretboard, and prints each fret's position, wire length and pitch error.
data Options {
  design: cli.FileOrDash,  // the design file, or - for standard input
}

Options is cli.Cli { design as "DESIGN" }

type Failure { exit_code: u8, message: Text }

fn run(options: Options) {
  plan = design.read(read_text(options.design))
  built = board.build(plan)
  io.with_stdout(add => add(report.write(plan, built))) catch e {
    fail Failure { exit_code: 3, message: "the report is incomplete: {e}" }
  }
}

fn read_text(file: cli.FileOrDash) -> Text {
  bytes = (io.reader_or_stdin(file.path()).read_all()) catch e {
    fail Failure { exit_code: 2, message: "{e}" }
  }

  bytes.into_text() else fail Failure { exit_code: 2, message: "the design isn't UTF-8 text" }
}

fn complain(exit_code: u8, message: Str) -> u8 {
  io.report(exit_code, "fretboard: {system.unquoted_line(message)}")
}

fn main() -> u8 {
  options = cli.read<Options>("fretboard") catch e { return cli.report(e) }
  run(options) catch e {
    return match e {
      design.Mistake { line: some(line), message } => complain(1, "line {line}: {message}")
      design.Mistake { line: none, message } => complain(1, message)
      neck.NeckError(problem) => complain(1, problem.message)
      board.BoardError(problem) => complain(1, problem.message)
      Failure { exit_code, message } => complain(exit_code, message)
    }
  }

  0
}
