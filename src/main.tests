// Runs the real main on a simulated machine. The tests here are about saving the templates, and not
// crashing. Those in src/command share these helpers, and are about what it prints.
import tasks
import server/scenarios { CommandResult, read_file, run_command, write_file }
import ./samples { fanned_seven, just_guitar, one_piece_seven, parallel, without_inch_gauges }

pub const template_names: [Str; 3] = ["board.svg", "nut.svg", "bridge.svg"]

pub fn with_tool(scene: fn()) {
  scenarios.run(main, autostart: false, files: [("seven", fanned_seven)], scene)
}

pub fn expect_report(input: Str, stdout: Str, command: Str = "- --out templates") {
  with_tool(() => {
    expect run_command(command, input: input) == CommandResult { stdout }
  })
}

pub fn refusal(exit_code: u8, message: Str) -> CommandResult {
  CommandResult { exit_code, stderr: "fretboard: {message}\n" }
}

// The design is refused with exit code 1, and nothing is written.
pub fn expect_refused(input: Str, message: Str, command: Str = "- --out templates") {
  with_tool(() => {
    expect run_command(command, input: input) == refusal(1, message)
    expect template_names.all(name => read_file("templates/{name}") is none)
  })
}

test "--out saves the templates, and prints the same report" with scenarios {
  with_tool(() => {
    expect run_command("seven --out new/folder") == run_command("seven")
    for part in ["board", "nut", "bridge"] {
      expect read_file("new/folder/{part}.svg")?.contains("27 inches: {part}</text>") == true
    }
  })
}

test "a template never replaces the design" with scenarios {
  name = each(template_names)
  with_tool(() => {
    write_file(name, fanned_seven)
    expect run_command("{name} -o .") == refusal(2, "{name} would replace a design")
    expect read_file(name) == fanned_seven
    expect template_names.count(other => read_file(other) is not none) == 1
  })
}

test "a template never replaces a design that's piped in" with scenarios {
  with_tool(() => {
    write_file("board.svg", fanned_seven)
    expect run_command("- -o .", input: fanned_seven).exit_code == 2
    expect read_file("board.svg") == fanned_seven
  })
}

test "a template never replaces a design whose gauges lack their inches" with scenarios {
  with_tool(() => {
    write_file("nut.svg", without_inch_gauges())
    expect run_command("seven -o .") == refusal(2, "nut.svg would replace a design")
    expect read_file("nut.svg") == without_inch_gauges()
  })
}

test "nothing is written beside a design that's kept, though its gauges are bare" with scenarios {
  kept =
    "string 25.5in 0.010\nstring 26.5in 0.046\nnut-width 20\nheel-width 24\nequal 12\nfrets 12\n"
  with_tool(() => {
    write_file("kept/nut.svg", kept)
    expect run_command("- --out kept", input: parallel("600", "600", "600"))
      == refusal(2, "nut.svg would replace a design")
    expect read_file("kept/nut.svg") == kept
    expect read_file("kept/board.svg") is none and read_file("kept/bridge.svg") is none
  })
}

test "a refused design leaves the old templates, and a good one replaces them" with scenarios {
  with_tool(() => {
    for name in template_names { write_file(name, "old") }
    expect run_command("- -o .", input: fanned_seven + "overhang 200").exit_code == 1
    expect template_names.all(name => read_file(name) == "old")

    expect run_command("seven -o .").exit_code == 0
    expect template_names.all(name => read_file(name)?.starts_with("<svg") == true)
  })
}

test "templates that can't be saved exit with 3" with scenarios {
  with_tool(() => {
    result = run_command("- -o seven", input: fanned_seven)
    expect result.exit_code == 3 and result.stderr.contains("the templates weren't all saved")
  })
}

test "a damaged design doesn't crash or hang the program" (position: u16, new_byte: u8?) {
  sample = each(just_guitar, one_piece_seven)
  var input = copy sample.bytes
  index = Int(position) % input.size
  if new_byte is some(byte) { input[index] = byte } else { _ = input.remove(index) }
  _ = tasks.isolated(limits: tasks.Limits { cpu: :total(5s), memory: 1 << 28 }, () => {
    plan = design.read(input.utf8_lossy()) catch _ { return 0 }
    built = board.build(plan) catch _ { return 0 }
    Unit.all.sum(
      unit => report.write(plan, built, unit).size + templates(plan.title, built, unit).size
    )
  })
}
