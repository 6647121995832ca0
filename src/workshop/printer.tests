// The tests in this folder build instruments from the printed templates alone, and listen to them.
// This prints an instrument for them, and src/measure.tests has their tools.
import ../board
import ../board_template
import ../bridge_template
import ../design
import ../instrument { Instrument, Settings }
import ../measure { Printout }
import ../nut_template
import ../report
import ../units { Unit }

pub fn print_design(settings: Settings, unit: Unit = :millimeters) -> Printout {
  plan = design.read(settings.text())
  built = board.build(plan)
  Printout {
    board: board_template.draw("", built, unit),
    nut: nut_template.draw("", built.neck, unit),
    bridge: bridge_template.draw("", built, unit),
    report: report.write(plan, built, unit),
  }
}

// Runs the rest of the test once for each way of laying out the strings and edges.
pub fn print_each_layout(made: Instrument) -> Printout { print_design(made.each_layout()) }
