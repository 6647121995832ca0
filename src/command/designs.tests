// How the command reads a design, and what it says about one that's wrong.
import server/scenarios { run_command, write_file }
import ../board
import ../main { expect_refused, expect_report, refusal, with_tool }
import ../samples { fanned_seven, parallel, without_inch_gauges }

const lute_report: Str = embed "../reports/lute.txt"

test "the whole report for a lute in mixed notes, from a file with a byte-order mark"
    with scenarios {
  input = """
    title Lute in F#  # a sharp doesn't begin a comment
    string 598 0.42 open 7
    string auto 0.56 open 2
    string 611 0.79 open 1
    nut-width 27.3
    heel-width 31.1
    margin 2.6
    overhang 6
    notes 2\\12 386.3c 4/3 7\\12 2/1
    frets 6
    tolerance 4.5
    """
  expect_report("\u{feff}" + input, lute_report, "-")
}

const pasted_report: Str = embed "../reports/pasted.txt"

test "the whole report for a design with every kind of line ending" with scenarios {
  input = "title Pasted\u{2028}string 650 0.3 # E\u{2029}string auto 0.4 # B\r"
    + "string auto 0.6 # G\u{85}string auto 0.8 # D\u{b}string auto 1 # A\u{c}string 660 1.2\r\n"
    + "nut-width 42\nheel-width 44\nequal 12\nfrets 2\n"
  expect_report(input, pasted_report)
}

test "each kind of line ending counts once in a mistake's line number" with scenarios {
  expect_refused(
    "title Pasted\r\nstring 650 0.3 # E\rstring auto 0.4\u{2028}\nstring 660 0.149\n"
      + "nut-width 42\nheel-width 44\nequal 12\nfrets 2\n",
    "line 5: a thickness under 0.15 needs its unit: write 0.149in or 0.149mm",
  )
}

test "gauges that lack their inches are refused" with scenarios {
  expect_refused(
    without_inch_gauges(),
    "line 4: a thickness under 0.15 needs its unit: write 0.010in or 0.010mm",
  )
}

test "a tolerance of half a step is refused" with scenarios {
  expect_refused(
    parallel("600", "600", "600", "tolerance 50"),
    "tolerance has to be under 50.000 cents, half the smallest step",
  )
}

test "a design that can't be built exits with 1" with scenarios {
  with_tool(() => {
    expect run_command("-", input: "\nfrets x") == refusal(1, "line 2: 'x' isn't a whole number")
    expect run_command("-", input: "") == refusal(1, "a design needs at least two strings")
    expect run_command("-", input: fanned_seven + "margin 30")
      == refusal(1, "the strings and margins don't fit in nut-width")
    expect run_command("-", input: fanned_seven + "overhang 200")
      == refusal(1, board.BoardError.reaches_saddle.message)
  })
}

test "a design that can't be read exits with 2" with scenarios {
  with_tool(() => {
    write_file("binary", [u8(0xff)])
    expect run_command("binary") == refusal(2, "the design isn't UTF-8 text")
    expect run_command("x") == refusal(2, "\"x\": no such file or folder")
    expect run_command("").exit_code == 2
  })
}
