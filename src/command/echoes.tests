// What `--echoes` prints, and that it can be read back.
import server/scenarios { CommandResult, run_command }
import ../drawn { Brief }
import ../main { run_survey, with_tool }
import ../recording { built_in_recording }
import ../wave { Column }
import ./drawn_survey { DrawnSurvey, expected_refusal }
import ./printout { Printout }

test "--echoes prints a line for each column, whatever other output is asked for" with scenarios {
  var expected = ""
  recording = built_in_recording(30)
  for column in 0..80 {
    expected.add("echo {column} {recording.echoes.map(row => "{row[column]}").join(" ")}\n")
  }

  expect expected.contains(" -")
  with_tool(() => {
    others = each("", " --trace --numbers --harder --crash 1@0")
    expect run_command("--steps 30 --echoes{others}")
      == CommandResult { exit_code: 0, stdout: expected }
  })
}

// An `echo` line for each of the 80 columns. Those that aren't in `heard` have only zeros.
fn every_column(heard: Map<Int, Str>, steps: Size) -> Text {
  silence = List.filled(steps, "0").join(" ")
  List.filled_by(80, column => "echo {column} {heard.get(column) else silence}\n").join("")
}

test "the echoes of overlapping shots in a real rock" with scenarios {
  heard = Map.of_pairs([
    (38, "0 0 0 -33"),
    (39, "0 0 -89 -804"),
    (40, "0 -237 -2051 -10899"),
    (41, "0 63 334 1008"),
    (42, "0 0 58 450"),
    (43, "0 0 0 21"),
  ])
  survey = "shot 0 40\r\nshot 0 40\r\nshot 1 41\r\nreal 8 9 40 42 20\r\nmodel 8 8 41 41 100\r\n"
  with_tool(() => {
    expect run_survey(survey, "--echoes --steps 4 --numbers --trace")
      == CommandResult { exit_code: 0, stdout: every_column(heard, steps: 4) }
  })
}

test "a shot at either side moves its own column, and isn't heard at the other" with scenarios {
  heard = Map.of_pairs([
    (0, "-100 -713 -3369 -11982 -29251 -45793 -33761 17999 80119 105766 71338 5140"),
    (1, "0 -37 -273 -1310 -4731 -11848 -19464 -16726 2586 29376 45379 37397"),
    (2, "0 0 -13 -105 -517 -1917 -5012 -8948 -9665 -3541 8337 19997"),
    (3, "0 0 0 -4 -40 -207 -795 -2198 -4343 -5849 -4739 200"),
    (4, "0 0 0 0 -1 -15 -83 -335 -991 -2178 -3530 -4091"),
    (5, "0 0 0 0 0 0 -5 -33 -143 -455 -1110 -2094"),
    (6, "0 0 0 0 0 0 0 -1 -12 -61 -211 -568"),
    (7, "0 0 0 0 0 0 0 0 0 -4 -25 -97"),
    (8, "0 0 0 0 0 0 0 0 0 0 -1 -9"),
    (75, "0 0 0 0 0 0 0 0 0 0 -1 -15"),
    (76, "0 0 0 0 0 0 0 0 0 -4 -40 -207"),
    (77, "0 0 0 0 0 0 0 0 -13 -105 -517 -1917"),
    (78, "0 0 0 0 0 0 0 -37 -273 -1310 -4731 -11848"),
    (79, "0 0 0 0 0 0 -100 -713 -3369 -11982 -29251 -45793"),
  ])
  with_tool(() => {
    expect run_survey("raw\nshot 0 0\nshot 6 79\n", "--steps 12 --echoes")
      == CommandResult { exit_code: 0, stdout: every_column(heard, steps: 12) }
  })
}

test "with no raw line, the given echoes are printed plainly and filled out with zeros"
    with scenarios {
  survey = "\u{feff}shot +0 040\necho 079 -0 +12 -003 8\necho 5 7\n"
  heard = Map.of_pairs([(5, "7 0 0"), (79, "0 12 -3")])
  with_tool(() => {
    expect run_survey(survey, "--steps 3 --echoes")
      == CommandResult { exit_code: 0, stdout: every_column(heard, steps: 3) }
  })
}

test "with no real or echo line, every column is printed as zeros" with scenarios {
  with_tool(() => {
    expect run_survey("shot 0 40", "--steps 3 --echoes")
      == CommandResult { exit_code: 0, stdout: every_column(Map(), steps: 3) }
  })
}

test "--echoes prints only the receivers of a raw survey, in column order" with scenarios {
  survey = "echo 44 0 5 7 -2 9 9\nraw\nshot 0 40\necho 40 -100 -700\necho 3 0\n"
  with_tool(() => {
    expect run_survey(survey, "--steps 4 --echoes")
      == CommandResult { exit_code: 0, stdout: "echo 3 0\necho 40 -100 -700\necho 44 0 5 7 -2\n" }
  })
}

fn echo_line(column: Column, trace: [i16]) -> Text {
  "echo {column} {trace.map(value => "{value}").join(" ")}\n"
}

test "for any raw survey with echo lines, --echoes prints just the given values within --steps" (
  drawn: DrawnSurvey,
  receivers: [(Column, i16, List<i16>); 3],
  steps: Brief,
) with scenarios {
  traces = Map.of(receivers, ((column, first, rest)) => (column, [first] + rest))
  var survey = drawn.all_but_echoes() + "raw\n", expected = ""
  for column, trace in traces { survey.add(echo_line(column, trace)) }
  for column in 0..80 {
    if traces.get(column) is some(trace) {
      expected.add(echo_line(column, trace.first_items(steps)))
    }
  }

  with_tool(() => {
    expect run_survey(survey, "--steps {steps} --echoes")
      == (expected_refusal(survey, steps) else CommandResult { exit_code: 0, stdout: expected })
  })
}

test "the built-in echoes give the built-in image" with scenarios {
  with_tool(() => {
    echoes = run_command("--steps 50 --echoes").stdout
    expect run_survey("shot 0 40\n" + echoes, "--steps 50") == run_command("--steps 50")
  })
}

test "what --echoes prints gives the same image in place of the real or echo lines" (
  drawn: DrawnSurvey,
  steps: Brief,
) with scenarios {
  with_tool(() => {
    options = "--steps {steps} --nodes 1 --numbers"
    printed = run_survey(drawn.text(), "{options} --echoes")
    if expected_refusal(drawn.text(), steps) is some(refused) {
      expect printed == refused
      return
    }

    expect Printout(run_survey(drawn.all_but_echoes() + printed.stdout, options)).numbers()
      == Printout(run_survey(drawn.text(), options)).numbers()
  })
}
