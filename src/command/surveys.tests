// Imaging a survey, or refusing it.
import server/scenarios { CommandResult, run_command }
import ../backward { uninterrupted_image }
import ../drawn { Brief, Few, Sixteenths }
import ../main { run_survey, with_tool }
import ../recording { Recording }
import ../survey_file
import ./drawn_survey { DrawnSurvey, expected_refusal }
import ./printout { Printout, printout_of }

test "a hard sill is imaged through the model, by a helper that has restarted too" with scenarios {
  survey = """
    # A hard sill, under rock that stiffens with depth
    real 24 24 20 59 100

    model 0 39 0 79 78
    model 0 18 0 79 74
    model\t0 13  0 79 70
    shot 0 20
    shot 120 60
    shot 240 40
    shot 360 30
    shot 480 50
    shot 5000 40

    """
  expected = """
    7124 ms: node 1 went silent with 554 steps to go; kept 12 snapshots, and respaced for 12 slots
    7902 ms: node 1 is back with 523 steps to go; kept 8 snapshots, and respaced for 18 slots
    +----------------------------------------------------------------+
    |                                                                |
    |                                                                |
    |                                                                |
    |                                                                |
    |                                                                |
    |                       ... .         .  .                       |
    |                         ..  .    ..                            |
    |                                .                               |
    |                                                                |
    |                                                                |
    |                                                                |
    |                                                                |
    |            :--=+++++***##%@@@%%@%%@@@%%#***++++==-:            |
    |                                                                |
    |                                                                |
    |                                                                |
    |                               .:.                              |
    |                                                                |
    |                                                                |
    |                        .       .      .                        |
    +----------------------------------------------------------------+
    checksum        159c12660d0f8b36
    steps           600
    repeated steps  1744
    forward pass    6185 ms
    waiting         1632 ms
    total time      19817 ms
    slots used      6 of 6 on the fullest node

    """
  with_tool(() => {
    expect run_survey(survey, "--harder --nodes 4 --crash 1@7000+900")
      == CommandResult { exit_code: 0, stdout: expected }
  })
}

test "echoes from the field are imaged" with scenarios {
  pulse = "-2 -14 -66 -234 -568 -888 -668 284 1454 2000 1454 284 -668 -888 -568 -234 -66 -14 -2"
  var survey = "shot 0 50\nmodel 14 39 0 79 90\necho 2 9000000\n"
  for (column, delay) in [(46, 20), (50, 18), (56, 24)] {
    survey.add("echo {column} {"0 ".repeat(delay)}{pulse}\n")
  }

  with_tool(() => {
    printed = Printout(run_survey(survey, "--steps 40 --nodes 1 --slots 3"))
    expect printed.events == []
    expect printed.image[1..21].filter(row => row != "|{" ".repeat(64)}|") == [
      "|                                    :  ::  .=:    :             |",
      "|                                     . .*@@=    :-              |",
      "|                                             :=-.               |",
    ]
    expect printed.checksum == "21c6526f9714f1ac"
    expect printed.figures == [
      "steps           40",
      "repeated steps  95",
      "forward pass    400 ms",
      "waiting         950 ms",
      "total time      2150 ms",
      "slots used      3 of 3 on the fullest node",
    ]
  })
}

test "a survey with no echoes has a blank image" with scenarios {
  with_tool(() => {
    expect Printout(run_survey("shot 0 40", "--steps 30 --numbers")).numbers()
      == List.filled(3200, 0)
  })
}

test "a layer that sound can't have reached isn't drawn, though it's at the other side"
    with scenarios {
  with_tool(() => {
    survey = "shot 0 79\nreal 14 14 0 20 60\n"
    expect Printout(run_survey(survey, "--steps 50 --numbers")).numbers().count(value => value != 0)
      == 0
  })
}

test "a refusal names the file and the first thing that's wrong, and prints nothing"
    with scenarios {
  loud = "echo 40 -9000001\n"
  (survey, why) = each(
    (
      "# Too stiff\n\nmodel 0 39 0 79 101\nshot 0 80\n",
      "line 3: the stiffness has to be a whole number from 1 to 100",
    ),
    (
      "echo 10 0 5\nshot 0 40\nmodel 0 9 0 79 80\nreal 20 20 0 79 60\n",
      "line 4: a survey can't have both real and echo lines",
    ),
    ("shot 0 40\n{loud}shot 0", "line 3: expected two numbers: STEP COLUMN"),
    ("shot 0 40\n# raw\nraw\n\nraw 40 1 2\nraw yes\n", "line 5: expected nothing after raw"),
    ("shot 0 40\nrecorded\n", "line 2: it has to start with model, real, shot, echo or raw"),
    (loud, "there's no shot line"),
    (
      "shot 0 40\n{loud}",
      "too loud: a pressure would go beyond 9,000,000 as the echoes are played back",
    ),
  )
  with_tool(() => {
    expect run_survey(survey, "--steps 3 {each("", "--trace", "--echoes")}")
      == CommandResult { exit_code: 2, stderr: "backwave: mine.txt: {why}\n" }
  })
}

test "a survey that can't be read is refused" with scenarios {
  with_tool(() => {
    result = run_command("--survey absent.txt {each("", "--echoes")}")
    expect result.exit_code == 2 and result.stdout == "" and result.stderr.contains("absent.txt")
  })
}

test "a refusal says when it's the real rock that's too loud" with scenarios {
  survey = "shot 0 40\n".repeat(30) + "real 8 8 40 40 10\n"
  why = "too loud: a pressure would go beyond 9,000,000 in the real rock"
  with_tool(() => {
    expect run_survey(survey, "--steps 200")
      == CommandResult { exit_code: 2, stderr: "backwave: mine.txt: {why}\n" }
  })
}

test "a few shots into very soft rock are too loud once their echoes have built up" with scenarios {
  survey = "real 6 8 36 38 2\nmodel 8 9 36 37 1\nshot 0 40\n" + "shot 1 37\n".repeat(3)
  with_tool(() => {
    expect run_survey(survey, "--steps 13").exit_code == 0
    expect run_survey(survey, "--steps 14").stderr.ends_with("as the echoes are played back\n")
  })
}

test "a survey is refused, or gives its uninterrupted image and changes no other line" (
  drawn: DrawnSurvey,
  steps: Brief,
  nodes: Few,
  slots: Few,
  latency: Few,
  seed: u16,
  crash: (Sixteenths, Sixteenths),
  stall: (Sixteenths, Sixteenths),
  loss: Sixteenths,
) with scenarios {
  options = "--steps {steps} --nodes {nodes + 1} --slots {slots} --latency {latency.pow(3)} "
    + "--seed {seed} --crash 1@{crash.0 * 40}+{crash.1 * 20} --loss {loss * 3} "
    + "--stall {nodes}@{stall.0 * 40}+{stall.1 * 40} --trace --numbers"
  expected = uninterrupted_image(Recording(survey_file.parse(drawn.text()), steps))
  with_tool(() => {
    result = run_survey(drawn.text(), options)
    if expected_refusal(drawn.text(), steps) is some(refused) {
      expect result == refused
      return
    }

    (printed, built_in) = (Printout(result), printout_of(options))
    expect printed.numbers() == expected
    expect printed.events == built_in.events and printed.figures == built_in.figures
  })
}
