// These tests run the real main on a simulated machine.
import codec
import sha256
import server/scenarios { CommandResult, run_command, write_file }
import ./backward { uninterrupted_image }
import ./command/printout { Printout, printout_of }
import ./recording { built_in_recording }
import ./snapshot { Scene, Snapshot }
import ./wave { Column, Stiffness, surface }

fn with_tool(scene: fn()) { scenarios.run(main, autostart: false, scene) }

test "it draws the image in a frame" with scenarios {
  with_tool(() => {
    Printout { events, image, .. } = printout_of("--steps 60")
    expect events == [] and image.all(line => line.size == 66)
    expect image[0].starts_with("+--") and image[21] == image[0]
    expect image[1..21].any(line => line.contains("@"))
  })
}

test "--numbers prints the integers that the checksum covers" with scenarios {
  with_tool(() => {
    printed = printout_of("--steps 60 --numbers")
    expect printed.events == [] and printed.numbers().size == 40 * 80
    expect printed.checksum == codec.hex(sha256.sha256(printed.image.join("\n") + "\n")[..8])
  })
}

test "a wrong option is refused" with scenarios {
  with_tool(() => {
    result = run_command(
      each(
        "--steps 0",
        "--steps -1",
        "--steps x",
        "--nodes 0",
        "--slots 0",
        "--latency 0",
        "--what",
      )
    )
    expect result.exit_code == 2 and result.stdout == "" and result.stderr.starts_with("backwave: ")
  })
}

test "it reports the repeated steps and the time spent waiting" with scenarios {
  with_tool(() => {
    printed = printout_of("--steps 2 --nodes 1 --slots 1")
    expect printed.events == []
    expect printed.figures == [
      "steps           2",
      "repeated steps  1",
      "forward pass    20 ms",
      "waiting         10 ms",
      "total time      70 ms",
      "slots used      1 of 1 on the fullest node",
    ]
  })
}

test "a crash has to name a helper and a time" with scenarios {
  with_tool(() => {
    result = run_command(each("--crash 0@5", "--crash 5@5", "--nodes 1 --crash 1@5", "--crash 1"))
    expect result.exit_code == 2 and result.stdout == "" and result.stderr.contains("--crash")
  })
}

test "it says when it respaces, and why" with scenarios {
  with_tool(() => {
    expect printout_of("--steps 30 --nodes 2 --slots 3 --crash 1@0").events == [
      "145 ms: node 1 went silent with 30 steps to go; kept 0 snapshots, and respaced for 3 slots",
    ]
  })
}

test "it says when it gives up on the helpers, with or without --trace" with scenarios {
  with_tool(() => {
    trace = each("", " --trace")
    printed = printout_of("--steps 2 --nodes 2 --slots 1 --latency 300{trace}")
    expect printed.events.filter(line => line.contains("gave up"))
      == ["1075 ms: gave up on the helpers with 1 step to go; finishing alone"]
    expect printed.events[if trace == "" { 0 } else { 3 }].contains("gave up")
    expect printed.figures == [
      "steps           2",
      "repeated steps  3",
      "forward pass    838 ms",
      "waiting         227 ms",
      "total time      1105 ms",
      "slots used      1 of 1 on the fullest node",
    ]
  })
}

test "the largest latency doesn't hold a run up past its deadline" with scenarios {
  with_tool(() => {
    printed = printout_of("--steps 2 --slots 1 --latency 2147483647")
    expect printed.events == ["1035 ms: gave up on the helpers with 2 steps to go; finishing alone"]
    expect printed.checksum == "57e5e0d576498399"
    expect printed.figures == [
      "steps           2",
      "repeated steps  1",
      "forward pass    1055 ms",
      "waiting         10 ms",
      "total time      1105 ms",
      "slots used      1 of 1 on the fullest node",
    ]
  })
}

test "a stall has to name a node, and a loss is a percentage" with scenarios {
  with_tool(() => {
    result = run_command(each("--stall 5@5", "--stall 1@x", "--loss 101", "--loss -1"))
    expect result.exit_code == 2 and result.stdout == ""
  })
}

test "--trace shows where each stretch comes from" with scenarios {
  with_tool(() => {
    printed = printout_of("--steps 3 --nodes 2 --slots 2 --trace")
    expect printed.events.filter_map(line => line.cut_text(" ms: ").1) == [
      "node 1 builds step 2 from rest, in about 20 ms",
      "node 1 builds step 3 from its own step 2, in about 10 ms",
      "node 0 builds step 3 from step 3 on node 1, in about 7 ms",
      "node 0 builds step 2 from step 2 on node 1, in about 7 ms",
      "node 1 builds step 1 from rest, in about 10 ms",
      "step 3 is consumed",
      "node 0 builds step 1 from step 1 on node 1, in about 7 ms",
      "step 2 is consumed",
      "step 1 is consumed",
    ]
  })
}

test "the same command prints the same report, and another seed gives the same image"
    with scenarios {
  with_tool(() => {
    command = "--steps 40 --loss 20 --crash 1@500+200 --stall 2@600 --numbers"
    first = run_command(command)
    other = run_command("{command} --seed 2")
    expect run_command(command) == first and other != first
    expect Printout(other).checksum == Printout(first).checksum
  })
}

test "the longest outage that can be written is the same as one that never ends" with scenarios {
  with_tool(() => {
    command = "--steps 30 {each("--stall", "--crash")} 1@{each(0, 5)}"
    longest = run_command("{command}+72057594037927936")
    expect longest.exit_code == 0 and longest == run_command(command)
  })
}

test "every option reaches the simulation" with scenarios {
  setup = Setup {
    steps: 40,
    nodes: 4,
    slots: 3,
    latency: 2,
    seed: 7,
    crashes: [Outage { node: 1, start: 300, length: 50 }, Outage { node: 3, start: 900 }],
    network: Faults { loss: 10, stalls: [Outage { node: 2, start: 400, length: 600 }] },
  }

  var expected = ""
  outcome = simulation.run(
    setup,
    built_in_recording(40),
    (now, event) => expected.add(report.event_line(now, event)),
  )
  expected.add(report.numbers(outcome.image) + report.summary(setup, outcome))
  with_tool(() => {
    sizes = "--steps 40 --nodes 4 --slots 3 --latency 2 --seed 7"
    faults = "--crash 1@300+50 --crash 3@900 --loss 10 --stall 2@400+600"
    expect run_command("{sizes} {faults} --trace --numbers")
      == CommandResult { exit_code: 0, stdout: expected }
  })
}

test "a size that's over a limit is refused, with the options and the limit" with scenarios {
  with_tool(() => {
    (command, words) = each(
      ("--nodes 3 --slots 6667", "--nodes --slots 20000"),
      ("--nodes 1 --slots 20001", "--nodes --slots 20000"),
      ("--slots 4001", "--nodes --slots 20000"),
      ("--nodes 1001 --slots 1", "--nodes 1000"),
      ("--nodes 2147483647", "--nodes 1000"),
      ("--steps 100001", "--steps 100000"),
    )
    result = run_command(command)
    expect result.exit_code == 2 and result.stdout == ""
    expect words.words().all(word => result.stderr.words().has(word))
  })
}

test "--help gives the limits" with scenarios {
  with_tool(() => {
    (option, limit) = each(
      ("--steps", "(1 to 100000)"),
      ("--nodes", "(1 to 1000)"),
      ("--slots", "--nodes times --slots at most 20000"),
    )
    help = run_command("--help").stdout
    expect help.lines().any(line => line.trim().starts_with(option) and line.contains(limit))
  })
}

test "--harder changes the picture and nothing else" with scenarios {
  with_tool(() => {
    command = "--steps 40 --trace --crash 1@300"
    softer = printout_of(command)
    harder = printout_of("{command} --harder")
    expect harder.image != softer.image
    expect (harder.image[0], harder.image[21]) == (softer.image[0], softer.image[21])
    expect Printout { ..harder, image: softer.image } == softer
    expect run_command("{command} --numbers --harder") == run_command("{command} --numbers")
  })
}

test "--echoes prints a line for each column, whatever other output is asked for" with scenarios {
  var expected = ""
  recording = built_in_recording(30)
  for column in 0..80 {
    expected.add("echo {column} {recording.echoes.map(row => "{row[column]}").join(" ")}\n")
  }

  expect expected.contains(" -")
  with_tool(() => {
    others = each("", " --trace --numbers --harder --crash 1@0")
    expect run_command("--steps 30 --echoes{others}")
      == CommandResult { exit_code: 0, stdout: expected }
  })
}

fn run_survey(survey: Str, options: Str) -> CommandResult {
  write_file("mine.txt", survey)
  run_command("--survey mine.txt {options}")
}

test "a hard sill is imaged through the model, by a helper that has restarted too" with scenarios {
  survey = """
    # A hard sill, under rock that stiffens with depth
    real 24 24 20 59 100

    model 0 39 0 79 78
    model 0 18 0 79 74
    model\t0 13  0 79 70
    shot 0 20
    shot 120 60
    shot 240 40
    shot 360 30
    shot 480 50
    shot 5000 40

    """
  expected = """
    7124 ms: node 1 went silent with 554 steps to go; kept 12 snapshots, and respaced for 12 slots
    7902 ms: node 1 is back with 523 steps to go; kept 8 snapshots, and respaced for 18 slots
    +----------------------------------------------------------------+
    |                                                                |
    |                                                                |
    |                                                                |
    |                                                                |
    |                                                                |
    |                       ... .         .  .                       |
    |                         ..  .    ..                            |
    |                                .                               |
    |                                                                |
    |                                                                |
    |                                                                |
    |                                                                |
    |            :--=+++++***##%@@@%%@%%@@@%%#***++++==-:            |
    |                                                                |
    |                                                                |
    |                                                                |
    |                               .:.                              |
    |                                                                |
    |                                                                |
    |                        .       .      .                        |
    +----------------------------------------------------------------+
    checksum        159c12660d0f8b36
    steps           600
    repeated steps  1744
    forward pass    6185 ms
    waiting         1632 ms
    total time      19817 ms
    slots used      6 of 6 on the fullest node

    """
  with_tool(() => {
    expect run_survey(survey, "--harder --nodes 4 --crash 1@7000+900")
      == CommandResult { exit_code: 0, stdout: expected }
  })
}

// An `echo` line for each of the 80 columns. Those that aren't in `heard` have only zeros.
fn every_column(heard: Map<Int, Str>, steps: Size) -> Text {
  silence = List.filled(steps, "0").join(" ")
  List.filled_by(80, column => "echo {column} {heard.get(column) else silence}\n").join("")
}

test "the echoes of overlapping shots in a real rock" with scenarios {
  heard = Map.of_pairs([
    (38, "0 0 0 -33"),
    (39, "0 0 -89 -804"),
    (40, "0 -237 -2051 -10899"),
    (41, "0 63 334 1008"),
    (42, "0 0 58 450"),
    (43, "0 0 0 21"),
  ])
  survey = "shot 0 40\r\nshot 0 40\r\nshot 1 41\r\nreal 8 9 40 42 20\r\nmodel 8 8 41 41 100\r\n"
  with_tool(() => {
    expect run_survey(survey, "--echoes --steps 4 --numbers --trace")
      == CommandResult { exit_code: 0, stdout: every_column(heard, steps: 4) }
  })
}

test "echoes from the field are imaged" with scenarios {
  pulse = "-2 -14 -66 -234 -568 -888 -668 284 1454 2000 1454 284 -668 -888 -568 -234 -66 -14 -2"
  var survey = "shot 0 50\nmodel 14 39 0 79 90\necho 2 9000000\n"
  for (column, delay) in [(46, 20), (50, 18), (56, 24)] {
    survey.add("echo {column} {"0 ".repeat(delay)}{pulse}\n")
  }

  with_tool(() => {
    printed = Printout(run_survey(survey, "--steps 40 --nodes 1 --slots 3"))
    expect printed.events == []
    expect printed.image[1..21].filter(row => row != "|{" ".repeat(64)}|") == [
      "|                                    :  ::  .=:    :             |",
      "|                                     . .*@@=    :-              |",
      "|                                             :=-.               |",
    ]
    expect printed.checksum == "21c6526f9714f1ac"
    expect printed.figures == [
      "steps           40",
      "repeated steps  95",
      "forward pass    400 ms",
      "waiting         950 ms",
      "total time      2150 ms",
      "slots used      3 of 3 on the fullest node",
    ]
  })
}

test "a refusal names the file and the first thing that's wrong, and prints nothing"
    with scenarios {
  loud = "echo 40 -9000001\n"
  (survey, why) = each(
    (
      "# Too stiff\n\nmodel 0 39 0 79 101\nshot 0 80\n",
      "line 3: the stiffness has to be a whole number from 1 to 100",
    ),
    (
      "echo 10 0 5\nshot 0 40\nmodel 0 9 0 79 80\nreal 20 20 0 79 60\n",
      "line 4: a survey can't have both real and echo lines",
    ),
    ("shot 0 40\n{loud}shot 0", "line 3: expected two numbers: STEP COLUMN"),
    ("shot 0 40\n# raw\nraw\n\nraw 40 1 2\nraw yes\n", "line 5: expected nothing after raw"),
    ("shot 0 40\nrecorded\n", "line 2: it has to start with model, real, shot, echo or raw"),
    (loud, "there's no shot line"),
    (
      "shot 0 40\n{loud}",
      "too loud: a pressure would go beyond 9,000,000 as the echoes are played back",
    ),
  )
  with_tool(() => {
    expect run_survey(survey, "--steps 3 {each("", "--trace", "--echoes")}")
      == CommandResult { exit_code: 2, stderr: "backwave: mine.txt: {why}\n" }
  })
}

test "a survey that can't be read is refused" with scenarios {
  with_tool(() => {
    result = run_command("--survey absent.txt {each("", "--echoes")}")
    expect result.exit_code == 2 and result.stdout == "" and result.stderr.contains("absent.txt")
  })
}

type Few = Int where 1 <= it <= 4
type Brief = Int where 1 <= it <= 24
type Sixteenths = Int where 0 <= it <= 16
type Offset = Int where 0 <= it <= 6

// A rectangle near the shots, so that a short run feels it.
data Blot { row: Offset, column: Offset, size: Offset, stiffness: Stiffness }

fn Blot.line(self, kind: Str) -> Text {
  (top, left) = (6 + @row, 36 + @column)
  "{kind} {top} {top + @size} {left} {left + @size} {@stiffness}\n"
}

// With no real rock, it gives the echoes.
data DrawnSurvey {
  volume: Offset,
  model: [Blot; 2],
  shots: [(Brief, Offset); 3],
  real: Blot?,
  traces: [List<i16>; 2],
  is_raw: Bool,
}

fn DrawnSurvey.all_but_echoes(self) -> Text {
  var text = "shot 0 40\n".repeat(1 << @volume)
  for blot in @model { text.add(blot.line("model")) }
  for (step, column) in @shots { text.add("shot {step} {37 + column}\n") }
  if @is_raw { text.add("raw\n") }
  text
}

fn DrawnSurvey.text(self) -> Text {
  if @real is some(blot) { return blot.line("real") + @all_but_echoes() }
  var text = @all_but_echoes()
  for at, trace in @traces {
    text.add("echo {39 + at} 5 -900 {trace.map(echo => "{echo}").join(" ")}\n")
  }

  text
}

// Many shots at once, or soft rock around one, can make even a small survey too loud.
fn expected_refusal(survey: Str, steps: Size) -> CommandResult? {
  _ = loudness.record_if_quiet(survey_file.parse(survey), steps) catch TooLoud(why) {
    return CommandResult { exit_code: 2, stderr: "backwave: mine.txt: {why}\n" }
  }

  none
}

test "a few shots into very soft rock are too loud once their echoes have built up" with scenarios {
  survey = "real 6 8 36 38 2\nmodel 8 9 36 37 1\nshot 0 40\n" + "shot 1 37\n".repeat(3)
  with_tool(() => {
    expect run_survey(survey, "--steps 13").exit_code == 0
    expect run_survey(survey, "--steps 14").stderr.ends_with("as the echoes are played back\n")
  })
}

test "a survey is refused, or gives its uninterrupted image and changes no other line" (
  drawn: DrawnSurvey,
  steps: Brief,
  nodes: Few,
  slots: Few,
  latency: Few,
  seed: u16,
  crash: (Sixteenths, Sixteenths),
  stall: (Sixteenths, Sixteenths),
  loss: Sixteenths,
) with scenarios {
  options = "--steps {steps} --nodes {nodes + 1} --slots {slots} --latency {latency.pow(3)} "
    + "--seed {seed} --crash 1@{crash.0 * 40}+{crash.1 * 20} --loss {loss * 3} "
    + "--stall {nodes}@{stall.0 * 40}+{stall.1 * 40} --trace --numbers"
  expected = uninterrupted_image(Recording(survey_file.parse(drawn.text()), steps))
  with_tool(() => {
    result = run_survey(drawn.text(), options)
    if expected_refusal(drawn.text(), steps) is some(refused) {
      expect result == refused
      return
    }

    (printed, built_in) = (Printout(result), printout_of(options))
    expect printed.numbers() == expected
    expect printed.events == built_in.events and printed.figures == built_in.figures
  })
}

test "what --echoes prints gives the same image in place of the real or echo lines" (
  drawn: DrawnSurvey,
  steps: Brief,
) with scenarios {
  with_tool(() => {
    options = "--steps {steps} --nodes 1 --numbers"
    printed = run_survey(drawn.text(), "{options} --echoes")
    if expected_refusal(drawn.text(), steps) is some(refused) {
      expect printed == refused
      return
    }

    expect Printout(run_survey(drawn.all_but_echoes() + printed.stdout, options)).numbers()
      == Printout(run_survey(drawn.text(), options)).numbers()
  })
}

test "the built-in echoes give the built-in image" with scenarios {
  with_tool(() => {
    echoes = run_command("--steps 50 --echoes").stdout
    expect run_survey("shot 0 40\n" + echoes, "--steps 50") == run_command("--steps 50")
  })
}

test "a survey with no echoes has a blank image" with scenarios {
  with_tool(() => {
    expect Printout(run_survey("shot 0 40", "--steps 30 --numbers")).numbers()
      == List.filled(3200, 0)
  })
}

const two_layers = "model 0 39 0 79 80\nmodel 0 11 0 79 72\nshot 0 40\n"

test "a rock's raw recordings give the image that its real lines give" with scenarios {
  real = "real 18 18 0 79 45\n"
  with_tool(() => {
    expected = run_survey(two_layers + real, "--steps 80")
    expect Printout(expected).checksum == "2b086789a06888e5"
    expect run_survey(two_layers + real + "raw\n", "--steps 80") == expected

    // The hash is that of the 80 lines that a separate, plain version recorded for this rock.
    heard = run_survey(two_layers + real + "raw\n", "--steps 80 --echoes").stdout
    expect codec.hex(sha256.sha256(heard)[..8]) == "919b0a9be72cf0bd"
    expect run_survey("raw\n" + two_layers + heard, "--steps 80") == expected
  })
}

test "a raw 0 is played back as the opposite of the shot's own sound" with scenarios {
  var expected = List.filled(3200, 0)
  expected[8 * 80 + 40] = -2_976_000
  with_tool(() => {
    survey = "shot 0 40\necho 40 0 0 0\nraw\necho 41 0 0\n"
    expect Printout(run_survey(survey, "--steps 4 --numbers --nodes 1")).numbers() == expected
  })
}

test "receivers that heard only the shot give a blank image, even if one stops early"
    with scenarios {
  heard: List<Text> = [
    "echo 38 0 0 -7 -75 -427 -1775 -5502 -12518 -20154 -21131 -9231 12979 34347 44005 38460 "
      + "21054 -987 -17993 -21243 -9999 5191 10536 2669 -7774 -8456 579 8065 5651 -2940 -7644 "
      + "-3844 3588 6671 2799 -3254 -4957 -977 3842 4178 -64 -4170 -3972 -21 3391 2834 -766 -3280 "
      + "-1989 1436 3025 1117 -1952 -2743 -537 2089 2226 -189 -2361 -1824 733",
    "echo 40 -100 -788 -3919 -14606 -38678 -69266 -71604 -12315 89881 163401",
    "echo 45 0 0 0 0 0 0 -1 -12 -69 -275 -849 -2097 -4236 -7079 -9641 -9840 -5045 5731 19150 "
      + "27887 25703 13151 -2388 -12612 -13814 -7544 1539 7641 6512 -788 -7393 -6642 675 6778 "
      + "5445 -1209 -5603 -3374 2325 5043 2124 -3009 -4952 -1936 2645 4001 989 -2849 -3333 -201 "
      + "2891 2621 -481 -2933 -2176 825 2767 1580 -1357 -2758",
  ]
  with_tool(() => {
    survey = "{two_layers}raw\n{heard.join("\n")}\nraw\n"
    expect Printout(run_survey(survey, "--steps 60 --numbers")).numbers() == List.filled(3200, 0)
  })
}

// What a receiver at each column hears, straight from the wave.
fn heard_in(real: Frozen<Scene>, steps: Size) -> Text {
  var snapshot = Snapshot.at_rest(real), lines = List.filled_by(80, column => "echo {column}")
  for _ in 0..steps {
    snapshot.advance()
    for column, edit line in lines { line.add(" {snapshot.wave.now[surface + column]}") }
  }

  lines.join("\n")
}

test "any rock gives the same result from its raw recordings as from its real line" (
  drawn: DrawnSurvey,
  blot: Blot,
  steps: Brief,
) with scenarios {
  survey = drawn.all_but_echoes() + blot.line("real")
  :simulated(real) = survey_file.parse(survey).echoes else panic("it has a real line")
  recorded = drawn.all_but_echoes() + "raw\n" + heard_in(real, steps)
  with_tool(() => {
    options = "--steps {steps} --nodes 1 --numbers"
    expected = run_survey(survey, options)

    // Recordings don't say how loud it was below the surface, so only a real line is refused for
    // it.
    if expected.stderr.ends_with("in the real rock\n") { return }
    expect run_survey(recorded, options) == expected
  })
}

test "a layer that sound can't have reached isn't drawn, though it's at the other side"
    with scenarios {
  with_tool(() => {
    survey = "shot 0 79\nreal 14 14 0 20 60\n"
    expect Printout(run_survey(survey, "--steps 50 --numbers")).numbers().count(value => value != 0)
      == 0
  })
}

test "a shot at either side moves its own column, and isn't heard at the other" with scenarios {
  heard = Map.of_pairs([
    (0, "-100 -713 -3369 -11982 -29251 -45793 -33761 17999 80119 105766 71338 5140"),
    (1, "0 -37 -273 -1310 -4731 -11848 -19464 -16726 2586 29376 45379 37397"),
    (2, "0 0 -13 -105 -517 -1917 -5012 -8948 -9665 -3541 8337 19997"),
    (3, "0 0 0 -4 -40 -207 -795 -2198 -4343 -5849 -4739 200"),
    (4, "0 0 0 0 -1 -15 -83 -335 -991 -2178 -3530 -4091"),
    (5, "0 0 0 0 0 0 -5 -33 -143 -455 -1110 -2094"),
    (6, "0 0 0 0 0 0 0 -1 -12 -61 -211 -568"),
    (7, "0 0 0 0 0 0 0 0 0 -4 -25 -97"),
    (8, "0 0 0 0 0 0 0 0 0 0 -1 -9"),
    (75, "0 0 0 0 0 0 0 0 0 0 -1 -15"),
    (76, "0 0 0 0 0 0 0 0 0 -4 -40 -207"),
    (77, "0 0 0 0 0 0 0 0 -13 -105 -517 -1917"),
    (78, "0 0 0 0 0 0 0 -37 -273 -1310 -4731 -11848"),
    (79, "0 0 0 0 0 0 -100 -713 -3369 -11982 -29251 -45793"),
  ])
  with_tool(() => {
    expect run_survey("raw\nshot 0 0\nshot 6 79\n", "--steps 12 --echoes")
      == CommandResult { exit_code: 0, stdout: every_column(heard, steps: 12) }
  })
}

test "--echoes prints only the receivers of a raw survey, in column order" with scenarios {
  survey = "echo 44 0 5 7 -2 9 9\nraw\nshot 0 40\necho 40 -100 -700\necho 3 0\n"
  with_tool(() => {
    expect run_survey(survey, "--steps 4 --echoes")
      == CommandResult { exit_code: 0, stdout: "echo 3 0\necho 40 -100 -700\necho 44 0 5 7 -2\n" }
  })
}

test "for any raw survey with echo lines, --echoes prints just the given values within --steps" (
  drawn: DrawnSurvey,
  receivers: [(Column, i16, List<i16>); 3],
  steps: Brief,
) with scenarios {
  traces = Map.of(receivers, ((column, first, rest)) => (column, [first] + rest))
  var survey = drawn.all_but_echoes() + "raw\n", expected = ""
  for column, trace in traces { survey.add(echo_line(column, trace)) }
  for column in 0..80 {
    if traces.get(column) is some(trace) {
      expected.add(echo_line(column, trace.first_items(steps)))
    }
  }

  with_tool(() => {
    expect run_survey(survey, "--steps {steps} --echoes")
      == (expected_refusal(survey, steps) else CommandResult { exit_code: 0, stdout: expected })
  })
}

fn echo_line(column: Column, trace: [i16]) -> Text {
  "echo {column} {trace.map(value => "{value}").join(" ")}\n"
}

test "with a slot for every step, mild faults don't make the usual job give up" with scenarios {
  with_tool(() => {
    printed = printout_of("--slots 600 {each("--crash 1@3000+1", "--latency 2 --loss 5")}")
    expect printed.events == []
    expect printed.checksum == "a5f8cfa2be4935f4"
    expect printed.figures == [
      "steps           600",
      "repeated steps  0",
      "forward pass    6000 ms",
      "waiting         0 ms",
      "total time      18000 ms",
      "slots used      600 of 600 on the fullest node",
    ]
  })
}

test "with a slot for every step, any run prints just what one node does" (
  steps: Brief,
  spare_slots: Offset,
  helpers: Few,
  latency: Few,
  seed: u16,
  crash: (Sixteenths, Sixteenths),
  stall: (Offset, Sixteenths),
  loss: Percent,
) with scenarios {
  size = "--steps {steps} --slots {steps + spare_slots} --trace"
  others = "--nodes {helpers + 1} --latency {latency.pow(5)} --seed {seed} --loss {loss} "
    + "--crash 1@{crash.0 * 40}+{crash.1 * 20} --stall {stall.0 % (helpers + 1)}@{stall.1 * 40}"
  with_tool(() => {
    alone = run_command("{size} --nodes 1")
    expect alone.exit_code == 0 and run_command("{size} {others}") == alone
  })
}

test "with a slot for every step, the options are still checked" with scenarios {
  with_tool(() => {
    wrong = each("--crash 5@5", "--crash 0@5", "--stall 5@5", "--nodes 34")
    result = run_command("--slots 600 {wrong}")
    expect result.exit_code == 2 and result.stdout == ""
  })
}

test "with a slot for every step, the latency doesn't matter" with scenarios {
  with_tool(() => {
    expect run_command("--steps 2 --latency 2147483647") == run_command("--steps 2 --nodes 1")
    expect run_command("--steps 1 --nodes 2 --slots 1 --latency 5000")
      == run_command("--steps 1 --nodes 1 --slots 1")
  })
}

test "giving up doesn't interrupt an imager that was left alone with no snapshots" with scenarios {
  with_tool(() => {
    printed = printout_of("--slots 300 --nodes 2 --crash 1@6000")
    expect printed.events == [
      "6143 ms: node 1 went silent with 600 steps to go; kept 0 snapshots, and respaced for 300 slots",
      "11500 ms: gave up on the helpers with 600 steps to go; finishing alone",
    ]
    expect printed.checksum == "a5f8cfa2be4935f4"
    expect printed.figures == [
      "steps           600",
      "repeated steps  849",
      "forward pass    12143 ms",
      "waiting         3000 ms",
      "total time      27143 ms",
      "slots used      300 of 300 on the fullest node",
    ]
  })
}
