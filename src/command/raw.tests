// Imaging raw recordings, which have the shots' own sound in them.
import codec
import sha256
import server/scenarios
import ../drawn { Brief }
import ../main { run_survey, with_tool }
import ../snapshot { Scene, Snapshot }
import ../survey_file
import ../wave { surface }
import ./drawn_survey { Blot, DrawnSurvey }
import ./printout { Printout }

const two_layers = "model 0 39 0 79 80\nmodel 0 11 0 79 72\nshot 0 40\n"

test "a rock's raw recordings give the image that its real lines give" with scenarios {
  real = "real 18 18 0 79 45\n"
  with_tool(() => {
    expected = run_survey(two_layers + real, "--steps 80")
    expect Printout(expected).checksum == "2b086789a06888e5"
    expect run_survey(two_layers + real + "raw\n", "--steps 80") == expected

    // The hash is that of the 80 lines that a separate, plain version recorded for this rock.
    heard = run_survey(two_layers + real + "raw\n", "--steps 80 --echoes").stdout
    expect codec.hex(sha256.sha256(heard)[..8]) == "919b0a9be72cf0bd"
    expect run_survey("raw\n" + two_layers + heard, "--steps 80") == expected
  })
}

test "a raw 0 is played back as the opposite of the shot's own sound" with scenarios {
  var expected = List.filled(3200, 0)
  expected[8 * 80 + 40] = -2_976_000
  with_tool(() => {
    survey = "shot 0 40\necho 40 0 0 0\nraw\necho 41 0 0\n"
    expect Printout(run_survey(survey, "--steps 4 --numbers --nodes 1")).numbers() == expected
  })
}

test "receivers that heard only the shot give a blank image, even if one stops early"
    with scenarios {
  heard: List<Text> = [
    "echo 38 0 0 -7 -75 -427 -1775 -5502 -12518 -20154 -21131 -9231 12979 34347 44005 38460 "
      + "21054 -987 -17993 -21243 -9999 5191 10536 2669 -7774 -8456 579 8065 5651 -2940 -7644 "
      + "-3844 3588 6671 2799 -3254 -4957 -977 3842 4178 -64 -4170 -3972 -21 3391 2834 -766 -3280 "
      + "-1989 1436 3025 1117 -1952 -2743 -537 2089 2226 -189 -2361 -1824 733",
    "echo 40 -100 -788 -3919 -14606 -38678 -69266 -71604 -12315 89881 163401",
    "echo 45 0 0 0 0 0 0 -1 -12 -69 -275 -849 -2097 -4236 -7079 -9641 -9840 -5045 5731 19150 "
      + "27887 25703 13151 -2388 -12612 -13814 -7544 1539 7641 6512 -788 -7393 -6642 675 6778 "
      + "5445 -1209 -5603 -3374 2325 5043 2124 -3009 -4952 -1936 2645 4001 989 -2849 -3333 -201 "
      + "2891 2621 -481 -2933 -2176 825 2767 1580 -1357 -2758",
  ]
  with_tool(() => {
    survey = "{two_layers}raw\n{heard.join("\n")}\nraw\n"
    expect Printout(run_survey(survey, "--steps 60 --numbers")).numbers() == List.filled(3200, 0)
  })
}

// What a receiver at each column hears, straight from the wave.
fn heard_in(real: Frozen<Scene>, steps: Size) -> Text {
  var snapshot = Snapshot.at_rest(real), lines = List.filled_by(80, column => "echo {column}")
  for _ in 0..steps {
    snapshot.advance()
    for column, edit line in lines { line.add(" {snapshot.wave.now[surface + column]}") }
  }

  lines.join("\n")
}

test "any rock gives the same result from its raw recordings as from its real line" (
  drawn: DrawnSurvey,
  blot: Blot,
  steps: Brief,
) with scenarios {
  survey = drawn.all_but_echoes() + blot.line("real")
  :simulated(real) = survey_file.parse(survey).echoes else panic("it has a real line")
  recorded = drawn.all_but_echoes() + "raw\n" + heard_in(real, steps)
  with_tool(() => {
    options = "--steps {steps} --nodes 1 --numbers"
    expected = run_survey(survey, options)

    // Recordings don't say how loud it was below the surface, so only a real line is refused for
    // it.
    if expected.stderr.ends_with("in the real rock\n") { return }
    expect run_survey(recorded, options) == expected
  })
}
