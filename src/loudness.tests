import ./survey_file { parse }

fn refusal(text: Str, steps: Size) -> TooLoud? {
  survey = parse(text) catch e { panic("the survey is wrong: {e}") }
  _ = record_if_quiet(survey, steps) catch too_loud { return too_loud }
  none
}

test "a pressure of 9,000,000 either way is allowed, even in the last echo that's played back" {
  sign = each("", "-")
  expect refusal("shot 0 40\necho 40 {sign}9000000", 3) is none
  expect refusal("shot 0 40\necho 40 {sign}9000001", 3) == :playback
}

test "raw values are too loud by what's played back, and not as they're written" {
  // The shot's own sound is -100.
  expect refusal("raw\nshot 0 40\necho 40 {each(8_999_900, -9_000_100)}", 1) is none
  expect refusal("raw\nshot 0 40\necho 40 {each(8_999_901, 9_000_000, -9_000_101)}", 1) == :playback
}

test "echoes that are each allowed can add up to too much" {
  expect refusal("shot 0 40\necho 40 7000000 7000000", 1) is none
  expect refusal("shot 0 40\necho 40 7000000 7000000", 2) == :playback
}

test "echoes are played back through the model" {
  survey = "shot 0 40\necho 40 0 5000000\n"
  expect refusal(survey, 2) is none
  expect refusal(survey + "model 8 8 40 40 1", 2) == :playback
}

test "shots that add up to too much are refused, even if the echoes are given" {
  // Each shot's first step adds -100.
  echoes = each("", "echo 0 0", "raw\necho 40 -9000000", "real 20 20 0 79 60")
  expect refusal("shot 0 40\n".repeat(90_000) + echoes, 1) is none
  expect refusal("shot 0 40\n".repeat(90_001) + echoes, 1) == :model
}

test "the real rock can be too loud where the model isn't, though it's quiet again by the end" {
  shots = "shot 0 40\n".repeat(30)
  expect refusal(shots, 200) is none
  expect refusal(shots + "real 8 8 40 40 10", 200) == :real
}

test "what's beyond the last step can't be too loud" {
  survey = each("shot 0 40\necho 40 0 0 999999999", "shot 2 40\n".repeat(90_001))
  expect refusal(survey, 2) is none and refusal(survey, 3) is not none
}

test "the built-in survey would pass" { expect record_if_quiet(Survey.built_in(600), 600) succeeds }
