test "the built-in survey can be written out" {
  text = """
    real 16 16 0 43 60
    real 19 19 44 79 60
    real 29 29 0 19 60
    real 28 28 20 39 60
    real 27 27 40 59 60
    real 26 26 60 79 60
    shot 0 40
    shot 240 64
    shot 120 16
    """
  expect parse(text) == Survey.built_in(360)
}

test "spaces, tabs, line ends, comments and a number's spelling make no difference" {
  text = each(
    "shot 1 2\r\nmodel 3 4 5 6 7\r\n",
    " \t\n\tshot\t1  2 \n\n  #shot 9 9\n# model\n model 3\t\t4 5 6 7\t",
    "\u{feff}shot +1 002\nmodel 3 4 5 6 7",
  )
  expect parse(text) == parse("shot 1 2\nmodel 3 4 5 6 7")
}

test "a comment needn't be UTF-8" {
  expect parse(concat(["# caf", [0xe9], "\nshot 1 2"])) == parse("shot 1 2")
}

test "the real rock is painted over the finished model" {
  survey = parse("real 0 0 1 2 10\nmodel 0 0 0 3 20\nreal 0 0 2 2 30\nmodel 0 0 0 1 40\nshot 0 0")
  expect survey.model.rock[..5] == [40, 40, 20, 20, 96]
  expect survey.echoes is :simulated(real) and real.rock[..5] == [40, 10, 30, 20, 96]
}

test "the ends of each range are allowed" {
  survey = parse(
    "model 0 39 0 79 1\nmodel 39 39 79 79 100\nshot 99999 79\nshot 0 0\necho 0 0\n"
      + "echo 79 -999999999 999999999"
  )
  expect survey.model.rock.count(stiffness => stiffness == 1) == 3199
  expect survey.model.rock.last() == 100
  expect survey.model.shots.all == [Shot { step: 0, column: 0 }, Shot { step: 99_999, column: 79 }]
  expect survey.echoes is :given(traces)
    and traces[0] == [0]
    and traces[1] == []
    and traces[79] == [-999_999_999, 999_999_999]
}

test "a raw line can come anywhere, and more than once" {
  echoes = each("", "echo 3 1 2\n", "real 20 20 0 79 60\n")
  plain = parse("# raw\nshot 1 2\n{echoes}")
  text =
    each("raw\nshot 1 2\n{echoes}", "shot 1 2\n{echoes}\traw \r\n", "raw\n{echoes}raw\nshot 1 2")
  expect not plain.is_raw and parse(text) == Survey { ..plain, is_raw: true }
}

const wrong_lines: List<(Text, Mistake)> = [
  ("Shot 0 40", :unknown_kind),
  ("shot\u{c}0 40", :unknown_kind),
  ("model 0 0 0 0", :patch_words),
  ("real 0 0 0 0 1 1", :patch_words),
  ("shot", :shot_words),
  ("shot 0 40 # the first", :shot_words),
  ("echo", :echo_words),
  ("echo 5", :echo_words),
  ("Raw", :unknown_kind),
  ("raw raw", :raw_words),
  ("raw # from the field", :raw_words),
  ("model -1 0 0 0 1", :row),
  ("real 0 40 0 0 1", :row),
  ("model 0 0 -1 0 1", :column),
  ("model 0 0 0 80 1", :column),
  ("shot 0 80", :column),
  ("echo 80 1", :column),
  ("model 0 0 0 0 0", :stiffness),
  ("model 0 0 0 0 101", :stiffness),
  ("real 0 0 0 0 257", :stiffness),
  ("shot -1 0", :step),
  ("shot 100000 0", :step),
  ("shot 1.0 0", :step),
  ("shot 1_0 0", :step),
  ("shot 18446744073709551616 0", :step),
  ("echo 0 1 1000000000", :value),
  ("echo 0 -1000000000", :value),
  ("echo 0 1 - 2", :value),
  ("model 1 0 0 0 1", :reversed_rows),
  ("real 0 0 1 0 1", :reversed_columns),
]

test "the first wrong line is refused, counting blank lines and comments, even with no shot" {
  (line, mistake) = each(wrong_lines)
  expect parse("# Comment\r\n\n{line}\nnonsense") fails FormatError.wrong_line(3, mistake)
}

test "a line that clashes with an earlier one is refused" {
  (real, echo) = ("real 0 0 0 0 96\n", "echo 7 0\n")
  expect parse(echo + "echo 8 0\necho 07 0") fails FormatError.wrong_line(3, :second_echo)
  expect parse(real + real + echo + real) fails FormatError.wrong_line(3, :mixed)
  expect parse(echo + real + real) fails FormatError.wrong_line(2, :mixed)
}

test "a survey needs a shot" {
  expect parse(
    each("", "raw", "# shot 0 40", "echo 0 1\nmodel 0 0 0 0 1")
  ) fails FormatError.no_shot
}
