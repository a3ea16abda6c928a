import ./recording { raw_survey }

fn written(survey: Survey, steps: Size) -> List<List<Int>> {
  traces(survey, Recording(survey, steps))
}

test "a raw survey's echoes are written as given, up to the last step, and nowhere else" {
  var expected = List.filled(width, List<Int>())
  expected[40] = [-100, 0, 7]
  expected[41] = [5, 0]
  expect written(raw_survey(), steps: 3) == expected
}

test "with no raw line, every column is written in full" {
  var expected = List.filled(width, List.filled(3, 0))
  expected[40] = [-100, 0, 7]
  expected[41] = [5, 0, 0]
  expect written(Survey { ..raw_survey(), is_raw: false }, steps: 3) == expected
}
