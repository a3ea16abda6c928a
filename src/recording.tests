import ./survey { Echo, built_in_model }

pub fn built_in_recording(steps: Size) -> Recording { Recording(Survey.built_in(steps), steps) }

test "given echoes are filled out with zeros, and cut off after the last step" {
  var traces = List.filled(width, List<Echo>())
  traces[0] = [7]
  traces[79] = [1, -2, 3, 4]
  echoes = Recording(Survey { model: built_in_model(), echoes: :given(traces) }, 3).echoes
  expect echoes.map(row => (row[0], row[79])) == [(7, 1), (0, -2), (0, 3)]
  expect echoes.all(row => row[1..79].all(echo => echo == 0))
}

// The shot's own sound is -100, -750 and -3628 at column 40, and 0, -37 and -299 on either side.
pub fn raw_survey() -> Survey {
  var traces = List.filled(width, List<Echo>())
  traces[40] = [-100, 0, 7, 999_999_999]
  traces[41] = [5, 0]
  Survey { model: built_in_model(), echoes: :given(traces), is_raw: true }
}

test "the shot's own sound is taken out of each raw value, even a 0, and nowhere else" {
  echoes = Recording(raw_survey(), 3).echoes
  expect echoes.map(row => (row[40], row[41])) == [(0, 5), (750, 37), (3635, 0)]
  expect echoes.all(row => row.count(echo => echo != 0) <= 2 and row[39] == 0)
}
