import ./survey { Echo, built_in_model }

pub fn built_in_recording(steps: Size) -> Recording { Recording(Survey.built_in(steps), steps) }

test "given echoes are filled out with zeros, and cut off after the last step" {
  var traces = List.filled(width, List<Echo>())
  traces[0] = [7]
  traces[79] = [1, -2, 3, 4]
  echoes = Recording(Survey { model: built_in_model(), echoes: :given(traces) }, 3).echoes
  expect echoes.map(row => (row[0], row[79])) == [(7, 1), (0, -2), (0, 3)]
  expect echoes.all(row => row[1..79].all(echo => echo == 0))
}
