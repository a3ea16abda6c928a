test "a shot fires the wavelet once, at its own column, from its own step" {
  shots = Shots([Shot { step: 2, column: 79 }])
  pushes = List.filled_by(23, step => shots.pushes(step)[79])
  expect pushes[..2] == [0, 0] and pushes[2..21] == wavelet and pushes[21..] == [0, 0]
  expect shots.pushes(11).count(push => push != 0) == 1
}

type Early = Int where 0 <= it <= 30
type Near = Int where 0 <= it <= 2

test "shots add up where they overlap, in whatever order they're given" (
  fired: List<(Early, Near)>,
) {
  var expected = List.filled(50, List.filled(width, 0))
  for (step, column) in fired {
    for age, push in wavelet { expected[step + age][column] += push }
  }

  shots = Shots(fired.map(((step, column)) => Shot { step, column }))
  expect List.filled_by(50, step => shots.pushes(step)) == expected
}
