import ./recording { built_in_recording }

// Keeps every state in memory, which is what the nodes can't do.
pub fn uninterrupted_image(recording: Recording) -> Cells {
  var latest = Snapshot.at_rest(recording.model), states = List<Snapshot>()
  for _ in 0..recording.steps() {
    latest.advance()
    states.push(latest)
  }

  var pass = BackwardPass.new(recording)
  for state in reverse states { pass.consume(state) }
  expect pass.is_finished()
  pass.image
}

fn brightest_row(image: Cells, column: Size, rows: [Int]) -> Int? {
  rows.max_by(row => image[row * width + column])
}

// The claims say that the image follows a formula. This tests that the formula finds the rock.
test "the image is brightest on the layers, on both sides of the fault" {
  image = uninterrupted_image(built_in_recording(120))
  upper = List.filled_by(11, at => 12 + at)
  lower = List.filled_by(9, at => 23 + at)
  expect brightest_row(image, 34, upper) == 16
  expect brightest_row(image, 50, upper) == 19
  expect brightest_row(image, 34, lower) == 28
}

test "the image is blank until an echo has come back" {
  expect uninterrupted_image(built_in_recording(10)).all(value => value == 0)
}
