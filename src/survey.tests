// For tests that only need some wave.
pub fn built_in_model() -> Frozen<Scene> { Survey.built_in(120).model }

test "the built-in shots go round their columns for as long as the run lasts" {
  fired = Survey.built_in(721).model.shots.all.map(shot => (shot.step, shot.column))
  expect fired == [(0, 40), (120, 16), (240, 64), (360, 28), (480, 52), (600, 40), (720, 16)]
}
