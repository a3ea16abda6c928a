import ./survey { Survey }

fn uniform() -> Frozen<Scene> { Survey.built_in(600).model }

fn layered() -> Frozen<Scene> {
  :simulated(real) = Survey.built_in(600).echoes else panic("the built-in survey has a real rock")
  real
}

// The claims say that the code follows the formula. These test that the formula behaves as a wave.
fn after(scene: Frozen<Scene>, steps: Int) -> Snapshot {
  var snapshot = Snapshot.at_rest(scene)
  for _ in 0..steps { snapshot.advance() }
  snapshot
}

fn loudest(cells: [Int]) -> Int {
  cells.map(pressure => pressure.abs()).max() else panic("no cells")
}

test "the first steps, worked out by hand" {
  source = surface + 40
  expect after(uniform(), 1).wave.now[source] == -100

  // 2 * -100 + (96 * 400 + 100) / 256 - 700, and 96 * -100 / 256.
  second = after(uniform(), 2).wave.now
  expect second[source] == -750 and second[source + 1] == -37 and second[source + 2] == 0
}

test "a shot spreads evenly to both sides" {
  now = after(uniform(), 25).wave.now
  for offset in 1..10 {
    expect now[surface + 40 - offset] == now[surface + 40 + offset]
    expect now[surface + 40 + offset] != 0
  }
}

test "the layers only make a difference once the wave reaches them" {
  expect after(layered(), 8).wave == after(uniform(), 8).wave
  expect after(layered(), 40).wave != after(uniform(), 40).wave
}

test "each shot has died down to a tenth before the next one is fired" {
  var snapshot = Snapshot.at_rest(each(uniform(), layered()))
  for _ in uniform().shots.all {
    for _ in 0..12 { snapshot.advance() }
    peak = loudest(snapshot.wave.now)
    expect 50_000 < peak < 500_000
    for _ in 12..120 { snapshot.advance() }
    expect loudest(snapshot.wave.now) < peak / 10
  }
}
