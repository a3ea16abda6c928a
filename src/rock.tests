fn stiffness_at(rock: Rock, row: Row, column: Column) -> Int { rock[row * width + column] }

test "a patch includes its edges, and nothing beyond them" {
  rock = painted(unpainted(), [Patch { top: 3, bottom: 4, left: 77, right: 79, stiffness: 1 }])
  expect stiffness_at(rock, each(3, 4), each(77, 78, 79)) == 1
  expect rock.count(stiffness => stiffness == 96) == cell_count - 6
}

test "painting is the same as filling in each rectangle in turn" (patches: List<Patch>) {
  var expected = unpainted()
  for patch in patches {
    for row in patch.top..=patch.bottom {
      for column in patch.left..=patch.right { expected[row * width + column] = patch.stiffness }
    }
  }

  half = patches.size / 2
  expect painted(unpainted(), patches) == expected
  expect painted(painted(unpainted(), patches[..half]), patches[half..]) == expected
}
