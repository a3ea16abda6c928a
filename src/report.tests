import ./messages { Cause }
import ./wave { cell_count }

fn image_with(cells: [(Size, Size, Int)]) -> Cells {
  var image = List.filled(cell_count, 0)
  for (row, column, value) in cells { image[row * width + column] = value }
  image
}

test "the numbers read back as the image, row by row" {
  image: Cells = List.filled_by(cell_count, cell => cell * 7919 - 1_000_000)
  text = numbers(image)
  expect text.lines().all(line => line.words().count() == 80)
  expect text.words().filter_map(word => word.to_int()) == image
}

test "the picture leaves out the margins and negative values, and amplifies the deeper rows" {
  outside: List<(Size, Size, Int)> = [
    (11, 20, 9999),
    (32, 20, 9999),
    (20, 7, 9999),
    (20, 72, 9999),
    (20, 20, -9999),
  ]
  text = picture(image_with(outside + [(12, 8, 100), (20, 9, 100), (31, 71, 100)]))
  var drawn = List<(Int, Int, u8)>()
  for row, line in text.lines()[1..21] {
    for column, shade in line.bytes[1..65] {
      if shade != ' ' { drawn.push((row, column, shade)) }
    }
  }

  expect drawn == [(0, 0, '.'), (8, 1, '+'), (19, 63, '@')]
}

test "the harder layers are drawn from the negated integers" (values: List<i32>) {
  var image = image_with([(20, 20, 5), (20, 21, -7)])
  for at, value in values { image[at * 83 % cell_count] = value }
  expect picture(image, :harder) == picture(image.map(value => -value))
}

test "the largest integers are drawn in proportion" {
  contrast = each(Contrast.all)
  most = if contrast is :softer { Int.max_value() } else { Int.min_value() }
  text = picture(image_with([(31, 8, most), (31, 9, most / 4), (31, 10, most / -2)]), contrast)
  expect text.lines()[20].starts_with("|@:  ")
}

test "each figure of the summary is on its own line" {
  outcome = Outcome {
    image: image_with([]),
    repeated_steps: 11,
    forward_ms: 22,
    waiting_ms: 33,
    total_ms: 44,
    most_slots_used: 5,
  }

  expect summary(Setup { steps: 77, nodes: 8, slots: 6 }, outcome).lines()[1..] == [
    "steps           77",
    "repeated steps  11",
    "forward pass    22 ms",
    "waiting         33 ms",
    "total time      44 ms",
    "slots used      5 of 6 on the fullest node",
  ]
}

test "each cause of a respacing has its own words" {
  expect Set.of(Cause.all.map(cause => cause.text)).size == Cause.all.size
}
