// The fewest steps that can reverse each length up to this one, found by trying every first stride.
pub fn fewest_steps(longest: Size, slots: Int) -> List<Int> {
  if slots == 1 {
    return List.filled_by(longest + 1, length => length * (length + 1) / 2)
  }

  with_one_fewer = fewest_steps(longest, slots - 1)
  var fewest: List<Int> = [0]
  for length in 1..=longest {
    costs = List.filled_by(
      length,
      below => below + 1 + with_one_fewer[length - below - 1] + fewest[below],
    )
    fewest.push(costs.min() else panic("there's at least one stride"))
  }

  fewest
}

fn steps_computed(length: Int, slots: Int) -> Int {
  if length == 0 { return 0 }
  stride = first_stride(length, slots)
  expect 1 <= stride <= length
  stride + steps_computed(length - stride, slots - 1) + steps_computed(stride - 1, slots)
}

test "no other spacing computes fewer steps" {
  slots = each(1..9)
  for length, fewest in fewest_steps(130, slots) { expect steps_computed(length, slots) == fewest }
}

test "the steps to reverse each length are the fewest" {
  slots = each(1, 2, 3, 5, 8, 14, 61)
  expect steps_to_reverse(60, slots) == fewest_steps(60, slots)
}

test passes_needed {
  0, 3                   => 0
  3, 3                   => 1
  4, 3                   => 2
  9, 3                   => 2
  10, 3                  => 3
  500, 1                 => 500
  2147483647, 2147483646 => 2
  2147483647, 2          => 65535
}
