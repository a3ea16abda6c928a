test "a deadline is one and a half times the lone time, and a second" {
  usual = Deadline(steps: 600, slots: 6)
  expect usual.lone_ms[600] == 40_140 and usual.at == 61_210
  expect Deadline(steps: 1, slots: 1).at == 1045
}

test "it presses once the steps to go would take all of the time that's left" {
  deadline = Deadline(steps: 2, slots: 1)
  expect deadline.lone_ms == [0, 30, 70] and deadline.at == 1105
  expect not deadline.is_pressing(1034, to_go: 2) and deadline.is_pressing(1035, to_go: 2)
  expect not deadline.is_pressing(1074, to_go: 1) and deadline.is_pressing(1075, to_go: 1)
}

test "the lone times at the limits of size" {
  expect Deadline(100_000, slots: 1).lone_ms.last() == 50_002_500_000
  expect Deadline(100_000, slots: 6).lone_ms.last() == 16_548_600  // As a real run takes.
  expect Deadline(100_000, slots: 20_000).lone_ms.last() == 3_800_000
}

pub fn moved(deadline: Deadline, at: Ms) -> Deadline { Deadline { ..deadline, at } }
