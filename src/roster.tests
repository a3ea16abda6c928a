// Its patience is 144 ms, and a first bench is 576 ms.
fn two_helpers() -> Roster { Roster([1, 2], Timing { latency: 1 }) }

test "a helper is silent once the imager's patience has run out" {
  var roster = two_helpers()
  expect roster.hear(1, sent_at: 99, now: 100)
  expect roster.find_silent(144) is none and roster.find_silent(145) == 2
  roster.bench(2, 145)
  expect roster.active() == [1] and roster.find_silent(244) is none and roster.find_silent(245) == 1
}

test "a status that was overtaken is ignored" {
  var roster = two_helpers()
  expect roster.hear(1, sent_at: 10, now: 11) and not roster.hear(1, sent_at: 9, now: 11)
}

test "a status that was overtaken doesn't count as hearing from its helper" {
  var roster = two_helpers()
  expect roster.hear(1, sent_at: 10, now: 11) and roster.hear(2, sent_at: 99, now: 100)
  expect not roster.hear(1, sent_at: 9, now: 100)
  expect roster.find_silent(155) is none and roster.find_silent(156) == 1
}

test "each bench is twice as long as the last, until the helper delivers" {
  var roster = two_helpers()
  roster.bench(1, 0)
  expect not roster.readmit(1, 575) and roster.readmit(1, 576) and not roster.readmit(1, 577)
  roster.bench(1, 1000)
  expect not roster.readmit(1, 2151) and roster.readmit(1, 2152)
  roster.forgive(1)
  roster.bench(1, 3000)
  expect roster.readmit(1, 3576)
}
