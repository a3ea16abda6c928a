test "an outage reads back as it's written" (outage: Outage) {
  expect Outage.read("{outage}") == outage
}

test "anything else is refused" {
  text = each("", "2", "2@", "@5", "2@5+", "2@-5", "2@5+6+7", "2@5@6", "2@99999999999999999999")
  expect Outage.read(text) is none
}

test "it covers one node, from its start until just before its end" {
  outage = Outage { node: 2, start: 10, length: 5 }
  expect [9, 10, 14, 15].map(now => outage.covers(2, now)) == [false, true, true, false]
  expect not outage.covers(1, 10)
  expect Outage { node: 2, start: 10 }.covers(2, 1_000_000)
}
