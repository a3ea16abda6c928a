fn own(step: Size) -> Source { Source { step, origin: :own_slot, fetch_ms: 0 } }
fn remote(step: Size, fetch_ms: Ms) -> Source { Source { step, origin: :peer(1), fetch_ms } }

test "with nothing at or below the target, a stretch starts from rest" {
  expect cheapest([], 5) == Source.at_rest()
  expect cheapest([own(6)], 5) == Source.at_rest()
}

test "a nearer snapshot is only fetched if that's quicker than computing up to it" {
  expect cheapest([own(40), remote(42, 19)], 50) == remote(42, 19)
  expect cheapest([remote(42, 21), own(40)], 50) == own(40)
  expect cheapest([remote(2, 21)], 2) == Source.at_rest()
}

test "a tie goes to the later snapshot" {
  expect cheapest([own(40), remote(42, 20)], 50) == remote(42, 20)
  expect cheapest([remote(42, 20), own(40)], 50) == remote(42, 20)
}
