import ./survey { built_in_model }

fn snapshot_of(step: Size) -> Snapshot {
  var snapshot = Snapshot.at_rest(built_in_model())
  for _ in 0..step { snapshot.advance() }
  snapshot
}

// Node 1, with a clock and a record of all that it has sent.
data Bench { holder: Holder, now: Ms = 0, out: Outbox = Outbox {} }

fn Bench.new(slots: Size) -> Bench {
  Bench { holder: Holder(1, slots, Timing { latency: 1 }, built_in_model()) }
}

fn Bench.deliver(edit self, from: NodeId, take message: messages.Message) {
  @holder.receive(Envelope { from, to: 1, message }, @now, edit @out)
}

fn Bench.order(edit self, wanted: List<Size>, known: List<Location> = []) {
  @deliver(imager_id, :orders(Orders { sent_at: @now, wanted, known: Frozen.of(known) }))
}

fn Bench.wait(edit self, ms: Ms) {
  for _ in 0..ms {
    @holder.tick(@now, edit @out)
    @now += 1
  }
}

fn Bench.held(self) -> List<Size> { @holder.status(@now).held }

fn Bench.last_source(self) -> Source? {
  if @out.events.last() is some(:rebuilding(_, _, source)) { source } else { none }
}

fn Bench.fetches_sent(self) -> Int { @out.envelopes.count(sent => sent.message is :fetch(_)) }

test "it builds what it's asked for, the latest step first, and says so" {
  var bench = Bench(2)
  bench.order([2, 3])
  bench.wait(29)
  expect bench.held() == []
  bench.wait(1)
  expect bench.held() == [3] and bench.holder.snapshot(3) == snapshot_of(3)
  expect bench.out.envelopes.last()?.message is some(:status(status)) and status.held == [3]
  bench.wait(100)
  expect bench.held() == [2, 3] and bench.out.steps_computed == 5
}

test "it takes on no more than it has slots for, and frees what's no longer wanted" {
  var bench = Bench(2)
  bench.order([1, 2, 3])
  bench.wait(100)
  expect bench.held() == [1, 2]
  bench.order([2, 3])
  bench.wait(10)
  expect bench.held() == [2, 3] and bench.last_source()?.origin == :own_slot
}

test "orders that were overtaken are ignored" {
  var bench = Bench(1)
  bench.wait(5)
  bench.order([1])
  bench.deliver(imager_id, :orders(Orders { sent_at: 4, wanted: [], known: Frozen.of([]) }))
  expect bench.holder.slots_in_use() == 1
}

test "it fetches a peer's snapshot, and drops any that it didn't ask for" {
  var bench = Bench(2)
  bench.order([6], known: [Location { step: 5, holder: 2 }])
  expect bench.out.envelopes == [Envelope { from: 1, to: 2, message: :fetch(5) }]
  bench.deliver(2, :snapshot(snapshot_of(4)))
  expect bench.holder.snapshot(4) is none
  bench.deliver(2, :snapshot(snapshot_of(5)))
  bench.deliver(2, :snapshot(snapshot_of(5)))
  bench.wait(10)
  expect bench.held() == [6] and bench.out.steps_computed == 1 and bench.holder.slots_in_use() == 1
}

test "it gives out a copy of what it has, and nothing else" {
  var bench = Bench(1)
  bench.order([2])
  bench.wait(20)
  bench.out.envelopes.clear()
  bench.deliver(3, :fetch(1))
  bench.deliver(3, :fetch(2))
  expect bench.out.envelopes == [Envelope { from: 1, to: 3, message: :snapshot(snapshot_of(2)) }]
}

test "once a peer has been slow, it prefers an earlier snapshot on another" {
  var bench = Bench(2)
  known: List<Location> = [Location { step: 8, holder: 3 }, Location { step: 9, holder: 2 }]
  bench.order([10], known)
  expect bench.last_source() == Source { step: 9, origin: :peer(2), fetch_ms: 7 }
  bench.wait(41)
  bench.deliver(2, :snapshot(snapshot_of(9)))
  bench.order([], known)
  bench.order([11], known)
  expect bench.last_source() == Source { step: 8, origin: :peer(3), fetch_ms: 7 }
}

test "its own slots, its peers' and the wave at rest all compete to start a stretch" {
  var bench = Bench(4)
  bench.order([5])
  bench.wait(50)
  bench.out.events.clear()
  known: List<Location> = [Location { step: 5, holder: 2 }, Location { step: 8, holder: 3 }]
  bench.order([5, 2, 7, 9], known)
  expect bench.out.events == [
    :rebuilding(1, 2, Source.at_rest()),
    :rebuilding(1, 7, Source { step: 5, origin: :own_slot, fetch_ms: 0 }),
    :rebuilding(1, 9, Source { step: 8, origin: :peer(3), fetch_ms: 7 }),
  ]
  bench.deliver(3, :snapshot(snapshot_of(8)))
  bench.wait(50)
  expect bench.held() == [5, 2, 7, 9] and bench.out.steps_computed == 5 + 2 + 2 + 1
}

test "a snapshot that's no longer wanted can still start the stretch that takes its slot" {
  var bench = Bench(1)
  bench.order([8])
  bench.wait(each(70, 80))  // It's on its way to step 8, or has finished.
  reached = bench.out.steps_computed
  bench.order([9], known: [Location { step: 5, holder: 2 }])
  expect bench.last_source() == Source { step: reached, origin: :own_slot, fetch_ms: 0 }
  bench.wait(20)
  expect bench.held() == [9] and bench.out.steps_computed == 9 and bench.fetches_sent() == 0
}

type Step = Int where 1 <= it <= 12
type Pause = Int where 0 <= it <= 60

test "however its orders change, each step is built from the nearest one that it had" (
  changes: List<([Step; 3], Pause)>,
) {
  var bench = Bench(3)
  for (steps, pause) in changes {
    had = bench.holder.slots.filter_map(slot => slot.step())
    wanted: List<Size> = Set.of(steps).keys().map(step => step)
    bench.out.events.clear()
    bench.order(wanted)
    for event in bench.out.events {
      :rebuilding(_, target, source) = event else panic("a helper only tells of its stretches")
      expect source.step == (had.filter(step => step <= target).max() else 0)
    }

    expect bench.holder.slots.map(slot => slot.target).sorted() == wanted.sorted()
    bench.wait(pause)
  }

  bench.wait(360)
  expect bench.held().size == bench.holder.slots_in_use()
}

test "a peer's estimate moves halfway to each fetch, counted from the first request" {
  var bench = Bench(1)
  known: List<Location> = [Location { step: 9, holder: 2 }]
  for (target, took, expected) in [(10, 41, 7), (11, 10, 24), (12, 0, 17)] {
    bench.order([target], known)
    expect bench.last_source()?.fetch_ms == expected
    bench.wait(took)
    bench.deliver(2, :snapshot(snapshot_of(9)))
    bench.order([], known)
  }
}

test "a fetch starts over if its snapshot has gone" {
  var bench = Bench(1)
  bench.order([9], known: [Location { step: 8, holder: 2 }, Location { step: 4, holder: 3 }])
  bench.order([9], known: [Location { step: 4, holder: 3 }])
  expect bench.last_source()?.origin == :peer(3) and bench.fetches_sent() == 2
}

test "it asks again at each heartbeat, and reports a stall when its patience runs out" {
  var bench = Bench(1)
  bench.order([9], known: [Location { step: 8, holder: 2 }])
  bench.wait(144)
  expect bench.fetches_sent() == 6 and bench.holder.status(bench.now).stalled_on == []
  bench.wait(1)
  expect bench.holder.status(bench.now).stalled_on == [2]
  bench.deliver(2, :snapshot(snapshot_of(8)))
  expect bench.holder.status(bench.now).stalled_on == []
}

test "a snapshot from a peer that it didn't ask is dropped" {
  var bench = Bench(1)
  bench.order([6], known: [Location { step: 5, holder: 2 }])
  bench.deliver(3, :snapshot(snapshot_of(5)))
  expect bench.holder.snapshot(5) is none
}

test "with nothing new to say, it reports once a heartbeat" {
  var bench = Bench(1)
  bench.wait(60)
  times = bench.out.envelopes.filter_map(sent => {
    if sent.message is :status(status) { status.sent_at } else { none }
  })

  expect times == [0, 24, 48]
}

test "a peer that it hasn't tried is expected to take an average round trip within a rack" {
  var bench = Bench { holder: Holder(1, 1, Timing { latency: 10 }, built_in_model()) }
  bench.order([9], known: [Location { step: 8, holder: 2 }])
  expect bench.last_source()?.fetch_ms == 15 + 15 + 4
}
