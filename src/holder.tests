import ./survey { built_in_model }

fn snapshot_of(step: Size) -> Snapshot {
  var snapshot = Snapshot.at_rest(built_in_model())
  for _ in 0..step { snapshot.advance() }
  snapshot
}

// Node 1, with a clock and a record of all that it has sent.
data Rig { holder: Holder, now: Ms = 0, out: Outbox = Outbox {} }

fn Rig.new(slots: Size) -> Rig {
  Rig { holder: Holder(1, slots, Timing { latency: 1 }, built_in_model()) }
}

fn Rig.deliver(edit self, from: NodeId, take message: messages.Message) {
  @holder.receive(Envelope { from, to: 1, message }, @now, edit @out)
}

fn Rig.order(edit self, wanted: List<Size>, known: List<Location> = []) {
  @deliver(imager_id, :orders(Orders { sent_at: @now, wanted, known: Frozen.of(known) }))
}

fn Rig.wait(edit self, ms: Ms) {
  for _ in 0..ms {
    @holder.tick(@now, edit @out)
    @now += 1
  }
}

// What it would report now. Taking stock of a copy leaves the real one's next report as it was.
fn Rig.status(self) -> Status {
  var holder = copy @holder
  _ = holder.take_stock()
  holder.status(@now)
}

fn Rig.held(self) -> List<Size> { @status().held }

fn Rig.last_source(self) -> Source? {
  if @out.events.last() is some(:rebuilding(_, _, source)) { source } else { none }
}

fn Rig.fetches_sent(self) -> Int { @out.envelopes.count(sent => sent.message is :fetch(_)) }

test "it builds what it's asked for, the latest step first, and says so" {
  var rig = Rig(2)
  rig.order([2, 3])
  rig.wait(29)
  expect rig.held() == []
  rig.wait(1)
  expect rig.held() == [3] and rig.holder.slots.snapshot(3) == snapshot_of(3)
  expect rig.out.envelopes.last()?.message is some(:status(status)) and status.held == [3]
  rig.wait(100)
  expect rig.held() == [2, 3] and rig.out.steps_computed == 5
}

test "it takes on no more than it has slots for, and frees what's no longer wanted" {
  var rig = Rig(2)
  rig.order([1, 2, 3])
  rig.wait(100)
  expect rig.held() == [1, 2]
  rig.order([2, 3])
  rig.wait(10)
  expect rig.held() == [2, 3] and rig.last_source()?.origin == :own_slot
}

test "orders that were overtaken are ignored" {
  var rig = Rig(1)
  rig.wait(5)
  rig.order([1])
  rig.deliver(imager_id, :orders(Orders { sent_at: 4, wanted: [], known: Frozen.of([]) }))
  expect rig.holder.slots_in_use() == 1
}

test "it fetches a peer's snapshot, and drops any that it didn't ask for" {
  var rig = Rig(2)
  rig.order([6], known: [Location { step: 5, holder: 2 }])
  expect rig.out.envelopes == [Envelope { from: 1, to: 2, message: :fetch(5) }]
  rig.deliver(2, :snapshot(snapshot_of(4)))
  expect rig.holder.slots.snapshot(4) is none
  rig.deliver(2, :snapshot(snapshot_of(5)))
  rig.deliver(2, :snapshot(snapshot_of(5)))
  rig.wait(10)
  expect rig.held() == [6] and rig.out.steps_computed == 1 and rig.holder.slots_in_use() == 1
}

test "it gives out a copy of what it has, and nothing else" {
  var rig = Rig(1)
  rig.order([2])
  rig.wait(20)
  rig.out.envelopes.clear()
  rig.deliver(3, :fetch(1))
  rig.deliver(3, :fetch(2))
  expect rig.out.envelopes == [Envelope { from: 1, to: 3, message: :snapshot(snapshot_of(2)) }]
}

test "once a peer has been slow, it prefers an earlier snapshot on another" {
  var rig = Rig(2)
  known: List<Location> = [Location { step: 8, holder: 3 }, Location { step: 9, holder: 2 }]
  rig.order([10], known)
  expect rig.last_source() == Source { step: 9, origin: :peer(2), fetch_ms: 7 }
  rig.wait(41)
  rig.deliver(2, :snapshot(snapshot_of(9)))
  rig.order([], known)
  rig.order([11], known)
  expect rig.last_source() == Source { step: 8, origin: :peer(3), fetch_ms: 7 }
}

test "its own slots, its peers' and the wave at rest all compete to start a stretch" {
  var rig = Rig(4)
  rig.order([5])
  rig.wait(50)
  rig.out.events.clear()
  known: List<Location> = [Location { step: 5, holder: 2 }, Location { step: 8, holder: 3 }]
  rig.order([5, 2, 7, 9], known)
  expect rig.out.events == [
    :rebuilding(1, 2, Source.at_rest()),
    :rebuilding(1, 7, Source { step: 5, origin: :own_slot, fetch_ms: 0 }),
    :rebuilding(1, 9, Source { step: 8, origin: :peer(3), fetch_ms: 7 }),
  ]
  rig.deliver(3, :snapshot(snapshot_of(8)))
  rig.wait(50)
  expect rig.held() == [5, 2, 7, 9] and rig.out.steps_computed == 5 + 2 + 2 + 1
}

test "a snapshot that's no longer wanted can still start the stretch that takes its slot" {
  var rig = Rig(1)
  rig.order([8])
  rig.wait(each(70, 80))  // It's on its way to step 8, or has finished.
  reached = rig.out.steps_computed
  rig.order([9], known: [Location { step: 5, holder: 2 }])
  expect rig.last_source() == Source { step: reached, origin: :own_slot, fetch_ms: 0 }
  rig.wait(20)
  expect rig.held() == [9] and rig.out.steps_computed == 9 and rig.fetches_sent() == 0
}

type Step = Int where 1 <= it <= 12
type Pause = Int where 0 <= it <= 60

test "however its orders change, each step is built from the nearest one that it had" (
  changes: List<([Step; 3], Pause)>,
) {
  var rig = Rig(3)
  for (steps, pause) in changes {
    had = rig.holder.slots.in_use.filter_map(slot => slot.step())
    wanted: List<Size> = Set.of(steps).keys().map(step => step)
    rig.out.events.clear()
    rig.order(wanted)
    for event in rig.out.events {
      :rebuilding(_, target, source) = event else panic("a helper only tells of its stretches")
      expect source.step == (had.filter(step => step <= target).max() else 0)
    }

    expect rig.holder.slots.in_use.map(slot => slot.target).sorted() == wanted.sorted()
    rig.wait(pause)
  }

  rig.wait(360)
  expect rig.held().size == rig.holder.slots_in_use()
}

test "a peer's estimate moves halfway to each fetch, counted from the first request" {
  var rig = Rig(1)
  known: List<Location> = [Location { step: 9, holder: 2 }]
  for (target, took, expected) in [(10, 41, 7), (11, 10, 24), (12, 0, 17)] {
    rig.order([target], known)
    expect rig.last_source()?.fetch_ms == expected
    rig.wait(took)
    rig.deliver(2, :snapshot(snapshot_of(9)))
    rig.order([], known)
  }
}

test "a fetch starts over if its snapshot has gone" {
  var rig = Rig(1)
  rig.order([9], known: [Location { step: 8, holder: 2 }, Location { step: 4, holder: 3 }])
  rig.order([9], known: [Location { step: 4, holder: 3 }])
  expect rig.last_source()?.origin == :peer(3) and rig.fetches_sent() == 2
}

test "it asks again at each heartbeat, and reports a stall when its patience runs out" {
  var rig = Rig(1)
  rig.order([9], known: [Location { step: 8, holder: 2 }])
  rig.wait(144)
  expect rig.fetches_sent() == 6 and rig.status().stalled_on == []
  rig.wait(1)
  expect rig.status().stalled_on == [2]
  rig.deliver(2, :snapshot(snapshot_of(8)))
  expect rig.status().stalled_on == []
}

test "a snapshot from a peer that it didn't ask is dropped" {
  var rig = Rig(1)
  rig.order([6], known: [Location { step: 5, holder: 2 }])
  rig.deliver(3, :snapshot(snapshot_of(5)))
  expect rig.holder.slots.snapshot(5) is none
}

test "with nothing new to say, it reports once a heartbeat" {
  var rig = Rig(1)
  rig.wait(60)
  times = rig.out.envelopes.filter_map(sent => {
    if sent.message is :status(status) { status.sent_at } else { none }
  })

  expect times == [0, 24, 48]
}

test "a peer that it hasn't tried is expected to take an average round trip within a rack" {
  var rig = Rig { holder: Holder(1, 1, Timing { latency: 10 }, built_in_model()) }
  rig.order([9], known: [Location { step: 8, holder: 2 }])
  expect rig.last_source()?.fetch_ms == 15 + 15 + 4
}
