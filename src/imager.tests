import ./deadline { moved }
import ./messages { Location, Message }
import ./recording { built_in_recording }
import ./survey { built_in_model }

pub fn move_deadline(edit imager: Imager, at: Ms) { imager.deadline = moved(imager.deadline, at) }

// For testing what it does with its helpers, where it would otherwise give up on them.
pub fn lift_deadline(edit imager: Imager) { move_deadline(edit imager, 1 << 50) }

// An imager whose helpers are played by the test. Its heartbeat is 24 ms, its patience 144 ms, and
// a first bench is 576 ms.
data Desk { imager: Imager, now: Ms = 0, out: Outbox = Outbox {} }

fn Desk.new(helpers: [NodeId]) -> Desk {
  Desk { imager: Imager(built_in_recording(20), slots: 2, helpers, Timing { latency: 1 }) }
}

fn Desk.deliver(edit self, from: NodeId, take message: Message) {
  @imager.receive(Envelope { from, to: imager_id, message }, @now, edit @out)
}

fn Desk.hear(edit self, from: NodeId, held: List<Size> = [], stalled_on: List<NodeId> = []) {
  @deliver(from, :status(Status { sent_at: @now, ordered_at: @now, held, stalled_on }))
}

// Time passes, in which only these helpers are heard from. They finish nothing.
fn Desk.wait(edit self, ms: Ms, heard: [NodeId] = []) {
  for _ in 0..ms {
    for helper in heard { @hear(helper) }
    @imager.tick(@now, edit @out)
    @now += 1
  }
}

fn Desk.respacings(self) -> List<(NodeId, Cause)> {
  @out.events.filter_map(event => {
    if event is :respaced(change) { (change.node, change.cause) } else { none }
  })
}

fn Desk.last_orders(self, helper: NodeId) -> Orders {
  sent = @out.envelopes.last_where(sent => sent.to == helper) else panic("nothing was sent")
  :orders(orders) = sent.message else panic("it wasn't sent orders")
  orders
}

// Has helper 2 complain of helper 1, and returns how long that one is then benched for.
fn Desk.next_bench(edit self) -> Ms {
  @hear(2, stalled_on: [1])
  start = @now
  loop {
    @hear(1)
    if @imager.roster.is_active(1) { return @now - start }
    @wait(1, heard: [2])
  }
}

test "a helper's bench doubles each time, until it delivers a snapshot" {
  var desk = Desk([1, 2])
  lift_deadline(edit desk.imager)
  expect desk.next_bench() == 576 and desk.next_bench() == 1152
  desk.deliver(1, :snapshot(Snapshot.at_rest(built_in_model())))
  expect desk.next_bench() == 576 and desk.next_bench() == 1152
}

test "asking for a snapshot doesn't shorten a bench, and nor does another helper's delivery" {
  var desk = Desk([1, 2])
  lift_deadline(edit desk.imager)
  expect desk.next_bench() == 576
  desk.deliver(1, :fetch(5))
  desk.deliver(2, :snapshot(Snapshot.at_rest(built_in_model())))
  expect desk.next_bench() == 1152
}

test "a benched helper can't get another benched, and isn't benched twice for one stall" {
  var desk = Desk([1, 2, 3])
  desk.hear(2, stalled_on: [1, 1])
  desk.hear(3, stalled_on: [1])
  desk.hear(1, stalled_on: [2, imager_id])
  expect desk.respacings() == [(1, :stalled)]
}

test "a status that was overtaken gets nobody benched" {
  var desk = Desk([1, 2])
  desk.wait(5, heard: [1, 2])
  desk.deliver(2, :status(Status { sent_at: 3, ordered_at: 0, held: [], stalled_on: [1] }))
  expect desk.respacings() == []
}

test "every helper that has gone silent is benched as soon as the imager's patience runs out" {
  var desk = Desk([1, 2, 3])
  desk.wait(145, heard: [2])
  expect desk.respacings() == []
  desk.wait(1, heard: [2])
  expect desk.respacings() == [(1, :silent), (3, :silent)]
}

test "news of a snapshot, and of its loss, changes the orders without waiting for a heartbeat" {
  var desk = Desk([1, 2])
  desk.wait(1)
  [first] = desk.last_orders(1).wanted else panic("helper 1 starts the forward pass")
  expect desk.last_orders(2).wanted == []

  desk.hear(1, held: [first])
  desk.wait(1)
  expect desk.last_orders(2).known.value == [Location { step: first, holder: 1 }]
  expect desk.last_orders(2).wanted != []

  desk.hear(2, stalled_on: [1])
  desk.wait(1)
  expect desk.last_orders(1).wanted == [] and desk.last_orders(2).known.value == []
}

test "a step only counts as built in a status that follows the orders for it" {
  var desk = Desk([1, 2])
  desk.wait(5, heard: [1, 2])
  desk.hear(2, stalled_on: [1])
  desk.wait(30, heard: [2])  // Helper 2 is given the first step at 5 ms, and reminded at 24.
  [step] = desk.last_orders(2).wanted else panic("helper 2 starts the forward pass again")
  ordered_at = each(4, 5, 24)
  desk.deliver(2, :status(Status { sent_at: 35, ordered_at, held: [step], stalled_on: [] }))
  expect desk.imager.plan.known().size == if ordered_at >= 5 { 1 } else { 0 }
}

// The snapshots that it tells the nodes to build on.
pub fn listed_snapshots(imager: Imager) -> List<Location> { imager.plan.known() }
