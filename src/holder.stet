// The rules that every node follows to lend its slots: fill them with the steps that it's asked
// for, each from the cheapest snapshot that it knows of, and give a copy to whoever asks.
import ./messages { Envelope, Location, Orders, Outbox, Status, imager_id }
import ./snapshot { Snapshot }
import ./sources { NodeId, Source }
import ./timing { Ms, Timing, near_transfer_ms, step_ms }

data Fetch { from: Location, started_at: Ms, asked_at: Ms }

type Content = awaited(Fetch) | filled(Snapshot)

// A stretch is computed in place, in the slot that will keep its last step. So a node has no
// snapshots outside its slots, and one that arrives with no slot waiting for it is dropped.
data Slot { target: Size, content: Content, worked_ms: Ms = 0 }

fn Slot.step(self) -> Size? {
  if @content is :filled(snapshot) { snapshot.step } else { none }
}

fn Slot.is_finished(self) -> Bool { @step() == @target }

spec fn Slot.holds(self, step: Int) -> Bool {
  @target == step and @content is :filled(snapshot) and snapshot.step == step
}

fn Slot.needs_work(self) -> Bool { @step() is some(step) and step < @target }

fn Slot.stalled_on(self, now: Ms, timing: Timing) -> NodeId? {
  :awaited(fetch) = @content else return none
  if now - fetch.started_at > timing.patience() { fetch.from.holder } else { none }
}

pub type Holder {
  pub readonly id: NodeId,
  pub readonly capacity: Size,
  timing: Timing,
  slots: List<Slot> = [],
  known: List<Location> = [],
  ordered_at: Ms = 0,
  fetch_times: Map<NodeId, Ms> = Map(),
  reported: Status? = none,
}
  // No node exceeds its snapshot slots.
  claim @slots.size <= @capacity
  claim every method { @capacity == old @capacity and @id == old @id }
  claim @slots.all_distinct(slot => slot.target)
  claim every slot in @slots {
    if slot.content is :awaited(fetch) { fetch.from.holder != @id }
  }

  // Whatever code takes on a new step has to start it from the cheapest snapshot.
  claim every method {
    every slot in @slots {
      (old @slots).any(had => had.target == slot.target) or @is_cheapest(slot, old @slots)
    }
  }

pub fn Holder.new(id: NodeId, capacity: Size, timing: Timing) -> Holder {
  claim result.capacity == capacity and result.id == id

  Holder { id, capacity, timing }
}

pub fn Holder.slots_in_use(self) -> Size { @slots.size }

pub fn Holder.snapshot(self, step: Size) -> read Snapshot? {
  claim if result is some(snapshot) { snapshot.step == step }

  for slot in @slots {
    if slot.content is :filled(snapshot) and snapshot.step == step { return snapshot }
  }

  none
}

pub fn Holder.status(self, now: Ms) -> Status {
  claim every step: Size {
    result.held.has(step) == @slots.any(slot => slot.holds(step))
  }

  Status {
    sent_at: now,
    held: @slots.filter_map(slot => if slot.is_finished() { slot.target } else { none }),
    stalled_on: @slots.filter_map(slot => slot.stalled_on(now, @timing)),
  }
}

pub fn Holder.receive(edit self, take envelope: Envelope, now: Ms, edit out: Outbox) {
  match take envelope.message {
    :orders(orders) => @obey(orders, now, edit out)
    :fetch(step) => if @snapshot(step) is some(snapshot) {
      out.send(@id, envelope.from, :snapshot(snapshot))
    }
    :snapshot(snapshot) => @accept(envelope.from, snapshot, now)
    :status(_) => panic("a status only goes to the imager's planner")
  }
}

pub fn Holder.obey(edit self, orders: Orders, now: Ms, edit out: Outbox) {
  spec is_latest = orders.sent_at >= old @ordered_at
  claim if is_latest { @known == orders.known } else { identical(self, old self) }

  // Each stretch that it starts or starts over is from the cheapest snapshot that really exists.
  claim every slot in @slots {
    (old @slots).has(slot)
      or (@is_cheapest(slot, old @slots) and slot.starts_from(old @slots, orders.known))
  }

  // It frees what isn't wanted, and leaves nothing out of orders that fit.
  claim if is_latest { @slots.all(slot => orders.wanted.has(slot.target)) }
  claim if is_latest and orders.wanted.size <= @capacity {
    every target in orders.wanted { @has_slot_for(target) }
  }

  if orders.sent_at < @ordered_at { return }
  @ordered_at = orders.sent_at
  @known = orders.known

  // A fetch starts over if its snapshot is no longer where it was.
  @slots.retain(slot => {
    is_in_vain = slot.content is :awaited(fetch) and not orders.known.has(fetch.from)
    orders.wanted.has(slot.target) and not is_in_vain
  })

  for at, target in orders.wanted {
    invariant @slots.all_distinct(slot => slot.target)
    invariant if orders.wanted.size <= @capacity {
      every done in 0..at { @has_slot_for(orders.wanted[done]) }
    }

    proof pigeonhole(@slots, slot => slot.target, orders.wanted)
    if @slots.size < @capacity and not @slots.any(slot => slot.target == target) {
      @slots.push(@start_stretch(target, now, edit out))
    }
  }
}

pub spec fn Holder.has_slot_for(self, step: Int) -> Bool { @slots.any(slot => slot.target == step) }

// The estimated time to fill a slot from a snapshot of this step, which is on this node.
spec fn Holder.cost_from(self, step: Int, holder: NodeId, target: Int) -> Int {
  fetching = @fetch_times.get(holder) else (3 * @timing.latency + near_transfer_ms)
  (if holder == @id { 0 } else { fetching }) + (target - step) * step_ms
}

spec fn Holder.cost_of(self, slot: Slot) -> Int {
  match slot.content {
    :filled(snapshot) => @cost_from(snapshot.step, @id, slot.target)
    :awaited(fetch) => @cost_from(fetch.from.step, fetch.from.holder, slot.target)
  }
}

// Nothing is cheaper: not the wave at rest, a peer's snapshot, or one in the slots that it had,
// even if it has just been told to free that.
spec fn Holder.is_cheapest(self, slot: Slot, had: [Slot]) -> Bool {
  cost = @cost_of(slot)
  beats_own = every other in had {
    if other.content is :filled(own) and own.step <= slot.target {
      cost <= @cost_from(own.step, @id, slot.target)
    }
  }

  beats_peers = every place in @known {
    if place.holder != @id and place.step <= slot.target {
      cost <= @cost_from(place.step, place.holder, slot.target)
    }
  }

  cost <= @cost_from(0, @id, slot.target) and beats_own and beats_peers
}

// It starts at or below its target, from something that the node really has or has heard of.
spec fn Slot.starts_from(self, own: [Slot], known: [Location]) -> Bool {
  match @content {
    :filled(snapshot) => snapshot.step <= @target
      and (snapshot.step == 0 or own.any(slot => slot.step() == snapshot.step))
    :awaited(fetch) => fetch.from.step <= @target and known.has(fetch.from)
  }
}

fn Holder.start_stretch(self, target: Size, now: Ms, edit out: Outbox) -> Slot {
  claim result.target == target and result.starts_from(@slots, @known)
  claim @is_cheapest(result, @slots)

  source = @cheapest_source(target)
  out.events.push(:rebuilding(@id, target, source))
  content: Content = match source.origin {
    :at_rest => :filled(Snapshot.at_rest(:uniform))
    :own_slot => :filled(@snapshot(source.step) else panic("it was chosen from the slots"))
    :peer(holder) => {
      out.send(@id, holder, :fetch(source.step))
      :awaited(Fetch {
        from: Location { step: source.step, holder },
        started_at: now,
        asked_at: now,
      })
    }
  }

  Slot { target, content }
}

fn Holder.fetch_estimate(self, peer: NodeId) -> Ms {
  @fetch_times.get(peer) else @timing.usual_fetch()
}

fn Holder.cheapest_source(self, target: Size) -> Source {
  own = @slots.filter_map(slot => slot.step()
    .map(step => Source { step, origin: :own_slot, fetch_ms: 0 }))
  remote = @known.filter(place => place.holder != @id).map(place => {
    Source {
      step: place.step,
      origin: :peer(place.holder),
      fetch_ms: @fetch_estimate(place.holder),
    }
  })

  sources.cheapest(own + remote, target)
}

fn Holder.accept(edit self, peer: NodeId, take snapshot: Snapshot, now: Ms) {
  from = Location { step: snapshot.step, holder: peer }
  for at in 0..@slots.size {
    if @slots[at].content is :awaited(fetch) and fetch.from == from {
      @fetch_times[peer] = (@fetch_estimate(peer) + now - fetch.started_at) / 2
      @slots[at].content = :filled(snapshot)
      return
    }
  }
}

// A request or its answer may have been lost. It keeps asking until the imager changes the plan.
pub fn Holder.repeat_requests(edit self, now: Ms, edit out: Outbox) {
  claim out.envelopes.all(sent => sent.message is :fetch(_) or (old out.envelopes).has(sent))

  for edit slot in @slots {
    if edit slot.content is :awaited(fetch) and now - fetch.asked_at >= @timing.heartbeat() {
      fetch.asked_at = now
      out.send(@id, fetch.from.holder, :fetch(fetch.from.step))
    }
  }
}

// Spends one millisecond on the latest unfinished step, since that will be consumed first.
pub fn Holder.work(edit self, edit out: Outbox) {
  claim out.steps_computed == old out.steps_computed + Snapshot.advance.calls.size

  at = @slots.find_max_by(slot => (slot.needs_work(), slot.target)) else return
  edit slot = @slots[at]
  if not slot.needs_work() { return }
  slot.worked_ms += 1
  if slot.worked_ms == step_ms and edit slot.content is :filled(snapshot) {
    snapshot.advance()
    slot.worked_ms = 0
    out.steps_computed += 1
  }
}

// One millisecond in the life of a helper.
pub fn Holder.tick(edit self, now: Ms, edit out: Outbox) {
  @work(edit out)
  @repeat_requests(now, edit out)
  status = @status(now)
  is_up_to_date = @reported is some(last)
    and last.held == status.held
    and now - last.sent_at < @timing.heartbeat()
  if not is_up_to_date {
    @reported = status
    out.send(@id, imager_id, :status(status))
  }
}
