// The rules that every node follows to lend its slots: fill them with the steps that it's asked
// for, each from the cheapest snapshot that it knows of, and give a copy to whoever asks.
import bitset { BitSet }
import ./messages { Envelope, Location, Orders, Outbox, Status, imager_id }
import ./slots { Content, Fetch, Slot, Slots }
import ./snapshot { Scene, Snapshot }
import ./sources { NodeId, Source }
import ./timing { Ms, Timing, near_transfer_ms, step_ms }

data Stretch { target: Size, source: Source }

pub type Holder {
  pub readonly id: NodeId,
  pub readonly capacity: Size,
  timing: Timing,
  model: Frozen<Scene>,
  pub readonly slots: Slots = Slots(),
  known: Frozen<List<Location>> = Frozen.of([]),
  ordered_at: Ms = 0,
  fetch_times: Map<NodeId, Ms> = Map(),
  reported_at: Ms? = none,
}
  // No node exceeds its snapshot slots.
  claim @slots.in_use.size <= @capacity
  claim every method { @capacity == old @capacity and @id == old @id }
  claim every slot in @slots.in_use {
    if slot.content is :awaited(fetch) { fetch.from.holder != @id }
  }

  // Whatever code starts a stretch, or starts one over, has to use the cheapest snapshot.
  claim every method {
    every slot in @slots.in_use {
      (old @slots.in_use).any(had => slot.carries_on(had)) or @starts_well(slot, old @slots.in_use)
    }
  }

pub fn Holder.new(id: NodeId, capacity: Size, timing: Timing, model: Frozen<Scene>) -> Holder {
  claim result.capacity == capacity and result.id == id

  Holder { id, capacity, timing, model }
}

pub fn Holder.slots_in_use(self) -> Size { @slots.in_use.size }

fn Holder.status(self, now: Ms) -> Status {
  proved require @slots.is_settled()
  claim every step: Size {
    result.held.has(step) == @slots.in_use.any(slot => slot.holds(step))
  }

  Status {
    sent_at: now,
    ordered_at: @ordered_at,
    held: @slots.finished(),
    stalled_on: @stalled_on(now),
  }
}

pub fn Holder.stalled_on(self, now: Ms) -> List<NodeId> { @slots.stalled_on(now, @timing) }

// Returns true if its finished steps have changed since the last call.
pub fn Holder.take_stock(edit self) -> Bool { @slots.take_stock() }

pub fn Holder.receive(edit self, take envelope: Envelope, now: Ms, edit out: Outbox) {
  match take envelope.message {
    :orders(orders) => @obey(orders, now, edit out)
    :fetch(step) => if @slots.snapshot(step) is some(snapshot) {
      out.send(@id, envelope.from, :snapshot(snapshot))
    }
    :snapshot(snapshot) => @accept(envelope.from, snapshot, now)
    :status(_) => panic("a status only goes to the imager's planner")
  }
}

pub fn Holder.obey(edit self, orders: Orders, now: Ms, edit out: Outbox) {
  spec is_latest = orders.sent_at >= old @ordered_at
  claim if is_latest { @known == orders.known } else { identical(self, old self) }

  // Each stretch that it starts or starts over is from the cheapest snapshot that really exists.
  claim every slot in @slots.in_use {
    (old @slots.in_use).has(slot) or @starts_well(slot, old @slots.in_use)
  }

  // It frees what isn't wanted, and leaves nothing out of orders that fit.
  claim if is_latest { @slots.in_use.all(slot => orders.wanted.has(slot.target)) }
  claim if is_latest and orders.wanted.size <= @capacity {
    every target in orders.wanted { @has_slot_for(target) }
  }

  claim out.envelopes.all(sent => sent.message is :fetch(_) or (old out.envelopes).has(sent))

  if orders.sent_at < @ordered_at { return }
  @ordered_at = orders.sent_at
  @known = orders.known

  // A stranded fetch starts over, as a new stretch.
  @slots.free_stranded(orders.known)

  // The sources are chosen before any snapshot is freed, since that one may be the cheapest.
  stretches = @choose_stretches(orders.wanted)
  wanted = BitSet.of(orders.wanted)
  @start_in_spare_slots(stretches, wanted, edit out)

  // It has the snapshots that it began with, so what's cheapest now was cheapest then.
  prove have_same_snapshots(@slots.in_use, old @slots.in_use)
  prove every slot in @slots.in_use {
    (old @slots.in_use).has(slot) or @starts_well(slot, old @slots.in_use)
  }

  @start_in_new_slots(stretches, wanted, now, edit out)

  // If it ran out of slots, they all have wanted steps. So orders that fit have no others.
  proof pigeonhole(@slots.in_use, slot => slot.target, orders.wanted)
}

// A stretch for each wanted step that has no slot yet.
fn Holder.choose_stretches(self, wanted: [Size]) -> List<Stretch> {
  claim @are_well_chosen(result) and result.all(stretch => wanted.has(stretch.target))
  claim every target in wanted {
    @has_slot_for(target) or result.any(stretch => stretch.target == target)
  }

  var stretches = List<Stretch>()
  for target in wanted {
    if not @slots.has_target(target) {
      stretches.push(Stretch { target, source: @cheapest_source(target) })
    }
  }

  stretches
}

// A stretch whose source is no longer wanted takes over its slot.
fn Holder.start_in_spare_slots(edit self, stretches: [Stretch], wanted: BitSet, edit out: Outbox) {
  proved require @are_well_chosen(stretches)
  claim @only_retargets(old @slots.in_use, wanted)

  for stretch in stretches {
    if not @slots.has_target(stretch.target) and @find_spare(stretch.source, wanted) is some(at) {
      out.events.push(:rebuilding(@id, stretch.target, stretch.source))
      @slots.retarget(at, stretch.target)
    }
  }
}

// The other stretches each need a slot of their own, so the unwanted ones make way.
fn Holder.start_in_new_slots(
  edit self,
  stretches: [Stretch],
  wanted: BitSet,
  now: Ms,
  edit out: Outbox,
) {
  proved require @are_well_chosen(stretches), stretches.all(stretch => wanted.has(stretch.target))
  claim every slot in @slots.in_use {
    wanted.has(slot.target)
      and ((old @slots.in_use).has(slot) or @starts_well(slot, old @slots.in_use))
  }

  claim every slot in old @slots.in_use { not wanted.has(slot.target) or @slots.in_use.has(slot) }
  claim @slots_in_use() == @capacity or every stretch in stretches { @has_slot_for(stretch.target) }
  claim out.envelopes.all(sent => sent.message is :fetch(_) or (old out.envelopes).has(sent))

  @slots.free_unwanted(wanted)
  for stretch in stretches {
    if @slots_in_use() < @capacity and not @slots.has_target(stretch.target) {
      @slots.add(@start_stretch(stretch, now, edit out))
    }
  }
}

// The slot that has this source, if it's no longer wanted for anything else.
fn Holder.find_spare(self, source: Source, wanted: BitSet) -> Size? {
  if source.origin is not :own_slot { return none }
  @slots.in_use.find_where(slot => slot.step() == source.step and not wanted.has(slot.target))
}

fn Holder.start_stretch(self, stretch: Stretch, now: Ms, edit out: Outbox) -> Slot {
  Stretch { target, source } = stretch
  out.events.push(:rebuilding(@id, target, source))
  content: Content = match source.origin {
    :at_rest => :filled(Snapshot.at_rest(@model))
    :own_slot => :filled(@slots.snapshot(source.step) else panic("it was chosen from the slots"))
    :peer(holder) => {
      out.send(@id, holder, :fetch(source.step))
      :awaited(Fetch {
        from: Location { step: source.step, holder },
        started_at: now,
        asked_at: now,
      })
    }
  }

  Slot { target, content }
}

fn Holder.fetch_estimate(self, peer: NodeId) -> Ms {
  @fetch_times.get(peer) else @timing.usual_fetch()
}

fn Holder.cheapest_source(self, target: Size) -> Source {
  claim @is_well_chosen(result, target, @slots.in_use)

  own: List<Source> = match @latest_own_step(target) {
    some(step) => [Source { step, origin: :own_slot, fetch_ms: 0 }]
    none => []
  }

  remote = @known.filter(place => place.holder != @id).map(place => {
    Source {
      step: place.step,
      origin: :peer(place.holder),
      fetch_ms: @fetch_estimate(place.holder),
    }
  })

  sources.cheapest(own + remote, target)
}

// Of its own snapshots at or below a target, only the latest can be the cheapest.
fn Holder.latest_own_step(self, target: Size) -> Size? {
  claim if result is some(step) {
    step <= target and @slots.in_use.any(slot => slot.step() == step)
  }

  claim every slot in @slots.in_use {
    if slot.step() is some(step) and step <= target { result is some(latest) and step <= latest }
  }

  var latest: Size? = none
  for slot in @slots.in_use {
    if slot.step() is some(step) and step <= target { latest = max(step, latest else 0) }
  }

  latest
}

fn Holder.accept(edit self, peer: NodeId, take snapshot: Snapshot, now: Ms) {
  started_at = @slots.fill(peer, snapshot) else return
  @fetch_times[peer] = (@fetch_estimate(peer) + now - started_at) / 2
}

// A request or its answer may have been lost. It keeps asking until the imager changes the plan.
pub fn Holder.repeat_requests(edit self, now: Ms, edit out: Outbox) {
  claim out.envelopes.all(sent => sent.message is :fetch(_) or (old out.envelopes).has(sent))

  @slots.ask_again(now, @timing, from => out.send(@id, from.holder, :fetch(from.step)))
}

pub fn Holder.work(edit self, edit out: Outbox) {
  claim out.steps_computed == old out.steps_computed + Snapshot.advance.calls.size

  if @slots.work() { out.steps_computed += 1 }
}

// One millisecond in the life of a helper.
pub fn Holder.tick(edit self, now: Ms, edit out: Outbox) {
  // In a large pool, most helpers have nothing to do in most milliseconds.
  if @slots.is_busy() {
    @work(edit out)
    @repeat_requests(now, edit out)
  }

  if @take_stock() or @reported_at is not some(last) or now - last >= @timing.heartbeat() {
    @reported_at = now
    out.send(@id, imager_id, :status(@status(now)))
  }
}

// The rest are the terms of the claims above.

pub spec fn Holder.has_slot_for(self, step: Int) -> Bool {
  @slots.in_use.any(slot => slot.target == step)
}

// The estimated time to fill a slot from a snapshot of this step, which is on this node.
spec fn Holder.cost_from(self, step: Int, holder: NodeId, target: Int) -> Int {
  fetching = @fetch_times.get(holder) else (3 * @timing.latency + near_transfer_ms)
  (if holder == @id { 0 } else { fetching }) + (target - step) * step_ms
}

// Nothing is cheaper: not the wave at rest, a peer's snapshot, or one in the slots that it had,
// even if it has just been told to free that.
spec fn Holder.is_cheapest(self, step: Int, holder: NodeId, target: Int, had: [Slot]) -> Bool {
  cost = @cost_from(step, holder, target)
  beats_own = every other in had {
    if other.content is :filled(own) and own.step <= target {
      cost <= @cost_from(own.step, @id, target)
    }
  }

  beats_peers = every place in @known {
    if place.holder != @id and place.step <= target {
      cost <= @cost_from(place.step, place.holder, target)
    }
  }

  cost <= @cost_from(0, @id, target) and beats_own and beats_peers
}

// It's at or below the target, the node really had it or has heard of it, and nothing is cheaper.
spec fn Holder.is_best(self, step: Int, holder: NodeId, target: Int, had: [Slot]) -> Bool {
  exists = if holder == @id {
    step == 0 or had.any(slot => slot.content is :filled(own) and own.step == step)
  } else {
    @known.any(place => place.step == step and place.holder == holder)
  }

  exists and step <= target and @is_cheapest(step, holder, target, had)
}

spec fn Holder.starts_well(self, slot: Slot, had: [Slot]) -> Bool {
  match slot.content {
    :filled(snapshot) => @is_best(snapshot.step, @id, slot.target, had)
    :awaited(fetch) =>
      fetch.from.holder != @id and @is_best(fetch.from.step, fetch.from.holder, slot.target, had)
  }
}

spec fn Holder.is_well_chosen(self, source: Source, target: Int, had: [Slot]) -> Bool {
  match source.origin {
    :at_rest => @is_best(0, @id, target, had)
    :own_slot => @is_best(source.step, @id, target, had)
    :peer(holder) => holder != @id and @is_best(source.step, holder, target, had)
  }
}

spec fn Holder.are_well_chosen(self, stretches: [Stretch]) -> Bool {
  every stretch in stretches {
    @is_well_chosen(stretch.source, stretch.target, @slots.in_use)
  }
}

// Each slot has what it had. Only an unwanted one has a new target, and is the best start for that.
spec fn Holder.only_retargets(self, had: [Slot], wanted: BitSet) -> Bool {
  @slots.in_use.size == had.size and every at, slot in @slots.in_use {
    slot.content == had[at].content
      and (slot == had[at] or (not wanted.has(had[at].target) and @starts_well(slot, had)))
  }
}

spec fn have_same_snapshots(a: [Slot], b: [Slot]) -> Bool {
  every step: Size {
    a.any(slot => slot.step() == step) == b.any(slot => slot.step() == step)
  }
}
