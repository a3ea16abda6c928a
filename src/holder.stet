// The rules that every node follows to lend its slots: fill them with the steps that it's asked
// for, each from the cheapest snapshot that it knows of, and give a copy to whoever asks.
import bitset { BitSet }
import ./messages { Envelope, Location, Orders, Outbox, Status, imager_id }
import ./snapshot { Scene, Snapshot }
import ./sources { NodeId, Source }
import ./timing { Ms, Timing, near_transfer_ms, step_ms }

data Fetch { from: Location, started_at: Ms, asked_at: Ms }

data Stretch { target: Size, source: Source }

type Content = awaited(Fetch) | filled(Snapshot)

// A stretch is computed in place, in the slot that will keep its last step. So a node has no
// snapshots outside its slots, and one that arrives with no slot waiting for it is dropped.
data Slot { target: Size, content: Content, worked_ms: Ms = 0 }

fn Slot.step(self) -> Size? {
  if @content is :filled(snapshot) { snapshot.step } else { none }
}

fn Slot.is_finished(self) -> Bool { @step() == @target }

spec fn Slot.holds(self, step: Int) -> Bool {
  @target == step and @content is :filled(snapshot) and snapshot.step == step
}

// It's the same stretch: it waits for the same snapshot, has just got that, or computes on from it.
spec fn Slot.carries_on(self, had: Slot) -> Bool {
  @target == had.target and match (had.content, @content) {
    (:awaited(before), :awaited(now)) => now.from == before.from
    (:awaited(before), :filled(now)) => now.step == before.from.step
    (:filled(before), :filled(now)) => before.step <= now.step <= before.step + 1
    (:filled(_), :awaited(_)) => false
  }
}

fn Slot.needs_work(self) -> Bool { @step() is some(step) and step < @target }

fn Slot.stalled_on(self, now: Ms, timing: Timing) -> NodeId? {
  :awaited(fetch) = @content else return none
  if now - fetch.started_at > timing.patience() { fetch.from.holder } else { none }
}

// It's waiting for a snapshot that's no longer where it was.
fn Slot.is_stranded(self, known: [Location]) -> Bool {
  @content is :awaited(fetch) and not known.has(fetch.from)
}

fn finished_steps(slots: [Slot]) -> List<Size> {
  slots.filter_map(slot => if slot.is_finished() { slot.target } else { none })
}

// A node may have thousands of slots, but few are unfinished. This saves going through them all.
data SlotIndex {
  targets: BitSet = BitSet(),
  busy: List<Size> = [],  // The position of each slot that may be unfinished, in order.
}

spec fn SlotIndex.describes(self, slots: [Slot]) -> Bool {
  has_targets = every step: Size { @targets.has(step) == slots.any(slot => slot.target == step) }
  has_unfinished = every at, slot in slots { slot.holds(slot.target) or @busy.has(at) }
  has_targets and has_unfinished and @busy.all(at => at < slots.size)
}

fn SlotIndex.of(slots: [Slot]) -> SlotIndex {
  claim result.describes(slots)

  var index = SlotIndex {}
  for at, slot in slots { index.add(at, slot) }

  index
}

fn SlotIndex.add(edit self, at: Size, slot: Slot) {
  @targets.add(slot.target)
  if not slot.is_finished() { @busy.push(at) }
}

pub type Holder {
  pub readonly id: NodeId,
  pub readonly capacity: Size,
  timing: Timing,
  model: Frozen<Scene>,
  slots: List<Slot> = [],
  index: SlotIndex = SlotIndex {},
  known: Frozen<List<Location>> = Frozen.of([]),
  ordered_at: Ms = 0,
  fetch_times: Map<NodeId, Ms> = Map(),
  pub readonly last_held: List<Size> = [],  // Its finished steps when it last took stock.
  needs_stocktaking: Bool = false,          // Whether those may have changed since.
  reported_at: Ms? = none,
}
  // No node exceeds its snapshot slots.
  claim @slots.size <= @capacity
  claim every method { @capacity == old @capacity and @id == old @id }
  claim @slots.all_distinct(slot => slot.target)
  claim every slot in @slots {
    if slot.content is :awaited(fetch) { fetch.from.holder != @id }
  }

  // What it keeps to save time is never out of date.
  claim @index.describes(@slots)
  claim @needs_stocktaking or @last_held == finished_steps(@slots)

  // Whatever code starts a stretch, or starts one over, has to use the cheapest snapshot.
  claim every method {
    every slot in @slots {
      (old @slots).any(had => slot.carries_on(had)) or @starts_well(slot, old @slots)
    }
  }

pub fn Holder.new(id: NodeId, capacity: Size, timing: Timing, model: Frozen<Scene>) -> Holder {
  claim result.capacity == capacity and result.id == id

  Holder { id, capacity, timing, model }
}

pub fn Holder.slots_in_use(self) -> Size { @slots.size }

pub fn Holder.snapshot(self, step: Size) -> read Snapshot? {
  claim if result is some(snapshot) { snapshot.step == step }

  if not @index.targets.has(step) and @index.busy.all(at => @slots[at].step() != step) {
    return none
  }

  // The latest slots are the likeliest to be asked for.
  for slot in reverse @slots {
    if slot.content is :filled(snapshot) and snapshot.step == step { return snapshot }
  }

  none
}

pub fn Holder.status(self, now: Ms) -> Status {
  claim every step: Size {
    result.held.has(step) == @slots.any(slot => slot.holds(step))
  }

  Status {
    sent_at: now,
    ordered_at: @ordered_at,
    held: finished_steps(@slots),
    stalled_on: @stalled_on(now),
  }
}

pub fn Holder.stalled_on(self, now: Ms) -> List<NodeId> {
  @index.busy.filter_map(at => @slots[at].stalled_on(now, @timing))
}

// Returns true if its finished steps have changed since the last call.
pub fn Holder.take_stock(edit self) -> Bool {
  claim @last_held == finished_steps(@slots) and result == (@last_held != old @last_held)

  if not replace(edit @needs_stocktaking, false) { return false }
  @index.busy.retain(at => not @slots[at].is_finished())
  before = replace(edit @last_held, finished_steps(@slots))
  before != @last_held
}

pub fn Holder.receive(edit self, take envelope: Envelope, now: Ms, edit out: Outbox) {
  match take envelope.message {
    :orders(orders) => @obey(orders, now, edit out)
    :fetch(step) => if @snapshot(step) is some(snapshot) {
      out.send(@id, envelope.from, :snapshot(snapshot))
    }
    :snapshot(snapshot) => @accept(envelope.from, snapshot, now)
    :status(_) => panic("a status only goes to the imager's planner")
  }
}

pub fn Holder.obey(edit self, orders: Orders, now: Ms, edit out: Outbox) {
  spec is_latest = orders.sent_at >= old @ordered_at
  claim if is_latest { @known == orders.known } else { identical(self, old self) }

  // Each stretch that it starts or starts over is from the cheapest snapshot that really exists.
  claim every slot in @slots { (old @slots).has(slot) or @starts_well(slot, old @slots) }

  // It frees what isn't wanted, and leaves nothing out of orders that fit.
  claim if is_latest { @slots.all(slot => orders.wanted.has(slot.target)) }
  claim if is_latest and orders.wanted.size <= @capacity {
    every target in orders.wanted { @has_slot_for(target) }
  }

  claim out.envelopes.all(sent => sent.message is :fetch(_) or (old out.envelopes).has(sent))

  if orders.sent_at < @ordered_at { return }
  @ordered_at = orders.sent_at
  @known = orders.known

  // A stranded fetch starts over.
  if @index.busy.any(at => @slots[at].is_stranded(orders.known)) {
    @free(slot => slot.is_stranded(orders.known))
  }

  // The sources are chosen before any snapshot is freed, since that one may be the cheapest.
  stretches = @choose_stretches(orders.wanted)
  prove every stretch in stretches { @is_well_chosen(stretch.source, stretch.target, old @slots) }

  // A stretch whose source is no longer wanted takes over its slot.
  wanted = BitSet.of(orders.wanted)
  for stretch in stretches {
    invariant every slot in @slots { (old @slots).has(slot) or @starts_well(slot, old @slots) }

    if not @has_taken_on(stretch.target) and @find_spare(stretch.source, wanted) is some(at) {
      out.events.push(:rebuilding(@id, stretch.target, stretch.source))
      @slots[at].target = stretch.target
      @index = SlotIndex.of(@slots)
      @needs_stocktaking = true
    }
  }

  if not wanted.has_all(@index.targets) { @free(slot => not wanted.has(slot.target)) }
  for at, stretch in stretches {
    invariant if orders.wanted.size <= @capacity {
      every target in orders.wanted {
        @has_slot_for(target)
          or any later in at..stretches.size { stretches[later].target == target }
      }
    }

    proof pigeonhole(@slots, slot => slot.target, orders.wanted)
    if @slots.size < @capacity and not @has_taken_on(stretch.target) {
      slot = @start_stretch(stretch, now, edit out)
      if slot.is_finished() { @needs_stocktaking = true }
      @index.add(@slots.size, slot)
      @slots.push(slot)
    }
  }
}

fn Holder.free(edit self, is_freed: fn(Slot) -> Bool) {
  claim every slot in @slots { (old @slots).has(slot) and not is_freed(slot) }
  claim every slot in old @slots { is_freed(slot) or @slots.has(slot) }

  @slots.retain(slot => not is_freed(slot))
  @index = SlotIndex.of(@slots)
  @needs_stocktaking = true
}

// A stretch for each wanted step that has no slot yet.
fn Holder.choose_stretches(self, wanted: [Size]) -> List<Stretch> {
  claim every stretch in result {
    wanted.has(stretch.target) and @is_well_chosen(stretch.source, stretch.target, @slots)
  }

  claim every target in wanted {
    @has_slot_for(target) or result.any(stretch => stretch.target == target)
  }

  var stretches = List<Stretch>()
  for target in wanted {
    if not @has_taken_on(target) {
      stretches.push(Stretch { target, source: @cheapest_source(target) })
    }
  }

  stretches
}

// The slot that has this source, if it's no longer wanted for anything else.
fn Holder.find_spare(self, source: Source, wanted: BitSet) -> Size? {
  if source.origin is not :own_slot { return none }
  @slots.find_where(slot => slot.step() == source.step and not wanted.has(slot.target))
}

fn Holder.has_taken_on(self, step: Size) -> Bool { @index.targets.has(step) }

pub spec fn Holder.has_slot_for(self, step: Int) -> Bool { @slots.any(slot => slot.target == step) }

// The estimated time to fill a slot from a snapshot of this step, which is on this node.
spec fn Holder.cost_from(self, step: Int, holder: NodeId, target: Int) -> Int {
  fetching = @fetch_times.get(holder) else (3 * @timing.latency + near_transfer_ms)
  (if holder == @id { 0 } else { fetching }) + (target - step) * step_ms
}

// Nothing is cheaper: not the wave at rest, a peer's snapshot, or one in the slots that it had,
// even if it has just been told to free that.
spec fn Holder.is_cheapest(self, step: Int, holder: NodeId, target: Int, had: [Slot]) -> Bool {
  cost = @cost_from(step, holder, target)
  beats_own = every other in had {
    if other.content is :filled(own) and own.step <= target {
      cost <= @cost_from(own.step, @id, target)
    }
  }

  beats_peers = every place in @known {
    if place.holder != @id and place.step <= target {
      cost <= @cost_from(place.step, place.holder, target)
    }
  }

  cost <= @cost_from(0, @id, target) and beats_own and beats_peers
}

// It's at or below the target, the node really had it or has heard of it, and nothing is cheaper.
spec fn Holder.is_best(self, step: Int, holder: NodeId, target: Int, had: [Slot]) -> Bool {
  exists = if holder == @id {
    step == 0 or had.any(slot => slot.content is :filled(own) and own.step == step)
  } else {
    @known.any(place => place.step == step and place.holder == holder)
  }

  exists and step <= target and @is_cheapest(step, holder, target, had)
}

spec fn Holder.starts_well(self, slot: Slot, had: [Slot]) -> Bool {
  match slot.content {
    :filled(snapshot) => @is_best(snapshot.step, @id, slot.target, had)
    :awaited(fetch) =>
      fetch.from.holder != @id and @is_best(fetch.from.step, fetch.from.holder, slot.target, had)
  }
}

spec fn Holder.is_well_chosen(self, source: Source, target: Int, had: [Slot]) -> Bool {
  match source.origin {
    :at_rest => @is_best(0, @id, target, had)
    :own_slot => @is_best(source.step, @id, target, had)
    :peer(holder) => holder != @id and @is_best(source.step, holder, target, had)
  }
}

fn Holder.start_stretch(self, stretch: Stretch, now: Ms, edit out: Outbox) -> Slot {
  Stretch { target, source } = stretch
  out.events.push(:rebuilding(@id, target, source))
  content: Content = match source.origin {
    :at_rest => :filled(Snapshot.at_rest(@model))
    :own_slot => :filled(@snapshot(source.step) else panic("it was chosen from the slots"))
    :peer(holder) => {
      out.send(@id, holder, :fetch(source.step))
      :awaited(Fetch {
        from: Location { step: source.step, holder },
        started_at: now,
        asked_at: now,
      })
    }
  }

  Slot { target, content }
}

fn Holder.fetch_estimate(self, peer: NodeId) -> Ms {
  @fetch_times.get(peer) else @timing.usual_fetch()
}

fn Holder.cheapest_source(self, target: Size) -> Source {
  claim @is_well_chosen(result, target, @slots)

  own: List<Source> = match @latest_own_step(target) {
    some(step) => [Source { step, origin: :own_slot, fetch_ms: 0 }]
    none => []
  }

  remote = @known.filter(place => place.holder != @id).map(place => {
    Source {
      step: place.step,
      origin: :peer(place.holder),
      fetch_ms: @fetch_estimate(place.holder),
    }
  })

  sources.cheapest(own + remote, target)
}

// Of its own snapshots at or below a target, only the latest can be the cheapest.
fn Holder.latest_own_step(self, target: Size) -> Size? {
  claim if result is some(step) { step <= target and @slots.any(slot => slot.step() == step) }
  claim every slot in @slots {
    if slot.step() is some(step) and step <= target { result is some(latest) and step <= latest }
  }

  var latest: Size? = none
  for slot in @slots {
    if slot.step() is some(step) and step <= target { latest = max(step, latest else 0) }
  }

  latest
}

fn Holder.accept(edit self, peer: NodeId, take snapshot: Snapshot, now: Ms) {
  from = Location { step: snapshot.step, holder: peer }
  for at in @index.busy {
    if @slots[at].content is :awaited(fetch) and fetch.from == from {
      @fetch_times[peer] = (@fetch_estimate(peer) + now - fetch.started_at) / 2
      @slots[at].content = :filled(snapshot)
      @needs_stocktaking = true
      return
    }
  }
}

// A request or its answer may have been lost. It keeps asking until the imager changes the plan.
pub fn Holder.repeat_requests(edit self, now: Ms, edit out: Outbox) {
  claim out.envelopes.all(sent => sent.message is :fetch(_) or (old out.envelopes).has(sent))

  for at in @index.busy {
    edit slot = @slots[at]
    if edit slot.content is :awaited(fetch) and now - fetch.asked_at >= @timing.heartbeat() {
      fetch.asked_at = now
      out.send(@id, fetch.from.holder, :fetch(fetch.from.step))
    }
  }
}

// Spends one millisecond on the latest unfinished step, since that will be consumed first.
pub fn Holder.work(edit self, edit out: Outbox) {
  claim out.steps_computed == old out.steps_computed + Snapshot.advance.calls.size

  at = @index.busy.max_by(at => (@slots[at].needs_work(), @slots[at].target)) else return
  edit slot = @slots[at]
  if not slot.needs_work() { return }
  slot.worked_ms += 1
  if slot.worked_ms == step_ms and edit slot.content is :filled(snapshot) {
    snapshot.advance()
    slot.worked_ms = 0
    out.steps_computed += 1
    if slot.is_finished() { @needs_stocktaking = true }
  }
}

// One millisecond in the life of a helper.
pub fn Holder.tick(edit self, now: Ms, edit out: Outbox) {
  @work(edit out)
  @repeat_requests(now, edit out)
  if @take_stock() or @reported_at is not some(last) or now - last >= @timing.heartbeat() {
    @reported_at = now
    out.send(@id, imager_id, :status(@status(now)))
  }
}
