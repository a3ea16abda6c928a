// One node's slots, and what it keeps to save going through them all in each millisecond.
import bitset { BitSet }
import ./messages { Location }
import ./snapshot { Snapshot }
import ./sources { NodeId }
import ./timing { Ms, Timing, step_ms }

pub data Fetch { from: Location, started_at: Ms, asked_at: Ms }

pub type Content = awaited(Fetch) | filled(Snapshot)

// A stretch is computed in place, in the slot that will keep its last step. So a node has no
// snapshots outside its slots, and one that arrives with no slot waiting for it is dropped.
pub data Slot { target: Size, content: Content, worked_ms: Ms = 0 }

pub fn Slot.step(self) -> Size? {
  if @content is :filled(snapshot) { snapshot.step } else { none }
}

fn Slot.is_finished(self) -> Bool { @step() == @target }

pub spec fn Slot.holds(self, step: Int) -> Bool {
  @target == step and @content is :filled(snapshot) and snapshot.step == step
}

// It's the same stretch: it waits for the same snapshot, has just got that, or computes on from it.
pub spec fn Slot.carries_on(self, had: Slot) -> Bool {
  @target == had.target and match (had.content, @content) {
    (:awaited(before), :awaited(now)) => now.from == before.from
    (:awaited(before), :filled(now)) => now.step == before.from.step
    (:filled(before), :filled(now)) => before.step <= now.step <= before.step + 1
    (:filled(_), :awaited(_)) => false
  }
}

fn Slot.needs_work(self) -> Bool { @step() is some(step) and step < @target }

fn Slot.stalled_on(self, now: Ms, timing: Timing) -> NodeId? {
  :awaited(fetch) = @content else return none
  if now - fetch.started_at > timing.patience() { fetch.from.holder } else { none }
}

// It's waiting for a snapshot that's no longer where it was.
fn Slot.is_stranded(self, known: [Location]) -> Bool {
  @content is :awaited(fetch) and not known.has(fetch.from)
}

fn finished_steps(slots: [Slot]) -> List<Size> {
  slots.filter_map(slot => if slot.is_finished() { slot.target } else { none })
}

// A node may have thousands of slots, but few are unfinished. A slot stays busy until it's found
// finished on taking stock, so filling it or working on it leaves the index as it is.
data SlotIndex {
  targets: BitSet = BitSet(),
  busy: List<Size> = [],     // The position of each slot that may be unfinished, in order.
  is_rebuilt: Bool = false,  // Whether it was made afresh since stock was last taken.
}

spec fn SlotIndex.describes(self, slots: [Slot]) -> Bool {
  has_targets = every step: Size { @targets.has(step) == slots.any(slot => slot.target == step) }
  has_unfinished = every at, slot in slots { slot.holds(slot.target) or @busy.has(at) }
  has_targets and has_unfinished and @busy.all(at => at < slots.size)
}

fn SlotIndex.of(slots: [Slot]) -> SlotIndex {
  claim result.describes(slots) and result.is_rebuilt

  var index = SlotIndex { is_rebuilt: true }
  for at, slot in slots {
    index.targets.add(slot.target)
    if not slot.is_finished() { index.busy.push(at) }
  }

  index
}

pub type Slots {
  pub readonly in_use: List<Slot> = [],
  index: SlotIndex = SlotIndex {},
  stock: List<Size> = [],  // The finished steps when stock was last taken.
}
  claim @in_use.all_distinct(slot => slot.target)
  // What it keeps to save time is never out of date.
  claim @index.describes(@in_use)
  claim if @is_settled() { @stock == finished_steps(@in_use) }

// Nothing that could change the finished steps has happened since stock was last taken.
pub spec fn Slots.is_settled(self) -> Bool {
  not @index.is_rebuilt and every at, slot in @in_use {
    if @index.busy.has(at) { not slot.holds(slot.target) }
  }
}

pub fn Slots.new() -> Slots { Slots {} }

// Returns true if the finished steps have changed since the last call.
pub fn Slots.take_stock(edit self) -> Bool {
  claim @stock == finished_steps(@in_use) and result == (@stock != old @stock)
  claim @is_settled() and identical(@in_use, old @in_use)

  if not @index.is_rebuilt and not @index.busy.any(at => @in_use[at].is_finished()) { return false }
  @index.is_rebuilt = false
  @index.busy.retain(at => not @in_use[at].is_finished())
  before = replace(edit @stock, finished_steps(@in_use))
  before != @stock
}

// The steps that are finished, which can only be read once stock has been taken.
pub fn Slots.finished(self) -> [Size] {
  proved require @is_settled()
  claim every step: Size { result.has(step) == @in_use.any(slot => slot.holds(step)) }

  @stock
}

pub fn Slots.is_busy(self) -> Bool { not @index.busy.is_empty() }

pub fn Slots.has_target(self, step: Size) -> Bool { @index.targets.has(step) }

pub fn Slots.snapshot(self, step: Size) -> read Snapshot? {
  claim if result is some(snapshot) { snapshot.step == step }

  // A miss has to be quick, since the imager asks in every millisecond that it waits. A slot only
  // has a step that's its target, or that it's busy passing through.
  if not @has_target(step) and @index.busy.all(at => @in_use[at].step() != step) { return none }

  // The latest slots are the likeliest to be asked for.
  for slot in reverse @in_use {
    if slot.content is :filled(snapshot) and snapshot.step == step { return snapshot }
  }

  none
}

pub fn Slots.stalled_on(self, now: Ms, timing: Timing) -> List<NodeId> {
  @index.busy.filter_map(at => @in_use[at].stalled_on(now, timing))
}

pub fn Slots.add(edit self, take slot: Slot) {
  proved require not @has_target(slot.target)
  claim @in_use == old @in_use + [slot]

  @index.targets.add(slot.target)
  @index.busy.push(@in_use.size)
  @in_use.push(slot)
}

// The slot keeps what it has, and computes on from there.
pub fn Slots.retarget(edit self, at: Size, target: Size) {
  proved require not @has_target(target)

  @in_use[at].target = target
  @index = SlotIndex.of(@in_use)
}

pub fn Slots.free_stranded(edit self, known: [Location]) {
  if @index.busy.any(at => @in_use[at].is_stranded(known)) {
    @free(slot => slot.is_stranded(known))
  }
}

pub fn Slots.free_unwanted(edit self, wanted: BitSet) {
  if not wanted.has_all(@index.targets) { @free(slot => not wanted.has(slot.target)) }
}

// This rebuilds the index, so its callers first check that there's something to free.
fn Slots.free(edit self, is_freed: fn(Slot) -> Bool) {
  claim every slot in @in_use { (old @in_use).has(slot) and not is_freed(slot) }
  claim every slot in old @in_use { is_freed(slot) or @in_use.has(slot) }

  @in_use.retain(slot => not is_freed(slot))
  @index = SlotIndex.of(@in_use)
}

// Fills the slot that's waiting for this snapshot, if there is one, and returns when that began.
pub fn Slots.fill(edit self, peer: NodeId, take snapshot: Snapshot) -> Ms? {
  from = Location { step: snapshot.step, holder: peer }
  for at in @index.busy {
    if @in_use[at].content is :awaited(fetch) and fetch.from == from {
      @in_use[at].content = :filled(snapshot)
      return fetch.started_at
    }
  }

  none
}

// Calls `ask` for each snapshot that hasn't been asked for in the last heartbeat.
pub fn Slots.ask_again(edit self, now: Ms, timing: Timing, ask: fn(Location)) {
  for at in @index.busy {
    invariant @in_use.size == old @in_use.size and every place, slot in @in_use {
      slot.carries_on((old @in_use)[place]) and slot.step() == (old @in_use)[place].step()
    }

    edit slot = @in_use[at]
    if edit slot.content is :awaited(fetch) and now - fetch.asked_at >= timing.heartbeat() {
      fetch.asked_at = now
      ask(fetch.from)
    }
  }
}

// Spends one millisecond on the latest unfinished step, since that will be consumed first. Returns
// true if that completes a step of the wave.
pub fn Slots.work(edit self) -> Bool {
  claim Snapshot.advance.calls.size == if result { 1 } else { 0 }

  at = @index.busy.max_by(at => (@in_use[at].needs_work(), @in_use[at].target)) else return false
  edit slot = @in_use[at]
  if not slot.needs_work() { return false }
  slot.worked_ms += 1
  if slot.worked_ms == step_ms and edit slot.content is :filled(snapshot) {
    snapshot.advance()
    slot.worked_ms = 0
    return true
  }

  false
}
