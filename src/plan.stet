// The imager's plan of which node holds which step. It only learns what has happened from the
// nodes' statuses, so it may be behind.
import ./messages { Location, imager_id }
import ./sources { NodeId }
import ./spacing
import ./timing { consume_ms, step_ms }

// Reversing a gap takes longer than computing it once, because of transfers and repeats.
const lead_factor = 2

// A snapshot is only ordered once the one below it is built, so that their work isn't done twice.
type Stage = waiting | ordered | built

// A planned snapshot. `room` is how many slots may be used to reverse the gap above it.
data Mark { step: Size, holder: NodeId, room: Size, stage: Stage = :waiting }

// The unplanned steps just above `base`. A mark in it would be inserted at `index`.
data Gap { index: Size, base: Size, length: Size, room: Size }

pub type Plan {
  pub readonly slots_per_node: Size,
  lenders: List<NodeId>,
  cursor: Size,          // The step that the backward pass needs next.
  first_room: Size = 0,  // The room of the gap above step 0.
  marks: List<Mark> = [],
}
  claim @slots_per_node >= 1
  claim every method { @slots_per_node == old @slots_per_node }
  // No node is given more marks than it has slots.
  claim every node: NodeId { count_on(@marks, node) <= @slots_per_node }

spec fn count_on(marks: [Mark], node: NodeId) -> Int { marks.count(mark => mark.holder == node) }

// The imager keeps its own slots for the steps that it's about to consume, unless it's alone.
fn lenders_among(helpers: [NodeId]) -> List<NodeId> {
  if helpers.is_empty() { [imager_id] } else { helpers }
}

pub fn Plan.new(steps: Size, slots_per_node: Size, helpers: [NodeId]) -> Plan {
  require slots_per_node >= 1

  var plan = Plan { slots_per_node, lenders: lenders_among(helpers), cursor: steps }
  plan.respace()
  plan
}

pub fn Plan.total_slots(self) -> Size { @lenders.size * @slots_per_node }

// How many slots to space the snapshots for. Up to half are left over for working ahead, which cuts
// the waiting but repeats more steps, as long as the helpers can keep up with those.
fn Plan.spacing_slots(self) -> Size {
  total = @total_slots()
  if @is_alone() { return total }
  affordable = max(spacing.passes_needed(@cursor, total), @lenders.size * consume_ms / step_ms)
  max(total.ceil_div(2), spacing.slots_needed(@cursor, affordable))
}

fn Plan.is_alone(self) -> Bool { @lenders == [imager_id] }

fn Plan.is_lent(self, mark: Mark) -> Bool { mark.holder != imager_id or @is_alone() }

fn Plan.free_slots(self, node: NodeId) -> Size {
  @slots_per_node - @marks.count(mark => mark.holder == node)
}

// The gap below the mark at this index, or above the last mark.
fn Plan.gap(self, index: Size) -> Gap {
  (base, room) = if @marks.get(index - 1) is some(mark) {
    (mark.step, mark.room)
  } else {
    (0, @first_room)
  }

  end = @marks.get(index)?.step else (@cursor + 1)
  Gap { index, base, length: end - base - 1, room }
}

// Frees the steps that have been consumed, plans what comes next, and orders what can be started.
pub fn Plan.update(edit self, cursor: Size) {
  @cursor = cursor
  @marks.retain(mark => mark.step <= cursor)
  while @gap_to_split() is some(gap) { @split(gap) }

  var is_base_built = true
  for edit mark in @marks {
    if mark.stage is :waiting and is_base_built { mark.stage = :ordered }
    is_base_built = mark.stage is :built
  }
}

// The most urgent gap that can have another snapshot now. That snapshot keeps its slot while all
// the gaps above it are reversed, so it mustn't take one that any of them is counting on.
fn Plan.gap_to_split(self) -> Gap? {
  var lent_below = @marks.count(mark => @is_lent(mark))
  if lent_below == @total_slots() { return none }

  var chosen: Gap? = none
  for index in reverse 0..=@marks.size {
    if @marks.get(index) is some(mark) and @is_lent(mark) { lent_below -= 1 }
    gap = @gap(index)
    if gap.length == 0 { continue }
    if chosen is not some(best) or @slack_ms(gap) < @slack_ms(best) { chosen = gap }
    if lent_below + min(gap.room, gap.length) >= @total_slots() { break }
  }

  chosen
}

// How long the work on a gap can be put off before the backward pass would have to wait for it.
fn Plan.slack_ms(self, gap: Gap) -> Int {
  (@cursor - gap.base - gap.length) * consume_ms - gap.length * step_ms * lead_factor
}

fn Plan.split(edit self, gap: Gap) {
  step = gap.base + spacing.first_stride(gap.length, gap.room)
  @marks.insert(gap.index, Mark { step, holder: @choose_holder(gap, step), room: gap.room - 1 })
}

// A short stretch stays with its base, where it needs no transfer. Others go to the idlest node.
fn Plan.choose_holder(self, gap: Gap, step: Size) -> NodeId {
  base_holder = @marks.get(gap.index - 1)?.holder
  with_room = @lenders.filter(node => @free_slots(node) > 0)
  if step - gap.base <= 2 and base_holder is some(node) and with_room.has(node) { return node }
  with_room.min_by(node => (@steps_to_compute(node), -@free_slots(node)))
    else panic("a gap's room is backed by free slots")
}

fn Plan.steps_to_compute(self, node: NodeId) -> Int {
  var total = 0
  for index, mark in @marks {
    if mark.holder == node and mark.stage is not :built { total += @gap(index).length + 1 }
  }

  total
}

// Once the imager has a copy of a step, the helper's slot is free again. Returns true if any of
// this was news.
pub fn Plan.note_held(edit self, node: NodeId, held: [Size]) -> ignorable Bool {
  var is_news = false
  for index in 0..@marks.size {
    mark = @marks[index]
    is_awaited = if mark.holder == node {
      mark.stage is :ordered
    } else {
      node == imager_id and mark.stage is not :waiting
    }

    if is_awaited and held.has(mark.step) and (mark.holder == node or @free_slots(node) > 0) {
      @marks[index] = Mark { ..mark, holder: node, stage: :built }
      is_news = true
    }
  }

  is_news
}

pub fn Plan.known(self) -> List<Location> {
  @marks
    .filter(mark => mark.stage is :built)
    .map(mark => Location { step: mark.step, holder: mark.holder })
}

pub fn Plan.wanted_on(self, node: NodeId) -> List<Size> {
  // A node is never ordered to hold more than it has slots for.
  claim result.size <= @slots_per_node

  var wanted = if node == imager_id { @steps_to_prefetch() } else { List<Size>() }
  for at, mark in @marks {
    invariant wanted.size <= @slots_per_node - count_on(@marks, node) + count_on(@marks[..at], node)

    if mark.holder == node and mark.stage is not :waiting { wanted.push(mark.step) }
  }

  wanted
}

// The imager's free slots go to the very next steps, with none skipped. So it always has a slot for
// the step that it's waiting for.
fn Plan.steps_to_prefetch(self) -> List<Size> {
  claim result.size <= @slots_per_node - count_on(@marks, imager_id)

  free = @free_slots(imager_id)
  var steps = List<Size>(), next = @cursor
  for mark in reverse @marks {
    if mark.step != next or mark.stage is not :built or steps.size == free { break }
    if mark.holder != imager_id { steps.push(mark.step) }
    next -= 1
  }

  steps
}

// Gives up the snapshots of every helper but these, and respaces for the slots that they have.
pub fn Plan.set_helpers(edit self, helpers: [NodeId]) {
  @lenders = lenders_among(helpers)
  @give_up(mark => mark.holder != imager_id and not helpers.has(mark.holder))
}

// A helper may restart before anyone has missed it. Returns true, and respaces, if it no longer has
// a snapshot that it had built.
pub fn Plan.note_losses(edit self, node: NodeId, held: [Size]) -> Bool {
  if not @marks.any(mark => mark.is_missing(node, held)) { return false }
  @give_up(mark => mark.is_missing(node, held))
  true
}

fn Mark.is_missing(self, node: NodeId, held: [Size]) -> Bool {
  @holder == node and @stage is :built and not held.has(@step)
}

// Work that's under way goes on if its base is still there. All that hasn't begun is planned
// afresh.
fn Plan.give_up(edit self, is_lost: fn(Mark) -> Bool) {
  var kept = List<Mark>(), is_base_lost = false
  for at, mark in @marks {
    invariant every node: NodeId { count_on(kept, node) <= count_on(@marks[..at], node) }

    if mark.stage is :built { is_base_lost = is_lost(mark) }
    if not is_lost(mark) and not is_base_lost and mark.stage is not :waiting { kept.push(mark) }
  }

  @marks = kept
  @respace()
}

// Shares the slots out among the gaps, so that each needs at most one pass more than a fresh start
// would. If the survivors are bunched below a long gap, the cheapest of them have to make way.
fn Plan.respace(edit self) {
  @first_room = @spacing_slots()
  passes = spacing.passes_needed(@cursor, @first_room)
  while @share_out_slots(passes) is some(crowded) {
    below = List.filled_by(crowded.index, index => index).filter(index => @is_lent(@marks[index]))
    cheapest = below.min_by(index => @gap(index).length)
      else panic("a gap with nothing below it has room enough")
    _ = @marks.remove(cheapest)
  }
}

// Sets each mark's room. It stops at the first gap that can't have enough, and returns that.
fn Plan.share_out_slots(edit self, passes: Int) -> Gap? {
  var lent_below = 0
  for index in 0..@marks.size {
    if @is_lent(@marks[index]) { lent_below += 1 }
    above = @gap(index + 1)
    available = @total_slots() - lent_below
    if available < spacing.slots_needed(above.length, passes + 1) { return above }
    wanted = max(@first_room - lent_below, spacing.slots_needed(above.length, passes))
    @marks[index].room = min(wanted, available)
  }

  none
}
