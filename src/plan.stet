// The imager's plan of which node holds which step. It only learns what has happened from the
// nodes' statuses, so it may be behind.
part proofs/plan

import ./messages { Location, SlotCount, imager_id }
import ./sources { NodeId }
import ./spacing { longest_gap }
import ./timing { consume_ms, step_ms }

// Reversing a gap takes longer than computing it once, because of transfers and repeats.
const lead_factor = 2

// A snapshot is only ordered once the one below it is built, so that their work isn't done twice.
type Stage = waiting | ordered | built

// A planned snapshot. `room` is how many slots may be used to reverse the gap above it.
data Mark { step: Size, holder: NodeId, room: SlotCount, stage: Stage = :waiting }

// The unplanned steps just above `base`. A mark in it would be inserted at `index`.
data Gap { index: Size, base: Size, length: Size, room: SlotCount }

// What's planned on one node.
data Load { marks: Size = 0, steps_to_compute: Int = 0 }

pub type Plan {
  pub readonly slots_per_node: Size,
  lenders: List<NodeId>,
  pub readonly cursor: Size,  // The step that the backward pass needs next.
  first_room: SlotCount = 0,  // The room of the gap above step 0.
  marks: List<Mark> = [],
}
  claim @slots_per_node >= 1 and @cursor >= 1
  claim @lenders == [imager_id] or (not @lenders.is_empty() and are_helpers(@lenders))
  claim every mark in @marks {
    1 <= mark.step <= @cursor and (mark.holder == imager_id or @lenders.has(mark.holder))
  }

  claim ascends(@marks)
  claim every method { @slots_per_node == old @slots_per_node }
  // No node is given more marks than it has slots.
  claim every node: NodeId { count_on(@marks, node) <= @slots_per_node }
  // The imager always has a slot for the step that it needs next.
  claim count_early(@marks, @cursor) < @slots_per_node

pub spec fn are_helpers(nodes: [NodeId]) -> Bool {
  nodes.all_distinct(node => node) and not nodes.has(imager_id)
}

spec fn ascends(marks: [Mark]) -> Bool {
  every later in 0..marks.size {
    every earlier in 0..later { marks[earlier].step < marks[later].step }
  }
}

// It's spaced for this helper's slots. Only such a helper has any marks.
pub spec fn Plan.relies_on(self, helper: NodeId) -> Bool {
  helper != imager_id and @lenders.has(helper)
}

// Each gap can be reversed with the slots that the marks below it leave free.
pub spec fn Plan.has_room(self) -> Bool {
  every index in 0..=@marks.size { @has_room_at(index) }
}

spec fn Plan.has_room_at(self, index: Int) -> Bool {
  needed = min(@room_at(index), @length_at(index))
  @length_at(index) == 0 or (needed >= 1 and @lent_below(index) + needed <= @pool())
}

// All of the lenders' slots.
spec fn Plan.pool(self) -> Int { @lenders.size * @slots_per_node }

// These describe the gap below the mark at an index, or above the last mark.
spec fn Plan.base_at(self, index: Int) -> Int { @marks.get(index - 1)?.step else 0 }

spec fn Plan.room_at(self, index: Int) -> Int { @marks.get(index - 1)?.room else @first_room }

spec fn Plan.length_at(self, index: Int) -> Int {
  end = if @marks.get(index) is some(mark) { mark.step } else { @cursor + 1 }
  end - @base_at(index) - 1
}

spec fn Plan.lent_below(self, index: Int) -> Int { count_among(@marks[..index], @lenders) }

spec fn count_among(marks: [Mark], nodes: [NodeId]) -> Int {
  marks.count(mark => nodes.has(mark.holder))
}

spec fn Plan.is_gap(self, gap: Gap) -> Bool {
  gap.index <= @marks.size
    and gap.base == @base_at(gap.index)
    and gap.length == @length_at(gap.index)
    and gap.room == @room_at(gap.index)
}

// A slot is free, and no gap above this one is counting on it.
spec fn Plan.can_split(self, gap: Gap) -> Bool {
  is_spare = every index in gap.index + 1..=@marks.size {
    @length_at(index) == 0 or @lent_below(index) + min(@room_at(index), @length_at(index)) < @pool()
  }

  @is_gap(gap) and gap.length >= 1 and count_among(@marks, @lenders) < @pool() and is_spare
}

// There's a step on order, or the next one to consume is built and only has to reach the imager.
pub spec fn Plan.is_under_way(self) -> Bool {
  @marks.any(mark => mark.stage is :ordered) or @is_next_built()
}

spec fn Plan.is_next_built(self) -> Bool {
  @marks.last() is some(mark) and mark.step == @cursor and mark.stage is :built
}

// How many of the imager's slots hold steps that it doesn't need yet.
spec fn count_early(marks: [Mark], cursor: Int) -> Int {
  marks.count(mark => mark.holder == imager_id and mark.step < cursor)
}

spec fn count_on(marks: [Mark], node: NodeId) -> Int { marks.count(mark => mark.holder == node) }

// The steps that are ordered or built on a node.
pub spec fn Plan.under_way_on(self, node: NodeId) -> [Size] { steps_on(@marks, node) }

spec fn steps_on(marks: [Mark], node: Int) -> [Size] {
  marks.filter(mark => mark.holder == node and mark.stage is not :waiting).map(mark => mark.step)
}

// The imager keeps its own slots for the steps that it's about to consume, unless it's alone.
fn lenders_among(helpers: [NodeId]) -> List<NodeId> {
  if helpers.is_empty() { [imager_id] } else { helpers }
}

pub fn Plan.new(steps: Size, slots_per_node: Size, helpers: [NodeId]) -> Plan {
  require slots_per_node >= 1
  proved require steps >= 1, slots_per_node >= 1, are_helpers(helpers)
  claim result.has_room() and result.cursor == steps and result.slots_per_node == slots_per_node
  claim every node: NodeId { result.relies_on(node) == helpers.has(node) }

  var plan = Plan { slots_per_node, lenders: lenders_among(helpers), cursor: steps }
  plan.respace()
  plan
}

pub fn Plan.total_slots(self) -> SlotCount { @lenders.size * @slots_per_node }

// How many slots to space the snapshots for. Up to half are left over for working ahead, which cuts
// the waiting but repeats more steps, as long as the helpers can keep up with those.
fn Plan.spacing_slots(self) -> SlotCount {
  claim 1 <= result <= @pool()

  total = @total_slots()
  if @is_alone() { return total }
  affordable = max(spacing.passes_needed(@cursor, total), @lenders.size * consume_ms / step_ms)
  proof spacing.longest_gap_grows(total, spacing.passes_needed(@cursor, total), total, affordable)
  max(total.ceil_div(2), spacing.slots_needed(@cursor, affordable))
}

fn Plan.is_alone(self) -> Bool { @lenders == [imager_id] }

fn Plan.is_lent(self, mark: Mark) -> Bool { mark.holder != imager_id or @is_alone() }

fn Plan.free_slots(self, node: NodeId) -> Size { @slots_per_node - @marks_on(node) }

fn Plan.marks_on(self, node: NodeId) -> Size {
  claim result == count_on(@marks, node)

  // A lone imager has every mark. That can be thousands, which are slow to count at each step.
  if node == imager_id and @is_alone() { return @marks.size }
  @marks.count(mark => mark.holder == node)
}

// How many of the lenders' slots are taken. The imager's marks only count when it's the lender.
fn Plan.lent_marks(self) -> Size {
  claim result == count_among(@marks, @lenders)

  if @is_alone() { @marks.size } else { @marks.size - @marks_on(imager_id) }
}

// The gap below the mark at this index, or above the last mark.
fn Plan.gap(self, index: Size) -> Gap {
  claim if index <= @marks.size { result.index == index and @is_gap(result) }

  (base, room) = if @marks.get(index - 1) is some(mark) {
    (mark.step, mark.room)
  } else {
    (0, @first_room)
  }

  end = @marks.get(index)?.step else (@cursor + 1)
  Gap { index, base, length: end - base - 1, room }
}

// Frees the steps that have been consumed, plans what comes next, and orders what can be started.
pub fn Plan.update(edit self, cursor: Size) {
  proved require 1 <= cursor <= @cursor, @has_room()
  claim @has_room() and @cursor == cursor and @lenders == old @lenders

  // The plan never gets stuck, with nothing for any node to do.
  claim @is_under_way()

  @free_consumed(cursor)

  // Respacing a large pool takes thousands of splits, so the marks are only counted once.
  var lent = @lent_marks()
  while @gap_to_split(lent) is some(gap) {
    @split(gap)
    lent += 1
  }

  @order_ready_marks()
}

fn Plan.free_consumed(edit self, cursor: Size) {
  proved require 1 <= cursor <= @cursor, @has_room()
  claim @has_room() and @cursor == cursor and @lenders == old @lenders

  @cursor = cursor
  @marks.truncate(@marks.partition_point(mark => mark.step <= cursor))
}

fn Plan.order_ready_marks(edit self) {
  proved require @has_room()
  claim @has_room() and @cursor == old @cursor and @lenders == old @lenders
  claim if (old self).length_at(old @marks.size) == 0 { @is_under_way() }

  var is_base_built = true
  for at, edit mark in @marks {
    invariant is_base_built or any done in 0..at { @marks[done].stage is :ordered }

    if mark.stage is :waiting and is_base_built { mark.stage = :ordered }
    is_base_built = mark.stage is :built
  }
}

// The most urgent gap that can have another snapshot now. That snapshot keeps its slot while all
// the gaps above it are reversed, so it mustn't take one that any of them is counting on.
fn Plan.gap_to_split(self, lent: Size) -> Gap? {
  proved require @has_room(), lent == count_among(@marks, @lenders)
  claim match result {
    some(gap) => @can_split(gap)
    none => @length_at(@marks.size) == 0
  }

  proof slots_add_up(@marks, @lenders, @slots_per_node)
  if lent == @total_slots() { return none }

  var chosen: Gap? = none, lent_below: Int = lent
  for index in reverse 0..@marks.size + 1 {
    invariant lent_below == @lent_below(min(index, @marks.size))
    invariant if chosen is some(best) { @can_split(best) }
    invariant chosen is not none or index > @marks.size or @length_at(@marks.size) == 0
    invariant every above in index..=@marks.size {
      @length_at(above) == 0
        or @lent_below(above) + min(@room_at(above), @length_at(above)) < @pool()
    }

    if @marks.get(index) is some(mark) and @is_lent(mark) { lent_below -= 1 }
    gap = @gap(index)
    if gap.length == 0 { continue }
    if chosen is not some(best) or @slack_ms(gap) < @slack_ms(best) { chosen = gap }
    if lent_below + min(gap.room, gap.length) >= @total_slots() { break }
  }

  chosen
}

// How long the work on a gap can be put off before the backward pass would have to wait for it.
fn Plan.slack_ms(self, gap: Gap) -> Int {
  (@cursor - gap.base - gap.length) * consume_ms - gap.length * step_ms * lead_factor
}

fn Plan.split(edit self, gap: Gap) {
  proved require @has_room(), @can_split(gap)
  claim @has_room() and @cursor == old @cursor and @lenders == old @lenders
  claim count_among(@marks, @lenders) == count_among(old @marks, @lenders) + 1

  step = gap.base + spacing.first_stride(gap.length, gap.room)
  @marks.insert(gap.index, Mark { step, holder: @choose_holder(gap, step), room: gap.room - 1 })

  // The new mark takes one slot from each gap above it, and `can_split` says that they have it
  // spare.
  prove every index in gap.index + 1..=@marks.size {
    @lent_below(index) == (old self).lent_below(index - 1) + 1
  }

  prove @has_room_at(gap.index) and @has_room_at(gap.index + 1)
  prove every index in gap.index + 2..=@marks.size { @has_room_at(index) }

  // If the imager is alone, the top gap's room is its slot for the step that it needs next.
  prove @has_room_at(@marks.size)
  prove if @lenders == [imager_id] { count_among(@marks, @lenders) == @marks.size }
}

// A short stretch stays with its base, where it needs no transfer. Others go to the idlest node.
fn Plan.choose_holder(self, gap: Gap, step: Size) -> NodeId {
  proved require count_among(@marks, @lenders) < @pool()
  claim @lenders.has(result) and count_on(@marks, result) < @slots_per_node

  proof slots_add_up(@marks, @lenders, @slots_per_node)
  base_holder = @marks.get(gap.index - 1)?.holder
  if step - gap.base <= 2
      and base_holder is some(node)
      and @lenders.has(node)
      and @free_slots(node) > 0 {
    return node
  }

  loads = @loads()
  with_room = @lenders.filter(node => loads[node].marks < @slots_per_node)
  prove not with_room.is_empty()  // So it never panics.
  with_room.min_by(node => (loads[node].steps_to_compute, loads[node].marks))
    else panic("a gap's room is backed by free slots")
}

// Each node's load, at its id.
fn Plan.loads(self) -> List<Load> {
  claim every node in @lenders { node < result.size }
  claim every node, load in result { load.marks == count_on(@marks, node) }

  var loads = List.filled(@last_lender() + 1, Load {})
  for index, mark in @marks {
    edit load = loads[mark.holder]
    load.marks += 1
    if mark.stage is not :built { load.steps_to_compute += @gap(index).length + 1 }
  }

  loads
}

// No node with a higher id has any marks.
fn Plan.last_lender(self) -> NodeId { @lenders.max() else panic("there's always a lender") }

// Once the imager has a copy of a step, the helper's slot is free again. Returns true if any of
// this was news.
pub fn Plan.note_held(edit self, node: NodeId, held: [Size]) -> ignorable Bool {
  proved require @has_room()
  claim @has_room() and @cursor == old @cursor and @lenders == old @lenders

  // A snapshot is known as soon as its holder reports it, and stays known.
  claim every mark in old @marks {
    if mark.stage is :built
        or (mark.stage is :ordered and mark.holder == node and held.has(mark.step)) {
      @marks.any(now => now.step == mark.step and now.stage is :built)
    }
  }

  var is_news = false, guess: Size = 0
  for at, step in held {
    invariant @marks.size == old @marks.size and every place, had in old @marks {
      is_reported = had.stage is :ordered and had.holder == node and held[..at].has(had.step)
      @marks[place].step == had.step
        and (@marks[place].stage is :built or (@marks[place] == had and not is_reported))
    }

    index = @find_mark(step, guess) else continue
    guess = index + 1
    mark = @marks[index]
    is_awaited = if mark.holder == node {
      mark.stage is :ordered
    } else {
      node == imager_id and mark.stage is not :waiting
    }

    if is_awaited and (mark.holder == node or @can_imager_keep(mark)) {
      @marks[index] = Mark { ..mark, holder: node, stage: :built }
      is_news = true
    }
  }

  is_news
}

// A node's steps mostly come in runs, so a good guess saves the search.
fn Plan.find_mark(self, step: Size, guess: Size) -> Size? {
  claim match result {
    some(index) => @marks.get(index)?.step == step
    none => @marks.all(mark => mark.step != step)
  }

  if @marks.get(guess)?.step == step { return guess }
  index = @marks.partition_point(mark => mark.step < step)
  if @marks.get(index)?.step == step { index } else { none }
}

// Its last slot is for the step that it needs next.
fn Plan.can_imager_keep(self, mark: Mark) -> Bool {
  early = @marks.count(other => other.holder == imager_id and other.step < @cursor)
  @free_slots(imager_id) > 0 and (mark.step == @cursor or early + 1 < @slots_per_node)
}

spec fn Plan.has(self, stage: Stage, step: Int, holder: NodeId) -> Bool {
  @marks.any(mark => mark.stage == stage and mark.step == step and mark.holder == holder)
}

// The list has every snapshot that's built, on whichever node, and nothing else.
pub spec fn Plan.is_listed_by(self, known: [Location]) -> Bool {
  is_complete = every mark in @marks {
    if mark.stage is :built { known.has(Location { step: mark.step, holder: mark.holder }) }
  }

  is_complete and known.all(place => @has(:built, place.step, place.holder))
}

pub fn Plan.known(self) -> List<Location> {
  claim @is_listed_by(result)

  @marks.filter_map(mark => {
    if mark.stage is :built { Location { step: mark.step, holder: mark.holder } } else { none }
  })
}

// The imager's orders: the steps that it's to fetch from its helpers, and then its own marks.
pub fn Plan.wanted_on_imager(self) -> List<Size> {
  // It's never ordered to hold more than it has slots for.
  claim result.size <= @slots_per_node

  // Nothing that's under way is left out.
  claim every mark in @marks {
    if mark.holder == imager_id and mark.stage is not :waiting { result.has(mark.step) }
  }

  claim if @is_next_built() { result.has(@cursor) }

  var wanted = @steps_to_prefetch()
  for at, mark in @marks {
    invariant wanted.size
      <= @slots_per_node - count_on(@marks, imager_id) + count_on(@marks[..at], imager_id)

    if mark.holder == imager_id and mark.stage is not :waiting { wanted.push(mark.step) }
  }

  wanted
}

// Each helper's orders, at its id, from one pass over the marks. Nothing is wanted on those beyond
// the list's end.
pub fn Plan.wanted_on_helpers(self) -> List<List<Size>> {
  claim every helper: NodeId { (result.get(helper) else []) == @under_way_on(helper) }

  // No helper is ordered to hold more than it has slots for.
  claim result.all(steps => steps.size <= @slots_per_node)

  // Nothing that's under way is left out.
  claim every mark in @marks {
    if mark.stage is not :waiting { result[mark.holder].has(mark.step) }
  }

  var wanted = List.filled(@last_lender() + 1, List<Size>())
  for at, mark in @marks {
    invariant every node, steps in wanted { steps == steps_on(@marks[..at], node) }
    invariant every node, steps in wanted { steps.size <= count_on(@marks[..at], node) }

    if mark.stage is not :waiting { wanted[mark.holder].push(mark.step) }
  }

  wanted
}

// The imager's free slots go to the very next steps, with none skipped. So it always has a slot for
// the step that it's waiting for.
fn Plan.steps_to_prefetch(self) -> List<Size> {
  claim result.size <= @slots_per_node - count_on(@marks, imager_id)
  claim if @is_next_built() and @marks.last()?.holder != imager_id { result.has(@cursor) }

  free = @free_slots(imager_id)
  var steps = List<Size>(), next = @cursor
  for mark in reverse @marks {
    if mark.step != next or mark.stage is not :built or steps.size == free { break }
    if mark.holder != imager_id { steps.push(mark.step) }
    next -= 1
  }

  steps
}

// Drops the snapshots of every helper but these, and respaces for the slots that they have.
pub fn Plan.set_helpers(edit self, helpers: [NodeId]) {
  proved require are_helpers(helpers)
  claim @has_room() and @cursor == old @cursor
  claim every node: NodeId { @relies_on(node) == helpers.has(node) }

  @drop_marks(mark => mark.holder != imager_id and not helpers.has(mark.holder))
  @lenders = lenders_among(helpers)
  @respace()
}

// Plans the remaining steps as if the imager were starting them alone, so that they take no longer
// than that would. It only keeps the step that it needs next, since respacing around any other
// snapshot can cost more steps than it saves.
pub fn Plan.start_over_alone(edit self, cursor: Size) {
  proved require 1 <= cursor <= @cursor, @has_room()
  claim @has_room() and @cursor == cursor
  claim every node: NodeId { not @relies_on(node) }

  @free_consumed(cursor)
  @drop_marks(mark => mark.step != cursor or mark.stage is not :built)
  @set_helpers([])
}

// A helper may restart before anyone has missed it. Returns true, and respaces, if it no longer has
// a snapshot that it had built.
pub fn Plan.note_losses(edit self, node: NodeId, held: [Size]) -> Bool {
  proved require @has_room()
  claim @has_room() and @cursor == old @cursor and @lenders == old @lenders

  held_steps = Set.of(held)
  if not @marks.any(mark => mark.is_missing(node, held_steps)) { return false }
  @drop_marks(mark => mark.is_missing(node, held_steps))
  @respace()
  true
}

fn Mark.is_missing(self, node: NodeId, held: Set<Size>) -> Bool {
  @holder == node and @stage is :built and not held.has(@step)
}

// Drops the lost marks, and those that haven't begun, which are planned afresh. Work that's under
// way goes on if its base is still there.
fn Plan.drop_marks(edit self, is_lost: fn(Mark) -> Bool) {
  claim every mark in @marks { not is_lost(mark) }
  claim @cursor == old @cursor and @lenders == old @lenders

  var kept = List<Mark>(), is_base_lost = false
  for at, mark in @marks {
    invariant every node: NodeId { count_on(kept, node) <= count_on(@marks[..at], node) }
    invariant count_early(kept, @cursor) <= count_early(@marks[..at], @cursor)
    invariant ascends(kept) and every each in kept { @marks[..at].has(each) and not is_lost(each) }

    if mark.stage is :built { is_base_lost = is_lost(mark) }
    if not is_lost(mark) and not is_base_lost and mark.stage is not :waiting { kept.push(mark) }
  }

  @marks = kept
}

// Shares the slots out among the gaps, so that each needs at most one pass more than a fresh start
// would. If the survivors are bunched below a long gap, the cheapest of them have to make way.
fn Plan.respace(edit self) {
  claim @has_room() and @cursor == old @cursor and @lenders == old @lenders

  @first_room = @spacing_slots()
  passes = spacing.passes_needed(@cursor, @first_room)
  while @share_out_slots(passes) is some(crowded) {
    invariant @cursor == old @cursor and @lenders == old @lenders

    below = List.filled_by(crowded.index, index => index).filter(index => @is_lent(@marks[index]))
    prove not below.is_empty()  // So it never panics.
    cheapest = below.min_by(index => @gap(index).length)
      else panic("a gap with nothing below it has room enough")
    _ = @marks.remove(cheapest)
  }
}

// Sets each mark's room. It stops at the first gap that can't have enough, and returns that.
fn Plan.share_out_slots(edit self, passes: Int) -> Gap? {
  proved require 1 <= @first_room <= @pool(), longest_gap(@first_room, passes) >= @cursor
  claim @cursor == old @cursor and @lenders == old @lenders and @first_room == old @first_room
  claim match result {
    some(crowded) => crowded.index <= @marks.size and @lent_below(crowded.index) >= 1
    none => @has_room()
  }

  var lent_below = 0
  for index in 0..@marks.size {
    invariant lent_below == @lent_below(index)
    invariant every below in 0..=index { @has_room_at(below) }

    proof spacing.longest_gap_grows(@first_room, passes, @pool(), passes + 1)
    if @is_lent(@marks[index]) { lent_below += 1 }
    above = @gap(index + 1)
    available = @total_slots() - lent_below
    if available < spacing.slots_needed(above.length, passes + 1) { return above }
    wanted = max(@first_room - lent_below, spacing.slots_needed(above.length, passes))
    @marks[index].room = min(wanted, available)
  }

  none
}
