// The rules of node 0. It's a holder like the others, and also runs the backward pass and the plan.
import ./backward { BackwardPass }
import ./deadline { Deadline }
import ./holder { Holder }
import ./messages { Cause, Envelope, Location, Orders, Outbox, Respacing, Status, imager_id }
import ./plan { Plan, are_helpers }
import ./recording { Recording }
import ./roster { Roster }
import ./snapshot { Snapshot }
import ./sources { NodeId }
import ./timing { Ms, Timing, consume_ms }

// The steps that a helper was last told to hold, each with the time since when it's been wanted.
type Assignment = Map<Size, Ms>

// How the imager stands with its helpers.
type Standing =
  // It plans on any that aren't benched, and takes the others back when their time is up.
  | sharing
  // The last one was benched with no snapshots kept, and none has come back since. So its plan is
  // already that of a node that started alone.
  | left_with_nothing
  // The deadline made it finish alone.
  | gave_up(at: Ms)

pub type Imager {
  pub readonly pass: BackwardPass,
  pub readonly holder: Holder,
  pub readonly deadline: Deadline,
  pub readonly forward_ms: Ms = 0,  // The time before the last step was ready to be consumed.
  pub readonly waiting_ms: Ms = 0,  // The time since then in which the next step wasn't ready.
  consuming_ms: Ms = 0,
  plan: Plan,
  roster: Roster,
  timing: Timing,
  standing: Standing = :sharing,
  assignments: Map<NodeId, Assignment>,  // One for each helper, even if it's benched.
  has_news: Bool = true,                 // Whether the orders have to be worked out again.
}
  claim @plan.has_room() and @pass.next <= @plan.cursor
  // The snapshots are always spaced for just the helpers that aren't benched.
  claim every node: NodeId { @plan.relies_on(node) == @roster.has_active(node) }
  claim not @assignments.has(imager_id)
  claim @plan.slots_per_node == @holder.capacity
  claim @pass.next > 0 or @consuming_ms == 0
  claim every method {
    @pass.steps == old @pass.steps and @pass.recording == old @pass.recording
  }
  claim every method { @holder.capacity == old @holder.capacity }
  claim @deadline.lone_ms.size == @pass.steps + 1
  claim every method { @deadline == old @deadline }
  // Once it has given up, it never relies on a helper again.
  claim every method {
    if old @standing is :gave_up(_) { @standing == old @standing }
  }
  claim if @standing is not :sharing {
    every node: NodeId { not @roster.has_active(node) }
  }

// Each millisecond goes to the forward pass, to waiting or to consuming.
pub spec fn Imager.elapsed_ms(self) -> Int {
  @forward_ms + @waiting_ms + (@pass.steps - @pass.next) * consume_ms + @consuming_ms
}

// They tell of every snapshot that the plan has built, and fit in a node's slots.
spec fn Imager.follows_plan(self, node: NodeId, orders: Orders) -> Bool {
  @plan.is_listed_by(orders.known)
    and if node == imager_id {
      orders.wanted == @plan.wanted_on_imager()
    } else {
      orders.wanted == @plan.under_way_on(node)
    }
    and orders.wanted.size <= @holder.capacity
}

spec fn Imager.sends_plan(self, before: Outbox, after: Outbox) -> Bool {
  every envelope in after.envelopes {
    if envelope.message is :orders(orders) and not before.envelopes.has(envelope) {
      @follows_plan(envelope.to, orders)
    }
  }
}

pub fn Imager.new(
  take recording: Recording,
  slots: Size,
  helpers: [NodeId],
  timing: Timing,
) -> Imager {
  proved require recording.steps() >= 1, slots >= 1, are_helpers(helpers)
  claim result.pass.recording == recording and result.holder.capacity == slots
  claim result.deadline.at == result.deadline.lone_ms[result.pass.steps] * 3 / 2 + 1000

  steps = recording.steps()
  Imager {
    holder: Holder(imager_id, slots, timing, recording.model),
    pass: BackwardPass(recording),
    deadline: Deadline(steps, slots),
    plan: Plan(steps, slots, helpers),
    roster: Roster(helpers, timing),
    timing,
    assignments: Map.of(helpers, helper => (helper, Map<Size, Ms>())),
  }
}

// Whether it's done with its helpers for good.
pub fn Imager.has_given_up(self) -> Bool { @standing is :gave_up(_) }

// Whether the run has any, even if they're all benched.
fn Imager.has_helpers(self) -> Bool { not @assignments.is_empty() }

pub fn Imager.receive(edit self, take envelope: Envelope, now: Ms, edit out: Outbox) {
  claim @has_given_up() == (old self).has_given_up()

  // A helper's record is cleared when it delivers a snapshot, and by nothing else.
  claim every helper: NodeId {
    if envelope.message is :snapshot(_) and envelope.from == helper {
      @roster.strikes(helper) == 0
    } else {
      @roster.strikes(helper) >= (old @roster).strikes(helper)
    }
  }

  if envelope.message is :status(status) {
    @hear(envelope.from, status, now, edit out)
    return
  }

  if envelope.message is :snapshot(_) { @roster.forgive(envelope.from) }
  @holder.receive(envelope, now, edit out)
}

fn Imager.hear(edit self, helper: NodeId, status: Status, now: Ms, edit out: Outbox) {
  claim @roster.forgives_nobody(old @roster) and @has_given_up() == (old self).has_given_up()

  if @has_given_up() or not @roster.hear(helper, status.sent_at, now) { return }
  if @roster.readmit(helper, now) {
    @standing = :sharing
    @plan.set_helpers(@roster.active())
    @announce(helper, :returned, edit out)
  }

  lasting = @lasting_steps(helper, status)
  if @plan.note_held(helper, lasting) { @has_news = true }

  // Most helpers have all that they were told to hold, and so can't have lost any of it.
  if lasting.size < @assignment(helper).size and @plan.note_losses(helper, status.held) {
    @announce(helper, :restarted, edit out)
  }

  @note_stalls(helper, status.stalled_on, now, edit out)
}

fn Imager.assignment(self, helper: NodeId) -> read Assignment {
  @assignments.get(helper) else panic("node {helper} isn't a helper")
}

// The steps in a status that its helper is going to keep. If a step was freed and then ordered
// again, a copy from before that doesn't count, since the orders that free it may still be on their
// way.
fn Imager.lasting_steps(self, helper: NodeId, status: Status) -> List<Size> {
  assignment = @assignment(helper)
  status.held.filter(step => assignment.get(step) is some(since) and since <= status.ordered_at)
}

// The sender is blamed for a stall, unless that's the imager, which can't be done without. A
// benched helper's word doesn't count, since it may be acting on old orders.
fn Imager.note_stalls(edit self, receiver: NodeId, senders: [NodeId], now: Ms, edit out: Outbox) {
  claim @roster.forgives_nobody(old @roster) and out.envelopes == old out.envelopes
  claim if (old @roster).is_fresh(now) { @roster.is_fresh(now) }
  claim @has_given_up() == (old self).has_given_up()

  // Nothing more is planned on the sender of a stalled transfer.
  claim if receiver == imager_id or (old @roster).has_active(receiver) {
    every sender in senders {
      not @plan.relies_on(if sender == imager_id { receiver } else { sender })
    }
  }

  if receiver != imager_id and not @roster.is_active(receiver) { return }
  for sender in senders {
    blamed = if sender == imager_id { receiver } else { sender }
    if @roster.is_active(blamed) { @bench(blamed, :stalled, now, edit out) }
  }
}

fn Imager.bench(edit self, helper: NodeId, cause: Cause, now: Ms, edit out: Outbox) {
  proved require @roster.has_active(helper)
  claim @roster.forgives_nobody(old @roster) and not @has_given_up()
  claim every node: NodeId {
    @roster.has_active(node) == (node != helper and (old @roster).has_active(node))
  }

  claim if (old @roster).is_fresh(now) { @roster.is_fresh(now) }

  @roster.bench(helper, now)
  active = @roster.active()
  @plan.set_helpers(active)
  if active.is_empty() and @plan.known().is_empty() { @standing = :left_with_nothing }
  @announce(helper, cause, edit out)
}

// Tells the user that the snapshots were respaced. The nodes hear of it in their next orders.
fn Imager.announce(edit self, node: NodeId, cause: Cause, edit out: Outbox) {
  @has_news = true
  out.events.push(:respaced(Respacing {
    node,
    cause,
    next_step: @pass.next,
    kept: @plan.known().size,
    slots: @plan.total_slots(),
  }))
}

// One millisecond in the life of the imager.
pub fn Imager.tick(edit self, now: Ms, edit out: Outbox) {
  claim out.steps_computed == old out.steps_computed + Snapshot.advance.calls.size
  claim if old @pass.next > 0 { @elapsed_ms() == (old self).elapsed_ms() + 1 }
  claim old @pass.next - 1 <= @pass.next <= old @pass.next

  // A helper that has been silent for too long is benched at once.
  claim if old @pass.next > 0 { @roster.is_fresh(now) }

  // It gives up when the time so far and the lone time for the rest reach the deadline.
  claim if old @pass.next > 0 and not (old self).has_given_up() {
    @has_given_up() == (now + @deadline.lone_ms[old @pass.next] >= @deadline.at)
  }

  // The orders that it sends, and those that it follows itself, are the plan's.
  claim @sends_plan(old out, out)
  claim every Holder.obey(_, orders, _, _) returned _ { @follows_plan(imager_id, orders) }

  if @pass.is_finished() { return }
  @note_own_steps(now)
  @keep_deadline(now, edit out)
  @bench_failing_helpers(now, edit out)
  if @are_orders_due(now) { @give_orders(now, edit out) }
  @holder.repeat_requests(now, edit out)
  @work(edit out)
}

fn Imager.is_heartbeat(self, now: Ms) -> Bool { now % @timing.heartbeat() == 0 }

// Tells the plan what the imager's own slots have, as a helper's status would. A new plan may order
// a step that's already in a slot. That's noticed at a heartbeat, but the plan that's made on
// giving up has no time to spare, and so is told in the very next millisecond.
fn Imager.note_own_steps(edit self, now: Ms) {
  has_changed = @holder.take_stock()
  has_just_given_up = @standing is :gave_up(at) and now == at + 1
  if has_changed or @is_heartbeat(now) or has_just_given_up {
    if @plan.note_held(imager_id, @holder.slots.finished()) { @has_news = true }
  }
}

fn Imager.keep_deadline(edit self, now: Ms, edit out: Outbox) {
  proved require @pass.next > 0
  claim @has_given_up()
    == ((old self).has_given_up() or now + @deadline.lone_ms[@pass.next] >= @deadline.at)

  if not @has_given_up() and @deadline.is_pressing(now, @pass.next) {
    @give_up_on_helpers(now, edit out)
  }
}

// The helpers stay on the bench, since their statuses are ignored from here on. Their next orders
// are empty, like those of any benched helper.
fn Imager.give_up_on_helpers(edit self, now: Ms, edit out: Outbox) {
  proved require @pass.next > 0, not @has_given_up()

  active = @roster.active()
  for at, helper in active {
    invariant every node: NodeId {
      if @roster.has_active(node) { active[at..].has(node) }
    }

    @roster.bench(helper, now)
  }

  // If it's already partway through a lone node's plan, starting over would only repeat that work.
  if @standing is not :left_with_nothing { @plan.start_over_alone(@pass.next) }
  @standing = :gave_up(now)
  @has_news = true
  out.events.push(:gave_up(@pass.next))
}

// Those that have gone silent, or that the imager has waited too long for a snapshot from.
fn Imager.bench_failing_helpers(edit self, now: Ms, edit out: Outbox) {
  claim @roster.is_fresh(now) and @has_given_up() == (old self).has_given_up()

  while @roster.find_silent(now) is some(helper) { @bench(helper, :silent, now, edit out) }
  @note_stalls(imager_id, @holder.stalled_on(now), now, edit out)
}

// Orders are sent when they change, and again at each heartbeat in case they didn't arrive. The
// imager's own can't be lost, so a run with no helpers needs no reminders.
fn Imager.are_orders_due(self, now: Ms) -> Bool {
  @has_news or (@is_heartbeat(now) and @has_helpers())
}

fn Imager.give_orders(edit self, now: Ms, edit out: Outbox) {
  proved require @pass.next > 0
  claim @sends_plan(old out, out)
  claim every Holder.obey(_, orders, _, _) returned _ { @follows_plan(imager_id, orders) }

  @has_news = false
  @plan.update(@pass.next)
  known = Frozen.of(@plan.known())
  @holder.obey(Orders { sent_at: now, wanted: @plan.wanted_on_imager(), known }, now, edit out)
  if @has_helpers() { @order_helpers(known, now, edit out) }
}

fn Imager.order_helpers(edit self, known: Frozen<List<Location>>, now: Ms, edit out: Outbox) {
  proved require @plan.is_listed_by(known)
  claim @sends_plan(old out, out)

  is_heartbeat = @is_heartbeat(now)
  all_wanted = @plan.wanted_on_helpers()
  for helper, edit assignment in @assignments {
    invariant @sends_plan(old out, out)

    wanted: List<Size> = all_wanted.get(helper) else []
    has_changed = wanted != assignment.keys()
    if has_changed {
      assignment = Map.of(wanted, step => (step, assignment.get(step) else now))
    }

    if has_changed or is_heartbeat {
      out.send(imager_id, helper, :orders(Orders { sent_at: now, wanted, known }))
    }
  }
}

// It has one processor, so it only rebuilds steps itself while it has none to consume.
fn Imager.work(edit self, edit out: Outbox) {
  require not @pass.is_finished()
  claim identical(@plan, old @plan) and identical(out.envelopes, old out.envelopes)

  snapshot = @holder.slots.snapshot(@pass.next) else {
    if @pass.next == @pass.steps { @forward_ms += 1 } else { @waiting_ms += 1 }
    @holder.work(edit out)
    return
  }

  @consuming_ms += 1
  if @consuming_ms == consume_ms {
    @pass.consume(snapshot)
    out.events.push(:consumed(snapshot.step))
    @consuming_ms = 0
    @has_news = true
  }
}
