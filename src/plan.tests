import ./drawn { Few }
import ./spacing { fewest_steps }

fn Plan.wanted_on_helper(self, helper: NodeId) -> List<Size> {
  @wanted_on_helpers().get(helper) else []
}

// Follows a plan with nodes that finish each order at once.
data Rehearsal { plan: Plan, nodes: Size, cursor: Size, steps_computed: Int = 0 }

fn Rehearsal.new(steps: Size, slots: Size, nodes: Size) -> Rehearsal {
  Rehearsal {
    plan: Plan(steps, slots, List.filled_by(nodes - 1, at => at + 1)),
    nodes,
    cursor: steps,
  }
}

fn Rehearsal.consume_one(edit self) {
  var rounds = 0
  loop {
    @plan.update(@cursor)
    known = @plan.known()
    if known.has(Location { step: @cursor, holder: imager_id }) { break }
    for node in 0..@nodes { @carry_out_orders(node) }
    rounds += 1
    expect rounds <= @cursor + 2  // Each round builds at least one more step.
  }

  @cursor -= 1
}

fn Rehearsal.carry_out_orders(edit self, node: NodeId) {
  wanted = if node == imager_id { @plan.wanted_on_imager() } else { @plan.wanted_on_helper(node) }
  expect wanted.size <= @plan.slots_per_node
  for step in wanted {
    nearest = @plan.known().map(place => place.step).filter(known => known <= step).max() else 0
    @steps_computed += step - nearest
  }

  @plan.note_held(node, wanted)
}

fn Rehearsal.run_to(edit self, cursor: Size) {
  while @cursor > cursor { @consume_one() }
}

test "an imager on its own computes the fewest steps that its slots allow" {
  slots = each(1..7)
  for steps, fewest in fewest_steps(45, slots) {
    var rehearsal = Rehearsal(steps, slots, nodes: 1)
    rehearsal.run_to(0)
    expect rehearsal.steps_computed == fewest
  }
}

test "helpers pool their slots, and working ahead costs at most half of them" {
  slots = each(1..5)
  nodes = each(2..6)
  var rehearsal = Rehearsal(100, slots, nodes)
  rehearsal.run_to(0)
  pooled = slots * (nodes - 1)
  expect rehearsal.steps_computed <= fewest_steps(100, pooled.ceil_div(2))[100]
}

test "with a slot for every step, nothing is repeated" {
  var rehearsal = Rehearsal(40, slots: 10, nodes: 5)
  rehearsal.run_to(0)
  expect rehearsal.steps_computed == 40
}

test "a snapshot isn't ordered until the one below it is built" {
  var plan = Plan(9, 3, [1])
  plan.update(9)
  expect plan.wanted_on_helper(1) == [4]
  plan.note_held(1, [4])
  plan.update(9)
  expect plan.wanted_on_helper(1) == [4, 7] and plan.known() == [Location { step: 4, holder: 1 }]
}

test "a stretch of one or two steps stays with its base, if that node has a slot free" {
  for (slots, step, expected) in [(2, 11, 1), (2, 12, 1), (2, 13, 2), (1, 11, 2)] {
    var plan = Plan(20, slots, [1, 2])
    plan.marks = [Mark { step: 10, holder: 1, room: 1, stage: :built }]
    expect plan.choose_holder(plan.gap(1), step) == expected
  }
}

test "a helper's slot is freed once the imager has its step" {
  var plan = Plan(1, 1, [1])
  plan.update(1)
  expect plan.wanted_on_imager() == []
  plan.note_held(1, [1])
  expect plan.wanted_on_imager() == [1] and plan.wanted_on_helper(1) == [1]
  plan.note_held(imager_id, [1])
  expect plan.wanted_on_imager() == [1] and plan.wanted_on_helper(1) == []
}

test "the survivors are kept when a holder is lost, and nothing more is planned on it" {
  var rehearsal = Rehearsal(300, slots: 4, nodes: 5)
  rehearsal.run_to(290)
  before = rehearsal.plan.known()
  expect before.any(place => place.holder == 2)
  rehearsal.plan.set_helpers([1, 3, 4])
  expect rehearsal.plan.known() == before.filter(place => place.holder != 2)
  while rehearsal.cursor > 0 {
    rehearsal.consume_one()
    expect rehearsal.plan.wanted_on_helper(2) == []
  }
}

test "survivors that are bunched below a long gap make way" {
  var plan = Plan(100, 4, [1, 2])
  plan.marks = [20, 21, 22, 40].map(step => Mark { step, holder: 1, room: 0, stage: :built })
  plan.set_helpers([1])
  expect plan.known().map(place => place.step) == [40]
}

test "the survivor that's quickest to rebuild is the first to make way" {
  var plan = Plan(100, 3, [1, 2])
  plan.marks = [50, 51, 95].map(step => Mark { step, holder: 1, room: 0, stage: :built })
  plan.set_helpers([1])
  expect plan.known().map(place => place.step) == [50, 95]
}

test "work that's under way goes on if its base survives, and the rest is planned afresh" {
  var plan = Plan(50, 9, [1, 2])
  plan.marks = [
    Mark { step: 10, holder: 1, room: 9, stage: :built },
    Mark { step: 20, holder: 1, room: 9, stage: :ordered },
    Mark { step: 25, holder: 1, room: 9, stage: :waiting },
    Mark { step: 30, holder: 2, room: 9, stage: :built },
    Mark { step: 40, holder: 1, room: 9, stage: :ordered },
    Mark { step: 45, holder: 1, room: 9, stage: :built },
  ]
  plan.set_helpers([1])
  expect plan.marks.map(mark => mark.step) == [10, 20, 45]
}

// Keeping step 1, for instance, would cost 17 steps where a fresh start costs 15.
test "starting over alone computes no more than a fresh start, whatever the imager had built" {
  var rehearsal = Rehearsal(9, slots: 3, nodes: 1)
  had = [each(1..5), each(5..10)]
  rehearsal.plan.marks =
    had[..each(1, 2)].map(step => { Mark { step, holder: imager_id, room: 1, stage: :built } })

  rehearsal.plan.start_over_alone(9)
  is_next_kept = rehearsal.plan.known() == [Location { step: 9, holder: imager_id }]
  rehearsal.run_to(0)
  expect rehearsal.steps_computed <= fewest_steps(9, 3)[if is_next_kept { 8 } else { 9 }]
}

test "a helper that no longer has what it built has lost it" {
  var plan = Plan(9, 3, [1])
  plan.update(9)
  expect not plan.note_losses(1, [])
  plan.note_held(1, [4])
  expect not plan.note_losses(1, [4])
  expect plan.note_losses(1, []) and plan.known() == []
}

test "a quick restart only costs the snapshots that its helper lost" {
  var rehearsal = Rehearsal(300, slots: 4, nodes: 5)
  rehearsal.run_to(290)
  before = rehearsal.plan.known()
  expect rehearsal.plan.note_losses(2, [])
  expect rehearsal.plan.known() == before.filter(place => place.holder != 2)
}

// Some steps are consumed, the nodes get a few rounds of work done, and then the helpers change.
data Upheaval { consumed: Turns, rounds: Turns, is_up: [Bool; 3] }
type Turns = Int where 0 <= it <= 4

test "however helpers come and go, the plan fits the slots and reaches every step" (
  slots: Few,
  upheavals: List<Upheaval>,
) {
  var rehearsal = Rehearsal(70, slots, nodes: 4)
  helpers: List<NodeId> = [1, 2, 3]
  for upheaval in upheavals {
    rehearsal.run_to(max(rehearsal.cursor - upheaval.consumed, 1))
    for _ in 0..upheaval.rounds {
      rehearsal.plan.update(rehearsal.cursor)
      for node in 0..4 { rehearsal.carry_out_orders(node) }
    }

    rehearsal.plan.set_helpers(helpers.filter(helper => upheaval.is_up[helper - 1]))
  }

  rehearsal.run_to(0)
}

test "the imager isn't given more steps than it has slots, whatever it says that it holds" {
  var rehearsal = Rehearsal(9, slots: 2, nodes: 4)
  rehearsal.run_to(8)
  rehearsal.plan.update(8)
  rehearsal.plan.note_held(imager_id, List.filled_by(8, at => at + 1))
  expect rehearsal.plan.wanted_on_imager().size == 2
  expect rehearsal.plan.wanted_on_imager().has(8)
}

// The command stops at 20,000 slots in all, so no user can reach the pools of the next two tests.
// A Plan has no such limit, and they check that its arithmetic doesn't depend on one.
test "the helpers' slots can add up to more than any list could hold" {
  var rehearsal = Rehearsal(9, slots: 1 << 55, nodes: 4)
  rehearsal.run_to(0)
  expect rehearsal.steps_computed == 9
}

// Up to 2^56 slots on each of 64 helpers make a pool of 2^62, about the most that a Setup can have.
type Plenty = Size where it >= 20
type Helpers = Int where 1 <= it <= 64

test "with slots to spare, however many, the plan counts them all and repeats nothing" (
  slots: Plenty,
  helpers: Helpers,
) {
  var rehearsal = Rehearsal(20, slots, nodes: helpers + 1)
  expect rehearsal.plan.total_slots() == slots * helpers
  rehearsal.run_to(10)
  rehearsal.plan.set_helpers(List.filled_by(helpers, at => at + 1))
  rehearsal.run_to(0)
  expect rehearsal.steps_computed == 20
}
