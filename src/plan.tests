import ./spacing { fewest_steps }

// Follows a plan with nodes that finish each order at once.
data Rehearsal { plan: Plan, nodes: Size, cursor: Size, steps_computed: Int = 0 }

fn Rehearsal.new(steps: Size, slots: Size, nodes: Size) -> Rehearsal {
  Rehearsal {
    plan: Plan(steps, slots, List.filled_by(nodes - 1, at => at + 1)),
    nodes,
    cursor: steps,
  }
}

fn Rehearsal.consume_one(edit self) {
  loop {
    @plan.update(@cursor)
    known = @plan.orders_for(imager_id, 0).known
    if known.has(Location { step: @cursor, holder: imager_id }) { break }
    for node in 0..@nodes { @carry_out_orders(node) }
  }

  @cursor -= 1
}

fn Rehearsal.carry_out_orders(edit self, node: NodeId) {
  orders = @plan.orders_for(node, 0)
  expect orders.wanted.size <= @plan.slots_per_node
  for step in orders.wanted {
    nearest = orders.known.map(place => place.step).filter(known => known <= step).max() else 0
    @steps_computed += step - nearest
  }

  @plan.note_held(node, orders.wanted)
}

fn Rehearsal.run_to(edit self, cursor: Size) {
  while @cursor > cursor { @consume_one() }
}

test "an imager on its own computes the fewest steps that its slots allow" {
  slots = each(1..7)
  for steps, fewest in fewest_steps(45, slots) {
    var rehearsal = Rehearsal(steps, slots, nodes: 1)
    rehearsal.run_to(0)
    expect rehearsal.steps_computed == fewest
  }
}

test "helpers pool their slots, and working ahead costs at most half of them" {
  slots = each(1..5)
  nodes = each(2..6)
  var rehearsal = Rehearsal(100, slots, nodes)
  rehearsal.run_to(0)
  pooled = slots * (nodes - 1)
  expect rehearsal.steps_computed <= fewest_steps(100, pooled.ceil_div(2))[100]
}

test "with a slot for every step, nothing is repeated" {
  var rehearsal = Rehearsal(40, slots: 10, nodes: 5)
  rehearsal.run_to(0)
  expect rehearsal.steps_computed == 40
}

test "a snapshot isn't ordered until the one below it is built" {
  var plan = Plan(9, 3, [1])
  plan.update(9)
  expect plan.orders_for(1, 0).wanted == [4]
  plan.note_held(1, [4])
  plan.update(9)
  expect plan.orders_for(1, 0)
    == Orders { sent_at: 0, wanted: [4, 7], known: [Location { step: 4, holder: 1 }] }
}

test "a helper's slot is freed once the imager has its step" {
  var plan = Plan(1, 1, [1])
  plan.update(1)
  expect plan.orders_for(imager_id, 0).wanted == []
  plan.note_held(1, [1])
  expect plan.orders_for(imager_id, 0).wanted == [1] and plan.orders_for(1, 0).wanted == [1]
  plan.note_held(imager_id, [1])
  expect plan.orders_for(imager_id, 0).wanted == [1] and plan.orders_for(1, 0).wanted == []
}
