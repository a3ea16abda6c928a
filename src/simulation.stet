// Runs the nodes and the network together, a millisecond at a time.
import ./backward { exact_image }
import ./holder { Holder }
import ./imager { Imager }
import ./messages { Envelope, Event, Outbox, imager_id }
import ./network { Faults, Network }
import ./outage { Outage }
import ./recording { Recording }
import ./snapshot { Snapshot }
import ./sources { NodeId }
import ./timing { Ms, Timing, consume_ms }
import ./wave { Cells, cell_count }

pub type Count = Int where 1 <= it < 1 << 31

pub data Setup {
  steps: Count,
  nodes: Count,
  slots: Count,
  latency: Count = 1,
  seed: Int = 1,
  crashes: List<Outage> = [],
  network: Faults = Faults {},
}

fn Setup.timing(self) -> Timing { Timing { latency: @latency } }

pub data Outcome {
  image: Cells,
  repeated_steps: Int,
  forward_ms: Ms,
  waiting_ms: Ms,
  total_ms: Ms,
  most_slots_used: Size,
}

type Simulation {
  setup: Setup,
  imager: Imager,
  helpers: List<Holder?>,  // Node n is at index n - 1, which is none while it's down.
  network: Network,
  now: Ms = 0,
  steps_computed: Size = 0,
  most_slots_used: Size = 0,
}
  // Every node has the slots that the user gave it, and uses no more, even after a restart.
  claim has_slots(@imager.holder, @setup.slots)
  claim every place in @helpers {
    if place is some(helper) { has_slots(helper, @setup.slots) }
  }

  claim @most_slots_used <= @setup.slots
  claim @now == @imager.elapsed_ms() and @imager.pass.steps == @setup.steps
  claim every method {
    @setup == old @setup and @imager.pass.recording == old @imager.pass.recording
  }
  // Until it gives up, there's always the time to finish alone. So it never gives up too late, and
  // a run that keeps its helpers ends by the deadline.
  claim @imager.deadline.at == @imager.deadline.lone_ms[@setup.steps] * 3 / 2 + 1000
  claim @imager.has_given_up()
    or @now + @imager.deadline.lone_ms[@imager.pass.next] <= @imager.deadline.at

spec fn has_slots(node: Holder, slots: Int) -> Bool {
  node.capacity == slots and node.slots_in_use() <= slots
}

fn Simulation.new(setup: Setup, take recording: Recording) -> Simulation {
  proved require recording.steps() == setup.steps

  helper_ids: List<NodeId> = List.filled_by(setup.nodes - 1, at => at + 1)
  Simulation {
    setup,
    imager: Imager(recording, setup.slots, helper_ids, setup.timing()),
    helpers: List.filled(helper_ids.size, none),
    network: Network(setup.timing(), setup.seed, setup.network),
  }
}

// A crash wipes all that a helper has and knows. Nobody is told.
fn Simulation.crash_and_start_helpers(edit self) {
  for at, edit helper in @helpers {
    if @setup.crashes.any(crash => crash.covers(at + 1, @now)) {
      helper = none
    } else if helper is none {
      helper = Holder(at + 1, @setup.slots, @setup.timing(), @imager.pass.recording.model)
    }
  }
}

fn Simulation.deliver(edit self, take envelope: Envelope, edit out: Outbox) {
  if envelope.to == imager_id {
    @imager.receive(envelope, @now, edit out)
  } else if edit @helpers[envelope.to - 1] is some(helper) {
    helper.receive(envelope, @now, edit out)
  }
}

fn Simulation.tick(edit self) -> List<Event> {
  require not @imager.pass.is_finished()
  claim @steps_computed == old @steps_computed + Snapshot.advance.calls.size

  // It gives up neither early nor late: exactly the lone time for the steps to go is left.
  claim if @imager.has_given_up() and not (old @imager).has_given_up() {
    @imager.deadline.at - old @now == @imager.deadline.lone_ms[old @imager.pass.next]
  }

  @crash_and_start_helpers()
  var out = Outbox {}
  while @network.next_arrival(@now) is some(envelope) { @deliver(envelope, edit out) }

  // A helper that was given up on may still get old orders. Its work counts, but isn't reported.
  if @imager.has_given_up() { out.events.clear() }

  @imager.tick(@now, edit out)
  @most_slots_used = max(@most_slots_used, @imager.holder.slots_in_use())
  for edit place in @helpers {
    if edit place is some(helper) {
      helper.tick(@now, edit out)
      @most_slots_used = max(@most_slots_used, helper.slots_in_use())
    }
  }

  Outbox { envelopes, events, steps_computed } = take out
  for envelope in take envelopes { @network.send(envelope, @now) }
  @steps_computed += steps_computed
  @now += 1
  events
}

fn Simulation.outcome(self) -> Outcome {
  Outcome {
    image: @imager.pass.image,
    repeated_steps: @steps_computed - @setup.steps,
    forward_ms: @imager.forward_ms,
    waiting_ms: @imager.waiting_ms,
    total_ms: @now,
    most_slots_used: @most_slots_used,
  }
}

// Runs until the backward pass has finished, and passes each event to `watch` as it happens.
pub fn run<E>(setup: Setup, take recording: Recording, watch: fn(Ms, Event) fails E) -> Outcome {
  proved require recording.steps() == setup.steps

  // The image depends on the recording, and on nothing in the setup but its number of steps.
  claim if succeeds {
    every cell in 0..cell_count {
      result.image[cell] == exact_image(recording, setup.steps, cell)
    }
  }

  claim if succeeds { result.most_slots_used <= setup.slots }

  // Every forward step that's computed anywhere is counted as a repeat, apart from the first pass.
  claim if succeeds {
    result.repeated_steps == Snapshot.advance.calls.size - setup.steps
  }

  // The waiting is all the time that went to neither the forward pass nor consuming.
  claim if succeeds {
    result.waiting_ms == result.total_ms - result.forward_ms - setup.steps * consume_ms
  }

  var simulation = Simulation(setup, recording)
  while not simulation.imager.pass.is_finished() {
    invariant simulation.steps_computed == Snapshot.advance.calls.size

    now = simulation.now
    for event in simulation.tick() { watch(now, event) }
  }

  simulation.outcome()
}
