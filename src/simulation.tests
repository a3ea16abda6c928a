// Whole runs of the nodes. The checks that they share come first, and then the tests by subject.
import ./backward { uninterrupted_image }
import ./drawn { Few }
import ./imager { lift_deadline, listed_snapshots, move_deadline }
import ./messages { Cause, Location, Respacing }
import ./network { Percent }
import ./recording { built_in_recording }
import ./slots { really_finished }
import ./sources { Source }
import ./spacing { fewest_steps }

// The lone time for each number of steps, up to all of them.
fn lone_times(setup: Setup) -> List<Int> {
  fewest = fewest_steps(setup.steps, setup.slots)
  List.filled_by(setup.steps + 1, steps => fewest[steps] * 10 + steps * 20)
}

fn deadline_of(setup: Setup) -> Int { lone_times(setup)[setup.steps] * 3 / 2 + 1000 }

fn started(setup: Setup) -> Simulation { Simulation(setup, built_in_recording(setup.steps)) }

data Run { setup: Setup, events: List<(Ms, Event)>, outcome: Outcome }

// What has to be true of every run.
fn Run.check(self, deadline: Int) {
  Run { setup, events, outcome } = self
  var consumed = List<Size>(), consumed_by = List<Ms>()
  for (now, event) in events {
    if event is :consumed(step) {
      consumed.push(step)
      consumed_by.push(now + 1)
    }
  }

  expect consumed == List.filled_by(setup.steps, at => setup.steps - at)
  expect outcome.image == uninterrupted_image(built_in_recording(setup.steps))
  expect 1 <= outcome.most_slots_used <= setup.slots
  expect outcome.repeated_steps >= 0
  expect outcome.total_ms == outcome.forward_ms + outcome.waiting_ms + setup.steps * consume_ms
  expect outcome.forward_ms == consumed_by[0] - consume_ms
  expect outcome.total_ms == consumed_by.last()
  expect outcome.total_ms <= deadline
  @check_giving_up(consumed_by, deadline)
  if @left_with_nothing() is some((since, to_go)) {
    expect outcome.total_ms <= since + lone_times(setup)[to_go]
  }

  // A step takes 10 ms on any node, and the imager computes none while it's consuming.
  expect outcome.forward_ms >= setup.steps * 10
  expect (setup.steps + outcome.repeated_steps) * 10
    <= setup.nodes * outcome.total_ms - setup.steps * consume_ms
}

// It gives up once, as soon as it has to, and no helper has any part in what's reported after that.
fn Run.check_giving_up(self, consumed_by: [Ms], deadline: Int) {
  lone = lone_times(@setup)
  var expected = List<(Ms, Event)>()
  for now in 0..@outcome.total_ms {
    to_go = @setup.steps - consumed_by.partition_point(done_at => done_at <= now)
    if now + lone[to_go] >= deadline {
      expected.push((now, :gave_up(to_go)))
      break
    }
  }

  expect @events.filter(((_, event)) => event is :gave_up(_)) == expected
  at = @events.find_where(((_, event)) => event is :gave_up(_)) else return
  for (_, event) in @events[at + 1..] {
    expect event is :consumed(_)
      or (event is :rebuilding(node, _, source) and node == 0 and source.origin is not :peer(_))
  }
}

// If its last helper was benched with no snapshots kept, and none came back: when that was, and how
// many steps were then to go.
fn Run.left_with_nothing(self) -> (Ms, Size)? {
  var helpers: Int = @setup.nodes - 1, found: (Ms, Size)? = none
  for (now, event) in @events {
    :respaced(change) = event else continue
    if change.cause is :silent | :stalled { helpers -= 1 }
    if change.cause is :returned { helpers += 1 }
    found = if helpers == 0 and change.kept == 0 { (now, change.next_step) } else { none }
  }

  found
}

fn Run.respacings(self) -> List<(NodeId, Cause)> {
  @events.filter_map(((_, event)) => {
    if event is :respaced(change) { (change.node, change.cause) } else { none }
  })
}

fn Run.gave_up(self) -> Bool { @events.any(((_, event)) => event is :gave_up(_)) }

// Each `must_` function runs to the end, and demands all that `Run.check` does. So a test that
// only calls one still checks the image, the order of steps, the slots and the deadline.
fn must_run_correctly(setup: Setup) -> ignorable Run {
  var events = List<(Ms, Event)>()
  outcome = run(setup, built_in_recording(setup.steps), (now, event) => events.push((now, event)))
  seen = Run { setup, events, outcome }
  seen.check(deadline_of(setup))
  seen
}

// The nodes also have to get this run done together.
fn must_not_give_up(setup: Setup) -> ignorable Run {
  seen = must_run_correctly(setup)
  expect not seen.gave_up()
  seen
}

// Nor may any node be suspected of a fault.
fn must_not_replan(setup: Setup) -> ignorable Run {
  seen = must_not_give_up(setup)
  expect seen.respacings() == []
  seen
}

// For a simulation that a test has tampered with.
fn Simulation.must_finish_correctly(edit self) -> ignorable Run {
  var events = List<(Ms, Event)>()
  while not @imager.pass.is_finished() {
    now = @now
    for event in @tick() { events.push((now, event)) }
  }

  seen = Run { setup: @setup, events, outcome: @outcome() }
  seen.check(@imager.deadline.at)
  seen
}

// A run that gives up finishes even if its helpers never do any work. This one can't.
fn without_deadline(setup: Setup) -> Simulation {
  var simulation = started(setup)
  lift_deadline(edit simulation.imager)
  simulation
}

fn Simulation.finished_snapshots(self) -> List<Location> {
  var places = List<Location>()
  for step in really_finished(@imager.holder.slots) {
    places.push(Location { step, holder: imager_id })
  }

  for place in @helpers {
    some(helper) = place else continue
    for step in really_finished(helper.slots) { places.push(Location { step, holder: helper.id }) }
  }

  places
}

// The image has something in it from about 25 steps on.
type Steps = Int where 1 <= it <= 45

type Moments = Int where 0 <= it <= 25

// An outage whose times fall within a small run. Its node may not exist, which does no harm.
data Mishap { node: Few, start: Moments, length: Moments? }

fn Mishap.outage(self) -> Outage {
  Outage { node: @node, start: @start * 97, length: @length.map(length => 1 + length * length) }
}

// A small run with any faults. Each test that draws one draws its own range of latencies.
data FaultyRun {
  steps: Steps,
  nodes: Few,
  slots: Few,
  seed: Int,
  crashes: List<Mishap>,
  stalls: List<Mishap>,
  loss: Percent,
}

fn FaultyRun.setup(self, latency: Count) -> Setup {
  Setup {
    steps: @steps,
    nodes: @nodes,
    slots: @slots,
    latency,
    seed: @seed,
    crashes: @crashes.map(crash => crash.outage()),
    network: Faults { loss: @loss, stalls: @stalls.map(stall => stall.outage()) },
  }
}

// Runs with no faults.

test "any nodes and slots give the image of an uninterrupted run" (
  steps: Steps,
  nodes: Few,
  slots: Few,
  latency: Few,
  seed: Int,
) {
  must_not_replan(Setup { steps, nodes, slots, latency, seed })
}

test "an imager on its own repeats the fewest steps that its slots allow" {
  slots = each(1, 2, 5, 40)
  setup = Setup { steps: 40, nodes: 1, slots }
  outcome = must_not_replan(setup).outcome
  expect outcome.repeated_steps == fewest_steps(40, slots)[40] - 40
  expect outcome.total_ms == lone_times(setup)[40]
}

// With no faults, a stretch is only dropped while it's waiting for its source, and then it starts
// over. So the last start of each one says how many steps it took.
test "the repeated steps are the lengths of all the nodes' stretches, less the first pass" {
  setup = Setup { steps: 60, nodes: each(1, 2, 5), slots: each(1, 4), latency: each(1, 50) }
  var lengths = Map<(NodeId, Size), Int>(), simulation = without_deadline(setup)
  seen = simulation.must_finish_correctly()
  for (_, event) in seen.events {
    if event is :rebuilding(node, target, source) { lengths[(node, target)] = target - source.step }
  }

  expect seen.outcome.repeated_steps == lengths.values().sum() - 60
}

test "on a slow network, the steps that the imager computes itself are counted too" {
  seen =
    without_deadline(Setup { steps: 600, nodes: 5, slots: 6, latency: 50 }).must_finish_correctly()
  expect seen.outcome.repeated_steps == 2855
}

test "a run that's small enough to time by hand" {
  // It computes steps 1 and 2, consumes 2, computes 1 again, and consumes it.
  outcome = must_not_replan(Setup { steps: 2, nodes: 1, slots: 1 }).outcome
  expect outcome.repeated_steps == 1
  expect (outcome.forward_ms, outcome.waiting_ms, outcome.total_ms) == (20, 10, 70)
}

test "helpers that work ahead take away nearly all of the waiting" {
  alone = must_not_replan(Setup { steps: 120, nodes: 1, slots: 4 }).outcome
  helped = must_not_replan(Setup { steps: 120, nodes: 5, slots: 4 }).outcome
  expect helped.repeated_steps > 0
  expect helped.waiting_ms < alone.waiting_ms / 10
}

test "the fullest node can be a helper or the imager" {
  // Its helper holds every step before the imager has fetched any.
  var simulation = started(Setup { steps: 9, nodes: 2, slots: 9 })
  while simulation.imager.holder.slots_in_use() == 0 { _ = simulation.tick() }
  expect simulation.most_slots_used == 9
  expect must_not_replan(Setup { steps: 7, nodes: 1, slots: 9 }).outcome.most_slots_used == 7
}

// Crashes and restarts.

// The forward pass takes about 650 ms, and the whole run about 2,000.
fn small_cluster() -> Setup { Setup { steps: 60, nodes: 4, slots: 3 } }

test "a helper can crash at any point of the run" {
  crash = Outage { node: each(1..4), start: each(0, 200, 650, 900, 1400) }
  expect must_not_give_up(Setup { ..small_cluster(), crashes: [crash] }).respacings()
    == [(crash.node, :silent)]
}

test "a helper that restarts is used again" {
  setup = Setup { ..small_cluster(), crashes: [Outage { node: 1, start: 400, length: 300 }] }
  expect must_not_give_up(setup).respacings() == [(1, :silent), (1, :returned)]
}

test "a helper that restarts is empty, and has the same slots as before" {
  setup = Setup { ..small_cluster(), crashes: [Outage { node: 1, start: 700, length: 1 }] }
  var simulation = started(setup)
  for _ in 0..700 { _ = simulation.tick() }
  expect simulation.helpers[0] is some(before) and before.slots_in_use() > 0
  _ = simulation.tick()
  expect simulation.helpers[0] is none
  simulation.crash_and_start_helpers()
  expect simulation.helpers[0] is some(after) and (after.slots_in_use(), after.capacity) == (0, 3)
}

test "a respacing says how far the run has got, and what it has left to work with" {
  setup = Setup { ..small_cluster(), crashes: [Outage { node: 2, start: 1000 }] }
  var simulation = started(setup), to_go = 60, changes = List<Respacing>()
  while changes.is_empty() {
    for event in simulation.tick() {
      if event is :consumed(_) { to_go -= 1 }
      if event is :respaced(change) { changes.push(change) }
    }
  }

  // The new orders take up to 2 ms to arrive, and free any snapshot that has to make way.
  for _ in 0..2 { _ = simulation.tick() }
  kept = Set.of(simulation.finished_snapshots().map(place => place.step)).size
  expect 0 < to_go < 60 and kept > 0
  expect changes == [Respacing { node: 2, cause: :silent, next_step: to_go, kept, slots: 6 }]
}

test "a restart that's too quick to be missed is noticed by what it lost" {
  setup = Setup { ..small_cluster(), crashes: [Outage { node: 1, start: 700, length: 1 }] }
  expect must_not_give_up(setup).respacings() == [(1, :restarted)]
}

// In these runs, a helper is told to free a step and then to build it again, and a status from
// before it freed the step arrives after that.
test "a helper that never crashed isn't said to have lost its snapshots" {
  setup = each(
    Setup { steps: 56, nodes: 11, slots: 1, latency: 5, seed: 810, network: Faults { loss: 40 } },
    Setup { steps: 121, nodes: 7, slots: 2, latency: 5, seed: 5343, network: Faults { loss: 20 } },
  )
  expect must_not_give_up(setup).respacings().filter(((_, cause)) => cause == :restarted) == []
}

test "the imager finishes alone if every helper crashes at once" {
  start = each(0, 300, 1000)
  crashes = List.filled_by(3, at => Outage { node: at + 1, start })
  changes = must_not_give_up(Setup { ..small_cluster(), crashes }).respacings()
  expect changes.size == 3 and changes.all(((_, cause)) => cause == :silent)
}

// Stalled transfers.

fn stalled_cluster(stall: Outage) -> Setup {
  Setup { ..small_cluster(), network: Faults { stalls: [stall] } }
}

test "a transfer that stalls has the snapshots respaced without its sender" {
  stall = Outage { node: each(1..4), start: 700, length: each(none, some(600)) }
  changes = must_not_give_up(stalled_cluster(stall)).respacings()
  expect changes[0] == (stall.node, :stalled) and changes.all(((node, _)) => node == stall.node)
}

test "a short stall is waited out" {
  stall = Outage { node: each(1..4), start: 700, length: 100 }
  must_not_replan(stalled_cluster(stall))
}

test "a helper whose fetch from the imager stalls is benched in its place" {
  // The imager holds snapshots because its helper is late to start.
  late = Outage { node: 1, start: 0, length: 700 }
  setup = Setup { ..stalled_cluster(Outage { node: 0, start: 0 }), nodes: 2, crashes: [late] }
  expect must_not_give_up(setup).respacings()[..3] == [(1, :silent), (1, :returned), (1, :stalled)]
}

// Where stretches start from.

// What a run did, as seen from outside its nodes.
data History { held: List<List<Location>> = [], stretches: List<Stretch> = [] }
data Stretch { started_at: Ms, target: Size, source: Source }

fn history(setup: Setup) -> History {
  var simulation = started(setup), seen = History {}
  while not simulation.imager.pass.is_finished() {
    started_at = simulation.now
    for event in simulation.tick() {
      if event is :rebuilding(_, target, source) {
        seen.stretches.push(Stretch { started_at, target, source })
      }
    }

    seen.held.push(simulation.finished_snapshots())
  }

  expect not simulation.imager.has_given_up()
  seen
}

// On a network that loses nothing, news gets round within a heartbeat, and so does a snapshot.
test "no stretch passes over a snapshot that another node has had for a heartbeat" {
  // Helpers that start late leave the imager with snapshots of its own.
  start_at = each(0, 300, 700, 1000)
  crashes = List.filled_by(3, at => Outage { node: at + 1, start: 0, length: start_at })
  setup = Setup { ..small_cluster(), slots: each(2, 5), latency: each(1, 2), crashes }
  heartbeat = setup.timing().heartbeat()
  seen = history(setup)
  for stretch in seen.stretches {
    (from, to) = (stretch.started_at - heartbeat, stretch.started_at + heartbeat)
    if from < 0 or to >= seen.held.size { continue }
    for place in seen.held[from] {
      if place.step <= stretch.target and seen.held[from..to].all(held => held.has(place)) {
        expect stretch.source.estimate(stretch.target)
          <= heartbeat + (stretch.target - place.step) * 10
      }
    }
  }
}

// Lost messages, and all the faults at once.

test "a few lost messages are made up for without respacing" {
  must_not_replan(Setup { ..small_cluster(), seed: each(1..4), network: Faults { loss: 5 } })
}

test "the run finishes however many messages are lost" {
  setup = Setup { ..small_cluster(), network: Faults { loss: each(30, 60, 90, 100) } }
  must_run_correctly(setup)
  without_deadline(setup).must_finish_correctly()
}

test "the nodes can finish the usual job together on a network that's both slow and lossy" {
  setup = Setup { steps: 600, nodes: 5, slots: 6, latency: 50, network: Faults { loss: 30 } }
  without_deadline(setup).must_finish_correctly()
}

test "whatever crashes, stalls or is lost, the image is that of an uninterrupted run" (
  drawn: FaultyRun,
  latency: Few,
) {
  setup = drawn.setup(latency)
  if must_run_correctly(setup).gave_up() { without_deadline(setup).must_finish_correctly() }
}

// The deadline, and giving up.

type MildLatency = Int where 1 <= it <= 2

// Helpers that answer but get no work done would make these runs give up.
test "a run with mild faults never gives up" (
  steps: Steps,
  nodes: Few,
  slots: Few,
  seed: Int,
  latency: MildLatency,
  mishap: Mishap,
  is_crash: Bool,
  loss: Few,
) {
  outages: List<Outage> = [mishap.outage()]
  (crashes, stalls) = if is_crash { (outages, List<Outage>()) } else { (List<Outage>(), outages) }
  network = Faults { loss, stalls }
  must_not_give_up(Setup { steps, nodes, slots, latency, seed, crashes, network })
}

// A stall that's just short enough to be waited out makes the helper look so slow that the imager
// never fetches from it again. At this latency that isn't mild: it would take 2,224 ms of 2,005.
test "one slow fetch can make a run give up" {
  network = Faults { loss: 5, stalls: [Outage { node: 1, start: 0, length: 485 }] }
  seen =
    must_run_correctly(Setup { steps: 18, nodes: 2, slots: 5, latency: 5, seed: 16715, network })
  expect seen.gave_up() and seen.respacings() == []
}

type Doublings = Int where 0 <= it <= 9

test "however slow or faulty its helpers, a run ends by its deadline" (
  drawn: FaultyRun,
  latency: (Few, Doublings),
) {
  must_run_correctly(drawn.setup(latency: latency.0 << latency.1))
}

// A deadline that leaves this long beyond the lone time makes the imager give up in another state.
fn with_leeway(setup: Setup, leeway: Ms) -> Simulation {
  var simulation = started(setup)
  move_deadline(edit simulation.imager, lone_times(setup)[setup.steps] + leeway)
  simulation
}

type Leeway = Int where 0 <= it <= 900

test "whenever it gives up, the rest takes no longer than its lone time" (
  drawn: FaultyRun,
  latency: (Few, Few),
  leeway: Leeway,
) {
  with_leeway(drawn.setup(latency: latency.0 * latency.1), leeway).must_finish_correctly()
}

test "once it's left with nothing, giving up at any time changes nothing that the imager does" {
  setup = Setup {
    steps: 12,
    nodes: 2,
    slots: each(1, 3, 8),
    crashes: [Outage { node: 1, start: 0 }],
  }

  undisturbed = without_deadline(setup).must_finish_correctly()
  expect undisturbed.left_with_nothing() == (145, 12)
  for leeway in 146..280 by 7 {
    seen = with_leeway(setup, leeway).must_finish_correctly()
    expect seen.gave_up()
    expect seen.events.filter(((_, event)) => event is not :gave_up(_)) == undisturbed.events
  }
}

test "a small run can give up at any millisecond" {
  setup = Setup { steps: 6, nodes: each(1, 3), slots: each(1, 2, 3), latency: 8 }
  for leeway in 0..250 { with_leeway(setup, leeway).must_finish_correctly() }
}

test "a step that's partly consumed is still to go, and isn't interrupted" {
  // Its one step is ready at 10 ms, and half consumed at 20.
  seen = with_leeway(Setup { steps: 1, nodes: 1, slots: 1 }, 20).must_finish_correctly()
  expect seen.events[1..] == [(20, :gave_up(1)), (29, :consumed(1))]
}

// A network that's slower than the nodes assume.

type Lateness = Int where 70 <= it <= 100

// The network is far slower than the nodes think, so the plan changes again and again while news of
// the last one is on its way. No option can ask for that, and only a deadline ends such a run.
test "however late its news, the imager only counts on snapshots that exist, if nobody crashes" (
  steps: Few,
  latency: Lateness,
  seed: Int,
) {
  var simulation = without_deadline(Setup { steps: 3 * steps, nodes: 9, slots: each(1, 2) })
  simulation.network = Network(Timing { latency }, seed, Faults { loss: 10 })
  while simulation.now < 10_000 and not simulation.imager.pass.is_finished() {
    for event in simulation.tick() {
      if event is :respaced(change) { expect change.cause != :restarted }
    }

    held = simulation.finished_snapshots()
    expect listed_snapshots(simulation.imager).all(place => held.has(place))
  }
}

test "a run ends by its deadline even if messages are always later than the nodes assume" (
  steps: Steps,
  nodes: Few,
  slots: Few,
  latency: Lateness,
  seed: Int,
) {
  var simulation = started(Setup { steps, nodes, slots })
  simulation.network = Network(Timing { latency }, seed, Faults { loss: 10 })
  expect simulation.must_finish_correctly().outcome.total_ms <= deadline_of(simulation.setup)
}
