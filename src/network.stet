// The simulated network. It delays each message by a random time, so they can overtake each other.
import random
import ./messages { Envelope }
import ./sources { NodeId }
import ./timing { Ms, Timing, far_transfer_ms, near_transfer_ms }

const nodes_per_rack = 3

data InFlight { arrives_at: Ms, envelope: Envelope }

fn arrives_first(a: InFlight, b: InFlight) -> Bool { a.arrives_at < b.arrives_at }

pub type Network { timing: Timing, rng: random.Rng, in_flight: Heap<InFlight> }

pub fn Network.new(timing: Timing, seed: Int) -> Network {
  Network { timing, rng: random.new(seed), in_flight: Heap() }
}

fn transfer_ms(from: NodeId, to: NodeId) -> Ms {
  if from / nodes_per_rack == to / nodes_per_rack { near_transfer_ms } else { far_transfer_ms }
}

pub fn Network.send(edit self, take envelope: Envelope, now: Ms) {
  var arrives_at = now + @timing.latency + @rng.below(@timing.latency + 1)
  if envelope.message is :snapshot(_) { arrives_at += transfer_ms(envelope.from, envelope.to) }
  @in_flight.push(InFlight { arrives_at, envelope }, arrives_first)
}

pub fn Network.next_arrival(edit self, now: Ms) -> Envelope? {
  if (try @in_flight.peek()).arrives_at > now { return none }
  arrived = try @in_flight.pop(arrives_first)
  arrived.envelope
}
