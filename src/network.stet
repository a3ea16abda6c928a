// The simulated network. It delays each message by a random time, so they can overtake each other,
// and it can lose messages and stall transfers.
import random
import ./messages { Envelope }
import ./outage { Outage }
import ./sources { NodeId }
import ./timing { Ms, Timing, far_transfer_ms, near_transfer_ms }

const nodes_per_rack = 3

// A stall may end after the last moment that fits in an Ms.
data InFlight { arrives_at: Int, envelope: Envelope }

fn arrives_first(a: InFlight, b: InFlight) -> Bool { a.arrives_at < b.arrives_at }

pub type Percent = Int where 0 <= it <= 100

// A stall holds up the snapshots that its node sends until it ends. Other messages still pass, so
// the node seems to be well.
pub data Faults { loss: Percent = 0, stalls: List<Outage> = [] }

pub type Network { timing: Timing, faults: Faults, rng: random.Rng, in_flight: Heap<InFlight> }

pub fn Network.new(timing: Timing, seed: Int, faults: Faults = Faults {}) -> Network {
  Network { timing, faults, rng: random.new(seed), in_flight: Heap() }
}

fn transfer_ms(from: NodeId, to: NodeId) -> Ms {
  if from / nodes_per_rack == to / nodes_per_rack { near_transfer_ms } else { far_transfer_ms }
}

// How long a snapshot that's sent now is held up, or none if that's forever.
fn Faults.stall_ms(self, sender: NodeId, now: Ms) -> Int? {
  var until: Int = now
  while @stalls.first_where(stall => stall.covers(sender, until)) is some(stall) {
    until = stall.start + try stall.length
  }

  until - now
}

pub fn Network.send(edit self, take envelope: Envelope, now: Ms) {
  if @rng.below(100) < @faults.loss { return }
  var arrives_at: Int = now + @timing.latency + @rng.below(@timing.latency + 1)
  if envelope.message is :snapshot(_) {
    stalled_ms = @faults.stall_ms(envelope.from, now) else return
    arrives_at += stalled_ms + transfer_ms(envelope.from, envelope.to)
  }

  @in_flight.push(InFlight { arrives_at, envelope }, arrives_first)
}

pub fn Network.next_arrival(edit self, now: Ms) -> Envelope? {
  if (try @in_flight.peek()).arrives_at > now { return none }
  arrived = try @in_flight.pop(arrives_first)
  arrived.envelope
}
