import ./messages { Message }
import ./snapshot { Snapshot }
import ./survey { built_in_model }

// Sends a hundred copies at time 0, and returns when each of them arrives.
fn arrivals(take network: Network, from: NodeId, to: NodeId, message: Message) -> List<Ms> {
  for _ in 0..100 { network.send(Envelope { from, to, message }, 0) }
  var times = List<Ms>()
  for now in 0..1000 {
    while network.next_arrival(now) is not none { times.push(now) }
  }

  times
}

fn span(times: [Ms]) -> (Ms?, Ms?) { (times.min(), times.max()) }

const slow = Timing { latency: 3 }

test "a message takes from the latency to twice that" {
  times = arrivals(Network(slow, seed: 1), 1, 5, :fetch(1))
  expect times.size == 100 and span(times) == (3, 6)
}

test "a snapshot takes longer, and longer still between racks" {
  message = Message.snapshot(Snapshot.at_rest(built_in_model()))
  expect span(arrivals(Network(slow, seed: 1), 0, 2, message)) == (7, 10)
  expect span(arrivals(Network(slow, seed: 1), 2, 3, message)) == (15, 18)
}

test "it loses about the share of messages that it's told to" {
  expect 55 <= arrivals(Network(slow, 1, Faults { loss: 30 }), 1, 2, :fetch(1)).size <= 85
  expect arrivals(Network(slow, 1, Faults { loss: 100 }), 1, 2, :fetch(1)) == []
}

test "a stall holds up only its node's snapshots, until every stall that follows on has ended" {
  message = Message.snapshot(Snapshot.at_rest(built_in_model()))
  stalls: List<Outage> = [
    Outage { node: 1, start: 50, length: 50 },
    Outage { node: 1, start: 0, length: 60 },
    Outage { node: 2, start: 0 },
  ]
  network = Network(slow, 1, Faults { stalls })
  expect span(arrivals(network, 1, 0, message)) == (107, 110)
  expect arrivals(network, 2, 0, message) == []
  expect span(arrivals(network, 0, 1, message)) == (7, 10)
  expect span(arrivals(network, 1, 0, :fetch(1))) == (3, 6)
}
