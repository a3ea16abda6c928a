// Choosing the snapshot that a stretch is rebuilt from.
import ./timing { Ms, step_ms }

pub type NodeId = Size

pub type Origin =
  | at_rest  // Step 0, which any node can make.
  | own_slot
  | peer(NodeId)

// A snapshot that a node knows of, and how long it expects to wait for a copy.
pub data Source { step: Size, origin: Origin, fetch_ms: Ms }

pub fn Source.at_rest() -> Source { Source { step: 0, origin: :at_rest, fetch_ms: 0 } }

pub spec fn cost(source: Source, target: Int) -> Int {
  source.fetch_ms + (target - source.step) * step_ms
}

pub fn Source.estimate(self, target: Size) -> Int { @fetch_ms + (target - @step) * step_ms }

// A tie goes to the later snapshot, since that repeats fewer steps.
pub fn cheapest(known: [Source], target: Size) -> Source {
  claim result == Source.at_rest() or known.has(result)

  // The model can't run backward.
  claim result.step <= target
  claim cost(result, target) <= target * step_ms
  claim every source in known {
    if source.step <= target { cost(result, target) <= cost(source, target) }
  }

  var best = Source.at_rest()
  for source in known {
    if source.step > target { continue }
    if (source.estimate(target), -source.step) < (best.estimate(target), -best.step) {
      best = source
    }
  }

  best
}
