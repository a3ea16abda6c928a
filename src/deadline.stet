// The most that a run may take. Nobody can foresee whether helpers will pay, so the imager keeps
// them only while it still has the time to finish without them.
import ./spacing
import ./timing { Ms, consume_ms, step_ms }

pub type Deadline {
  pub readonly at: Ms,
  // How long each number of steps takes a node that's alone and starts with no snapshots.
  pub readonly lone_ms: List<Ms>,
}
  claim every steps in 1..@lone_ms.size { @lone_ms[steps - 1] < @lone_ms[steps] }

pub fn Deadline.new(steps: Size, slots: Size) -> Deadline {
  proved require slots >= 1
  claim result.lone_ms.size == steps + 1
  claim result.at == result.lone_ms[steps] * 3 / 2 + 1000

  computed = spacing.steps_to_reverse(steps, slots)
  lone_ms: List<Ms> =
    List.filled_by(steps + 1, length => computed[length] * step_ms + length * consume_ms)
  Deadline { at: lone_ms[steps] * 3 / 2 + 1000, lone_ms }
}

// Whether it would take all of the time that's left to do these steps alone.
pub fn Deadline.is_pressing(self, now: Ms, to_go: Size) -> Bool { now + @lone_ms[to_go] >= @at }
