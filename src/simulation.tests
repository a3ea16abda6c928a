import ./backward { uninterrupted_image }
import ./spacing { fewest_steps }
import ./timing { consume_ms }

// Runs a setup, and checks what has to be true of every run.
fn checked_run(setup: Setup) -> Outcome {
  var consumed = List<Size>()
  outcome = run(setup, (_, event) => {
    if event is :consumed(step) { consumed.push(step) }
  })

  expect consumed == List.filled_by(setup.steps, at => setup.steps - at)
  expect outcome.image == uninterrupted_image(setup.steps)
  expect 1 <= outcome.most_slots_used <= setup.slots
  expect outcome.repeated_steps >= 0
  expect outcome.total_ms == outcome.forward_ms + outcome.waiting_ms + setup.steps * consume_ms
  outcome
}

// The image has something in it from about 25 steps on.
type Steps = Int where 1 <= it <= 45
type Few = Int where 1 <= it <= 5

test "any nodes and slots give the image of an uninterrupted run" (
  steps: Steps,
  nodes: Few,
  slots: Few,
  latency: Few,
  seed: Int,
) {
  _ = checked_run(Setup { steps, nodes, slots, latency, seed })
}

test "an imager on its own repeats the fewest steps that its slots allow" {
  slots = each(1, 2, 5, 40)
  outcome = checked_run(Setup { steps: 40, nodes: 1, slots })
  expect outcome.repeated_steps == fewest_steps(40, slots)[40] - 40
}

test "a run that's small enough to time by hand" {
  // It computes steps 1 and 2, consumes 2, computes 1 again, and consumes it.
  outcome = checked_run(Setup { steps: 2, nodes: 1, slots: 1 })
  expect outcome.repeated_steps == 1
  expect (outcome.forward_ms, outcome.waiting_ms, outcome.total_ms) == (20, 10, 70)
}

test "helpers that work ahead take away nearly all of the waiting" {
  alone = checked_run(Setup { steps: 120, nodes: 1, slots: 4 })
  helped = checked_run(Setup { steps: 120, nodes: 5, slots: 4 })
  expect helped.repeated_steps > 0
  expect helped.waiting_ms < alone.waiting_ms / 10
}
