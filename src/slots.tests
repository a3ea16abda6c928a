import ./survey { built_in_model }

// Straight from the slots, however long ago stock was taken.
pub fn really_finished(slots: Slots) -> List<Size> { finished_steps(slots.in_use) }

fn from_rest(target: Size) -> Slot {
  Slot { target, content: :filled(Snapshot.at_rest(built_in_model())) }
}

type Target = Int where 0 <= it <= 3
type Change = add(Target) | retarget_last(Target) | keep_only([Target; 2]) | work | take_stock

test "taking stock finds every finished step, and says whether they've changed" (
  changes: List<Change>,
) {
  var slots = Slots(), last = List<Size>()
  for change in changes + [:take_stock] {
    match change {
      :add(target) => if not slots.has_target(target) { slots.add(from_rest(target)) }
      :retarget_last(target) => if not slots.in_use.is_empty() and not slots.has_target(target) {
        slots.retarget(slots.in_use.size - 1, target)
      }
      :keep_only([first, second]) => slots.free_unwanted(BitSet.of([first, second]))
      :work => for _ in 0..step_ms { _ = slots.work() }
      :take_stock => {
        expected = slots.in_use.filter(slot => slot.step() == slot.target).map(slot => slot.target)
        expect slots.take_stock() == (expected != last) and slots.finished() == expected
        last = expected
      }
    }
  }
}
