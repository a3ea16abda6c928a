// Where to put snapshots so that the fewest steps are repeated. This is Griewank's binomial rule.
//
// A gap is a run of steps that nobody holds, above a snapshot that stays. Each of them has to be in
// a slot when it's consumed. A pass is one computation of a step, including the first.

// The longest gap that can be reversed with this many slots and passes over any one step.
fn reach(slots: Int, passes: Int) -> Int {
  var binomial = 1
  for at in 1..=min(slots, passes) { binomial = binomial * (max(slots, passes) + at) / at }
  binomial - 1
}

pub fn passes_needed(length: Int, slots: Int) -> Int {
  require slots >= 1

  var passes = 0
  while reach(slots, passes) < length { passes += 1 }
  passes
}

pub fn slots_needed(length: Int, passes: Int) -> Int {
  passes_needed(length, passes)  // `reach` is symmetric.
}

// How far into a gap its next snapshot goes. The steps above that one are then reversed with one
// slot fewer, and those below it with all of the slots again.
pub fn first_stride(length: Int, slots: Int) -> Int {
  require length >= 1, slots >= 1

  passes = passes_needed(length, slots)
  min(reach(slots, passes - 1) + 1, length - reach(slots - 1, passes - 1))
}
