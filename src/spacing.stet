// Where to put snapshots so that the fewest steps are repeated. This is Griewank's binomial rule.
//
// A gap is a run of steps that nobody holds, above a snapshot that stays. Each of them has to be in
// a slot when it's consumed. A pass is one computation of a step, including the first.
part proofs/spacing

// The longest gap that can be reversed with this many slots and passes over any one step. The steps
// below its first snapshot have used up a pass, and those above it have one slot fewer.
pub spec fn longest_gap(slots: Int, passes: Int) -> Int {
  decreases slots + passes
  claim result >= 0
  claim if slots >= 1 and passes >= 1 { result >= passes }

  if slots <= 0 or passes <= 0 { return 0 }
  longest_gap(slots, passes - 1) + 1 + longest_gap(slots - 1, passes)
}

fn reach(slots: Int, passes: Int) -> Int {
  claim result == longest_gap(slots, passes)

  proof longest_gap_is_symmetric(slots, passes)
  var binomial = 1
  for at in 1..=min(slots, passes) {
    invariant binomial == longest_gap(max(slots, passes), at - 1) + 1

    proof longest_gap_is_binomial(max(slots, passes), at)
    binomial = binomial * (max(slots, passes) + at) / at
  }

  binomial - 1
}

pub fn passes_needed(length: Int, slots: Int) -> Int {
  require slots >= 1
  proved require slots >= 1
  claim terminates
  claim result >= 0 and longest_gap(slots, result) >= length
  claim every fewer in 0..result { longest_gap(slots, fewer) < length }

  var passes = 0
  while reach(slots, passes) < length {
    decreases length - passes

    passes += 1
  }

  passes
}

pub fn slots_needed(length: Int, passes: Int) -> Int {
  proved require passes >= 1
  claim result >= 0 and longest_gap(result, passes) >= length
  claim every fewer in 0..result { longest_gap(fewer, passes) < length }

  prove every slots: Int { longest_gap(slots, passes) == longest_gap(passes, slots) } by {
    longest_gap_is_symmetric(slots, passes)
  }

  passes_needed(length, passes)  // `reach` is symmetric.
}

// How far into a gap its next snapshot goes. The steps above that one are then reversed with one
// slot fewer, and those below it with all of the slots again.
pub fn first_stride(length: Int, slots: Int) -> Int {
  require length >= 1, slots >= 1
  proved require length >= 1, slots >= 1
  claim 1 <= result <= length

  // The last slot goes to the last step, since nothing above it could be reached.
  claim if slots == 1 { result == length }

  passes = passes_needed(length, slots)
  min(reach(slots, passes - 1) + 1, length - reach(slots - 1, passes - 1))
}

// How many steps are computed to reverse a gap of each length, up to this one. Making a gap one
// step longer adds as many as the passes that it then needs.
pub fn steps_to_reverse(longest: Size, slots: Int) -> List<Size> {
  proved require slots >= 1
  claim result.size == longest + 1
  claim every length in 1..=longest { result[length - 1] <= result[length] }

  var totals: List<Size> = [0]
  var passes: Size = 0
  for length in 1..longest + 1 {
    if reach(slots, passes) < length { passes += 1 }
    totals.push(totals[length - 1] + passes)
  }

  totals
}
