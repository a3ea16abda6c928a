part of spacing

proof fn longest_gap_is_symmetric(slots: Int, passes: Int) {
  decreases slots + passes
  claim longest_gap(slots, passes) == longest_gap(passes, slots)

  if slots > 0 and passes > 0 {
    longest_gap_is_symmetric(slots - 1, passes)
    longest_gap_is_symmetric(slots, passes - 1)
  }
}

pub proof fn longest_gap_grows(slots: Int, passes: Int, more_slots: Int, more_passes: Int) {
  require slots <= more_slots, passes <= more_passes
  decreases slots + passes
  claim longest_gap(slots, passes) <= longest_gap(more_slots, more_passes)

  if slots > 0 and passes > 0 {
    longest_gap_grows(slots - 1, passes, more_slots - 1, more_passes)
    longest_gap_grows(slots, passes - 1, more_slots, more_passes - 1)
  }
}

// One more than the longest gap is a binomial coefficient, so each follows from the one before.
proof fn longest_gap_is_binomial(slots: Int, passes: Int) {
  require slots >= 0, passes >= 1
  decreases slots + passes
  claim (longest_gap(slots, passes) + 1) * passes
    == (longest_gap(slots, passes - 1) + 1) * (slots + passes)

  if slots > 0 {
    longest_gap_is_binomial(slots - 1, passes)
    if passes > 1 { longest_gap_is_binomial(slots, passes - 1) }
  }
}
