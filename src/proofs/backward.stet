part of backward

// Raw recordings of a rock, at every column and for every step, give the image of its `real` lines.
pub proof fn raw_gives_the_real_image(field: Survey, trial: Survey, a: Recording, b: Recording) {
  require field.is_raw and field.model == trial.model
  require a.is_of(field, a.steps()), b.is_of(trial, a.steps())
  require field.echoes is :given(traces)
    and trial.echoes is :simulated(real)
    and every column in 0..width {
      every at in 0..a.steps() {
        traces[column].get(at) is some(heard) and heard == pressure(real, at + 1, surface + column)
      }
    }

  claim has_same_image(a, b, a.steps())
}

// What `--echoes` prints gives the same image in place of the `real` or `echo` lines, raw or not.
pub proof fn written_echoes_give_the_same_image(
  original: Survey,
  edited: Survey,
  a: Recording,
  b: Recording,
) {
  require edited.model == original.model and edited.is_raw == original.is_raw
  require a.is_of(original, a.steps()), b.is_of(edited, a.steps())
  claim if edited.gives(echo_lines.traces(original, a), a.steps()) {
    has_same_image(a, b, a.steps())
  }
}

spec fn has_same_image(a: Recording, b: Recording, used: Int) -> Bool {
  every cell in 0..cell_count { exact_image(a, used, cell) == exact_image(b, used, cell) }
}
