// What `--echoes` prints: the values that a survey's `echo` lines need, to give the same image.
import ./recording { Recording }
import ./snapshot { pressure }
import ./sound
import ./survey { Survey }
import ./wave { surface, width }

// How many values a column has. A raw survey's `echo` lines aren't filled out, since any value
// would be played back once the model was edited.
spec fn written_length(survey: Survey, column: Int, steps: Int) -> Int {
  if survey.is_raw and survey.echoes is :given(traces) {
    min(traces[column].size, steps)
  } else {
    steps
  }
}

// How much of the shots' own sound is written with an echo.
spec fn own_sound(survey: Survey, step: Int, column: Int) -> Int {
  if survey.is_raw { pressure(survey.model, step, surface + column) } else { 0 }
}

// Each column's trace as the survey has to give it, to be played back as its recording is.
pub fn traces(survey: Survey, recording: Recording) -> List<List<Int>> uses nothing {
  proved require recording.is_of(survey, recording.steps())
  claim result.size == width
  claim every column, trace in result {
    trace.size == written_length(survey, column, recording.steps()) and every at, value in trace {
      value - own_sound(survey, at + 1, column) == recording.echoes[at][column]
    }
  }

  // For a survey with `raw` and `echo` lines, they're the given values and no others.
  claim if survey.is_raw and survey.echoes is :given(_) { survey.gives(result, recording.steps()) }

  if not survey.is_raw { return by_column(recording.echoes) }
  steps = recording.steps()
  match survey.echoes {
    :given(given) => given.map(trace => trace.first_items(steps).map(value => Int(value)))
    :simulated(real) => by_column(sound.of(real, steps))
    :absent => by_column(sound.of(survey.model, steps))
  }
}

fn by_column(rows: [List<Int>]) -> List<List<Int>> {
  List.filled_by(width, column => rows.map(row => row[column]))
}
