// Stands in for the work in the field, which happens before any node starts.
import ./snapshot { Scene, pressure }
import ./sound { Rows }
import ./survey { Survey, Traces }
import ./wave { surface, width }

// All that an image is made from. Its copies share their parts, since the echoes can take 64 MB.
pub type Recording {
  pub readonly model: Frozen<Scene>,
  pub readonly echoes: Frozen<List<List<Int>>>,  // A row for each step from the first.
  // Its survey writes them with the shots' own sound, which `echoes` never has.
  pub readonly is_raw: Bool,
  pub readonly written_lengths: List<Size>,  // How many values to write for each column.
}
  claim @written_lengths.size == width and @written_lengths.all(length => length <= @echoes.size)
  claim every row in @echoes { row.size == width }

pub fn Recording.steps(self) -> Size { @echoes.size }

pub spec fn Recording.is_of(self, survey: Survey, steps: Int) -> Bool {
  @model == survey.model
    and @is_raw == survey.is_raw
    and @echoes.size == steps
    and every column in 0..width {
      @written_lengths[column] == survey.written_length(column, @echoes.size)
    }
    and every at, row in @echoes { is_echo_of(survey, at + 1, row) }
}

spec fn is_echo_of(survey: Survey, step: Int, row: [Int]) -> Bool {
  row.size == width and every column in 0..width { row[column] == survey.echo(step, column) }
}

pub fn Recording.new(survey: Survey, steps: Size) -> Recording {
  claim result.is_of(survey, steps)

  echoes: List<List<Int>> = match survey.echoes {
    :simulated(real) => differences(real, survey.model, steps)
    :given(traces) if survey.is_raw => without_own_sound(traces, survey.model, steps)
    :given(traces) => List.filled_by(steps, at => traces.map(trace => Int(trace.get(at) else 0)))
    :absent => sound.silence(steps)
  }

  Recording {
    model: survey.model,
    echoes: Frozen.of(echoes),
    is_raw: survey.is_raw,
    written_lengths: List.filled_by(width, column => survey.written_length(column, steps)),
  }
}

// Each column's trace as its survey has to give it, to be played back as it is now.
pub fn Recording.as_written(self) -> List<List<Int>> {
  claim result.size == width
  claim every column, trace in result {
    trace.size == @written_lengths[column]
      and every at, value in trace { value - @own_sound(at + 1, column) == @echoes[at][column] }
  }

  rows = @with_own_sound()
  List.filled_by(width, column => rows[..@written_lengths[column]].map(row => row[column]))
}

fn Recording.with_own_sound(self) -> Frozen<List<List<Int>>> {
  claim result.size == @steps() and every row in result { row.size == width }
  claim every at, row in result {
    every column in 0..width {
      row[column] - @own_sound(at + 1, column) == @echoes[at][column]
    }
  }

  if not @is_raw { return @echoes }
  var heard = copy @echoes.value
  sound.add(edit heard, @model, times: 1)
  Frozen.of(heard)
}

// How much of the shots' own sound its survey writes with an echo.
spec fn Recording.own_sound(self, step: Int, column: Int) -> Int {
  if @is_raw { pressure(@model, step, surface + column) } else { 0 }
}

// For a survey with `raw` and `echo` lines, `--echoes` prints the given values and no others.
pub proof fn raw_traces_are_written_as_given(survey: Survey, recording: Recording) {
  require survey.is_raw, recording.is_of(survey, recording.steps())
  require survey.echoes is :given(_)
  claim survey.gives(recording.as_written(), recording.steps())
}

// The real rock's surface pressures less the model's, after each step.
fn differences(real: Frozen<Scene>, model: Frozen<Scene>, steps: Size) -> Rows {
  var rows = sound.of(real, steps)
  sound.add(edit rows, model, times: -1)
  rows
}

// Each value less the model's surface pressure. Where no receiver was listening, there's no echo.
fn without_own_sound(traces: Traces, model: Frozen<Scene>, steps: Size) -> Rows {
  var rows = sound.of(model, steps)
  for at, edit row in rows {
    row = List.filled_by(width, column => {
      heard = traces[column].get(at) else return 0
      heard - row[column]
    })
  }

  rows
}
