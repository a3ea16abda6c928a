// Stands in for the work in the field, which happens before any node starts.
import ./snapshot { Scene }
import ./sound { Rows }
import ./survey { Survey, Traces }
import ./wave { width }

// All that an image is made from. Its copies share their parts, since the echoes can take 64 MB.
pub type Recording {
  pub readonly model: Frozen<Scene>,
  pub readonly echoes: Frozen<Rows>,  // Never with the shots' own sound in them.
}
  claim every row in @echoes { row.size == width }

pub fn Recording.steps(self) -> Size { @echoes.size }

pub spec fn Recording.is_of(self, survey: Survey, steps: Int) -> Bool {
  @model == survey.model
    and @echoes.size == steps
    and every at, row in @echoes { is_echo_of(survey, at + 1, row) }
}

spec fn is_echo_of(survey: Survey, step: Int, row: [Int]) -> Bool {
  row.size == width and every column in 0..width { row[column] == survey.echo(step, column) }
}

pub fn Recording.new(survey: Survey, steps: Size) -> Recording {
  claim result.is_of(survey, steps)

  echoes: Rows = match survey.echoes {
    :simulated(real) => differences(real, survey.model, steps)
    :given(traces) if survey.is_raw => without_own_sound(traces, survey.model, steps)
    :given(traces) => List.filled_by(steps, at => traces.map(trace => Int(trace.get(at) else 0)))
    :absent => sound.silence(steps)
  }

  Recording { model: survey.model, echoes: Frozen.of(echoes) }
}

// The real rock's surface pressures less the model's, after each step.
fn differences(real: Frozen<Scene>, model: Frozen<Scene>, steps: Size) -> Rows {
  var rows = sound.of(real, steps)
  sound.add(edit rows, model, times: -1)
  rows
}

// Each value less the model's surface pressure. Where no receiver was listening, there's no echo.
fn without_own_sound(traces: Traces, model: Frozen<Scene>, steps: Size) -> Rows {
  var rows = sound.of(model, steps)
  for at, edit row in rows {
    row = List.filled_by(width, column => {
      heard = traces[column].get(at) else return 0
      heard - row[column]
    })
  }

  rows
}
