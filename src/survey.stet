// What a geologist brings: the rock that they assume, their shots, and the echoes of those.
import ./rock { Patch, painted, unpainted }
import ./shots { Shot, Shots }
import ./snapshot { Scene, pressure }
import ./wave { surface, width }

pub type Echo = Int where -999_999_999 <= it <= 999_999_999

// What was recorded at each column, after step 1, step 2 and so on.
pub type Traces = List<List<Echo>> where it.size == width

pub type Echoes =
  | simulated(real: Frozen<Scene>)  // From firing the same shots into the real rock.
  | given(Traces)
  | absent  // The survey has no `real` or `echo` line.

pub data Survey {
  model: Frozen<Scene>,
  echoes: Echoes,
  is_raw: Bool = false,  // Its traces have the shots' own sound in them.
}

// The echo that's heard at a column of the surface, without the sound of the shot itself.
pub spec fn Survey.echo(self, step: Int, column: Int) -> Int {
  match @echoes {
    :simulated(real) =>
      pressure(real, step, surface + column) - pressure(@model, step, surface + column)
    :given(traces) => if traces.get(column) is some(trace) and trace.get(step - 1) is some(value) {
      if @is_raw { value - pressure(@model, step, surface + column) } else { value }
    } else {
      0
    }
    :absent => 0
  }
}

// These are exactly its own traces, cut off after this many steps.
pub spec fn Survey.gives(self, written: [List<Int>], steps: Int) -> Bool {
  @echoes is :given(traces) and written.size == width and every column, trace in written {
    trace.size == min(traces[column].size, steps)
      and every at, value in trace { value == traces[column][at] }
  }
}

// A level layer that's broken by a fault, above a dipping one.
const built_in_layers = [
  Patch { top: 16, bottom: 16, left: 0, right: 43, stiffness: 60 },
  Patch { top: 19, bottom: 19, left: 44, right: 79, stiffness: 60 },
  Patch { top: 29, bottom: 29, left: 0, right: 19, stiffness: 60 },
  Patch { top: 28, bottom: 28, left: 20, right: 39, stiffness: 60 },
  Patch { top: 27, bottom: 27, left: 40, right: 59, stiffness: 60 },
  Patch { top: 26, bottom: 26, left: 60, right: 79, stiffness: 60 },
]

// A built-in shot is fired this often, each from the next of these columns.
const steps_per_shot = 120
const shot_columns = [40, 16, 64, 28, 52]

// It has enough shots to last for these steps.
pub fn Survey.built_in(steps: Size) -> Survey {
  shots = Shots(List.filled_by(steps.ceil_div(steps_per_shot), at => {
    Shot { step: at * steps_per_shot, column: shot_columns[at % shot_columns.size] }
  }))

  real = Scene { rock: painted(unpainted(), built_in_layers), shots }
  Survey {
    model: Frozen.of(Scene { rock: unpainted(), shots }),
    echoes: :simulated(Frozen.of(real)),
  }
}
