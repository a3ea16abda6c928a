// The backward pass. It plays the recorded echoes back into the rock, from the last step to the
// first. Wherever they meet the forward wave of the same step, something must have reflected it.
import ./snapshot { Snapshot, pressure }
import ./wave { Cells, Wave, cell_count, surface, width }

// The echo that's heard at a column of the surface, without the sound of the shot itself.
spec fn echo(step: Int, column: Int) -> Int {
  pressure(:layered, step, surface + column) - pressure(:uniform, step, surface + column)
}

// The pressure in a cell once the last `played` of the echoes have been played back.
spec fn played_back(steps: Int, played: Int, cell: Int) -> Int {
  decreases played

  if played <= 0 or not (width <= cell < cell_count - width) { return 0 }
  last = played - 1
  around = played_back(steps, last, cell - 1)
    + played_back(steps, last, cell + 1)
    + played_back(steps, last, cell - width)
    + played_back(steps, last, cell + width)
  now = played_back(steps, last, cell)
  pushed = if surface <= cell < surface + width { echo(steps - last, cell - surface) } else { 0 }
  wave.next_pressure(:uniform, cell, now, played_back(steps, played - 2, cell), around) + pushed
}

// A cell of the image once the last `used` steps of an uninterrupted run have been added to it.
pub spec fn exact_image(steps: Int, used: Int, cell: Int) -> Int {
  decreases used

  if used <= 0 { return 0 }
  exact_image(steps, used - 1, cell)
    + pressure(:uniform, steps - used + 1, cell) * played_back(steps, used - 1, cell)
}

// Stands in for the field survey, which happens before any node starts. It returns one row of
// echoes for each step from the first.
fn record_echoes(steps: Size) -> List<List<Int>> {
  claim result.size == steps and Snapshot.advance.calls.size == 2 * steps
  claim every at, row in result { is_echo_of(at + 1, row) }

  var real = Snapshot.at_rest(:layered), modeled = Snapshot.at_rest(:uniform)
  var echoes = List<List<Int>>()
  for done in 0..steps {
    invariant real.step == done and modeled.step == done and echoes.size == done

    real.advance()
    modeled.advance()
    echoes.push(List.filled_by(width, column => {
      real.wave.now[surface + column] - modeled.wave.now[surface + column]
    }))
  }

  echoes
}

spec fn is_echo_of(step: Int, row: [Int]) -> Bool {
  row.size == width and every column in 0..width { row[column] == echo(step, column) }
}

pub type BackwardPass {
  pub readonly steps: Size,
  pub readonly next: Size,  // The step that it needs next, or 0 when it has finished.
  pub readonly image: Cells,
  echoes: List<List<Int>>,
  wave: Wave,
  consumed: ProofOnly<List<Int>>,
}
  claim @next <= @steps and @echoes.size == @steps
  // It has consumed each step above `next` exactly once, in descending order, and no others.
  claim @consumed.size == @steps - @next
  claim every at, step in @consumed { step == @steps - at }
  // The image is that of an uninterrupted run.
  claim every cell in 0..cell_count { @image[cell] == exact_image(@steps, @steps - @next, cell) }
  claim every at, row in @echoes { is_echo_of(at + 1, row) }
  claim every cell in 0..cell_count {
    @wave.now[cell] == played_back(@steps, @steps - @next, cell)
      and @wave.before[cell] == played_back(@steps, @steps - @next - 1, cell)
  }

pub fn BackwardPass.new(steps: Size) -> BackwardPass {
  claim result.steps == steps and result.next == steps

  BackwardPass {
    steps,
    next: steps,
    image: List.filled(cell_count, 0),
    echoes: record_echoes(steps),
    wave: Wave.at_rest(),
    consumed: proof_only([]),
  }
}

pub fn BackwardPass.is_finished(self) -> Bool { @next == 0 }

pub fn BackwardPass.consume(edit self, snapshot: Snapshot) {
  require snapshot.rock == :uniform
  proved require snapshot.step == @next and @next > 0
  claim @consumed == old @consumed + [snapshot.step]
  claim @next == old @next - 1 and @steps == old @steps

  // What this step scatters can only be heard in later steps, so its own echoes are played after.
  @image = correlated(@image, snapshot.wave, @wave)
  @wave.advance(:uniform, @echoes[@next - 1])
  @consumed = proof_only(@consumed + [snapshot.step])
  @next -= 1
}

fn correlated(image: Cells, forward: Wave, backward: Wave) -> Cells {
  List.filled_by(cell_count, cell => image[cell] + forward.now[cell] * backward.now[cell])
}
