// The backward pass. It plays the recorded echoes back into the rock, from the last step to the
// first. Wherever they meet the forward wave of the same step, something must have reflected it.
part proofs/backward

import ./echo_lines
import ./recording { Recording }
import ./snapshot { Snapshot, pressure }
import ./survey { Survey }
import ./wave { Cells, Wave, cell_count, surface, width }

// The pressure in a cell once the last `played` of the echoes have been played back.
pub spec fn played_back(recording: Recording, played: Int, cell: Int) -> Int {
  decreases played

  if not (0 < played <= recording.steps() and width <= cell < cell_count - width) { return 0 }
  last = played - 1
  beside = wave.beside(
    cell,
    played_back(recording, last, cell - 1),
    played_back(recording, last, cell + 1),
  )
  around =
    beside + played_back(recording, last, cell - width) + played_back(recording, last, cell + width)
  now = played_back(recording, last, cell)
  before = played_back(recording, played - 2, cell)
  echoes = recording.echoes[recording.steps() - played]
  pushed = if surface <= cell < surface + width { echoes[cell - surface] } else { 0 }
  wave.next_pressure(recording.model.rock, cell, now, before, around) + pushed
}

// A cell of the image once the last `used` steps of an uninterrupted run have been added to it.
pub spec fn exact_image(recording: Recording, used: Int, cell: Int) -> Int {
  decreases used

  if used <= 0 { return 0 }
  forward = pressure(recording.model, recording.steps() - used + 1, cell)
  exact_image(recording, used - 1, cell) + forward * played_back(recording, used - 1, cell)
}

pub type BackwardPass {
  pub readonly steps: Size,
  pub readonly next: Size,  // The step that it needs next, or 0 when it has finished.
  pub readonly image: Cells,
  pub readonly recording: Recording,
  wave: Wave,
  consumed: ProofOnly<List<Int>>,
}
  claim @next <= @steps and @recording.steps() == @steps
  claim every method { @recording == old @recording }
  // It has consumed each step above `next` exactly once, in descending order, and no others.
  claim @consumed.size == @steps - @next
  claim every at, step in @consumed { step == @steps - at }
  // The image is that of an uninterrupted run.
  claim every cell in 0..cell_count {
    @image[cell] == exact_image(@recording, @steps - @next, cell)
  }
  claim every cell in 0..cell_count {
    @wave.now[cell] == played_back(@recording, @steps - @next, cell)
      and @wave.before[cell] == played_back(@recording, @steps - @next - 1, cell)
  }

pub fn BackwardPass.new(take recording: Recording) -> BackwardPass {
  claim result.recording == recording and result.next == result.steps

  steps = recording.steps()
  BackwardPass {
    steps,
    next: steps,
    image: List.filled(cell_count, 0),
    recording,
    wave: Wave.at_rest(),
    consumed: proof_only([]),
  }
}

pub fn BackwardPass.is_finished(self) -> Bool { @next == 0 }

pub fn BackwardPass.consume(edit self, snapshot: Snapshot) {
  require snapshot.scene == @recording.model
  proved require snapshot.step == @next and @next > 0
  claim @consumed == old @consumed + [snapshot.step]
  claim @next == old @next - 1 and @steps == old @steps

  // What this step scatters can only be heard in later steps, so its own echoes are played after.
  @image = correlated(@image, snapshot.wave, @wave)
  @wave.advance(@recording.model.rock, @recording.echoes[@next - 1])
  @consumed = proof_only(@consumed + [snapshot.step])
  @next -= 1
}

fn correlated(image: Cells, forward: Wave, backward: Wave) -> Cells {
  List.filled_by(cell_count, cell => image[cell] + forward.now[cell] * backward.now[cell])
}
