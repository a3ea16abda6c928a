// The forward calculation: the wave that a series of shots sends through the rock.
import ./wave { Rock, Wave, cell_count, surface, width }

// A shot is fired this often, each from the next of these columns.
const steps_per_shot = 120
const shot_columns = [40, 16, 64, 28, 52]

// A Ricker wavelet, the usual shape of a shot.
const wavelet = [
  -100, -700, -3300, -11700, -28400, -44400, -33400, 14200, 72700, 100000,
  72700, 14200, -33400, -44400, -28400, -11700, -3300, -700, -100,
]

// What the shots add to a column of the surface, on the way from this step to the next.
fn shot(step: Size, column: Size) -> Int {
  age = step % steps_per_shot
  is_firing =
    age < wavelet.size and column == shot_columns[step / steps_per_shot % shot_columns.size]
  if is_firing { wavelet[age] } else { 0 }
}

// The pressure in a cell after this many steps of an uninterrupted run.
pub spec fn pressure(rock: Rock, step: Int, cell: Int) -> Int {
  decreases step

  if step <= 0 or step > 1 << 56 or not (width <= cell < cell_count - width) { return 0 }
  last = step - 1
  around = pressure(rock, last, cell - 1)
    + pressure(rock, last, cell + 1)
    + pressure(rock, last, cell - width)
    + pressure(rock, last, cell + width)
  pushed = if surface <= cell < surface + width { shot(last, cell - surface) } else { 0 }
  wave.next_pressure(rock, cell, pressure(rock, last, cell), pressure(rock, step - 2, cell), around)
    + pushed
}

// The whole state of the calculation after some step.
pub type Snapshot { pub readonly rock: Rock, pub readonly step: Size, pub readonly wave: Wave }
  // However it was stored, copied or recomputed, it has the integers of an uninterrupted run.
  claim every cell in 0..cell_count { @wave.now[cell] == pressure(@rock, @step, cell) }
  claim every cell in 0..cell_count { @wave.before[cell] == pressure(@rock, @step - 1, cell) }

pub fn Snapshot.at_rest(rock: Rock) -> Snapshot {
  claim result.step == 0 and result.rock == rock

  Snapshot { rock, step: 0, wave: Wave.at_rest() }
}

pub fn Snapshot.advance(edit self) {
  claim @step == old @step + 1 and @rock == old @rock

  push = List.filled_by(width, column => shot(@step, column))
  @wave.advance(@rock, push)
  @step += 1
}
