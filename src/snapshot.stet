// The forward calculation: the wave that a series of shots sends through the rock.
import ./shots { Shots, total_push }
import ./wave { Rock, Wave, cell_count, surface, width }

// All that the wave depends on.
pub data Scene { rock: Rock, shots: Shots }

// The pressure in a cell after this many steps of an uninterrupted run.
pub spec fn pressure(scene: Scene, step: Int, cell: Int) -> Int {
  decreases step

  if step <= 0 or step > 1 << 56 or not (width <= cell < cell_count - width) { return 0 }
  last = step - 1
  around = wave.beside(cell, pressure(scene, last, cell - 1), pressure(scene, last, cell + 1))
    + pressure(scene, last, cell - width)
    + pressure(scene, last, cell + width)
  (now, before) = (pressure(scene, last, cell), pressure(scene, step - 2, cell))
  is_surface = surface <= cell < surface + width
  pushed = if is_surface { total_push(scene.shots.all, last, cell - surface) } else { 0 }
  wave.next_pressure(scene.rock, cell, now, before, around) + pushed
}

// The whole state of the calculation after some step. Every node knows the scene, so it's shared.
pub type Snapshot {
  pub readonly scene: Frozen<Scene>,
  pub readonly step: Size,
  pub readonly wave: Wave,
}
  // However it was stored, copied or recomputed, it has the integers of an uninterrupted run.
  claim every cell in 0..cell_count { @wave.now[cell] == pressure(@scene, @step, cell) }
  claim every cell in 0..cell_count { @wave.before[cell] == pressure(@scene, @step - 1, cell) }

pub fn Snapshot.at_rest(scene: Frozen<Scene>) -> Snapshot {
  claim result.step == 0 and result.scene == scene

  Snapshot { scene, step: 0, wave: Wave.at_rest() }
}

pub fn Snapshot.advance(edit self) {
  claim @step == old @step + 1 and @scene == old @scene

  @wave.advance(@scene.rock, @scene.shots.pushes(@step))
  @step += 1
}
