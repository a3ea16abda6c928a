// The shots that are fired at the surface.
import ./wave { Column, width }

// A Ricker wavelet, the usual shape of a shot.
const wavelet = [
  -100, -700, -3300, -11700, -28400, -44400, -33400, 14200, 72700, 100000,
  72700, 14200, -33400, -44400, -28400, -11700, -3300, -700, -100,
]

// It starts on the way from this step to the next.
pub data Shot { step: Size, column: Column }

spec fn Shot.push(self, step: Int, column: Int) -> Int {
  age = step - @step
  if column == @column and 0 <= age < wavelet.size { wavelet[age] } else { 0 }
}

// What these shots add to a column of the surface, on the way from this step to the next.
pub spec fn total_push(shots: [Shot], step: Int, column: Int) -> Int {
  shots.sum(shot => shot.push(step, column))
}

// They're kept in order, so that a step only looks at those that are firing.
pub type Shots { pub readonly all: List<Shot> }
  claim every later in 0..@all.size {
    every earlier in 0..later { @all[earlier].step <= @all[later].step }
  }

pub fn Shots.new(shots: [Shot]) -> Shots {
  claim is_permutation(result.all, shots)

  Shots { all: shots.sorted_by(shot => shot.step) }
}

pub fn Shots.pushes(self, step: Size) -> List<Int> {
  claim result.size == width
  claim every column in 0..width { result[column] == total_push(@all, step, column) }

  first = @all.partition_point(shot => shot.step + wavelet.size <= step)
  end = @all.partition_point(shot => shot.step <= step)
  var pushes = List.filled(width, 0)
  for shot in @all[first..end] { pushes[shot.column] += wavelet[step - shot.step] }
  pushes
}
