// What a receiver at each column of the surface hears of a scene's shots.
import ./snapshot { Scene, Snapshot, pressure }
import ./wave { surface, width }

// A row for each step from the first, with a value for each column.
pub type Rows = List<List<Int>>

pub spec fn are_rows(rows: [List<Int>], steps: Int) -> Bool {
  rows.size == steps and every row in rows { row.size == width }
}

pub fn silence(steps: Size) -> Rows {
  claim are_rows(result, steps)

  List.filled(steps, List.filled(width, 0))
}

// The scene's surface pressures after each step.
pub fn of(scene: Frozen<Scene>, steps: Size) -> Rows {
  claim are_rows(result, steps)
  claim every at, row in result {
    every column in 0..width { row[column] == pressure(scene, at + 1, surface + column) }
  }

  var rows = silence(steps)
  add(edit rows, scene, times: 1)
  rows
}

// Adds a multiple of those to each row. It works in place, since the rows can take 64 MB.
pub fn add(edit rows: Rows, scene: Frozen<Scene>, times: Int) {
  proved require are_rows(rows, rows.size)
  claim are_rows(rows, old rows.size)
  claim every at, row in rows {
    every column in 0..width {
      row[column] == (old rows)[at][column] + times * pressure(scene, at + 1, surface + column)
    }
  }

  var snapshot = Snapshot.at_rest(scene)
  for edit row in rows {
    snapshot.advance()
    for column, edit value in row { value += times * snapshot.wave.now[surface + column] }
  }
}
