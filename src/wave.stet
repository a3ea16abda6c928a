// A small integer model of sound in a slice of rock. A cell's number is `row * width + column`.
//
// Each step rounds, and the edges soak up what reaches them, so a step can't be undone. That's why
// earlier states have to be stored or recomputed.

pub const width = 80
pub const height = 40
pub const cell_count = width * height

// This many cells along each edge absorb the wave, so that it doesn't echo off the model's sides.
pub const margin = 8

// Shots are fired, and echoes recorded, along the first row below the margin.
pub const surface = margin * width

// Stiffness and damping are fractions of this.
const scale = 256

// The square of the wave's speed. The model is only stable while it's well below half of `scale`.
pub type Stiffness = u8 where 1 <= it <= 100

pub type Row = Int where 0 <= it < height
pub type Column = Int where 0 <= it < width

// The stiffness of each cell.
pub type Rock = List<Stiffness> where it.size == cell_count

pub type Cells = List<Int> where it.size == cell_count

// The pressure in each cell, after the latest step and after the one before it.
pub type Wave { pub readonly now: Cells, pub readonly before: Cells }

const dampings: List<u8> = List.filled_by(cell_count, cell => damping(cell))

fn damping(cell: Size) -> u8 {
  row = cell / width
  column = cell % width
  from_edge = min(min(row, height - 1 - row), min(column, width - 1 - column))
  if 0 <= from_edge < margin { u8(12 * (margin - from_edge)) } else { 1 }
}

// The total pressure to the left and right of a cell, given that of the cells numbered before and
// after it. There's none beyond the rock's sides.
pub spec fn beside(cell: Int, previous: Int, next: Int) -> Int {
  (if cell % width == 0 { 0 } else { previous })
    + (if cell % width == width - 1 { 0 } else { next })
}

// The wave equation for one cell. `around` is the total pressure in its four neighbors.
pub spec fn next_pressure(rock: Rock, cell: Int, now: Int, before: Int, around: Int) -> Int {
  if not (width <= cell < cell_count - width) { return 0 }
  force = rock[cell] * (around - 4 * now) - dampings[cell] * (now - before)
  2 * now - before + force / scale
}

pub fn Wave.at_rest() -> Wave {
  claim every cell in 0..cell_count { result.now[cell] == 0 and result.before[cell] == 0 }

  Wave { now: List.filled(cell_count, 0), before: List.filled(cell_count, 0) }
}

// Takes one step, and adds `push[column]` to each cell of the surface. The top and bottom rows stay
// at zero, and the pressure beyond the first and last columns counts as zero.
pub fn Wave.advance(edit self, rock: Rock, push: [Int]) {
  require push.size == width
  claim @before == old @now
  claim every cell in 0..cell_count { @now[cell] == stepped(old self, rock, push, cell) }

  // Sound moves at most one row or column a step, so never from one side to the other.
  claim every cell in 0..cell_count {
    is_pushed = cell / width == margin and push[cell % width] != 0
    if (old self).is_still_around(cell) and not is_pushed { @now[cell] == 0 }
  }

  var next = List.filled(cell_count, 0)
  for cell in width..cell_count - width {
    now = @now[cell]
    before = @before[cell]
    left = if cell % width == 0 { 0 } else { @now[cell - 1] }
    right = if cell % width == width - 1 { 0 } else { @now[cell + 1] }
    around = left + right + @now[cell - width] + @now[cell + width]
    force = rock[cell] * (around - 4 * now) - dampings[cell] * (now - before)
    pushed = if surface <= cell < surface + width { push[cell - surface] } else { 0 }
    next[cell] = 2 * now - before + force / scale + pushed
  }

  @before = replace(edit @now, next)
}

pub spec fn stepped(wave: Wave, rock: Rock, push: [Int], cell: Int) -> Int {
  if not (width <= cell < cell_count - width) { return 0 }
  now = wave.now
  around = beside(cell, now[cell - 1], now[cell + 1]) + now[cell - width] + now[cell + width]
  pushed = if surface <= cell < surface + width { push.get(cell - surface) else 0 } else { 0 }
  next_pressure(rock, cell, now[cell], wave.before[cell], around) + pushed
}

// How many rows and columns there are from one cell to another.
spec fn distance(from: Int, to: Int) -> Int {
  (from / width - to / width).abs() + (from % width - to % width).abs()
}

// The cell is at rest, and there's no pressure next to it.
spec fn Wave.is_still_around(self, cell: Int) -> Bool {
  @before.get(cell) == 0 and every other in 0..cell_count {
    if distance(cell, other) <= 1 { @now[other] == 0 }
  }
}
