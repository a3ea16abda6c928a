// Paints a slice of rock with rectangles.
import ./wave { Column, Rock, Row, Stiffness, cell_count, width }

// A rectangle that includes its edges.
pub data Patch { top: Row, bottom: Row, left: Column, right: Column, stiffness: Stiffness }

fn Patch.covers(self, cell: Size) -> Bool {
  @top <= cell / width <= @bottom and @left <= cell % width <= @right
}

pub fn unpainted() -> Rock { List.filled(cell_count, 96) }

// Later patches paint over earlier ones.
pub fn painted(base: Rock, patches: [Patch]) -> Rock {
  List.filled_by(cell_count, cell => {
    patches.last_where(patch => patch.covers(cell))?.stiffness else base[cell]
  })
}
