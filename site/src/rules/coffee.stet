// Finds the cells that hold coffee when every hollow is full to the brim.
import ./clay { Clay }
import ./grid { Cell, cell_count, height, is_in_room, step_up, steps }
import ./regions { is_of, touch }

// A walk through the grid, which may be of any length.
pub spec data Way { cells: [Int] }

// It goes from this cell to one that's outside the room, through empty cells that share a face.
pub spec fn Way.leads_out(self, filled: [Bool], from: Int) -> Bool {
  @cells.size > 0
    and @cells[0] == from
    and (every cell in @cells { is_of(filled, false, cell) })
    and (every next in 1..@cells.size { touch(@cells[next - 1], @cells[next]) })
    and not is_in_room(@cells[@cells.size - 1])
}

pub spec fn Way.goes_above(self, level: Int) -> Bool {
  any cell in @cells { height(cell) > level }
}

// The rule: there's a way out of the room, but every such way goes higher than the cell.
pub spec fn holds_coffee(filled: [Bool], cell: Int) -> Bool {
  (any way: Way { way.leads_out(filled, cell) }) and every way: Way {
    if way.leads_out(filled, cell) { way.goes_above(height(cell)) }
  }
}

pub spec fn cells_of_coffee(filled: [Bool]) -> Int {
  range_list(0, cell_count).count(cell => holds_coffee(filled, cell))
}

// A cell's brim is the least height that a way out from it has to rise to.
pub type Coffee {
  pub readonly solid: Clay,
  pub readonly cells: List<Cell>,
  pub readonly brims: List<i8>,
}
  claim @cells == range_list(0, cell_count).filter(cell => holds_coffee(@solid.filled, cell))

// The brim of the clay, and of a cavity.
const no_way_out: i8 = 127

pub fn Coffee.new(solid: Clay) -> Coffee {
  claim result.solid == solid

  // Most of the air can drain straight down. The rest has no way out until one is found.
  var brims = List.filled(cell_count, no_way_out), unsure = List<Cell>()
  for cell in 0..cell_count {
    if solid.filled[cell] { continue }
    if not is_in_room(cell) or brims[cell - step_up] <= height(cell) {
      brims[cell] = i8(height(cell))
    } else {
      unsure.push(cell)
    }
  }

  // Going back and forth carries a way out quickly in every direction.
  var left = copy unsure
  while lower(edit brims, left) {
    left = left.filter(cell => brims[cell] > height(cell)).reversed()
  }

  Coffee { solid, cells: unsure.filter(cell => height(cell) < brims[cell] < no_way_out), brims }
}

// Lets each cell drain by way of its lowest neighbor. Returns whether any brim fell.
fn lower(edit brims: List<i8>, cells: [Cell]) -> Bool {
  var has_fallen = false
  for cell in cells {
    var lowest = no_way_out
    for step in steps { lowest = min(lowest, brims[cell + step]) }
    brim = max(lowest, i8(height(cell)))
    if brim < brims[cell] {
      brims[cell] = brim
      has_fallen = true
    }
  }

  has_fallen
}
