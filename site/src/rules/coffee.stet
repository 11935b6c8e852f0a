// Finds the cells that hold coffee when every hollow is full to the brim.
import ./clay { Clay }
import ./grid { Cell, cell_count, height, is_in_room, step_up, steps }
import ./regions { is_of, touch }

part coffee_proof

// A walk through the grid, which may be of any length.
pub spec data Way { cells: [Int] }

// It goes from this cell to one that's outside the room, through empty cells that share a face.
pub spec fn Way.leads_out(self, filled: [Bool], from: Int) -> Bool {
  end = @cells.last() else return false
  @cells[0] == from
    and (every cell in @cells { is_of(filled, false, cell) })
    and (every next in 1..@cells.size { touch(@cells[next - 1], @cells[next]) })
    and 0 <= end < cell_count
    and not is_in_room(end)
}

pub spec fn Way.goes_above(self, level: Int) -> Bool {
  any cell in @cells { 0 <= cell < cell_count and height(cell) > level }
}

// The rule: there's a way out of the room, but every such way goes higher than the cell.
pub spec fn holds_coffee(filled: [Bool], cell: Int) -> Bool {
  0 <= cell < cell_count and (any way: Way { way.leads_out(filled, cell) }) and every way: Way {
    if way.leads_out(filled, cell) { way.goes_above(height(cell)) }
  }
}

pub spec fn cells_of_coffee(filled: [Bool]) -> Int {
  range_list(0, cell_count).count(cell => holds_coffee(filled, cell))
}

// Any empty cell that coffee could run into has coffee too. So it never hangs in the air, or stays
// above a hole.
pub proof fn never_floats(filled: [Bool], cell: Int, lower_cell: Int) {
  require filled.size == cell_count and holds_coffee(filled, cell)
  require is_of(filled, false, lower_cell)
    and touch(cell, lower_cell)
    and height(lower_cell) <= height(cell)
  claim holds_coffee(filled, lower_cell)

  if drains_at(filled, lower_cell, height(lower_cell)) {
    drains_by(filled, cell, lower_cell, height(lower_cell), height(cell))
  }

  drains_by(filled, lower_cell, cell, no_way_out, no_way_out)
}

// A cell's brim is the least height that a way out from it has to rise to.
pub type Coffee {
  pub readonly clay: Clay,
  pub readonly cells: List<Cell>,
  pub readonly brims: List<i8>,
}
  claim @cells == range_list(0, cell_count).filter(cell => holds_coffee(@clay.filled, cell))

// The brim of the clay, and of a cavity.
const no_way_out: i8 = 127

pub fn Coffee.new(clay: Clay) -> Coffee {
  claim result.clay == clay

  (first_brims, unsure) = drain_straight_down(clay.filled)
  brims = settled(clay.filled, first_brims, unsure)
  prove every cell in unsure {
    holds_coffee(clay.filled, cell) == (height(cell) < brims[cell] < no_way_out)
  } by {
    brim_decides(clay.filled, brims, cell)
  }

  Coffee { clay, cells: unsure.filter(cell => height(cell) < brims[cell] < no_way_out), brims }
}

// Gives the brims of the air that has no clay under it, which is most, and lists the rest.
fn drain_straight_down(filled: [Bool]) -> (List<i8>, List<Cell>) {
  proved require filled.size == cell_count
  claim are_reachable(filled, result.0) and are_dry_but_for(filled, result.0, result.1, cell_count)
  claim result.1.filter(it => holds_coffee(filled, it))
    == range_list(0, cell_count).filter(it => holds_coffee(filled, it))

  var brims = List.filled(cell_count, no_way_out), unsure = List<Cell>()
  for cell in 0..cell_count {
    invariant are_reachable(filled, brims) and are_dry_but_for(filled, brims, unsure, cell)
    invariant unsure.filter(it => holds_coffee(filled, it))
      == range_list(0, cell).filter(it => holds_coffee(filled, it))

    if filled[cell] {
      prove not holds_coffee(filled, cell)
      continue
    }

    if is_in_room(cell) and brims[cell - step_up] > height(cell) {
      unsure.push(cell)
      continue
    }

    prove drains_at(filled, cell, height(cell)) by {
      if is_in_room(cell) {
        drains_by(filled, cell, cell - step_up, brims[cell - step_up], height(cell))
      } else {
        is_out(filled, cell)
      }
    }

    brims[cell] = i8(height(cell))
  }

  (brims, unsure)
}

// Lowers the brims of these cells until none can fall any further.
fn settled(filled: [Bool], take first_brims: List<i8>, unsure: [Cell]) -> List<i8> {
  proved require are_reachable(filled, first_brims)
    and are_dry_but_for(filled, first_brims, unsure, cell_count)
  claim are_reachable(filled, result) and are_settled(filled, result)

  var brims = first_brims, left: List<Cell> = copy unsure
  loop {
    invariant are_reachable(filled, brims) and are_dry_but_for(filled, brims, left, cell_count)

    if not lower(filled, edit brims, left) { return brims }

    // Going back and forth carries a way out quickly in every direction.
    left = left.filter(cell => brims[cell] > height(cell)).reversed()
  }
}

// Lets each cell drain by way of its lowest neighbor. Returns whether any brim fell.
fn lower(filled: [Bool], edit brims: List<i8>, cells: [Cell]) -> Bool {
  proved require are_reachable(filled, brims) and every cell in cells { not filled[cell] }
  claim are_reachable(filled, brims)
    and every cell in 0..cell_count { brims[cell] <= (old brims)[cell] }
  claim result or every cell in cells { is_settled(brims, cell) }

  var has_fallen = false
  for done, cell in cells {
    invariant are_reachable(filled, brims)
      and every it in 0..cell_count { brims[it] <= (old brims)[it] }
    invariant has_fallen or every it in cells[..done] { is_settled(brims, it) }

    lowest = lowest_neighbor(brims, cell)
    brim = max(brims[lowest], i8(height(cell)))
    if brim < brims[cell] {
      proof drains_by(filled, cell, lowest, brims[lowest], brim)
      brims[cell] = brim
      has_fallen = true
    }
  }

  has_fallen
}

fn lowest_neighbor(brims: [i8], cell: Cell) -> Int {
  proved require brims.size == cell_count
  claim touch(cell, result) and 0 <= result < cell_count
  claim every step in steps { brims[result] <= brims[cell + step] }

  var lowest = cell + steps[0]
  for step in steps {
    if brims[cell + step] < brims[lowest] { lowest = cell + step }
  }

  lowest
}
