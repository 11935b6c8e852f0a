// The proof that the brims tell which cells hold coffee. None of this file is ever run.
part of coffee

// There's a way out from this cell that goes no higher than this.
spec fn drains_at(filled: [Bool], cell: Int, level: Int) -> Bool {
  any way: Way { way.leads_out(filled, cell) and not way.goes_above(level) }
}

// No brim is too low, since each has a way out that stays under it.
spec fn are_reachable(filled: [Bool], brims: [i8]) -> Bool {
  filled.size == brims.size == cell_count and every cell in 0..cell_count {
    brims[cell] == no_way_out or drains_at(filled, cell, brims[cell])
  }
}

// Of the empty cells before `end`, only these may have a brim above them, and they're in the room.
spec fn are_dry_but_for(filled: [Bool], brims: [i8], cells: [Cell], end: Int) -> Bool {
  filled.size == brims.size == cell_count
    and (every cell in cells { not filled[cell] and is_in_room(cell) })
    and every cell in 0..cell_count {
      cell >= end or filled[cell] or brims[cell] <= height(cell) or any it in cells { it == cell }
    }
}

// No neighbor offers this cell a lower way out.
spec fn is_settled(brims: [i8], cell: Int) -> Bool {
  brims.size == cell_count and 0 <= cell < cell_count and every next in 0..cell_count {
    if touch(cell, next) { brims[cell] <= max(Int(brims[next]), height(cell)) }
  }
}

spec fn are_settled(filled: [Bool], brims: [i8]) -> Bool {
  filled.size == brims.size == cell_count and every cell in 0..cell_count {
    filled[cell] or brims[cell] <= height(cell) or (is_in_room(cell) and is_settled(brims, cell))
  }
}

proof fn brim_decides(filled: [Bool], brims: [i8], cell: Cell) {
  require are_reachable(filled, brims) and are_settled(filled, brims)
  claim holds_coffee(filled, cell) == (height(cell) < brims[cell] < no_way_out)

  prove every way: Way {
    if way.leads_out(filled, cell) {
      brims[cell] < no_way_out and (way.goes_above(height(cell)) or brims[cell] <= height(cell))
    }
  } by {
    stays_under(filled, brims, way, cell, no_way_out - 1)
    if not way.goes_above(height(cell)) { stays_under(filled, brims, way, cell, height(cell)) }
  }
}

// Once they've settled, no brim is too high.
proof fn stays_under(filled: [Bool], brims: [i8], way: Way, from: Int, level: Int) {
  require are_settled(filled, brims) and way.leads_out(filled, from) and not way.goes_above(level)
  claim brims[from] <= level
  decreases way.cells.size

  if way.cells.size > 1 {
    stays_under(filled, brims, Way { cells: way.cells[1..] }, way.cells[1], level)
  }
}

proof fn is_out(filled: [Bool], cell: Int) {
  require filled.size == cell_count and is_of(filled, false, cell) and not is_in_room(cell)
  claim drains_at(filled, cell, height(cell))

  shows_draining(filled, Way { cells: [cell] }, cell, height(cell))
}

proof fn drains_by(filled: [Bool], cell: Int, next: Int, its_level: Int, level: Int) {
  require filled.size == cell_count and is_of(filled, false, cell) and touch(cell, next)
  require drains_at(filled, next, its_level) and its_level <= level and height(cell) <= level
  claim drains_at(filled, cell, level)

  prove every way: Way {
    if way.leads_out(filled, next) and not way.goes_above(its_level) {
      drains_at(filled, cell, level)
    }
  } by {
    shows_draining(filled, Way { cells: [cell] + way.cells }, cell, level)
  }
}

proof fn shows_draining(filled: [Bool], way: Way, cell: Int, level: Int) {
  require way.leads_out(filled, cell) and not way.goes_above(level)
  claim drains_at(filled, cell, level)
}
