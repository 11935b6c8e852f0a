// The clay itself, and the one way in which kneading can change it.
import ./grid { Cell, Point, cell_count, is_in_room, position }
import ./holes { Counts }
import ./neighbors
import ./safety

// `size` and `counts` are worked out once, when the clay is made. They're proved to stay right.
pub type Clay {
  pub readonly filled: List<Bool>,
  pub readonly size: Int,
  pub readonly counts: Counts,
}
  claim @filled.size == cell_count and fits_in_room(@filled)
  claim @size == @filled.count(it => it)
  claim @counts == holes.count(@filled)

pub spec fn fits_in_room(filled: [Bool]) -> Bool {
  every cell in 0..filled.size { not filled[cell] or is_in_room(cell) }
}

pub fn Clay.new(take filled: List<Bool>) -> Clay {
  require filled.size == cell_count
  proved require fits_in_room(filled)

  Clay { size: filled.count(it => it), counts: holes.count(filled), filled }
}

// The rule of the page: as many filled cells as before, and as many pieces, tunnels and cavities.
pub spec fn is_kneaded_from(after: Clay, before: Clay) -> Bool {
  after.filled.count(it => it) == before.filled.count(it => it)
    and holes.count(after.filled) == holes.count(before.filled)
}

pub fn Clay.cells(self) -> List<Cell> { grid.flagged_cells(@filled) }

// Where each filled cell is.
pub fn Clay.points(self) -> List<Point> { @cells().map(cell => position(cell)) }

pub fn Clay.is_safe(self, cell: Cell) -> Bool {
  neighbors.is_safe(neighbors.filled_around(@filled, cell))
}

// Moves one bit of clay to an empty cell in the room, if it's safe to lift it and then safe to put
// it down.
pub fn Clay.move(edit self, from: Cell, to: Cell) -> Bool {
  spec lifted = (old @filled).with_item_at(from, false)
  claim is_kneaded_from(self, old self)
  claim result
    == (old @filled[from]
      and not old @filled[to]
      and is_in_room(to)
      and old @is_safe(from)
      and neighbors.is_safe(neighbors.filled_around(lifted, to)))
  claim if result { @filled == lifted.with_item_at(to, true) } else { @filled == old @filled }

  if not @filled[from] or @filled[to] or not is_in_room(to) or not @is_safe(from) { return false }
  flip(edit @filled, from)

  // If it can't be put down there, it goes back where it was.
  fits = neighbors.is_safe(neighbors.filled_around(@filled, to))
  if fits { flip(edit @filled, to) } else { @filled[from] = true }
  fits
}

fn flip(edit filled: List<Bool>, cell: Cell) {
  proved require filled.size == cell_count
    and neighbors.is_safe(neighbors.filled_around(filled, cell))
  claim filled == (old filled).with_item_at(cell, not old filled[cell])
  claim holes.count(filled) == holes.count(old filled)

  filled[cell] = not filled[cell]
  proof safety.keeps_counts(old filled, filled, cell)
}
