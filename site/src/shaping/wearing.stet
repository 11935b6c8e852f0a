// Wears cells away for as long as the check of their neighbors allows, which shows the ones that
// the counts depend on. The rubber, the punch, the glue, the skin and the core all rest on this.
import ../rules/grid { Cell }
import ../rules/neighbors

// Empties as many of the cells as is safe, trying them in order, and returns the rest. If `is_clay`
// is false, it's the air that's worn away, and they're filled.
pub fn wear_away(edit filled: [Bool], take cells: List<Cell>, is_clay: Bool = true) -> List<Cell> {
  claim differ_only_in(filled, old filled, cells)
  claim every cell in result { cells.has(cell) }

  spec given = cells
  var left = cells
  loop {
    invariant differ_only_in(filled, old filled, given) and every cell in left { given.has(cell) }

    var stuck = List<Cell>()
    for cell in left {
      if neighbors.is_safe(neighbors.filled_around(filled, cell)) {
        filled[cell] = not is_clay
      } else {
        stuck.push(cell)
      }
    }

    if stuck.size == left.size { return stuck }
    left = stuck
  }
}

pub spec fn differ_only_in(one: [Bool], other: [Bool], cells: [Cell]) -> Bool {
  one.size == other.size
    and every it in 0..one.size { one[it] == other[it] or cells.any(cell => cell == it) }
}
