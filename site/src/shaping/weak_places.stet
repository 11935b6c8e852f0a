// Finds the strands that the punch or the glue has left too fine to see, and the patches of cells
// over which to thicken them.
import ../rules/grid { Cell, cell_count }
import ../rules/neighbors
import ./field
import ./wearing { wear_away }

// The steps to the cells round a weak place, and how fully the wall is thickened at each.
const patch: List<(Int, F64)> = field.falloff(0.0, 2.0)

// Those of the `cells`, which come deepest first, that are in strands less deep than `least`, but
// that the counts depend on. A sheet shows however thin it is, so those with one patch of clay
// round them are left out.
pub fn find_hairs(filled: [Bool], depth: [F64], cells: [Cell], least: F64) -> List<Cell> {
  var worn: List<Bool> = copy filled
  faint = cells.filter(cell => filled[cell] and depth[cell] < least).reversed()
  stuck = wear_away(edit worn, faint)
  stuck.filter(cell => not neighbors.is_one_patch(neighbors.filled_around(worn, cell)))
}

// How fully each cell is to be thickened, from 0 to 1.
pub fn patches_round(weak: [Cell]) -> List<F64> {
  var shares = List.filled(cell_count, 0.0)
  for cell in weak {
    for (step, share) in patch { shares[cell + step] = max(shares[cell + step], share) }
  }

  shares
}
