// Mends the walls that a punch has left too thin for the grid, by putting back some of their clay.
//
// The `edge` is the cells along the side of the cut that were clay before it, with the deepest
// first. No others are touched.
import ../rules/grid { Cell, position }
import ../rules/neighbors
import ./field { fade }
import ./rubber { differ_only_in, wear_away }
import ./shapes { mix }

// A strand of cells that are less deep than this has a skin too thin to be sure of seeing.
const faintest = 0.1

// A wall is thickened for this far round a weak place.
const patch_radius = 2.0

// `fullest` gives the depth that a cell of the edge would have with all of the edge put back.
pub fn mend(edit filled: List<Bool>, edit depth: [F64], edge: [Cell], fullest: fn(Cell) -> F64) {
  claim differ_only_in(filled, old filled, edge)

  var weak = find_hairs(filled, depth, edge)

  // Thickening one place can narrow a hole beside it, so this goes on until there's none to plug.
  loop {
    invariant differ_only_in(filled, old filled, edge)

    places = weak.map(cell => position(cell))
    for cell in edge {
      here = position(cell)
      firmness = places.map(it => fade((it - here).length(), 0.0, patch_radius)).max() else 0.0
      depth[cell] = mix(depth[cell], fullest(cell), firmness)
    }

    _ = wear_away(edit filled, edge.filter(cell => not filled[cell] and depth[cell] > 0.0), false)
    weak = plug_pinholes(edit filled, edge)
    if weak.is_empty() { return }
  }
}

// The cells that hardly show, but that the counts depend on.
fn find_hairs(filled: [Bool], depth: [F64], edge: [Cell]) -> List<Cell> {
  var worn: List<Bool> = copy filled
  wear_away(edit worn, edge.filter(cell => filled[cell] and depth[cell] < faintest).reversed())
}

// Gives a copy of the clay one more layer of the edge. If that closes any holes, it takes off again
// all that it safely can, and returns the cells that have to stay.
fn plug_pinholes(edit filled: List<Bool>, edge: [Cell]) -> List<Cell> {
  claim differ_only_in(filled, old filled, edge)

  layer = edge.filter(cell => not filled[cell] and neighbors.filled_around(filled, cell) != 0)
  var coated = copy filled, has_plugged = false
  var gaps = wear_away(edit coated, layer, false)

  // A gap with one patch of clay round it is a hole. One with two is a crack, and stays open.
  while gaps.find_where(cell => neighbors.is_one_patch(neighbors.filled_around(coated, cell)))
      is some(place) {
    invariant differ_only_in(coated, filled, edge) and every cell in gaps { edge.has(cell) }

    coated[gaps.remove(place)] = true
    has_plugged = true
    gaps = wear_away(edit coated, gaps, false)
  }

  if not has_plugged { return [] }
  filled = coated
  wear_away(edit filled, layer.filter(cell => filled[cell]).reversed())
}
