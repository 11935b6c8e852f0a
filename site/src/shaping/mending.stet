// Mends the walls that a punch has left too thin for the grid, by putting back some of their clay.
//
// The `edge` is the cells along the side of the cut that were clay before it, with the deepest
// first. No others are touched.
import ../rules/grid { Cell }
import ../rules/neighbors
import ./arithmetic { mix }
import ./weak_places { find_hairs, patches_round }
import ./wearing { differ_only_in, wear_away }

// A strand of cells that are less deep than this has a skin too thin to be sure of seeing.
const faintest = 0.1

// `fullest` gives the depth that a cell of the edge would have with all of the edge put back.
pub fn mend(edit filled: List<Bool>, edit depth: [F64], edge: [Cell], fullest: fn(Cell) -> F64) {
  claim differ_only_in(filled, old filled, edge)

  var weak = find_hairs(filled, depth, edge, faintest)

  // Thickening one place can narrow a hole beside it, so this goes on until there's none to plug.
  loop {
    invariant differ_only_in(filled, old filled, edge)

    shares = patches_round(weak)
    for cell in edge { depth[cell] = mix(depth[cell], fullest(cell), shares[cell]) }
    _ = wear_away(
      edit filled,
      edge.filter(cell => not filled[cell] and depth[cell] > 0.0),
      is_clay: false,
    )
    weak = plug_pinholes(edit filled, edge)
    if weak.is_empty() { return }
  }
}

// Gives a copy of the clay one more layer of the edge. If that closes any holes, it takes off again
// all that it safely can, and returns the cells that have to stay.
fn plug_pinholes(edit filled: List<Bool>, edge: [Cell]) -> List<Cell> {
  claim differ_only_in(filled, old filled, edge)

  layer = edge.filter(cell => not filled[cell] and neighbors.filled_around(filled, cell) != 0)
  var coated = copy filled
  gaps = wear_away(edit coated, layer, is_clay: false)
  if not gaps.any(cell => can_plug(coated, cell)) { return [] }
  while gaps.any(cell => can_plug(coated, cell)) {
    invariant differ_only_in(coated, filled, edge)

    for cell in gaps {
      if can_plug(coated, cell) { coated[cell] = true }
    }
  }

  filled = coated
  wear_away(edit filled, layer.filter(cell => filled[cell]).reversed())
}

// A gap with one patch of clay round it is in a hole. One with two is in a crack, and stays open.
fn can_plug(filled: [Bool], cell: Cell) -> Bool {
  not filled[cell] and neighbors.is_one_patch(neighbors.filled_around(filled, cell))
}
