// Closes the gaps that the glue has left too narrow to see, and thickens the joins that it has
// barely made. Glue that needs neither is left as it is.
import ../rules/grid { Cell, position, steps }
import ../rules/neighbors { filled_around, is_one_patch }
import ./field
import ./lump { crossing, headroom, remeasured }
import ./weak_places { find_hairs, patches_round }
import ./wearing { wear_away }

// A cell of air is a chink if the clay on either side of it is less than this far apart.
const narrowest_gap = 0.8

// So is one that's this near the skin, since a pinhole's throat may fall between two cells.
const film = 0.1

// A join looks like a point of contact if its cells are less deep than this.
const slightest_join = 0.2

// How far the skin is raised over a weak place.
const bead = 0.3

// `near` is the cells that were air `before` the glue, and that it may fill. No others are touched.
pub fn close(edit depth: [F64], before: [Bool], near: [Cell]) {
  var filled = depth.map(it => it > 0.0)
  var weak = find_hairs(filled, depth, near.sorted_by(cell => -depth[cell]), slightest_join)

  // A bead can narrow a gap beside it, so this goes on until there's none to close.
  loop {
    raise_beads(edit filled, edit depth, near, weak)
    stoppers = find_stoppers(filled, remeasured(filled, depth), near)
    spared = in_old_flaws(stoppers, filled, before)
    weak = stoppers.filter(cell => not spared.has(cell))
    if weak.is_empty() { return }
    for cell in weak {
      filled[cell] = true
      depth[cell] = 0.0
    }
  }
}

// Thickens the clay round each weak cell, as far as it can without changing the counts.
fn raise_beads(edit filled: [Bool], edit depth: [F64], near: [Cell], weak: [Cell]) {
  shares = patches_round(weak)
  for cell in near {
    depth[cell] = min(depth[cell] + bead * shares[cell], headroom(position(cell)))
  }

  covered = near.filter(cell => not filled[cell] and depth[cell] > 0.0)
  for cell in wear_away(edit filled, covered, is_clay: false) { depth[cell] = 0.0 }
}

// Fills every chink in a copy of the clay, and takes off again all that it safely can. The cells
// that have to stay are stopping up a hole or a crack.
fn find_stoppers(filled: [Bool], depth: [F64], near: [Cell]) -> List<Cell> {
  chinks = near.filter(cell => not filled[cell] and is_chink(depth, cell))
  var coated = with_cells(filled, chinks)
  wear_away(edit coated, chinks.sorted_by(cell => depth[cell]))
}

// The stoppers that would have had the same job before the glue: those that plug a hole with the
// old clay alone for its rim, and those in a crack that have no glue beside them.
fn in_old_flaws(stoppers: [Cell], filled: [Bool], before: [Bool]) -> Set<Cell> {
  var stopped = with_cells(before, stoppers)
  stuck = wear_away(edit stopped, stoppers)
  Set.of(stuck.filter(cell => {
    is_one_patch(filled_around(stopped, cell))
      or filled_around(filled, cell) == filled_around(before, cell)
  }))
}

fn with_cells(filled: [Bool], cells: [Cell]) -> List<Bool> {
  var more: List<Bool> = copy filled
  for cell in cells { more[cell] = true }
  more
}

fn is_chink(depth: [F64], cell: Cell) -> Bool {
  if depth[cell] > -film { return true }
  for side in 0..7 {
    (ahead, behind) = (depth[cell + steps[side]], depth[cell - steps[side]])
    if ahead < 0.0 or behind < 0.0 { continue }
    share = 2.0 - crossing(ahead, depth[cell]) - crossing(behind, depth[cell])
    if share * field.directions[side].length() < narrowest_gap { return true }
  }

  false
}
