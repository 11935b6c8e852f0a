// The proof that a look at 14 neighbors is enough: filling or emptying a cell that passes the check
// never changes the pieces, tunnels or cavities of the whole grid. None of this file is ever run.
import ./grid { Cell, cell_count, steps }
import ./holes
import ./neighbors { Neighbors, everyone, filled_around, includes, is_one_patch, is_safe }
import ./regions { Regions, are_the_regions, is_of, is_painting, touch }

pub spec fn differ_only_at(one: [Bool], other: [Bool], cell: Cell) -> Bool {
  one.size == other.size == cell_count
    and every it in 0..cell_count { (one[it] != other[it]) == (it == cell) }
}

pub proof fn keeps_counts(before: [Bool], after: [Bool], cell: Cell) {
  require differ_only_at(before, after, cell) and is_safe(filled_around(before, cell))
  claim holes.count(after) == holes.count(before)

  clay = filled_around(before, cell)
  (full, empty) = if before[cell] { (before, after) } else { (after, before) }

  // The pieces are the regions of clay.
  keeps_regions(full, empty, true, cell, clay)

  // The cavities are regions of air, and the same argument works with clay and air swapped.
  prove is_group(empty, false, cell, clay ^ everyone)
  keeps_regions(empty, full, false, cell, clay ^ everyone)

  // The tunnels follow from those two and Euler's number.
  holes.keeps_euler_number(full, empty, cell, clay)
}

// The group is just those neighbors that are of this kind.
pub spec fn is_group(filled: [Bool], kind: Bool, cell: Cell, group: Neighbors) -> Bool {
  every side in 0..14 {
    includes(group, side) == is_of(filled, kind, cell + steps[side])
  }
}

// The cell is of this kind in `more`, and isn't in `fewer`.
proof fn keeps_regions(more: [Bool], fewer: [Bool], kind: Bool, cell: Cell, group: Neighbors) {
  require differ_only_at(more, fewer, cell) and more[cell] == kind
  require is_group(more, kind, cell, group) and is_one_patch(group)
  claim regions.find(more, kind).seeds.size == regions.find(fewer, kind).seeds.size

  of_more = regions.find(more, kind)
  of_fewer = regions.find(fewer, kind)
  side = neighbors.member_of(group)
  neighbor = cell + steps[side]
  prove is_of(fewer, kind, neighbor) and touch(cell, neighbor)

  // No region vanishes with the cell, since the neighbor can stand in for it.
  has_at_least(fewer, kind, of_fewer, of_more.labels, of_more.seeds.map(seed => if seed == cell {
    neighbor
  } else {
    seed
  }))

  // No two regions are joined by the cell, since all that it touches are in one region already.
  patch_has_one_color(fewer, kind, cell, group, of_fewer.labels, side)
  has_at_least(
    more,
    kind,
    of_more,
    of_fewer.labels.with_item_at(cell, of_fewer.labels[neighbor]),
    of_fewer.seeds,
  )
}

// There are at least as many regions as a painting has colors. `samples` has a cell of each color.
pub proof fn has_at_least(
  filled: [Bool],
  kind: Bool,
  found: Regions,
  colors: List<Int>,
  samples: [Int],
) {
  require are_the_regions(filled, kind, found) and is_painting(filled, kind, colors)
  require every color, cell in samples { is_of(filled, kind, cell) and colors[cell] == color }
  claim samples.size <= found.seeds.size

  // A sample has the color of its region's seed, so no two samples share a region.
  prove every color, cell in samples { colors[found.seeds[found.labels[cell]]] == color }

  pigeonhole_in_range(samples, cell => found.labels.get(cell) else -1, 0, found.seeds.size)
}

proof fn patch_has_one_color(
  filled: [Bool],
  kind: Bool,
  cell: Cell,
  group: Neighbors,
  colors: [Int],
  first: Int,
) {
  require filled.size == cell_count and is_painting(filled, kind, colors)
  require is_group(filled, kind, cell, group) and is_one_patch(group)
  require 0 <= first < 14 and includes(group, first)
  claim every other in 0..cell_count {
    if filled[other] == kind and touch(cell, other) { colors[other] == colors[cell + steps[first]] }
  }

  color = colors[cell + steps[first]]
  alike = filled_around(colors.map(it => it == color), cell)

  neighbors.cannot_be_parted(group, alike, first)
}
