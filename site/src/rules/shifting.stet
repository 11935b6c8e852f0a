// The proof that moving all the clay by the same step changes none of its figures. None of this
// file is ever run.
import ./grid { cell_count, longest_step }
import ./holes { share, shares_before }
import ./regions { is_of, is_painting, touch }
import ./safety

pub spec fn is_shifted(after: [Bool], before: [Bool], step: Int) -> Bool {
  has_air_at_ends(after)
    and has_air_at_ends(before)
    and (every cell in 0..cell_count { before[cell] == is_of(after, true, cell + step) })
    and (every cell in 0..cell_count { after[cell] == is_of(before, true, cell - step) })
}

pub spec fn has_air_at_ends(filled: [Bool]) -> Bool {
  filled.size == cell_count and every cell in 0..cell_count {
    if filled[cell] { longest_step <= cell < cell_count - longest_step }
  }
}

pub proof fn keeps_counts(after: [Bool], before: [Bool], step: Int) {
  require is_shifted(after, before, step) and -cell_count < step < cell_count
  claim holes.count(after) == holes.count(before)
  claim after.count(it => it) == before.count(it => it)

  // Neither has fewer regions than the other, of clay or of air.
  loses_no_region(after, before, step, true)
  loses_no_region(before, after, -step, true)
  loses_no_region(after, before, step, false)
  loses_no_region(before, after, -step, false)
  keeps_tallies(after, before, step, 2 * cell_count)
}

// The nearest cell of the grid.
spec fn within(cell: Int) -> Int { min(max(cell, 0), cell_count - 1) }

// The clay and Euler's number are both added up a cell at a time.
proof fn keeps_tallies(after: [Bool], before: [Bool], step: Int, end: Int) {
  require is_shifted(after, before, step) and -cell_count < step < cell_count and end >= -cell_count
  claim shares_before(after, up_to(end + step)) == shares_before(before, up_to(end))
  claim after[..up_to(end + step)].count(it => it) == before[..up_to(end)].count(it => it)
  decreases end + cell_count

  if end > -cell_count { keeps_tallies(after, before, step, end - 1) }
}

pub spec fn up_to(end: Int) -> Int { min(max(end, 0), cell_count) }

// Each region's label goes along with it. Air that comes in at one end of the grid takes the label
// of the air that was there.
proof fn loses_no_region(after: [Bool], before: [Bool], step: Int, kind: Bool) {
  require is_shifted(after, before, step) and -cell_count < step < cell_count
  claim regions.find(before, kind).seeds.size <= regions.find(after, kind).seeds.size

  found = regions.find(before, kind)
  colors = range_list(0, cell_count).map(cell => found.labels[within(cell - step)])
  paints_shifted(after, before, step, kind, found.labels, colors)
  prove every seed in found.seeds {
    is_of(after, kind, within(seed + step)) and colors[within(seed + step)] == found.labels[seed]
  } by {
    keeps_color(after, before, step, kind, found.labels, seed)
  }

  samples = found.seeds.map(seed => within(seed + step))
  safety.has_at_least(after, kind, regions.find(after, kind), colors, samples)
}

proof fn paints_shifted(
  after: [Bool],
  before: [Bool],
  step: Int,
  kind: Bool,
  labels: [Int],
  colors: [Int],
) {
  require is_shifted(after, before, step) and is_painting(before, kind, labels)
  require colors.size == cell_count
  require every cell in 0..cell_count { colors[cell] == labels[within(cell - step)] }
  claim is_painting(after, kind, colors)

  prove every one in 0..cell_count {
    every other in 0..cell_count {
      if after[one] == kind and after[other] == kind and touch(one, other) {
        colors[one] == colors[other]
      }
    }
  } by {
    (low, high) = (within(min(one, other) - step), within(max(one, other) - step))
    if not kind and (high < longest_step or low >= cell_count - longest_step) {
      run_has_one_color(before, labels, low, high)
    }
  }
}

// Air that goes out at one end of the grid is joined to the air that's left there.
proof fn keeps_color(
  after: [Bool],
  before: [Bool],
  step: Int,
  kind: Bool,
  labels: [Int],
  cell: Int,
) {
  require is_shifted(after, before, step) and -cell_count < step < cell_count
  require is_painting(before, kind, labels) and is_of(before, kind, cell)
  claim is_of(after, kind, within(cell + step))
  claim labels[within(within(cell + step) - step)] == labels[cell]

  back = within(cell + step) - step
  if back != cell {
    run_has_one_color(before, labels, min(cell, back), max(cell, back))
  }
}

// Each cell touches the next in the grid's long row.
proof fn run_has_one_color(filled: [Bool], colors: [Int], first: Int, last: Int) {
  require is_painting(filled, false, colors) and 0 <= first <= last < filled.size
  require every cell in first..=last { not filled[cell] }
  claim colors[first] == colors[last]
  decreases last - first

  if first < last { run_has_one_color(filled, colors, first, last - 1) }
}
