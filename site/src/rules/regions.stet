// Finds the separate regions of clay, or of air. `kind` is true for clay and false for air.
import ./grid { cell_count, steps }

// The regions are numbered from 0. `seeds` has one cell of each, and `labels` has each cell's
// region, or -1 if it's of the other kind.
pub data Regions { seeds: List<Int>, labels: List<Int> }

pub spec fn is_of(filled: [Bool], kind: Bool, cell: Int) -> Bool {
  0 <= cell < filled.size and filled[cell] == kind
}

pub spec fn touch(one: Int, other: Int) -> Bool { steps.has(other - one) }

// A painting gives the same color to any two cells of this kind that touch.
pub spec fn is_painting(filled: [Bool], kind: Bool, colors: [Int]) -> Bool {
  colors.size == filled.size and every one in 0..filled.size {
    every other in 0..filled.size {
      if filled[one] == kind and filled[other] == kind and touch(one, other) {
        colors[one] == colors[other]
      }
    }
  }
}

// Two cells are joined if no painting can tell them apart.
pub spec fn are_joined(filled: [Bool], kind: Bool, one: Int, other: Int) -> Bool {
  is_of(filled, kind, one) and is_of(filled, kind, other) and every colors: List<Int> {
    if is_painting(filled, kind, colors) { colors[one] == colors[other] }
  }
}

// No region has been split in two, left out, or lumped together with another.
pub spec fn are_the_regions(filled: [Bool], kind: Bool, found: Regions) -> Bool {
  is_painting(filled, kind, found.labels)
    and (every label, seed in found.seeds {
      is_of(filled, kind, seed) and found.labels[seed] == label
    })
    and every cell, label in found.labels {
      if filled[cell] == kind {
        0 <= label < found.seeds.size and are_joined(filled, kind, found.seeds[label], cell)
      }
    }
}

pub fn find(filled: [Bool], kind: Bool) -> Regions {
  require filled.size == cell_count
  claim are_the_regions(filled, kind, result)
  claim never panics
  claim terminates

  var seeds = List<Int>(), labels = List.filled(filled.size, -1)
  for cell in 0..filled.size {
    invariant every other, label in labels {
      if label == -1 {
        other >= cell or filled[other] != kind
      } else {
        0 <= label < seeds.size and are_joined(filled, kind, seeds[label], other)
      }
    }

    if filled[cell] == kind and labels[cell] == -1 {
      flood(filled, kind, cell, seeds.size, edit labels)
      seeds.push(cell)
    }
  }

  Regions { seeds, labels }
}

// Gives a new label to the seed, and to every cell that's joined to it.
fn flood(filled: [Bool], kind: Bool, seed: Int, label: Int, edit labels: List<Int>) {
  proved require filled.size == cell_count
  proved require is_painting(filled, kind, labels) and is_of(filled, kind, seed)
  proved require labels[seed] == -1 and label >= 0 and every other in labels { other < label }
  claim is_painting(filled, kind, labels) and labels[seed] == label
  claim has_flooded(filled, kind, seed, label, old labels, labels)
  claim never panics
  claim terminates

  var waiting: List<Int> = [seed]
  labels[seed] = label
  while waiting.pop() is some(cell) {
    invariant labels[seed] == label and has_flooded(filled, kind, seed, label, old labels, labels)
    invariant every it in waiting { is_of(filled, kind, it) and labels[it] == label }
    invariant every it in 0..labels.size {
      labels[it] != label or waiting.has(it) or is_surrounded(filled, kind, labels, it)
    }

    invariant labels.count(it => it == -1) + waiting.size <= cell_count
    decreases labels.count(it => it == -1) + waiting.size

    label_neighbors(filled, kind, cell, edit labels, edit waiting)
  }
}

fn label_neighbors(
  filled: [Bool],
  kind: Bool,
  cell: Int,
  edit labels: List<Int>,
  edit waiting: List<Int>,
) {
  proved require labels.size == filled.size and is_of(filled, kind, cell) and labels[cell] >= 0
  proved require labels.size == cell_count and waiting.size <= cell_count
  claim is_surrounded(filled, kind, labels, cell)
  claim has_spread(filled, kind, cell, old labels, labels, old waiting, waiting)
  claim never panics

  for side, step in steps {
    invariant every it in steps[..side] {
      if is_of(filled, kind, cell + it) { labels[cell + it] != -1 }
    }

    next = cell + step
    if 0 <= next < filled.size and filled[next] == kind and labels[next] == -1 {
      labels[next] = labels[cell]
      waiting.push(next)
    }
  }
}

spec fn has_spread(
  filled: [Bool],
  kind: Bool,
  cell: Int,
  before: [Int],
  after: [Int],
  waited: [Int],
  waiting: [Int],
) -> Bool {
  after.size == before.size == filled.size
    and 0 <= cell < filled.size
    and after.count(it => it == -1) + waiting.size == before.count(it => it == -1) + waited.size
    and (every it in waited { waiting.has(it) })
    and (every it in waiting {
      waited.has(it) or (is_of(filled, kind, it) and after[it] == before[cell])
    })
    and every it in 0..after.size {
      after[it] == before[it]
        or (before[it] == -1
          and after[it] == before[cell]
          and filled[it] == kind
          and touch(cell, it)
          and waiting.has(it))
    }
}

spec fn has_flooded(
  filled: [Bool],
  kind: Bool,
  seed: Int,
  label: Int,
  before: [Int],
  after: [Int],
) -> Bool {
  after.size == before.size and every it in 0..after.size {
    after[it] == before[it]
      or (before[it] == -1 and after[it] == label and are_joined(filled, kind, seed, it))
  }
}

spec fn is_surrounded(filled: [Bool], kind: Bool, labels: [Int], cell: Int) -> Bool {
  every it in 0..labels.size {
    if is_of(filled, kind, it) and touch(cell, it) { labels[it] != -1 }
  }
}
