// One step of kneading. A tool says where it would like more clay or less, and this works out which
// cells should empty and which should fill. All of that is only a proposal: `Clay.move` decides.
import ../rules/clay { Clay, is_kneaded_from }
import ../rules/grid { Cell, cell_count, position, steps }
import ../rules/neighbors
import ../rules/pieces { follows, keeps_pieces }
import ../rules/regions { Regions, is_painting }
import ./lump { Lump, headroom, remeasured }
import ./rubber { Resistance, Rubber, Wish }
import ./sightline { Sightline, keeps_clear }

// The skin moves no further than this in a step, so only cells beside it ever change.
pub const longest_move = 0.4

// `wished_at` is given a cell and the depths, and says how much deeper that cell should be. No clay
// is put in the way of `sight`.
pub fn knead(
  edit lump: Lump,
  wished_at: fn(Cell, [F64]) -> F64,
  sight: Sightline? = none,
) -> Resistance? {
  claim is_kneaded_from(lump.clay, old lump.clay) and keeps_pieces(lump.clay, old lump.clay)
  claim keeps_clear(lump.clay, old lump.clay, sight)
  claim lump.is_handmade == old lump.is_handmade

  found = regions.find(lump.clay.filled, true)
  skins = cells_near_skins(lump.clay.filled, found).map(cells => cells.map(cell => Wish {
    cell,
    change: wished_at(cell, lump.depth).clamp(-longest_move, longest_move),
  }))

  stiffness = Rubber(
    lump.clay.filled,
    lump.depth,
    skins.flat_map(wishes => balanced(lump.depth, wishes, (_, change) => change)),
    sight,
  )

  spec labels = found.labels
  var owners = take found.labels
  for wishes in skins {
    invariant follows(lump.clay.filled, owners, old lump.clay.filled, labels)

    granted = balanced(lump.depth, wishes, (cell, change) => stiffness.allow(cell, change))
    for wish in granted { lump.depth[wish.cell] += wish.change }
    follow_depth(edit lump.clay, edit owners, lump.depth, wishes.map(wish => wish.cell), sight)
  }

  lump.depth = remeasured(lump.clay.filled, lump.depth)
  stiffness.resistance(skins.flat_map(wishes => wishes))
}

// For each piece, the cells within two of its skin. Pieces are kneaded one at a time, so that
// denting one doesn't swell another.
fn cells_near_skins(filled: [Bool], found: Regions) -> List<List<Cell>> {
  var skins = found.seeds.map(_ => List<Cell>()), is_taken = List.filled(cell_count, false)
  for cell in grid.flagged_cells(filled) {
    is_taken[cell] = neighbors.filled_around(filled, cell) != neighbors.everyone
    if is_taken[cell] { skins[found.labels[cell]].push(cell) }
  }

  for _ in 0..2 {
    for edit cells in skins { add_neighbors(edit cells, edit is_taken) }
  }

  skins
}

fn add_neighbors(edit cells: List<Cell>, edit is_taken: [Bool]) {
  for place in 0..cells.size {
    cell = cells[place]
    for step in steps {
      if not is_taken[cell + step] { cells.push(cell + step) }
      is_taken[cell + step] = true
    }
  }
}

// Clay can't be squashed, so what's pressed in at one place swells out everywhere else. This finds
// the swelling at which as many cells would fill as would empty, and adds it to the wishes.
fn balanced(depth: [F64], wishes: [Wish], allow: fn(Cell, F64) -> F64) -> List<Wish> {
  at_stake = wishes
    .filter(wish => depth[wish.cell].abs() <= longest_move)
    .map(wish => (wish, most_gain(depth, wish.cell)))
  var swelling = 0.0, stride = longest_move
  for _ in 0..14 {
    surplus = at_stake.sum(((wish, most)) => {
      change = allow(wish.cell, (wish.change + swelling).clamp(-longest_move, most))
      Int(depth[wish.cell] + change > 0.0) - Int(depth[wish.cell] > 0.0)
    })

    if surplus == 0 { break }
    swelling += if surplus > 0 { -stride } else { stride }
    stride /= 2.0
  }

  wishes.map(wish => Wish {
    ..wish,
    change: allow(
      wish.cell,
      (wish.change + swelling).clamp(-longest_move, most_gain(depth, wish.cell)),
    ),
  })
}

// The clay can't swell through the room's wall.
fn most_gain(depth: [F64], cell: Cell) -> F64 {
  (headroom(position(cell)) - depth[cell]).clamp(0.0, longest_move)
}

// Moves clay from the cells that are now outside the skin to those that are now inside it, the most
// urgent first. A cell that's refused, or has no partner, stays as it is.
fn follow_depth(
  edit clay: Clay,
  edit owners: List<Int>,
  depth: [F64],
  cells: [Cell],
  sight: Sightline?,
) {
  proved require is_painting(clay.filled, true, owners)
  claim is_kneaded_from(clay, old clay)
  claim follows(clay.filled, owners, old clay.filled, old owners)
  claim keeps_clear(clay, old clay, sight)

  leaving =
    cells.filter(cell => clay.filled[cell] and depth[cell] < 0.0).sorted_by(cell => depth[cell])
  var arriving = cells
    .filter(cell => not clay.filled[cell] and depth[cell] > 0.0 and sight?.covers(cell) != true)
    .sorted_by(cell => -depth[cell])
  for from in leaving {
    invariant every cell in arriving { sight?.covers(cell) != true }

    if not clay.is_safe(from) { continue }
    for place in 0..arriving.size {
      if pieces.move(edit clay, edit owners, from, arriving[place]) {
        _ = arriving.remove(place)
        break
      }
    }
  }
}
