// Punching and gluing. These skip the check of a cell's neighbors, take away or add clay, and count
// the result afresh.
import ../rules/clay { Clay }
import ../rules/grid { Point, cell_count, position, steps }
import ../rules/regions
import ./arithmetic { joined, softness, without }
import ./lump { Lump, headroom, remeasured }
import ./mending
import ./seams

// The space that a tool has swept through, as the depth of each cell in it.
pub type Trail { depth: List<F64> }
  claim @depth.size == cell_count

// A crumb or a bubble of fewer cells than this would be counted, but could hardly be seen.
const smallest_speck = 6

// A thin wall may be mended this far into the punch's path. Any line passes within 0.56 of an
// unbroken row of cells, so that leaves even the smallest punch, of radius 1.08, a way through.
const leeway = 0.5

// Neither tool changes a cell further than this from its path.
const reach = 3.0

// Further from the middle than this, the room's wall may leave only a speck of the glue.
const clear_of_wall = grid.room_radius - 2.0

pub fn Trail.new() -> Trail { Trail { depth: List.filled(cell_count, -grid.room_radius) } }

// A ball that rolls from one point to another.
pub fn Trail.add_rope(edit self, from: Point, to: Point, radius: F64) {
  for cell, edit depth in @depth {
    depth = max(depth, radius - from_line(position(cell), from, to))
  }
}

// An endless rod that lies along `axis`, and slides from one point to another.
pub fn Trail.add_slot(edit self, from: Point, to: Point, radius: F64, axis: Point) {
  for cell, edit depth in @depth {
    depth =
      max(depth, radius - from_line(position(cell).cross(axis), from.cross(axis), to.cross(axis)))
  }
}

fn from_line(point: Point, from: Point, to: Point) -> F64 {
  along = (point - from).dot(to - from) / max((to - from).length_squared(), 1e-9)
  (point - from.mix(to, along.clamp(0.0, 1.0))).length()
}

// These two rules spell out README.md's limits, so that changing a constant can't loosen them.
//
// The punch adds no clay, so it can't fill a hole that was there before, however small. Clay that's
// far from its path stays, and clay that's well inside it goes.
pub spec fn is_punched_from(after: Clay, before: Clay, trail: Trail) -> Bool {
  every cell in 0..cell_count {
    (before.filled[cell] or not after.filled[cell])
      and (if trail.depth[cell] < -3.0 { after.filled[cell] == before.filled[cell] })
      and (if trail.depth[cell] >= 0.5 { not after.filled[cell] })
  }
}

// The glue takes no clay away. Air that's far from its path stays, and air that's well inside it
// goes, unless it's by the room's wall.
pub spec fn is_glued_from(after: Clay, before: Clay, trail: Trail) -> Bool {
  every cell in 0..cell_count {
    (after.filled[cell] or not before.filled[cell])
      and (if trail.depth[cell] < -3.0 { after.filled[cell] == before.filled[cell] })
      and (if trail.depth[cell] >= 0.5 and position(cell).length() < 14.0 { after.filled[cell] })
  }
}

pub fn punched(lump: Lump, trail: Trail) -> Lump {
  claim is_punched_from(result.clay, lump.clay, trail)

  var depth = combined(lump, trail, without)
  clear_specks(edit depth, lump.clay.filled, trail, true)
  var filled = List.filled_by(cell_count, cell => {
    is_spared = trail.depth[cell] < -reach or (trail.depth[cell] < leeway and depth[cell] > 0.0)
    lump.clay.filled[cell] and is_spared
  })

  edge = lump.clay.cells()
    .filter(cell => -softness < trail.depth[cell] < leeway)
    .sorted_by(cell => -depth[cell])
  mending.mend(
    edit filled,
    edit depth,
    edge,
    cell => min(lump.depth[cell], leeway - trail.depth[cell]),
  )
  Lump { depth: remeasured(filled, depth), clay: Clay(filled) }
}

pub fn glued(lump: Lump, trail: Trail) -> Lump {
  claim is_glued_from(result.clay, lump.clay, trail)

  var depth = combined(lump, trail, joined)
  clear_specks(edit depth, lump.clay.filled, trail, true)
  near = grid.flagged_cells(List.filled_by(cell_count, cell => {
    trail.depth[cell] >= -reach and not lump.clay.filled[cell] and grid.is_in_room(cell)
  }))

  seams.close(edit depth, lump.clay.filled, near)
  clear_specks(edit depth, lump.clay.filled, trail, false)
  filled = List.filled_by(cell_count, cell => {
    is_added = (trail.depth[cell] >= -reach and depth[cell] > 0.0)
      or (trail.depth[cell] >= leeway and position(cell).length() < clear_of_wall)
    lump.clay.filled[cell] or (is_added and grid.is_in_room(cell))
  })

  Lump { depth: remeasured(filled, depth), clay: Clay(filled) }
}

fn combined(lump: Lump, trail: Trail, combine: fn(F64, F64) -> F64) -> List<F64> {
  List.filled_by(cell_count, cell => {
    min(combine(lump.depth[cell], trail.depth[cell]), headroom(position(cell)))
  })
}

// A speck is cleared whole or not at all, and only if it's the tool's doing. One that was there
// before, such as a cavity that's been kneaded small, is left.
fn clear_specks(edit depth: [F64], before: [Bool], trail: Trail, kind: Bool) {
  found = regions.find(depth.map(it => it > 0.0), kind)

  // No more of a region's cells are kept than it takes to tell that it isn't a speck.
  var members = found.seeds.map(_ => List<Int>())
  for cell, label in found.labels {
    if label >= 0 and members[label].size < smallest_speck { members[label].push(cell) }
  }

  for cells in members {
    if cells.size == smallest_speck or cells.any(cell => trail.depth[cell] < -reach) { continue }
    is_new = cells.all(cell => before[cell] != kind)
    is_cut_loose = cells.any(
      cell => steps.any(step => before[cell + step] == kind and found.labels[cell + step] < 0)
    )
    if not is_new and not is_cut_loose { continue }
    for cell in cells {
      depth[cell] = if kind { -1.0 } else { 1.0 }
    }
  }
}
