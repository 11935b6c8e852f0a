// Punching and gluing. These skip the check of a cell's neighbors, take away or add clay, and count
// the result afresh.
import ../rules/clay { Clay }
import ../rules/grid { Point, cell_count, position }
import ../rules/regions
import ./lump { Lump }
import ./mending
import ./shapes

// The space that a tool has swept through, as the depth of each cell in it.
pub type Trail { depth: List<F64> }
  claim @depth.size == cell_count

// A crumb or a bubble of fewer cells than this would be counted, but could hardly be seen.
const smallest_speck = 6

// A thin wall may be mended this far into the punch's path. Any line passes within 0.56 of an
// unbroken row of cells, so that leaves even the smallest punch, of radius 1.08, a way through.
const leeway = 0.5

// The punch changes no cell further than this from its path.
const reach = 3.0

pub fn Trail.new() -> Trail { Trail { depth: List.filled(cell_count, -grid.room_radius) } }

// A ball that rolls from one point to another.
pub fn Trail.add_rope(edit self, from: Point, to: Point, radius: F64) {
  for cell, edit depth in @depth {
    depth = max(depth, radius - from_line(position(cell), from, to))
  }
}

// An endless rod that lies along `axis`, and slides from one point to another.
pub fn Trail.add_slot(edit self, from: Point, to: Point, radius: F64, axis: Point) {
  for cell, edit depth in @depth {
    depth =
      max(depth, radius - from_line(position(cell).cross(axis), from.cross(axis), to.cross(axis)))
  }
}

fn from_line(point: Point, from: Point, to: Point) -> F64 {
  along = (point - from).dot(to - from) / max((to - from).length_squared(), 1e-9)
  (point - from.mix(to, along.clamp(0.0, 1.0))).length()
}

pub fn punched(dough: Lump, trail: Trail) -> Lump {
  // It adds no clay, so it can't fill a hole that was there before, however small.
  claim every cell in 0..cell_count { dough.clay.filled[cell] or not result.clay.filled[cell] }

  // Clay that's far from its path stays, and clay that's well inside it goes.
  claim every cell in 0..cell_count {
    if trail.depth[cell] < -reach { result.clay.filled[cell] == dough.clay.filled[cell] }
  }

  claim every cell in 0..cell_count {
    if trail.depth[cell] >= leeway { not result.clay.filled[cell] }
  }

  var depth = combined(dough, trail, shapes.without)
  clear_specks(edit depth, trail, true)
  var filled = List.filled_by(cell_count, cell => {
    is_spared = trail.depth[cell] < -reach or (trail.depth[cell] < leeway and depth[cell] > 0.0)
    dough.clay.filled[cell] and is_spared
  })

  edge = lump.filled_cells(dough.clay.filled)
    .filter(cell => -shapes.softness < trail.depth[cell] < leeway)
    .sorted_by(cell => -depth[cell])
  mending.mend(
    edit filled,
    edit depth,
    edge,
    cell => min(dough.depth[cell], leeway - trail.depth[cell]),
  )
  Lump { depth: lump.remeasured(filled, depth), clay: Clay(filled) }
}

pub fn glued(dough: Lump, trail: Trail) -> Lump {
  var depth = combined(dough, trail, shapes.joined)
  for kind in [true, false] { clear_specks(edit depth, trail, kind) }
  Lump.from_depth(depth)
}

fn combined(dough: Lump, trail: Trail, combine: fn(F64, F64) -> F64) -> List<F64> {
  List.filled_by(cell_count, cell => {
    min(combine(dough.depth[cell], trail.depth[cell]), lump.headroom(position(cell)))
  })
}

// Only specks beside the trail are cleared, since a cavity elsewhere may have been kneaded small.
fn clear_specks(edit depth: [F64], trail: Trail, kind: Bool) {
  found = regions.find(depth.map(it => it > 0.0), kind)
  var sizes = List.filled(found.seeds.size, 0)
  for label in found.labels {
    if label >= 0 { sizes[label] += 1 }
  }

  for cell, label in found.labels {
    if label < 0 or sizes[label] >= smallest_speck { continue }
    if trail.depth[found.seeds[label]] > -lump.deepest {
      depth[cell] = if kind { -1.0 } else { 1.0 }
    }
  }
}
