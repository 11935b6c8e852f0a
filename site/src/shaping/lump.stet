// A `Lump` is a `Clay`, which says which cells are filled, and a finer record of where the skin
// lies between them.
import ../rules/clay { Clay, is_kneaded_from }
import ../rules/grid { Cell, Offset, Point, cell_count, position, steps }
import ../rules/sliding { is_best, is_slid }
import ./field
import ./shapes { Shape }

// Depths are only measured this far from the skin.
pub const deepest = 2.5

// No cell's middle is quite on the skin.
const shallowest = 0.002

// A smooth skin always has a crossing about this near, measured along it.
const crossing_gap = 0.5

// `depth` is how far each cell is under the skin, and is negative in the air. The cells have the
// last word: a depth is always brought round to agree with them.
//
// A lump is handmade if it came from the ready-made doughnut by the student's own kneading alone.
// Sliding it makes no difference to that.
pub data Lump { clay: Clay, depth: List<F64>, is_handmade: Bool = false }

pub fn Lump.shaped(depth_at: fn(Point) -> F64) -> Lump {
  Lump.from_depth(List.filled_by(cell_count, cell => {
    point = position(cell)
    if headroom(point) < -1.0 { -deepest } else { min(depth_at(point), headroom(point)) }
  }))
}

pub fn Lump.ready_made(shape: Shape) -> Lump {
  claim result.is_handmade == (shape == :doughnut)

  Lump { ..Lump.shaped(point => shape.depth_at(point)), is_handmade: shape == :doughnut }
}

// Makes new clay, which is counted afresh. Kneading never comes this way.
pub fn Lump.from_depth(depth: [F64]) -> Lump {
  filled = List.filled_by(cell_count, cell => depth[cell] > 0.0 and grid.is_in_room(cell))
  Lump { depth: remeasured(filled, depth), clay: Clay(filled) }
}

// The same lump, skin and all, in the middle of the room. It's none if there's nothing to gain.
pub fn Lump.centered(self) -> Lump? {
  claim (result is none) == is_best(@clay, Offset {})
  claim if result is some(after) {
    after.is_handmade == @is_handmade
      and any slide: Offset { is_best(@clay, slide) and is_slid(after.clay, @clay, slide) }
  }

  // No clay is lost, and no hole is made or closed.
  claim if result is some(after) { is_kneaded_from(after.clay, @clay) }

  // A step of Undo is never spent on nothing, and a second slide has nothing to gain.
  claim if result is some(after) { after.clay != @clay and is_best(after.clay, Offset {}) }

  slide = sliding.toward_middle(@clay)
  if slide == Offset {} { return none }
  step = slide.step()

  // Beyond the grid's ends there's only open air.
  depth = List.filled_by(cell_count, cell => @depth.get(cell - step) else -deepest)
  clay = sliding.slid(@clay, slide)
  proof sliding.keeps_the_figures(clay, @clay, slide)
  proof sliding.leaves_nothing_to_gain(clay, @clay, slide)
  Lump { clay: clay, depth, is_handmade: @is_handmade }
}

// How far a point is inside the room's wall.
pub fn headroom(point: Point) -> F64 { grid.room_radius - point.length() }

// How far along the way from a filled cell to an empty one the skin is, from 0 to 1.
pub fn crossing(inner_depth: F64, outer_depth: F64) -> F64 {
  inner = max(inner_depth, shallowest)
  inner / (inner + max(-outer_depth, shallowest))
}

// Turns rough depths back into distances from the skin, without moving the skin.
pub fn remeasured(filled: [Bool], rough: [F64]) -> List<F64> {
  var depth = filled.map(it => if it { deepest } else { -deepest })
  for found in survey(filled, rough).sightings {
    sign = if filled[found.cell] { 1.0 } else { -1.0 }

    // The skin may pass a little nearer than its nearest crossing. A depth that fits is kept.
    most = max(found.offset.length(), shallowest)
    least = max(most * most - crossing_gap * crossing_gap, shallowest * shallowest).sqrt()
    depth[found.cell] = sign * min(max(sign * rough[found.cell], least), min(most, deepest))
  }

  depth
}

// The way from a cell to the nearest place found so far where the skin crosses between two cells.
data Sighting { cell: Cell, offset: Point }

// `places` has the position of each cell's sighting, or -1.
data Survey { sightings: List<Sighting>, places: List<i32> }

fn survey(filled: [Bool], rough: [F64]) -> Survey {
  var found = Survey { sightings: [], places: List.filled(cell_count, i32(-1)) }
  for cell in grid.flagged_cells(filled) {
    for side, step in steps {
      if filled[cell + step] { continue }
      along = crossing(rough[cell], rough[cell + step])
      found.offer(cell, field.directions[side] * along)
      found.offer(cell + step, field.directions[side] * (along - 1.0))
    }
  }

  // Each cell then tells its neighbors what it can see, working outward from the skin.
  var next = 0
  while next < found.sightings.size {
    Sighting { cell, offset } = found.sightings[next]
    for side, step in steps { found.offer(cell + step, offset - field.directions[side]) }
    next += 1
  }

  found
}

inline fn Survey.offer(edit self, cell: Int, offset: Point) {
  if offset.length_squared() > deepest * deepest { return }
  place = @places[cell]
  if place < 0 {
    @places[cell] = i32(@sightings.size)
    @sightings.push(Sighting { cell, offset })
  } else if offset.length_squared() < @sightings[place].offset.length_squared() {
    @sightings[place].offset = offset
  }
}
