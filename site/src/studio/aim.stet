// Finds the place in the grid that the pointer means.
import ../picture/camera { Axes, Spot }
import ../rules/grid { Point, position, room_radius }
import ../shaping/field
import ../shaping/lump { Lump }

// Where the line of sight through a spot first meets the skin.
pub fn skin_under(dough: Lump, axes: Axes, spot: Spot) -> Point? {
  var nearness = room_radius
  while nearness > -room_radius {
    point = axes.point_at(spot, nearness)
    depth = field.sample(dough.depth, point)
    if depth >= 0.0 { return point }
    nearness -= max(-depth / 2.0, 0.05)
  }

  none
}

// The filled cell that looks closest to a point, as the camera sees it. Of those that look about as
// close as each other, it prefers one that's at the point's own distance from the eye.
pub fn nearest_clay(dough: Lump, axes: Axes, point: Point) -> Point? {
  nearest = try lump.filled_cells(dough.clay.filled).min_by(cell => {
    gap = axes.seen(position(cell) - point)
    gap.xy().length_squared() + 0.2 * gap.z * gap.z
  })

  position(nearest)
}

// Where a tool that's pressed at this spot lands. It's none if there's no clay within its reach,
// unless there's none left at all, so that glue can start again from nothing.
pub fn landing(dough: Lump, axes: Axes, spot: Spot, reach: F64) -> Point? {
  if skin_under(dough, axes, spot) is some(point) { return point }
  level = axes.point_at(spot, 0.0)
  beside = axes.seen(nearest_clay(dough, axes, level) else level)
  if (beside.xy() - spot).length() > reach { return none }
  axes.point_at(spot, beside.z)
}
