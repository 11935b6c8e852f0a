// Finds the place in the grid that the pointer means, or that it's on the background.
import vectors { vec3 }
import ../picture/camera { Axes, Spot }
import ../rules/grid { Point, position, room_radius }
import ../shaping/field
import ../shaping/lump { Lump }
import ../shaping/tools { Tool }
import ./outline { Outline }

// Push, the punch and the glue often start beside the clay, so they land from this far beyond their
// ring. So does any tool in a hole.
pub const landing_margin = 2.0

// The others land from this far outside the lump's outline, whatever their size.
const outline_margin = 1.5

// Decides a press, by the rule for its tool. It's none if the press is on the background, and
// should turn the view.
pub fn where_tool_lands(tool: Tool, radius: F64, lump: Lump, axes: Axes, spot: Spot) -> Point? {
  reach = radius + landing_margin
  if tool is :knead(:push) | :punch | :glue { return within_reach(lump, axes, spot, reach) }
  if skin_under(lump, axes, spot) is some(point) { return point }
  match Outline(lump, axes).place_of(spot, outline_margin) {
    :in_hole => within_reach(lump, axes, spot, reach)
    :near => beside_outline(lump, axes, spot)
    :clear => none
  }
}

// The skin under a spot, or else a place that's level with the clay beside it. It's none if there's
// no clay within `reach`, unless there's none left at all, so that glue can start again from
// nothing. This is only one of the rules that `where_tool_lands` picks from.
pub fn within_reach(lump: Lump, axes: Axes, spot: Spot, reach: F64) -> Point? {
  if skin_under(lump, axes, spot) is some(point) { return point }
  level = axes.point_at(spot, 0.0)
  beside = axes.seen(nearest_clay(lump, axes, level) else level)
  if (beside.xy() - spot).length() > reach { return none }
  axes.point_at(spot, beside.z)
}

// This is level with the clay that makes the outline there, however near to the eye or far it is.
fn beside_outline(lump: Lump, axes: Axes, spot: Spot) -> Point? {
  seen = lump.clay.cells().map(cell => axes.seen(position(cell)))
  beside = try seen.min_by(point => {
    gap = point - vec3(spot.x, spot.y, 0.0)

    // The skin is up to a width beyond its cells.
    (gap.xy().length() > outline_margin + 1.0, remoteness(gap))
  })

  axes.point_at(spot, beside.z)
}

// Where the line of sight through a spot first meets the skin.
pub fn skin_under(lump: Lump, axes: Axes, spot: Spot) -> Point? {
  var nearness = room_radius
  while nearness > -room_radius {
    point = axes.point_at(spot, nearness)
    depth = field.sample(lump.depth, point)
    if depth >= 0.0 { return point }
    nearness -= max(-depth / 2.0, 0.05)
  }

  none
}

// The filled cell that looks closest to a point, as the camera sees it. Of those that look about as
// close as each other, it prefers one that's at the point's own distance from the eye.
pub fn nearest_clay(lump: Lump, axes: Axes, point: Point) -> Point? {
  nearest = try lump.clay.cells().min_by(cell => remoteness(axes.seen(position(cell) - point)))
  position(nearest)
}

fn remoteness(gap: Point) -> F64 { gap.xy().length_squared() + 0.2 * gap.z * gap.z }
