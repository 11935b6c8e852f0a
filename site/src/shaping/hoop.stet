// Finds where a lump's one tunnel is. A hole can't jump, so to make a doughnut of the lump, its
// hole has to be led from there to the middle.
import vectors { vec3 }

import ../rules/grid { Point }
import ./arithmetic { fade, mix }
import ./core { Core }
import ./field
import ./lump { Lump }
import ./shapes { doughnut_radius, doughnut_thickness }

// A ring that fits closely round a tunnel.
pub data Hoop { center: Point, axis: Point, radius: F64 }

const first_thickness = 1.3

pub fn around_tunnel(lump: Lump) -> Hoop? {
  var loop_of_clay = core.of(lump)
  loop_of_clay.tighten(300, point => field.sample(lump.depth, point) > 0.8)
  points = in_order(loop_of_clay)
  if points.size < 3 { return none }

  var center = Point.zero(), area = Point.zero()
  for place, point in points {
    center += point / F64(points.size)
    area += point.cross(points[(place + 1) % points.size])
  }

  var radius = 0.0
  for point in points { radius += (point - center).length() / F64(points.size) }
  axis = try area.normalize()
  Hoop { center, axis: if axis.z < 0.0 { -axis } else { axis }, radius: max(radius, 3.5) }
}

// Walks once round the core.
fn in_order(loop_of_clay: Core) -> List<Point> {
  var visited = List<Int>(), next: Int? = if loop_of_clay.points.is_empty() { none } else { 0 }
  while next is some(place) {
    visited.push(place)
    next = loop_of_clay.links[place].first_where(other => not visited.has(other))
  }

  visited.map(place => loop_of_clay.points[place])
}

// As `progress` goes from 0 to 1, the hoop fattens into a doughnut and glides to the middle. That
// doughnut is `scale` times the size of the ready-made one.
pub fn Hoop.depth_at(self, progress: F64, scale: F64, point: Point) -> F64 {
  fatten = 1.0 - fade(progress, 0.0, 0.7)
  glide = 1.0 - fade(progress, 0.2, 1.0)
  offset = point - @center * (1.0 - glide)
  axis = @axis.mix(vec3(0.0, 0.0, 1.0), glide).normalize_or_zero()
  outward = offset.cross(axis).length() - mix(@radius, scale * doughnut_radius, fatten)
  thickness = mix(first_thickness, scale * doughnut_thickness, fatten)
  thickness - vec3(outward, offset.dot(axis), 0.0).length()
}
