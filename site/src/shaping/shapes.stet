// The ready-made shapes. Each is a function that says how deep inside it a point is.
import vectors { vec3 }
import ../rules/grid { Point }
import ./arithmetic { fade, joined, mix, without }

pub table Shape | label: Str {
  doughnut      | "Doughnut"
  mug           | "Mug"
  ball          | "Ball"
  pretzel       | "Pretzel"
  coconut       | "Coconut"
}

pub const doughnut_radius = 6.7
pub const doughnut_thickness = 3.35

pub fn Shape.depth_at(self, point: Point) -> F64 {
  match self {
    :doughnut => doughnut_to_mug(0.0, point)
    :mug => doughnut_to_mug(1.0, point)
    :ball => 7.07 - point.length()
    :pretzel => pretzel(point)
    :coconut => 1.4 - (point.length() - 6.45).abs()
  }
}

// The stages from a doughnut, at 0, to a mug, at 1. One side of the ring swells into a block while
// the rest shrinks to a handle, and then a dent sinks into the block.
pub fn doughnut_to_mug(stage: F64, point: Point) -> F64 {
  swell = 1.0 - fade(stage, 0.0, 0.6)
  sink = 1.0 - fade(stage, 0.3, 1.0)
  handle = ring(
    point - vec3(5.1 * swell, 0.0, 0.0),
    mix(doughnut_radius, 4.2, swell),
    mix(doughnut_thickness, 1.55, swell * swell),
  )

  within = point - vec3(mix(-doughnut_radius, -3.1, swell) - sink, 0.0, 0.0)
  half_height = mix(2.0, 6.4, swell.sqrt()) + 0.7 * sink
  rounding = min(half_height, mix(7.0, 1.2, swell.sqrt()))
  block = cylinder(within, mix(2.0, 5.6, swell.sqrt()) + sink, half_height, rounding)
  dent = cylinder(within - vec3(0.0, mix(21.0, 5.5, sink), 0.0), mix(2.8, 4.15, sink), 10.0, 1.8)
  without(joined(handle, block), dent)
}

fn pretzel(point: Point) -> F64 {
  left = ring(point - vec3(-5.4, 3.4, 0.0), 5.3, 2.45)
  right = ring(point - vec3(5.4, 3.4, 0.0), 5.3, 2.45)
  lower = ring(point - vec3(0.0, -2.6, 0.0), 6.6, 2.45)
  joined(joined(left, right), min(lower, -1.5 - point.y))
}

// A ring that stands upright, and faces along the z axis.
fn ring(point: Point, radius: F64, thickness: F64) -> F64 {
  thickness - vec3(point.xy().length() - radius, point.z, 0.0).length()
}

fn cylinder(point: Point, radius: F64, half_height: F64, rounding: F64) -> F64 {
  out = point.xz().length() - radius + rounding
  up = point.y.abs() - half_height + rounding
  rounding - min(max(out, up), 0.0) - vec3(max(out, 0.0), max(up, 0.0), 0.0).length()
}
