// Small sums on numbers, points and depths, which the shapes, the tools and the picture share.
import ../rules/grid { Point }

pub fn mix(from: F64, to: F64, along: F64) -> F64 { from + (to - from) * along }

// Falls smoothly from 1 at `near` to 0 at `far`.
pub fn fade(distance: F64, near: F64, far: F64) -> F64 {
  t = ((far - distance) / (far - near)).clamp(0.0, 1.0)
  t * t * (3.0 - 2.0 * t)
}

pub fn limited(point: Point, longest: F64) -> Point {
  if point.length_squared() > longest * longest {
    point * (longest / point.length())
  } else {
    point
  }
}

// How wide a fillet is left where two shapes meet.
pub const softness = 1.2

// These two take a point's depths in two shapes, and give its depth in the one that they make.
pub fn joined(one: F64, other: F64) -> F64 {
  overlap = max(softness - (one - other).abs(), 0.0)
  max(one, other) + overlap * overlap / (4.0 * softness)
}

pub fn without(kept: F64, removed: F64) -> F64 { -joined(-kept, removed) }
