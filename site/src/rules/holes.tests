import vectors { vec3 }
import ./grid { Point, cells_where }

fn counts_of(is_clay: fn(Point) -> Bool) -> (Int, Int, Int) {
  found = count(cells_where(is_clay))
  (found.pieces, found.tunnels, found.cavities)
}

fn from_ring(point: Point) -> F64 { (point.xy().length() - 5.0).hypot(point.z) }

const aside = vec3(5.0, 0.0, 0.0)

expect counts_of(_ => false) == (0, 0, 0)

test "a ball, two balls and a hollow ball" {
  expect counts_of(point => point.length() < 6.0) == (1, 0, 0)
  expect counts_of(point => (point.abs() - aside).length() < 3.0) == (2, 0, 0)
  expect counts_of(point => 4.0 < point.length() < 6.0) == (1, 0, 1)
}

test "a ring, a figure of eight and an inner tube" {
  expect counts_of(point => from_ring(point) < 2.0) == (1, 1, 0)
  expect counts_of(point => from_ring(point.abs() - aside) < 2.0) == (1, 2, 0)
  expect counts_of(point => 1.5 < from_ring(point) < 3.0) == (1, 2, 1)
}

test "a ring that rattles inside a shell, and a room that's quite full" {
  expect counts_of(point => from_ring(point) < 2.0 or 9.0 < point.length() < 11.0) == (2, 1, 1)
  expect counts_of(_ => true) == (1, 0, 0)
}
