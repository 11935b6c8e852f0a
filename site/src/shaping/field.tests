fn field_of(value_at: fn(Point) -> F64) -> List<F64> {
  List.filled_by(grid.cell_count, cell => value_at(position(cell)))
}

const probes = [
  vec3(0.0, 0.0, 0.0), vec3(3.3, -7.1, 0.6), vec3(-9.9, 0.2, -11.45), vec3(0.1, 0.8, 0.3),
]

test "a flat ramp is read exactly, wherever it's read" {
  uphill = vec3(1.0, -2.0, 0.5)
  ramp = field_of(point => point.dot(uphill))
  expect (slope(ramp, middle + 5) - uphill).length() < 1e-9
  for point in probes { expect sample(ramp, point).is_near(point.dot(uphill), 1e-9) }
}

test "a bowl is read exactly by the closer sampling" {
  bowl = field_of(point => point.length_squared())
  for point in probes {
    expect sample_closely(bowl, point).is_near(point.length_squared(), 1e-9)
  }
}

test "a point far outside the grid is read at the edge of the room" {
  expect sample(field_of(point => point.z), vec3(0.0, 0.0, 900.0)).is_near(17.0, 1e-9)
}
