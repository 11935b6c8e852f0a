// A field has a number for each cell of the grid. These read one smoothly, between the cells.
import vectors { vec3 }
import ../rules/grid { Cell, Point, middle, position, step_a, step_b, step_c, steps }
import ./arithmetic { fade, limited }

// Which way each of `grid.steps` goes.
pub const directions: List<Point> = steps.map(step => position(middle + step))

// Nothing further from the middle than this is read, since the grid ends soon after.
const readable_radius = grid.room_radius + 1.0

// Points toward higher values.
pub fn slope(values: [F64], cell: Cell) -> Point {
  var sum = vec3(0.0, 0.0, 0.0)
  for side in 0..7 {
    sum += directions[side] * (values[cell + steps[side]] - values[cell - steps[side]])
  }

  sum / 4.0
}

pub fn sample(values: [F64], point: Point) -> F64 { blend(point, cell => values[cell]) }

// Unlike `sample`, this follows a curve, so a shape that's moved many times doesn't melt away.
pub fn sample_closely(values: [F64], point: Point) -> F64 {
  blend(point, cell => values[cell] + slope(values, cell).dot(point - position(cell)) / 2.0)
}

// The steps to the cells that are within `far` of any cell, and the fade at each.
pub fn falloff(near: F64, far: F64) -> List<(Int, F64)> {
  var found = List<(Int, F64)>()
  for cell in 0..grid.cell_count {
    distance = position(cell).length()
    if distance < far { found.push((cell - middle, fade(distance, near, far))) }
  }

  found
}

// Mixes the values at the four cells round a point.
fn blend(wanted: Point, value_at: fn(Cell) -> F64) -> F64 {
  point = limited(wanted, readable_radius)
  (a, b, c) = (point.y + point.z, point.x + point.z, point.x + point.y)
  corner = middle + whole(a) * step_a + whole(b) * step_b + whole(c) * step_c

  // The other three are reached by taking the steps in order of how far along each the point is.
  var first = (a - a.floor(), step_a)
  var second = (b - b.floor(), step_b)
  var third = (c - c.floor(), step_c)
  if first.0 < second.0 { (first, second) = (second, first) }
  if second.0 < third.0 { (second, third) = (third, second) }
  if first.0 < second.0 { (first, second) = (second, first) }
  value_at(corner) * (1.0 - first.0)
    + value_at(corner + first.1) * (first.0 - second.0)
    + value_at(corner + first.1 + second.1) * (second.0 - third.0)
    + value_at(corner + step_a + step_b + step_c) * third.0
}

fn whole(number: F64) -> Int {
  number.floor().to_int() else panic("a point's parts are finite")
}
