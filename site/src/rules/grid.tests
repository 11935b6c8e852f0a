import ./regions

expect position(middle) == vec3(0.0, 0.0, 0.0)
expect position(middle + step_up) == vec3(0.0, 1.0, 0.0)

test "a cell's height is where it's drawn, in half widths" {
  for cell in 0..cell_count { expect F64(height(cell)) == 2.0 * position(cell).y }
}

test "a cell's offset is where it's drawn, in half widths, and is as many steps from the middle" {
  for cell in 0..cell_count {
    found = offset(cell)
    expect vec3(F64(found.x), F64(found.y), F64(found.z)) == position(cell) * 2.0
    expect middle + found.step() == cell
  }
}

test "a cell's neighbors are the eight at its corners and the six along the axes" {
  distances = steps.map(step => position(middle + step).length_squared())
  expect distances.count(it => it == 0.75) == 8 and distances.count(it => it == 1.0) == 6
  expect Set.of(steps).size == 14
}

test "a step goes the same way from every cell in the room, and never wraps round the grid" {
  for cell in 0..cell_count {
    if not is_in_room(cell) { continue }
    expect Cell.of(cell) is not none
    for step in steps {
      expect position(cell + step) - position(cell) == position(middle + step)
    }
  }
}

test "the room is a ball 32 cells wide, and all the air outside it is joined up" {
  room = cells_where(_ => true)

  // That's the ball's volume, at two cells to each cube.
  expect F64(room.count(it => it)).is_near(34_315.0, 150.0)
  expect is_in_room(middle + 15 * (step_a + step_b))
  expect not is_in_room(middle + 16 * (step_a + step_b))
  expect regions.find(room, false).seeds.size == 1
}
