expect position(middle) == vec3(0.0, 0.0, 0.0)

test "a cell's neighbors are the eight at its corners and the six along the axes" {
  distances = steps.map(step => position(middle + step).length_squared())
  expect distances.count(it => it == 0.75) == 8 and distances.count(it => it == 1.0) == 6
  expect Set.of(steps).size == 14
}

test "a step goes the same way from every cell in the room, and never wraps round the grid" {
  for cell, is_in_room in cells_where(_ => true) {
    if not is_in_room { continue }
    expect Cell.of(cell) is not none
    for step in steps {
      expect position(cell + step) - position(cell) == position(middle + step)
    }
  }
}
