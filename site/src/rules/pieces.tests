import ./grid { cells_where, middle }

const along_z = grid.step_a + grid.step_b

// Two threads, end to end along the z axis, with a gap at the middle.
fn two_threads() -> Clay {
  Clay(cells_where(it => it.xy().length() == 0.0 and 1.0 <= it.z.abs() <= 3.0))
}

test "a bit may go to the other end of its own piece, but not to another piece" {
  var clay = two_threads()
  var owners = regions.find(clay.filled, true).labels
  expect not move(edit clay, edit owners, middle + along_z, middle - 4 * along_z)

  // The gap touches both pieces, but only the other one once this bit has been lifted.
  expect not move(edit clay, edit owners, middle + along_z, middle)
  expect clay == two_threads()
  expect move(edit clay, edit owners, middle + along_z, middle + 4 * along_z)
}

test "the check of a cell's neighbors would let it cross the gap" {
  var clay = two_threads()
  expect clay.move(middle + along_z, middle)
}
