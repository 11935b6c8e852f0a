import random
import ./grid { cells_where, middle, position, steps }

// A single row of cells along the z axis, five long.
fn thread() -> Clay {
  Clay(cells_where(it => it.xy().length() == 0.0 and it.z.abs() <= 2.0))
}

const along_z = grid.step_a + grid.step_b

test "the tip of a thread can be moved to its other end" {
  var clay = thread()
  expect clay.move(middle + 2 * along_z, middle - 3 * along_z)
  expect clay.filled == cells_where(it => it.xy().length() == 0.0 and -3.0 <= it.z <= 1.0)
}

test "a move that would snap a thread or strand a crumb is refused, and changes nothing" {
  var clay = thread()
  expect not clay.move(middle, middle - 3 * along_z)
  expect not clay.move(middle + 2 * along_z, middle - 4 * along_z)

  // Each end of this move is safe by itself, but the second rests on the first.
  expect not clay.move(middle + 2 * along_z, middle + 3 * along_z)
  expect clay == thread()
}

test "a thread can be moved up to the room's wall, but not through it" {
  var clay = Clay(cells_where(it => it.xy().length() == 0.0 and 10.0 <= it.z <= 14.0))
  expect clay.move(middle + 10 * along_z, middle + 15 * along_z)
  expect not clay.move(middle + 11 * along_z, middle + 16 * along_z)
}

test "thousands of random moves in a ragged sponge leave a fresh count unchanged" {
  set_time_limit(2m)
  var dice = random.new(u64(each(1..4))), filled = cells_where(_ => false), cells = List<Cell>()
  for cell in 0..cell_count {
    if position(cell).length() < 7.0 {
      cells.push(cell)
      filled[cell] = dice.float() < (0.5 + position(cell).x / 5.0).clamp(0.12, 0.88)
    }
  }

  var clay = Clay(filled), moved = 0
  for _ in 0..40_000 {
    moved += Int(clay.move(cells[dice.below(cells.size)], cells[dice.below(cells.size)]))
  }

  before = holes.count(filled)
  expect moved > 1000 and before.pieces > 1 and before.tunnels > 1 and before.cavities > 1
  expect holes.count(clay.filled) == before
  expect clay.filled.count(it => it) == filled.count(it => it)
}
