// The grid that the clay lives in.
//
// Its cells are stacked like oranges, with every other layer shifted by half a cell, which is
// called a body-centered cubic grid. Each cell shares a face with 14 others, and no two meet only
// at an edge or a corner, as cubes do. So there's never any doubt about whether two cells touch, or
// whether air can slip between them.
//
// The cells are numbered in one long row, so a neighbor is always the same number of steps away.
import vectors { Vec3, vec3 }

// A place or a direction, in cell widths from the middle of the grid. y is up.
pub type Point = Vec3<F64>

// The width is odd, so that half a cell across and half a cell up make a whole number of steps.
const width = 37
const layer_size = width * width

// Layers are half a width apart. These reach five widths past the room, which is as far as the
// rubber round a hole at its wall can spread.
const layer_count = 85

pub const cell_count = layer_size * layer_count
pub const middle = cell_count / 2

// The steps to three neighbors in the next layers. Adding them up reaches every cell.
pub const step_a = (width - 1) / 2 + layer_size
pub const step_b = (1 - width) / 2 + layer_size
pub const step_c = (width + 1) / 2 - layer_size

// The step to the neighbor that's straight above.
pub const step_up = step_a + step_c

// The steps to all 14 neighbors. The last seven are the opposites of the first seven.
pub const steps: [Int; 14] = [
  step_a,
  step_b,
  step_c,
  step_a + step_b,
  step_a + step_c,
  step_b + step_c,
  step_a + step_b + step_c,
  -step_a,
  -step_b,
  -step_c,
  -step_a - step_b,
  -step_a - step_c,
  -step_b - step_c,
  -step_a - step_b - step_c,
]

pub const longest_step = step_a + step_b

// A cell that has all its neighbors. Only these can ever hold clay.
pub type Cell = Int where longest_step <= it < cell_count - longest_step

// The clay stays this close to the middle, which leaves open air all round it.
pub const room_radius = 16.0

pub fn position(cell: Int) -> Point {
  layer = cell / layer_size
  shift = layer % 2
  within = cell % layer_size - shift * (width + 1) / 2
  vec3(
    F64(within.floor_mod(width) - width / 2) + F64(shift) / 2.0,
    F64(within.floor_div(width) - width / 2) + F64(shift) / 2.0,
    F64(layer - layer_count / 2) / 2.0,
  )
}

// How high a cell is, in half widths above the middle.
pub fn height(cell: Int) -> Int {
  claim -37 <= result <= 37

  shift = cell.floor_div(layer_size).floor_mod(2)
  within = cell.floor_mod(layer_size) - shift * (width + 1) / 2
  2 * (within.floor_div(width) - width / 2) + shift
}

// A place or a direction in half widths, which makes it exact.
pub data Offset { x: Int = 0, y: Int = 0, z: Int = 0 }

// Where a cell is, from the middle.
pub fn offset(cell: Int) -> Offset {
  require 0 <= cell < cell_count
  claim 2 * (cell - middle) == result.x + width * result.y + 2 * layer_size * result.z
  claim -37 <= result.x <= 37 and -37 <= result.y <= 37 and -42 <= result.z <= 42
  claim never panics

  layer = cell / layer_size
  shift = layer % 2
  within = cell % layer_size - shift * (width + 1) / 2
  x = 2 * (within.floor_mod(width) - width / 2) + shift
  Offset { x, y: height(cell), z: layer - layer_count / 2 }
}

// The step from any cell to the one that lies this far from it, if there is one.
pub fn Offset.step(self) -> Int { (@x + width * @y) / 2 + layer_size * @z }

pub fn Offset.plus(self, other: Offset) -> Offset {
  Offset { x: @x + other.x, y: @y + other.y, z: @z + other.z }
}

pub fn Offset.times(self, factor: Int) -> Offset {
  Offset { x: factor * @x, y: factor * @y, z: factor * @z }
}

pub fn Offset.length_squared(self) -> Int { @x * @x + @y * @y + @z * @z }

pub fn is_in_room(cell: Int) -> Bool { position(cell).length() < room_radius }

// The grid begins and ends with open air.
pub proof fn room_is_clear_of_ends(cell: Int) {
  require 0 <= cell < cell_count and is_in_room(cell)
  claim longest_step <= cell < cell_count - longest_step

  point = position(cell)
  if cell < longest_step or cell >= cell_count - longest_step {
    prove point.z <= -20.0 or point.z >= 20.0
    prove point.length_squared() >= 399.0
  }
}

// Says for each cell whether it's in the room and passes the test.
pub fn cells_where(is_wanted: fn(Point) -> Bool) -> List<Bool> {
  List.filled_by(cell_count, cell => is_in_room(cell) and is_wanted(position(cell)))
}

// Lists the cells whose flag is set.
pub fn flagged_cells(flags: [Bool]) -> List<Cell> {
  claim every cell in result { cell < flags.size and flags[cell] }

  var cells = List<Cell>()
  for cell, is_set in flags {
    if is_set { cells.push(cell) }
  }

  cells
}
