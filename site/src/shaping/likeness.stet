// The rule for when a lump is a mug, a doughnut or a ball. It's held up against the ready-made
// shape, resized to have as much clay as the lump does.
import ../rules/clay { Clay }
import ../rules/grid { position }
import ../rules/holes { Counts }
import ./lump { headroom }
import ./shapes { Shape }

// Bumps and nicks are in cell widths at the ready-made size, and grow and shrink with the shape.
// This leaves room for the clay that the rubber holds back inside a small mug's cup.
const highest_bump = 2.5

// A mug is so thin that a deeper nick could be a break in its handle, or a hole in its wall.
table deepest_nick(shape: Shape) -> F64 {
  :mug => 0.5
  else => 2.0
}

// With less clay, a shape is too fine for the grid and the rubber.
pub table fewest_cells(shape: Shape) -> Int {
  :mug      => 1000
  :doughnut => 150
  else      => 20
}

// With more clay, the room's wall cuts off too much of it.
pub table most_cells(shape: Shape) -> Int {
  :mug      => 14_000
  :doughnut => 20_000
  else      => grid.cell_count
}

pub table counts_of(shape: Shape) -> Counts {
  :doughnut or :mug => Counts { pieces: 1, tunnels: 1, cavities: 0 }
  :ball             => Counts { pieces: 1, tunnels: 0, cavities: 0 }
  :pretzel          => Counts { pieces: 1, tunnels: 3, cavities: 0 }
  :coconut          => Counts { pieces: 1, tunnels: 0, cavities: 1 }
}

table ready_made_cells(shape: Shape) -> Int {
  :doughnut => 2992
  :mug      => 2984
  :ball     => 2891
  :pretzel  => 2949
  :coconut  => 2948
}

// How many times as wide as the ready-made shape is one that's made of this clay.
pub fn scale_for(clay: Clay, shape: Shape) -> F64 {
  (F64(clay.size) / F64(ready_made_cells(shape))).cbrt()
}

pub fn has_shape(clay: Clay, shape: Shape) -> Bool {
  // However alike they look, a lump with the wrong holes never passes.
  claim if result { holes.count(clay.filled) == counts_of(shape) }
  claim if result { fewest_cells(shape) <= clay.size <= most_cells(shape) }

  if clay.counts != counts_of(shape) { return false }
  if clay.size < fewest_cells(shape) or clay.size > most_cells(shape) { return false }
  scale = scale_for(clay, shape)
  for cell, is_filled in clay.filled {
    point = position(cell)
    if headroom(point) <= 0.0 { continue }
    depth = shape.depth_at(point / scale)
    is_astray = if is_filled { depth < -highest_bump } else { depth > deepest_nick(shape) }
    if is_astray { return false }
  }

  true
}
