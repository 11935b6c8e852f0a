import random
import vectors { vec2 }

import ../picture/camera { Camera }
import ../rules/grid { steps }
import ../rules/holes
import ./helpers { made }
import ./shapes { Shape }

// A click or a short drag of the punch, at any size and from any side.
fn any_trail(seed: u64) -> Trail {
  var rng = random.new(seed), trail = Trail()
  axes = Camera { yaw: 6.3 * rng.float(), pitch: 3.0 * rng.float() - 1.5 }.axes()
  from = vec2(rng.float() - 0.5, rng.float() - 0.5) * 14.0
  to = from + vec2(rng.float() - 0.5, rng.float() - 0.5) * F64(8 * rng.below(2))
  radius = 1.08 + 0.24 * F64(rng.below(9))
  trail.add_slot(axes.point_at(from, 0.0), axes.point_at(to, 0.0), radius, axes.toward)
  trail
}

fn touches_clay(dough: Lump, cell: Int) -> Bool {
  steps.any(step => dough.clay.filled[cell + step])
}

// README.md's rule, done the slow way: put back a whole layer of cells, and count again.
fn has_pinhole(after: Lump, before: Lump, trail: Trail) -> Bool {
  var coated = copy after.clay.filled
  for cell in lump.filled_cells(before.clay.filled) {
    if trail.depth[cell] < 0.5 and touches_clay(after, cell) { coated[cell] = true }
  }

  holes.count(coated).tunnels < after.clay.counts.tunnels
}

test "no punch leaves a tunnel that's too small to see, or changes clay far from its path" (
  shape: Shape,
  seed: u32,
) {
  set_time_limit(5m)
  var dough = made(shape)
  for turn in 0..4 {
    trail = any_trail(4 * u64(seed) + u64(turn))
    after = punched(dough, trail)
    expect not has_pinhole(after, dough, trail)
    expect after.clay.counts.cavities <= dough.clay.counts.cavities

    // Beyond the rounded lip, clay only goes as a crumb that has been cut loose.
    lost = lump.filled_cells(dough.clay.filled).filter(cell => not after.clay.filled[cell])
    expect lost.all(cell => trail.depth[cell] > -1.2 or not touches_clay(after, cell))
    expect after.depth.map(it => it > 0.0) == after.clay.filled
    dough = after
  }
}
