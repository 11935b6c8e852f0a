import random

import ../rules/grid { cell_count, middle, position, steps }
import ../shaping/helpers { recount }
import ./camera { Camera }
import ./helpers as pixels { drawn, holes_in, pieces_in }

// This is a phone's canvas, at one pixel to a point.
const phone = 375

// Most of these are all but on the skin.
fn any_slight_depth(edit dice: random.Rng) -> F64 { 0.002 + 0.5 * dice.float().powi(4) }

// A ball, with a hair that wanders out from it one cell at a time, and may end in a bead.
fn hairy_ball(radius: F64, edit dice: random.Rng) -> Lump {
  var hair = List<Int>(), tip = middle
  while position(tip).length() < 11.0 {
    hair.push(tip)
    outward = steps.filter(step => position(tip + step).length() > position(tip).length() + 0.3)
    tip += outward[dice.below(outward.size)]
  }

  bead = 1.2 * F64(dice.below(2))
  var depth = List.filled_by(cell_count, cell => {
    max(radius - position(cell).length(), bead - (position(cell) - position(tip)).length())
  })

  for cell in hair { depth[cell] = max(depth[cell], any_slight_depth(edit dice)) }
  Lump.from_depth(depth)
}

test "a piece shows as one piece from any side, however fine its strands are" (seed: u32) {
  set_time_limit(5m)
  var dice = random.new(seed)

  // With no ball, the hair is a piece by itself.
  lump = hairy_ball(5.0 * F64(dice.below(2)), edit dice)
  expect lump.clay.counts.pieces == 1
  for _ in 0..3 {
    view = Camera { yaw: 6.3 * dice.float(), pitch: dice.float() }
    expect pieces_in(drawn(lump, view, phone)) == 1
  }
}

test "a pinhole or a crack shows when it's looked along, however fine it is" (seed: u32) {
  set_time_limit(5m)
  var dice = random.new(seed)

  // Exactly head on, rows of pixels would fall on the triangles' sides.
  head_on = Camera { yaw: 0.003, pitch: 0.002 }
  gap = any_slight_depth(edit dice) / 2.0
  pierced = Lump.shaped(point => min(disc(point), point.xy().length() - gap))
  expect recount(pierced) == (1, 1, 0) and holes_in(drawn(pierced, head_on, phone)) == 1
  cracked = Lump.shaped(point => min(disc(point), (point.x + point.y).abs() * 0.7 - gap))
  expect recount(cracked) == (2, 0, 0) and pieces_in(drawn(cracked, head_on, phone)) == 2
}

fn disc(point: Point) -> F64 { min(6.0 - point.length(), 1.2 - point.z.abs()) }
