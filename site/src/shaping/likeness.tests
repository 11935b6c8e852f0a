import vectors { vec3 }

import ../rules/grid { Point }
import ./helpers { made, recount }
import ./lump { Lump }

fn mug(point: Point) -> F64 { Shape.mug.depth_at(point) }

test "the tables describe the ready-made shapes" {
  shape = Shape.all[each(0..5)]
  clay = made(shape).clay
  expect (clay.counts, clay.size) == (counts_of(shape), ready_made_cells(shape))
}

test "a shape, small or large, passes for itself, and for no other" {
  shape = each(Shape.mug, :doughnut, :ball)
  scale = each(0.72, 1.0, 1.5)
  clay = Lump.shaped(point => shape.depth_at(point / scale)).clay
  expect Shape.all.filter(it => has_shape(clay, it)) == [shape]
}

test "a mug that's too fine for the grid, or far too large for the room, doesn't pass" {
  scale = each(0.53, 0.66, 1.85)
  expect not has_shape(Lump.shaped(point => mug(point / scale)).clay, :mug)
}

// Each of these spoils a mug, but leaves it one piece with one tunnel.
type Flaw = low_wall | shallow_cup | tunnel_in_wall | tunnel_in_base

fn Flaw.depth_at(self, point: Point) -> F64 {
  from_axis = (point + vec3(4.1, 0.0, 0.0)).xz().length()
  match self {
    :low_wall => min(mug(point), max(min(point.x + 4.0, 2.0 - point.z.abs()), -point.y))
    :shallow_cup => max(mug(point), min(5.5 - from_axis, 3.0 - (point.y + 3.0).abs()))
    :tunnel_in_wall => {
      broken_handle = min(mug(point), max(point.y.abs() - 0.9, 6.0 - point.x))
      min(broken_handle, (point + vec3(9.5, 0.0, 0.0)).length() - 2.0)
    }
    :tunnel_in_base => {
      web = min(4.0 - (point - vec3(5.1, 0.0, 0.0)).length(), 0.9 - point.z.abs())
      min(max(mug(point), web), from_axis - 1.2)
    }
  }
}

test "a lump with a mug's counts isn't one unless it has the cup, and its tunnel is the handle" {
  flaw = Flaw.all[each(0..4)]
  scale = each(0.6, 0.7, 0.8, 1.0, 1.25)
  lump = Lump.shaped(point => flaw.depth_at(point / scale))
  expect recount(lump) == (1, 1, 0)
  expect not has_shape(lump.clay, :mug)
}

test "a ball with a hole punched in it isn't yet a doughnut" {
  radius = each(5.0, 7.0, 16.0)
  bead = Lump.shaped(point => min(radius - point.length(), point.xy().length() - 2.0))
  expect recount(bead) == (1, 1, 0) and not has_shape(bead.clay, :doughnut)
}

// A ball of radius 7.07, with a pit or a peg on top that ends at this height.
fn ball_topped_at(top: F64) -> Clay {
  Lump.shaped(point => {
    if point.y > 0.0 and point.xz().length() < 1.1 { top - point.y } else { 7.07 - point.length() }
  }).clay
}

test "a ball may have a nick two cells deep, or a bump two and a half high" {
  expect [4.8, 5.2, 9.3, 10.2].map(top => has_shape(ball_topped_at(top), :ball))
    == [false, true, true, false]
}

expect not has_shape(made(:coconut).clay, :ball)
expect not Shape.all.any(shape => has_shape(Lump.shaped(_ => -1.0).clay, shape))
