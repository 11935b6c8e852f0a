import random
import vectors { vec2 }

import ../picture/helpers as pixels { drawn }
import ../picture/model { Look }
import ../rules/grid { position }
import ../shaping/helpers { any_radius, keeps_the_rules, made }

// Orders, with numbers in the ranges that the page can send.
type Gesture =
  | press(Tool, u8, i8, i8)
  | drag(i8, i8)
  | turn(i8, i8)
  | tip(is_down: Bool)
  | release
  | cancel
  | undo
  | redo
  | center
  | stop
  | start_with(Shape)
  | mold_into(Shape)

fn Gesture.order(self) -> Order {
  match self {
    :press(tool, size, x, y) => :press(tool, 1.0 + F64(size % 5), vec2(F64(x % 14), F64(y % 14)))
    :drag(x, y) => :drag(vec2(F64(x), F64(y)))
    :turn(yaw, pitch) => :turn(F64(yaw), F64(pitch) / 10.0)
    :tip(is_down) => if is_down { :look_from_above } else { :look_from_the_side }
    :start_with(shape) => :start_with(shape)
    :mold_into(shape) => :mold_into(shape)
    :release => :release
    :cancel => :cancel
    :undo => :undo
    :redo => :redo
    :center => :center
    :stop => :stop
  }
}

fn Bench.is_visible(self, look: Look) -> Bool {
  drawn(@lump, @camera, 60, look: look, jelly: @jelly, glow: @glow).bytes.any(it => it > 0)
}

test "whatever orders come, time keeps the rules and Undo leads back to the doughnut" (
  gestures: [Gesture; 8],
  look: Look,
) {
  set_time_limit(5m)
  var bench = Bench()
  for gesture in gestures {
    bench.obey(gesture.order())
    before = copy bench.lump
    for _ in 0..3 { bench.step() }
    expect keeps_the_rules(bench.lump, before)
  }

  expect bench.is_visible(look) == (bench.report().size > 0)
  while bench.report().can_undo { bench.obey(:undo) }
  expect bench.lump == made(:doughnut)
}

test "all the clay can be punched away, and glue can start again from nothing" {
  set_time_limit(2m)
  var bench = Bench()
  bench.obey(:press(:punch, 3.0, vec2(0.0, 0.0)))
  for y in -10..=10 by 5 {
    for x in [-12.0, 12.0] { bench.obey(:drag(vec2(x, F64(y)))) }
  }

  bench.obey(:mold_into(:mug))
  bench.step()
  bench.obey(:press(:knead(:pull), 3.0, vec2(0.0, 0.0)))
  bench.obey(:drag(vec2(5.0, 0.0)))
  bench.step()
  expect bench.report().size == 0 and not Look.all.any(look => bench.is_visible(look))
  bench.obey(:press(:glue, 2.0, vec2(0.0, 0.0)))
  expect bench.report().counts == Counts { pieces: 1, tunnels: 0, cavities: 0 }
}

// How far a spot on the screen is from the pointer's path, by trying many places along it.
fn distance_from(path: [Spot], spot: Spot) -> F64 {
  var least = 99.0
  for leg in 1..path.size {
    for part in 0..=100 {
      least = min(least, (path[leg - 1].mix(path[leg], F64(part) / 100.0) - spot).length())
    }
  }

  least
}

test "from any side, the punch and the glue work where the pointer went, as wide as the ring" {
  set_time_limit(3m)
  tool = each(Tool.punch, :glue)
  var dice = random.new(each(0..8)), bench = Bench()
  bench.obey(:start_with(:ball))
  bench.obey(:turn(6.3 * dice.float(), 2.0 * dice.float() - 1.0))
  radius = any_radius(tool, edit dice)
  path = [3.0, 6.0, 10.0].map(far => vec2(dice.float() - 0.5, dice.float() - 0.5) * 2.0 * far)
  bench.obey(:press(tool, radius, path[0]))
  for spot in path[1..] { bench.obey(:drag(spot)) }
  bench.obey(:release)

  (before, after) = (made(:ball).clay.filled, bench.lump.clay.filled)
  axes = bench.camera.axes()
  for cell, was_clay in before {
    if not was_clay and not after[cell] { continue }
    gap = distance_from(path, axes.seen(position(cell)).xy()) - radius
    if was_clay != after[cell] { expect gap < 1.3 and after[cell] == (tool == :glue) }
    if tool == :punch and gap < -0.5 { expect not after[cell] }
  }

  for spot in path {
    expect (aim.skin_under(bench.lump, axes, spot) is none) == (tool == :punch)
  }

  expect after != before
}

test "Undo goes back through the last 50 steps, and Redo comes forward through them" {
  set_time_limit(2m)
  var bench = Bench(), sizes: List<Int> = [bench.report().size]
  for done in 0..53 {
    if done % 10 == 0 {
      bench.obey(:start_with(Shape.all[1 + done / 10 % 2]))
    } else {
      bench.obey(:press(:punch, 1.2, vec2(F64(done % 10) - 6.0, F64(done / 10) - 3.0)))
      bench.obey(:release)
    }

    sizes.push(bench.report().size)
  }

  var went_back = List<Int>(), came_forward = List<Int>()
  while bench.report().can_undo {
    bench.obey(:undo)
    went_back.push(bench.report().size)
  }

  while bench.report().can_redo {
    bench.obey(:redo)
    came_forward.push(bench.report().size)
  }

  expect went_back == sizes[3..53].reversed() and came_forward == sizes[4..]
}

test "calling off a cut, or the page's kneading, leaves what there was to undo and redo" {
  order = each(
    Order.press(:punch, 2.0, vec2(0.0, 0.0)),
    :press(:glue, 2.0, vec2(7.0, 0.0)),
    :mold_into(:mug),
  )
  var bench = Bench()
  for shape in [Shape.ball, :pretzel] { bench.obey(:start_with(shape)) }
  bench.obey(:undo)
  bench.obey(order)
  for _ in 0..5 { bench.step() }
  expect bench.lump != made(:ball) and not bench.report().can_redo
  bench.obey(:cancel)
  expect bench.lump == made(:ball)
  bench.obey(:redo)
  expect bench.lump == made(:pretzel)
  for _ in 0..2 { bench.obey(:undo) }
  expect bench.lump == made(:doughnut) and not bench.report().can_undo
}
