// What Center does to the bench.
import random
import vectors { vec2 }

import ../rules/coffee { Coffee }
import ../rules/grid { Point }
import ../shaping/helpers as lumps { keeps_the_rules, made }
import ../shaping/lump { Lump, deepest }
import ../shaping/tools { Tool }
import ./bench { Bench, Order }
import ./helpers { any_kneader, run, use_anywhere }

// How far every cell has gone. It's none unless they've all gone the same way.
fn slide_between(before: Lump, after: Lump) -> Point? {
  slide = after.clay.points()[0] - before.clay.points()[0]
  if after.clay.points() == before.clay.points().map(point => point + slide) { slide } else { none }
}

fn off_middle(lump: Lump) -> F64 {
  var sum = Point.zero()
  for point in lump.clay.points() { sum += point }
  sum.length() / F64(lump.clay.size)
}

fn with_mug() -> Bench {
  var work = Bench()
  work.obey(:start_with(:mug))
  work
}

test "any lump only slides, once, and Undo takes that back exactly" {
  set_time_limit(5m)
  var dice = random.new(each(0..10)), work = Bench()
  if dice.below(2) == 0 { work.obey(:start_with(:mug)) }
  for _ in 0..4 {
    choices = [any_kneader(edit dice), any_kneader(edit dice), :knead(:swell), :punch, :glue]
    use_anywhere(edit work, choices[dice.below(5)], edit dice)
  }

  before = copy work
  work.obey(:center)
  centered = copy work.lump
  expect slide_between(before.lump, centered) is not none
  expect off_middle(centered) <= off_middle(before.lump)
  expect keeps_the_rules(centered, before.lump) and work.camera == before.camera
  expect centered.is_handmade == before.lump.is_handmade
  expect Coffee(centered.clay).cells.size == Coffee(before.lump.clay).cells.size
  work.obey(:center)
  expect work.lump == centered
  if centered != before.lump { work.obey(:undo) }
  expect work.lump == before.lump
}

test "the skin slides with the cells, and wobbles as it does for Undo" {
  var work = with_mug(), undone = with_mug()
  work.obey(:center)
  undone.obey(:undo)
  expect work.jelly == undone.jelly
  expect slide_between(made(:mug), work.lump) == vectors.vec3(3.0, 1.0, 0.0)
  is_near_skin = made(:mug).depth.filter(depth => depth > -deepest)
  expect work.lump.depth.filter(depth => depth > -deepest) == is_near_skin
}

test "a move that's under way is ended, and kept as a step of its own" {
  set_time_limit(2m)
  order = each(
    Order.press(:knead(:dent), 3.0, vec2(-4.0, 0.0)),
    :press(:punch, 1.8, vec2(-4.0, 0.0)),
    :press(:glue, 1.8, vec2(-4.0, 0.0)),
    :mold_into(:doughnut),
  )
  var work = with_mug()
  work.obey(order)
  run(edit work, 20)
  so_far = copy work.lump
  work.obey(:center)
  centered = copy work.lump
  expect so_far != made(:mug) and centered != so_far and slide_between(so_far, centered) is not none
  expect work.is_at_rest() and work.report().danger is none

  // The rest of the drag does nothing.
  for late in [Order.drag(vec2(5.0, 5.0)), :release, :cancel] { work.obey(late) }
  run(edit work, 5)
  expect work.lump == centered
  work.obey(:undo)
  expect work.lump == so_far
  work.obey(:undo)
  expect work.lump == made(:mug)
}

test "with nothing to gain, a move is still ended, and is the only step" {
  order = each(Order.press(:knead(:dent), 1.8, vec2(7.0, 0.0)), :mold_into(:ball))
  var work = Bench()
  work.obey(order)
  run(edit work, 10)
  so_far = copy work.lump
  work.obey(:center)
  expect work.is_at_rest() and work.lump == so_far and work.report().news is none
  work.obey(:undo)
  expect work.lump == made(:doughnut) and not work.report().can_undo
}

test "a slide takes away a verdict, but a cut that it ends is still told of" {
  set_time_limit(2m)
  var work = with_mug()
  work.obey(:mold_into(:mug))
  while not work.is_at_rest() { work.step() }
  expect work.report().news == :molded(:mug, :reached, is_tunnel_hidden: false)
  work.obey(:center)
  expect work.report().news is none

  work = with_mug()
  work.obey(:press(:punch, 1.8, vec2(-4.0, 0.0)))
  work.obey(:center)
  expect work.report().news == :cut(made(:mug).clay.counts) and work.report().counts.tunnels > 1
}

test "an arm that meets the wall stops the lump short, and can then be kneaded and cut as ever" {
  set_time_limit(3m)
  var dice = random.new(1), work = Bench()
  work.obey(:start_with(:ball))
  work.obey(:turn(0.18, -0.36))
  for (radius, x, y) in [(1.1, -13.5, 0.0), (3.0, 12.0, 4.0), (3.0, 12.0, -4.0)] {
    work.obey(:press(:glue, radius, vec2(x, y) * 0.5))
    work.obey(:drag(vec2(x, y)))
  }

  before = copy work.lump
  work.obey(:center)
  expect 0.6 < off_middle(work.lump) < off_middle(before) - 0.5
  expect work.lump.clay.points().any(point => point.length() > 15.5)
  for tool in tools.kneading_tools {
    work.obey(:press(tool, 5.0, vec2(-15.0, 0.0)))
    run(edit work, 20)
    expect keeps_the_rules(work.lump, before)
  }

  for tool in [Tool.glue, :punch] { use_anywhere(edit work, tool, edit dice) }
  expect work.lump.depth.map(it => it > 0.0) == work.lump.clay.filled
}

test "a ball that was swollen against the wall ends within 0.6 of the middle" {
  set_time_limit(3m)
  var work = Bench()
  work.obey(:start_with(:ball))
  for x in [6.0, 11.0] {
    work.obey(:press(:knead(:swell), 5.0, vec2(x, 0.0)))
    run(edit work, 180)
    work.obey(:stop)
  }

  expect off_middle(work.lump) > 8.0
  work.obey(:center)
  expect off_middle(work.lump) < 0.6
}

test "so does a lump that the page has kneaded halfway to a mug" {
  set_time_limit(3m)
  var work = Bench()
  work.obey(:mold_into(:mug))
  run(edit work, 120)
  expect off_middle(work.lump) > 0.6
  work.obey(:center)
  expect off_middle(work.lump) < 0.6
}

test "both pieces of a cut doughnut slide 2 widths toward the smaller one" {
  var work = Bench()
  work.obey(:press(:punch, 3.0, vec2(3.0, -11.0)))
  work.obey(:drag(vec2(3.0, 11.0)))
  work.obey(:release)
  before = copy work.lump
  work.obey(:center)
  expect before.clay.counts.pieces == 2
  expect slide_between(before, work.lump) == vectors.vec3(2.0, 0.0, 0.0)
}

test "the page can knead a mug that's been slid back into place" {
  set_time_limit(3m)
  var work = with_mug()
  for order in [Order.center, :mold_into(:mug)] { work.obey(order) }
  while not work.is_at_rest() { work.step() }
  expect work.report().news == :molded(:mug, :reached, is_tunnel_hidden: false)
}

test "with nothing to gain, a verdict stays, and the page goes on turning to the tunnel" {
  set_time_limit(3m)
  var work = Bench()
  work.obey(:mold_into(:ball))
  while not work.is_at_rest() { work.step() }
  var left_alone = copy work
  work.obey(:center)
  run(edit work, 40)
  run(edit left_alone, 40)
  expect work.report() == left_alone.report() and work.report().news is not none
  expect work.camera == left_alone.camera and work.camera != Bench().camera
}
