// Which lumps count as made by hand.
import random
import vectors { vec2 }

import ../shaping/shapes { Shape }
import ../shaping/tools
import ./bench { Bench, Order }
import ./helpers { run, use_anywhere }

test "of the ready-made shapes, only the doughnut is handmade, and kneading doesn't change that" {
  set_time_limit(3m)
  shape = each(Shape.all)
  var work = Bench(), dice = random.new(1)
  expect work.lump.is_handmade
  work.obey(:start_with(shape))
  for tool in tools.kneading_tools {
    use_anywhere(edit work, tool, edit dice)
    expect work.lump.is_handmade == (shape == :doughnut)
  }
}

test "a lump that's been cut, or kneaded by the page, is only handmade again once that's taken back" {
  order = each(
    Order.press(:punch, 1.1, vec2(7.0, 0.0)),
    :press(:glue, 1.1, vec2(7.0, 0.0)),
    :mold_into(:mug),
  )
  var work = Bench()
  work.obey(order)
  run(edit work, 20)
  expect not work.lump.is_handmade

  var called_off = copy work
  called_off.obey(:cancel)
  expect called_off.lump.is_handmade

  work.obey(:stop)
  work.obey(:undo)
  expect work.lump.is_handmade
  work.obey(:redo)
  expect not work.lump.is_handmade
  work.obey(:start_with(:doughnut))
  expect work.lump.is_handmade
}

test "a punch that hits nothing, or the page stopped before it moves a cell, leaves it handmade" {
  var work = Bench()
  work.obey(each(Order.press(:punch, 1.8, vec2(0.0, 0.0)), :mold_into(:mug)))
  expect work.report().can_undo
  work.obey(:stop)
  expect work.lump.is_handmade and not work.report().can_undo
}
