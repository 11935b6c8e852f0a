// Whether a press uses the tool or turns the view, going by the pixels alone.
import random
import vectors { vec2 }

import ../shaping/helpers as lumps { any_radius }
import ../shaping/shapes { Shape }
import ../shaping/tools { Tool }
import ./bench { Bench }
import ./helpers { Screen, any_kneader, run, use_anywhere }

const all_tools = tools.kneading_tools + tools.cutting_tools

// A ready-made shape, with arms drawn out every way, that's been left to settle.
fn with_any_lump(edit dice: random.Rng) -> Bench {
  var work = Bench()
  work.obey(:start_with(Shape.all[dice.below(5)]))
  for tool in [Tool.knead(:pull), :glue, :glue, any_kneader(edit dice)] {
    use_anywhere(edit work, tool, edit dice)
  }

  work.obey(:turn(6.3 * dice.float(), 3.0 * dice.float() - 1.5))
  run(edit work, 90)
  work
}

test "a press beside any lump turns the view or uses the tool, by how far off it looks" {
  set_time_limit(10m)
  var dice = random.new(each(0..12)), work = with_any_lump(edit dice)
  (screen, axes, before) = (Screen(work), work.camera.axes(), copy work.lump)
  for _ in 0..150 {
    spot = vec2(dice.float() - 0.5, dice.float() - 0.5) * 26.0

    // Even the punch and the glue are tried at a hand's sizes, which reach further.
    (tool, radius) = (all_tools[dice.below(8)], any_radius(:knead(:pull), edit dice))
    distance = screen.distance_to_clay(spot)
    if distance > 7.5 or distance < 0.15 { continue }

    work.obey(:press(tool, radius, spot))
    is_in_use = not work.is_at_rest()
    work.obey(:cancel)
    if tool is :knead(:push) | :punch | :glue or not screen.hole_at(spot).is_empty() {
      expect is_in_use == (within_reach(before, axes, spot, radius + 2.0) is not none)
    } else {
      expect if is_in_use { distance <= 2.0 } else { distance > 1.0 }
    }
  }
}

test "the smallest tool lands on an arm that it's pressed beside, however near the eye that is" {
  arm = Lump.shaped(point => {
    max(5.0 - point.length(), 1.5 - (point - vectors.vec3(8.0, 0.0, 12.0)).length())
  })

  axes = camera.Camera { yaw: 0.0, pitch: 0.0 }.axes()
  expect where_tool_lands(:knead(:dent), 1.8, arm, axes, vec2(10.3, 0.0)) is some(point)
    and point.z > 10.0
}
