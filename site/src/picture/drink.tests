import random

import ../rules/grid { Point }
import ../shaping/helpers { made }
import ../shaping/lump { Lump }
import ../shaping/shapes { Shape }
import ./camera { Camera }
import ./helpers as pixels { drawn }
import ./model { Look }

// How many pixels the coffee changes.
fn pixels_of_coffee(lump: Lump, look: Look, camera: Camera) -> Int {
  dry = drawn(lump, camera, 310, look: look).bytes.chunks(4).list()
  full = drawn(lump, camera, 310, look: look, held: Coffee(lump.clay)).bytes.chunks(4).list()
  List.filled_by(dry.size, it => it).count(pixel => dry[pixel] != full[pixel])
}

fn bowl(point: Point, rim: F64) -> F64 { min(0.8 - (point.length() - 4.0).abs(), rim - point.y) }

test "each hollow's top is level, and at its own brim" {
  aside = vec3(6.0, 0.0, 0.0)
  lump = Lump.shaped(point => max(bowl(point - aside, 1.7), bowl(point + aside, -0.8)))
  held = Coffee(lump.clay)
  for mesh in [top(held), whole(held, lump.depth)] {
    for (side, rim) in [(1.0, 1.7), (-1.0, -0.8)] {
      points = mesh.vertices.map(it => it.at).filter(at => at.x * side > 0.0)

      // The narrower top has a radius of 2.8, and X-ray rounds off its edge as it does the skin's.
      middle = points.filter(at => (at - aside * side).xz().length() < 1.2 and at.y > rim - 1.5)
      expect middle.size > 8 and middle.all(at => at.y.is_near(middle[0].y, 1e-9))
      expect rim - 0.5 < middle[0].y < rim and points.all(at => at.y < middle[0].y + 1e-9)
    }
  }
}

test "the coffee shows from above in every look, and from below only in X-ray" {
  set_time_limit(2m)
  look = each(Look.all)
  var dice = random.new(each(0..4))
  lump = if dice.below(2) == 0 { made(:mug) } else { Lump.shaped(point => bowl(point, 1.7)) }
  yaw = 6.3 * dice.float()
  expect pixels_of_coffee(lump, look, Camera { yaw, pitch: 0.5 + dice.float() }) > 1000
  from_below = pixels_of_coffee(lump, look, Camera { yaw, pitch: -0.1 - dice.float() })
  expect if look == :x_ray { from_below > 1000 } else { from_below == 0 }
}

test "none is drawn in a shape that holds none, or in a cavity" {
  set_time_limit(2m)
  lump = made(each(Shape.doughnut, :ball, :pretzel, :coconut))
  for look in Look.all { expect pixels_of_coffee(lump, look, Camera {}) == 0 }
}
