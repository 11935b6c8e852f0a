import vectors { vec2, vec3 }
import ../picture/camera { Camera }
import ../shaping/helpers { keeps_the_rules, made }
import ../shaping/shapes { Shape }
import ../shaping/tools { Kneader }

const head_on = Camera { yaw: 0.0, pitch: 0.0 }.axes()

// Presses at one spot, moves to another, waits for some steps, and lets go.
fn stroked(before: Lump, tool: Kneader, from: Spot, to: Spot, steps: Int) -> Lump {
  var lump = copy before
  landing = aim.within_reach(lump, head_on, from, 3.0) else panic("the stroke starts near the clay")
  var stroke = Stroke(Brush { tool, radius: 3.0 }, head_on, landing)
  stroke.follow(to)
  for _ in 0..steps { _ = stroke.step(edit lump) }
  stroke.let_go()
  while not stroke.is_over() { _ = stroke.step(edit lump) }
  expect keeps_the_rules(lump, before)
  lump
}

fn front_at(lump: Lump, x: F64, y: F64) -> F64? { aim.skin_under(lump, head_on, vec2(x, y))?.z }

test "a tool lands on the skin, or beside it, but not far from it" {
  ball = made(:ball)
  expect front_at(ball, 0.0, 0.0) is some(z) and z.is_near(7.07, 0.1)
  expect aim.within_reach(ball, head_on, vec2(9.0, 0.0), 3.0) == vec3(9.0, 0.0, 0.0)
  expect aim.within_reach(ball, head_on, vec2(11.0, 0.0), 3.0) is none
}

test "a flick of a pull draws out a limb as far as the pointer went" {
  lump = stroked(made(:ball), :pull, vec2(6.0, 0.0), vec2(12.0, 0.0), 0)
  expect front_at(lump, 12.0, 0.0) is not none and front_at(lump, 12.0, 4.0) is none
}

test "a push makes a notch all the way through to the back" {
  expect front_at(stroked(made(:ball), :push, vec2(8.0, 0.0), vec2(4.0, 0.0), 0), 5.0, 0.0) is none
}

test "one click leaves a dent, or raises a swelling" {
  center = vec2(0.0, 0.0)
  expect front_at(stroked(made(:ball), :dent, center, center, 0), 0.0, 0.0) is some(low)
    and low < 6.2
  expect front_at(stroked(made(:ball), :swell, center, center, 0), 0.0, 0.0) is some(high)
    and high > 7.9
}

test "smoothing rounds off an edge" {
  cube = Lump.shaped(point => 5.2 - point.max_abs_component())
  edge = vec2(4.6, 0.0)
  expect front_at(stroked(cube, :smooth, edge, edge, 12), 4.6, 0.0) is some(z) and z < 4.5
}

test "a pointer that's dragged far off the page does no harm" {
  _ = stroked(made(:doughnut), Kneader.all[each(0..6)], vec2(9.0, 0.0), vec2(9000.0, -400.0), 5)
}

test "a push that would seal the hole is held back like rubber, where one into a ball flows" {
  shape = each(Shape.doughnut, Shape.ball)
  var lump = made(shape)
  var stroke = Stroke(Brush { tool: :push, radius: 3.0 }, head_on, vec3(7.0, 0.0, 0.0))
  stroke.follow(vec2(-9.0, 0.0))
  for _ in 0..44 { _ = stroke.step(edit lump) }
  if shape == :ball {
    expect stroke.hand.x < -8.5 and stroke.stretch().length() < 0.1
  } else {
    expect stroke.hand.x > -6.0 and stroke.stretch().x < -1.0
  }
}
