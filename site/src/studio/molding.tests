import vectors { vec3 }

import ../shaping/helpers { keeps_the_rules, made }

fn molded(edit lump: Lump, goal: Shape) -> Outcome {
  before = copy lump
  var work = Molding(lump, goal)
  loop {
    _ = work.step(edit lump)
    outcome = work.outcome(lump) else continue
    expect keeps_the_rules(lump, before)
    return outcome
  }
}

// Whether at least 19 in 20 of the lump's cells are also the shape's.
fn looks_like(lump: Lump, shape: Shape) -> Bool {
  wanted = made(shape).clay.filled
  lump.clay.cells().count(cell => wanted[cell]) * 20 >= lump.clay.size * 19
}

test "the doughnut kneads into the mug, and back" {
  set_time_limit(3m)
  var lump = made(:doughnut)
  expect molded(edit lump, :mug) == :reached and looks_like(lump, :mug)
  expect molded(edit lump, :doughnut) == :reached and looks_like(lump, :doughnut)
}

test "the mug can't become a ball, and what's left of its hole can still become the doughnut's" {
  set_time_limit(3m)
  var lump = made(:mug)
  expect molded(edit lump, :ball) == :impossible(Counts { pieces: 1, tunnels: 0, cavities: 0 })
  expect molded(edit lump, :doughnut) == :reached and looks_like(lump, :doughnut)
}

test "a ball with a tunnel that runs sideways, off center, is a doughnut too" {
  set_time_limit(3m)
  var lump = Lump.shaped(
    point => min(7.3 - point.length(), vec3(0.0, point.y - 3.0, point.z).length() - 1.8)
  )
  expect molded(edit lump, :doughnut) == :reached and looks_like(lump, :doughnut)
}

fn bead(radius: F64) -> Lump {
  Lump.shaped(point => min(radius - point.length(), point.xy().length() - 1.8))
}

test "a bead with nearly the least or the most clay that a shape takes becomes that shape" {
  set_time_limit(10m)
  (goal, radius) = each((Shape.mug, 5.3), (:mug, 11.9), (:doughnut, 3.3), (:doughnut, 13.4))
  var lump = bead(radius)
  expect lump.clay.size < fewest_cells(goal) + 100 or lump.clay.size > most_cells(goal) - 600
  expect molded(edit lump, goal) == :reached
}

test "with a little less or more than that, the amount gets the blame and the clay is left alone" {
  (goal, radius, outcome) = each(
    (Shape.mug, 5.1, Outcome.too_little_clay),
    (:mug, 12.1, :too_much_clay),
    (:doughnut, 3.1, :too_little_clay),
    (:doughnut, 13.6, :too_much_clay),
  )
  var lump = bead(radius)
  expect molded(edit lump, goal) == outcome and lump == bead(radius)
}

test "when the holes and the amount are both wrong, the holes get the blame" {
  var crumb = Lump.shaped(point => 1.1 - point.length())
  expect molded(edit crumb, :ball) == :too_little_clay
  expect molded(edit crumb, :mug) == :impossible(one_tunnel)
}

test "a hoop that's too thin to knead leaves the page stuck, though it has enough clay" {
  set_time_limit(3m)
  var wire = Lump.shaped(point => 1.0 - vec3(point.xy().length() - 12.0, point.z, 0.0).length())
  expect molded(edit wire, :doughnut) == :stuck
}

test "a crumb near the room's wall is rolled to the middle, and becomes a ball" {
  set_time_limit(3m)
  var crumb = Lump.shaped(point => 1.7 - (point - vec3(14.0, 0.0, 0.0)).max_abs_component())
  expect molded(edit crumb, :ball) == :reached
  expect crumb.clay.cells().all(cell => position(cell).length() < 2.6)
}
