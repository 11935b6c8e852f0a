import vectors { vec3 }

import ../shaping/helpers { keeps_the_rules, made }

fn molded(edit dough: Lump, goal: Shape) -> Outcome {
  before = copy dough
  var work = Molding(dough, goal)
  loop {
    _ = work.step(edit dough)
    outcome = work.outcome(dough) else continue
    expect keeps_the_rules(dough, before)
    return outcome
  }
}

// Whether at least 19 in 20 of the lump's cells are also the shape's.
fn looks_like(dough: Lump, shape: Shape) -> Bool {
  wanted = made(shape).clay.filled
  lump.filled_cells(dough.clay.filled).count(cell => wanted[cell]) * 20 >= dough.clay.size * 19
}

test "the doughnut kneads into the mug, and back" {
  set_time_limit(3m)
  var dough = made(:doughnut)
  expect molded(edit dough, :mug) == :reached and looks_like(dough, :mug)
  expect molded(edit dough, :doughnut) == :reached and looks_like(dough, :doughnut)
}

test "the mug can't become a ball, and what's left of its hole can still become the doughnut's" {
  set_time_limit(3m)
  var dough = made(:mug)
  expect molded(edit dough, :ball) == :impossible(Counts { pieces: 1, tunnels: 0, cavities: 0 })
  expect molded(edit dough, :doughnut) == :reached and looks_like(dough, :doughnut)
}

test "a ball with a tunnel that runs sideways, off center, is a doughnut too" {
  set_time_limit(3m)
  var dough = Lump.shaped(
    point => min(7.3 - point.length(), vec3(0.0, point.y - 3.0, point.z).length() - 1.8)
  )
  expect molded(edit dough, :doughnut) == :reached and looks_like(dough, :doughnut)
}
