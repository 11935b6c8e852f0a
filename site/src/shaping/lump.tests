import ../rules/holes { Counts }
import ./shapes { Shape }

table expected(shape: Shape) -> Counts {
  :doughnut or :mug => Counts { pieces: 1, tunnels: 1, cavities: 0 }
  :ball             => Counts { pieces: 1, tunnels: 0, cavities: 0 }
  :pretzel          => Counts { pieces: 1, tunnels: 3, cavities: 0 }
  :coconut          => Counts { pieces: 1, tunnels: 0, cavities: 1 }
}

test "each ready-made shape has the holes that its name says, and about as much clay as the rest" {
  shape = Shape.all[each(0..5)]
  made = Lump.shaped(point => shape.depth_at(point))
  expect made.clay.counts == expected(shape)
  expect 2850 <= made.clay.size <= 3050
}

test "every stage between the doughnut and the mug has just one tunnel" {
  stage = F64(each(1..10)) / 10.0
  expect Lump.shaped(point => shapes.doughnut_to_mug(stage, point)).clay.counts == expected(:mug)
}

test "depths that are three times too steep are measured back into distances" {
  ball = Lump.shaped(point => 3.0 * (6.1 - point.length()))
  for cell, depth in ball.depth {
    expect depth.is_near((6.1 - position(cell).length()).clamp(-deepest, deepest), 0.2)
  }
}

test "measuring again and again doesn't wear the skin away" {
  var ball = Lump.shaped(point => 6.1 - point.length())
  for _ in 0..20 { ball.depth = remeasured(ball.clay.filled, ball.depth) }
  for cell, depth in ball.depth {
    if depth.abs() < 1.0 { expect depth.is_near(6.1 - position(cell).length(), 0.05) }
  }
}

test "a shape that's too large is cut off at the room's wall" {
  expect Lump.shaped(_ => 99.0).clay.filled == grid.cells_where(_ => true)
}
