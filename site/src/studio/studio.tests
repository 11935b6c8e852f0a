import vectors { vec2 }

import ../picture/helpers { holes_in, pieces_in }
import ../rules/holes { Counts }

const frame = Frame { width: 155.0, height: 155.0 }

fn Studio.holes_in_picture(edit self, look: Look) -> Int {
  holes_in(@picture(frame, look, true).clay)
}

test "the picture keeps up with the figures, as the clay is glued, kneaded and taken back" {
  set_time_limit(2m)
  look = each(Look.skin, :cells)
  var workshop = open()
  expect workshop.holes_in_picture(look) == 1

  bridge: List<Order> = [:press(:glue, 1.1, vec2(0.0, 6.0)), :drag(vec2(0.0, -6.0)), :release]
  expect workshop.advance(bridge, 0).counts == Counts { pieces: 1, tunnels: 2, cavities: 0 }
  expect workshop.holes_in_picture(look) == 2

  pinched = workshop.advance([:press(:knead(:pinch), 3.0, vec2(7.0, 0.0))], 60)
  expect pinched.danger == :tear and workshop.holes_in_picture(look) == 2

  expect workshop.advance([:cancel, :undo], 0).counts.tunnels == 1
  expect workshop.holes_in_picture(look) == 1
}

test "a bead that the smallest pull draws off the doughnut is seen to hang on to it" {
  set_time_limit(2m)
  (from, to) = (vec2(9.0, 6.0), vec2(15.0, 0.0))
  var workshop = open()
  _ = workshop.advance([:press(:knead(:pull), 1.8, from)], 0)
  for done in 1..=57 {
    _ = workshop.advance([:drag(from.mix(to, F64(done) / 57.0))], 1)
  }

  expect workshop.advance([:release], 31).counts.pieces == 1
  expect pieces_in(workshop.picture(Frame { width: 524.0, height: 720.0 }, :skin, true).clay) == 1
}

test "the view that the page turns to shows the tunnel and no specks, even with no quiver" {
  set_time_limit(2m)
  var workshop = open()
  _ = workshop.advance([:mold_into(:ball)], 190)
  for look in [Look.skin, :cells] {
    expect holes_in(workshop.picture(Frame { width: 620.0, height: 620.0 }, look, true).clay) == 1
  }
}

test "the same moves leave the very same cells and steps of Undo, however Coffee is switched" {
  set_time_limit(3m)
  var dry = open(), full = open(), frames = 0
  moves: List<(Order, Int)> = [
    (:mold_into(:mug), 20),
    (:stop, 1),
    (:undo, 1),
    (:press(:knead(:swell), 5.0, vec2(-7.0, 0.0)), 40),
    (:look_from_above, 1),
    (:press(:knead(:dent), 4.2, vec2(-7.0, -2.0)), 40),
    (:release, 1),
  ]

  for (order, count) in moves {
    for done in 0..count {
      orders: List<Order> = if done == 0 { [order] } else { [] }
      expect dry.advance(orders, 3) == full.advance(orders, 3)
      frames += 1
      is_on = frames % 7 < 4
      _ = full.gauge(is_on)
      _ = full.picture(frame, :skin, false, has_coffee: is_on)
    }
  }

  expect full.gauge(true)?.advice == :made_a_mug
  for _ in 0..3 {
    expect dry.bench.lump == full.bench.lump
    expect dry.advance([:undo], 0) == full.advance([:undo], 0)
  }
}
