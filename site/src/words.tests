const ring = Counts { pieces: 1, tunnels: 1, cavities: 0 }

fn said(news: News, size: Int = 99) -> Text { caption(Report { counts: ring, size, news }, :punch) }

fn verdict_of(goal: Shape, outcome: Outcome) -> News {
  :molded(goal, outcome, is_tunnel_hidden: false)
}

expect said(:cut(ring)) == "The pieces, tunnels and cavities came out the same."
expect said(:cut(ring), size: 0) == "There's no clay left. Undo, glue some on, or start again."
expect said(verdict_of(:doughnut, :reached)) == "It's a doughnut, and nothing was torn or sealed."
expect said(verdict_of(:mug, :stuck)).starts_with("The counts match a mug's, but")

expect said(verdict_of(:doughnut, :too_much_clay))
  == "The counts match a doughnut's, but there's too much clay. Punch some off."

expect said(:cut(Counts { ..ring, cavities: 1 }))
  .ends_with("It had 1 cavity, and now it has 0 cavities.")

expect [0, 1, 1250].map(cells => amount(cells))
  == ["0 cells of coffee", "1 cell of coffee", "1,250 cells of coffee"]

test "a caption names each count that differs, and only those, with the right number for each" {
  before = Counts { pieces: 2, tunnels: 3, cavities: 4 }
  expect said(:cut(before))
    == "That's a new shape. It had 2 pieces, 3 tunnels and 4 cavities, and now it has 1 piece, 1 tunnel and 0 cavities."
  needed = Counts { pieces: 1, tunnels: 0, cavities: 1 }
  expect said(verdict_of(:coconut, :impossible(needed)))
    == "No kneading can do that. A coconut has 0 tunnels and 1 cavity, and this has 1 tunnel and 0 cavities."
}

test "each danger has its own warning, which gives way to news" {
  warned = Danger.all.map(danger => caption(Report { counts: ring, size: 9, danger }, :punch))
  expect warned.map(it => it.cut('.').0)
    == ["It won't tear", "It won't break through", "It won't close", "They won't stick"]
  expect caption(Report { counts: ring, size: 9, danger: :seal, news: :cut(ring) }, :punch)
    == said(:cut(ring))
}

test "a verdict points to the X-ray just when it blames a cavity, or a tunnel that's hidden" {
  (goal, is_tunnel_hidden) = (each(Shape.all), each(false, true))
  counts = Counts { pieces: each(1, 2), tunnels: each(0, 1, 3), cavities: each(0, 1, 2) }
  needed = counts_of(goal)
  if counts == needed { return }
  news = News.molded(goal, :impossible(needed), is_tunnel_hidden)
  verdict = caption(Report { counts, size: 99, news }, :punch)
  blames_a_cavity = counts.cavities > 0 and verdict.contains("cavit")
  expect verdict.ends_with(". X-ray shows what's inside.") == (blames_a_cavity or is_tunnel_hidden)
  expect not caption(Report { counts, size: 99, news: :cut(needed) }, :punch).contains("X-ray")
}
