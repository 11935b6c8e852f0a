const ring = Counts { pieces: 1, tunnels: 1, cavities: 0 }

fn said(news: News, size: Int = 99) -> Text { caption(Report { counts: ring, size, news }, :punch) }

expect said(:cut(ring)) == "The pieces, tunnels and cavities came out the same."
expect said(:cut(ring), size: 0) == "There's no clay left. Undo, glue some on, or start again."
expect said(:molded(:doughnut, :reached)) == "It's a doughnut, and nothing was torn or sealed."
expect said(:molded(:mug, :stuck)).starts_with("The counts match a mug's, but")

expect said(:molded(:doughnut, :too_much_clay))
  == "The counts match a doughnut's, but there's too much clay. Punch some off."

expect said(:cut(Counts { ..ring, cavities: 1 }))
  .ends_with("It had 1 cavity, and now it has 0 cavities.")
