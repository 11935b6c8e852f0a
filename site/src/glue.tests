// What the page counts and shows after one stroke of the glue.
import test_tabs

import ./page_helpers { after_cut, caption, cells, counts, drag, hold, open_page, pick, shows_clay }

with test_tabs

test "glue that runs along one side of a hole leaves just the hole on its other side" {
  set_time_limit(2m)
  (shape, size, from, to, hole, seam) = each(
    ("Doughnut", 4, (-1.0, 6.0), (-1.0, -6.0), (2.0, 0.0), (-2.9, 0.0)),
    ("Doughnut", 4, (1.1, 4.2), (0.3, -4.1), (-2.0, 0.0), (2.8, -0.5)),
    ("Mug", 3, (-2.2, 1.1), (6.9, -0.7), (5.1, -2.3), (5.8, 2.4)),
  )
  tab = after_cut(shape, "Glue", size, [from, to])
  expect counts(tab) == "1 1 0" and not caption(tab).starts_with("That's a new shape")
  expect not shows_clay(tab, hole.0, hole.1) and shows_clay(tab, seam.0, seam.1)
}

test "glue whose end barely touches the far side of the hole is joined on, and makes two holes" {
  tab = after_cut("Doughnut", "Glue", 4, [(-0.8, 0.2), (7.0, 3.2)])
  expect counts(tab) == "1 2 0"
  expect caption(tab) == "That's a new shape. It had 1 tunnel, and now it has 2 tunnels."
  expect shows_clay(tab, -2.9, 0.2)
  expect not shows_clay(tab, -1.3, 2.3) and not shows_clay(tab, 0.0, -2.2)
}

test "the thinnest bridge has a hole on each side" {
  tab = after_cut("Doughnut", "Glue", 1, [(0.0, 6.0), (0.0, -6.0)])
  expect counts(tab) == "1 2 0" and shows_clay(tab, 0.0, 0.0)
  expect not shows_clay(tab, -2.2, 0.0) and not shows_clay(tab, 2.2, 0.0)
}

test "glue gives the ball a handle" {
  tab = after_cut("Ball", "Glue", 4, [(5.0, 4.5), (12.0, 4.0), (12.0, -4.0), (5.0, -4.5)])
  expect counts(tab) == "1 1 0" and not shows_clay(tab, 8.6, 0.0) and shows_clay(tab, 12.0, 0.0)
}

test "glue plugs the doughnut's hole" {
  swirl = [(0.0, 0.0), (2.0, 0.0), (0.0, 2.0), (-2.0, 0.0), (0.0, -2.0), (2.0, 0.0)]
  tab = after_cut("Doughnut", "Glue", 9, swirl)
  expect counts(tab) == "1 0 0" and shows_clay(tab, 0.0, 0.0)
}

test "a hole that's been squeezed almost shut outlasts a dab of glue elsewhere" {
  set_time_limit(3m)
  tab = open_page()
  hold(tab, "Swell", 0.5, 0.0, 4s)
  expect counts(tab) == "1 1 0" and shows_clay(tab, -2.0, 0.0) and shows_clay(tab, 2.0, 0.0)
  before = cells(tab)
  pick(tab, "Glue", 1)
  drag(tab, [(6.0, 6.0)])
  expect counts(tab) == "1 1 0" and cells(tab) > before
}
