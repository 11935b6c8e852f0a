import test_tabs { wait }

import ./page_helpers {
  caption, cells, choose, counts, drag, open_page, press, release, shows_clay,
}

with test_tabs

test "the doughnut kneads into a mug, and no count changes on the way" {
  set_time_limit(2m)
  tab = open_page()
  choose(tab, "A mug")
  expect caption(tab) == "Kneading toward a mug. Watch the counts."
  for _ in 0..11 {
    wait(500ms)
    expect counts(tab) == "1 1 0" and cells(tab) == "2,992"
  }

  expect caption(tab) == "It's a mug! The tunnel is its handle, and the cup is only a dent."
  expect shows_clay(tab, 0.0, 0.0) and not shows_clay(tab, 5.0, 0.0) and shows_clay(tab, 9.0, 0.0)
  choose(tab, "Undo")
  expect not shows_clay(tab, 0.0, 0.0) and caption(tab) == "Grab the clay and drag, to draw it out."
}

test "the page says why a doughnut can't be a ball, until another tool is picked" {
  set_time_limit(2m)
  tab = open_page()
  choose(tab, "A ball")
  wait(2500ms)
  expect caption(tab) == "No kneading can do that. A ball has 0 tunnels, and this has 1 tunnel."
  expect counts(tab) == "1 1 0"
  choose(tab, "Dent")
  expect caption(tab) == "Press and hold, to sink a hollow."
}

test "turning the view leaves the page kneading, but Stop or a touch of the clay ends it" {
  set_time_limit(2m)
  tab = open_page()
  choose(tab, "A mug")
  drag(tab, [(-14.0, 13.0), (-13.0, 13.0)])
  choose(tab, "Stop")
  expect not tab.is_visible("Stop")
  choose(tab, "A mug")
  expect tab.is_visible("Stop")
  press(tab, -6.0, 0.0)
  release(tab)
  expect not tab.is_visible("Stop")
}
