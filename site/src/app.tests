import test_tabs { css, wait }
import ./page_helpers { cells, choose, color, counts, open_page, shows_clay }

with test_tabs

test "the page opens on a doughnut that you can see through the middle of" {
  tab = open_page()
  expect tab.texts(css(".tally dt")) == ["Pieces", "Tunnels", "Cavities", "Cells of clay"]

  // A separate count of the grid points inside a ring of these sizes also gives 2,992.
  expect counts(tab) == "1 1 0" and cells(tab) == "2,992"
  expect shows_clay(tab, 6.5, 0.0) and shows_clay(tab, 0.0, -6.5)
  expect not shows_clay(tab, 0.0, 0.0) and not shows_clay(tab, 12.0, 0.0)
}

test "each starting shape is drawn and counted" {
  tab = open_page()
  choose(tab, "Ball")
  expect counts(tab) == "1 0 0" and shows_clay(tab, 0.0, 0.0) and not shows_clay(tab, 8.0, 0.0)
  expect color(tab, -3.0, 4.0).r > color(tab, 3.0, -4.0).r + 50
  choose(tab, "Pretzel")
  expect counts(tab) == "1 3 0"
  choose(tab, "Mug")
  expect counts(tab) == "1 1 0" and shows_clay(tab, 9.0, 1.0) and not shows_clay(tab, 5.0, 0.5)
  choose(tab, "Coconut")
  expect counts(tab) == "1 0 1"
}

test "on a phone, the counts, the clay and the tools all fit on the first screen" {
  tab = open_page()
  tab.resize(375, 760, pixel_ratio: 2.0)
  wait(100ms)
  expect not tab.overflows_horizontally(css("html"))
    and not tab.overflows_horizontally(css(".toolbox"))
  expect tab.bounding_boxes(css(".tools")).all(box => box.y + box.height < 760.0)
  expect shows_clay(tab, 6.5, 0.0) and not shows_clay(tab, 0.0, 0.0)
}

test "random clicks and keys never break the page" {
  set_time_limit(5m)
  tab = open_page()
  tab.set_frame_rate(4)
  tab.run_random_steps(30)
}
