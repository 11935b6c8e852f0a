import test_tabs { css, wait }
import ./page_helpers { cells, choose, color, counts, open_page, pixel_of, shows_clay }

with test_tabs

test "the page opens on a doughnut that you can see through the middle of" {
  tab = open_page()
  expect tab.texts(css(".tally dt")) == ["Pieces", "Tunnels", "Cavities", "Cells of clay"]

  // A separate count of the grid points inside a ring of these sizes also gives 2,992.
  expect counts(tab) == "1 1 0" and cells(tab) == "2,992"
  expect shows_clay(tab, 6.5, 0.0) and shows_clay(tab, 0.0, -6.5)
  expect not shows_clay(tab, 0.0, 0.0) and not shows_clay(tab, 12.0, 0.0)
}

test "each starting shape is drawn and counted" {
  tab = open_page()
  choose(tab, "Ball")
  expect counts(tab) == "1 0 0" and shows_clay(tab, 0.0, 0.0) and not shows_clay(tab, 8.0, 0.0)
  expect color(tab, -3.0, 4.0).r > color(tab, 3.0, -4.0).r + 50
  choose(tab, "Pretzel")
  expect counts(tab) == "1 3 0"
  choose(tab, "Mug")
  expect counts(tab) == "1 1 0" and shows_clay(tab, 9.0, 1.0) and not shows_clay(tab, 5.0, 0.5)
  choose(tab, "Coconut")
  expect counts(tab) == "1 0 1"
}

test "on a phone, the counts, the clay and the tools all fit on the first screen" {
  tab = open_page()
  tab.resize(375, 760, pixel_ratio: 2.0)
  wait(100ms)
  expect not tab.overflows_horizontally(css("html"))
    and not tab.overflows_horizontally(css(".toolbox"))
  expect tab.bounding_boxes(css(".tools")).all(box => box.y + box.height < 760.0)
  expect shows_clay(tab, 6.5, 0.0) and not shows_clay(tab, 0.0, 0.0)
}

test "the gauge is in sight along with the clay, and doesn't move it, on a laptop and on a phone" {
  set_time_limit(2m)
  (width, height) = each((1280, 640), (1100, 720), (390, 844), (360, 640))
  tab = open_page()
  tab.resize(width, height)
  wait(100ms)
  stage = tab.bounding_box(css("canvas"))
  choose(tab, "Coffee")
  expect tab.bounding_box(css("canvas")) == stage

  // On a phone, the page is scrolled down to the second of these buttons.
  for button in ["Skin", "Make your own"] {
    choose(tab, button)
    (clay, gauge) = (tab.bounding_box(css("canvas")), tab.bounding_box(css(".gauge")))
    expect clay.y > -1.0 and gauge.y > 0.0 and gauge.y + gauge.height <= F64(height)
    expect gauge.x >= clay.x + clay.width or gauge.y > clay.y + pixel_of(tab, 0.0, -13.0).1
    expect not tab.overflows_horizontally(css("html"))
  }
}

test "random clicks and keys never break the page" {
  set_time_limit(5m)
  tab = open_page()
  tab.set_frame_rate(4)
  tab.run_random_steps(30)
}
