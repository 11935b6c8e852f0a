// What the page shows while Swell is held in a hole, or a hollow narrows.
import test_tabs { BrowserTab, wait }

import ./page_helpers {
  caption, cells, choose, color, counts, open_page, pick, press, release, shows_clay, shows_gap,
  ticks,
}

with test_tabs

const warning = "It won't close. Going on would seal this hole."

fn glows_blue(tab: BrowserTab, x: F64, y: F64) -> Bool {
  seen = color(tab, x, y)
  seen.a == 255 and seen.b > seen.r + 30
}

test "the doughnut's hole narrows and glows blue under Swell, but stays in sight" {
  set_time_limit(3m)
  size = each(4, 9)
  tab = open_page()
  pick(tab, "Swell", size)
  press(tab, 0.0, 0.0)
  for time in [1s, 500ms, 500ms, 1s] {
    wait(time)
    expect shows_gap(tab, 0.0, 0.0) and shows_clay(tab, 2.0, 0.0) and caption(tab) == warning
    expect counts(tab) == "1 1 0" and cells(tab) == "2,992"
  }

  expect shows_clay(tab, -2.0, 0.0) and glows_blue(tab, 2.0, 0.0)
  expect ticks(tab) == ["Try to close the hole"]
  release(tab)
  expect shows_gap(tab, 0.0, 0.0) and counts(tab) == "1 1 0" and cells(tab) == "2,992"
}

test "so does a hole that's seen from one side, the mug's and the pretzel's" {
  set_time_limit(3m)
  (shape, turns, (x, y), middle, figures) = each(
    ("Doughnut", 3, (0.0, 0.0), (0.0, 0.0), "1 1 0"),
    ("Mug", 0, (6.5, -0.5), (5.0, -0.5), "1 1 0"),
    ("Pretzel", 0, (-5.5, 4.0), (-5.5, 3.5), "1 3 0"),
  )
  tab = open_page()
  choose(tab, shape)
  for _ in 0..turns { tab.press("left") }
  tab.click("Swell")
  press(tab, x, y)
  wait(5s)
  expect shows_gap(tab, middle.0, middle.1) and caption(tab) == warning and counts(tab) == figures
}

test "the smallest Swell earns the tick in the doughnut's hole too" {
  tab = open_page()
  pick(tab, "Swell", 1)
  press(tab, 0.0, 0.0)
  wait(3s)
  expect caption(tab) == warning
  expect ticks(tab) == ["Try to close the hole"]
}

test "a narrow dent in the ball glows blue, but is called a hollow and earns no tick" {
  tab = open_page()
  choose(tab, "Ball")
  tab.click("Dent")
  press(tab, 0.0, 0.0)
  wait(1500ms)
  expect caption(tab) == "It won't close. Going on would seal this hollow."
    and counts(tab) == "1 0 0"
  expect [-2.0, -1.0, 0.0, 1.0, 2.0].any(x => glows_blue(tab, x, 0.0))

  // The warning mustn't outlast the ball, and be taken for the doughnut's.
  tab.press("ctrl+z")
  tab.press("ctrl+z")
  release(tab)
  expect counts(tab) == "1 1 0" and ticks(tab).is_empty()
}
