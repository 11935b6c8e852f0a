import test_tabs { css, role, wait }

import ./page_helpers {
  advice, caption, choose, counts, drag, hold, hold_at_cross, look_from_above, open_page, pick,
  shows_gap, ticks,
}

with test_tabs

test "doing what each hint says ticks off the lesson, one line at a time" {
  set_time_limit(5m)
  tab = open_page()
  expect ticks(tab).size == 0 and tab.is_visible("Pick Pinch, and hold it on one side of the ring.")
  hold(tab, "Pinch", 6.5, 0.0, 1200ms)
  expect ticks(tab).size == 1
    and tab.is_visible("Pick Swell, and hold it in the middle of the hole.")
  hold(tab, "Swell", 1.0, 0.0, 2s)
  expect ticks(tab).size == 2
  tab.click("A mug")
  wait(7500ms)
  expect ticks(tab).size == 3
  tab.click("A ball")
  wait(7500ms)
  expect ticks(tab).size == 4
  hold(tab, "Punch", 4.3, 0.0, 0s)
  expect ticks(tab).size == 5

  choose(tab, "Mug")
  for _ in 0..9 { tab.press("down") }
  pick(tab, "Glue", 9)
  drag(tab, [(-9.0, 2.0), (0.5, 2.0), (0.5, -1.5), (-9.0, -1.5)])
  expect ticks(tab).size == 6 and counts(tab) == "1 1 1"
  expect tab.texts(css(".challenges .next span")) == ["Make a mug by hand"]

  choose(tab, "Make your own")
  expect advice(tab)
    == "Hold Swell at size 9 on one side, at the cross, for 2 seconds to make a body."
  hold_at_cross(tab, "Swell", 9)
  expect advice(tab) == "That's a body. Press “From above” to look down on it."
  look_from_above(tab)
  expect advice(tab)
    == "Hold Dent at size 7 in the middle of the body, at the cross, for 2 seconds."
  hold_at_cross(tab, "Dent", 7)
  expect ticks(tab).size == 7 and tab.count(css(".mark")) == 0
}

test "through the first four lines, the hole is in sight after the Swell and at the end" {
  set_time_limit(5m)
  tab = open_page()
  hold(tab, "Pinch", 6.5, 0.0, 2s)
  hold(tab, "Swell", 0.0, 0.0, 3s)
  expect shows_gap(tab, 2.0, 0.0)
  tab.click("A mug")
  wait(7500ms)
  expect caption(tab).starts_with("It's a mug!")
  tab.click("A ball")
  wait(8s)
  expect shows_gap(tab, 0.0, 0.0) and ticks(tab).size == 4
}

test "what the page runs into while it kneads isn't credited to the student" {
  tab = open_page()
  tab.click("A ball")
  wait(1500ms)
  expect tab.is_visible("It won't close. Going on would seal this hole.")

  // Redo has nothing to bring back here, but its key still stops the page.
  if each(false, true) { tab.press("ctrl+shift+z") } else { tab.click("Stop") }
  wait(100ms)
  expect not tab.is_visible("Stop") and ticks(tab).size == 0
}

test "the explanation opens, and Escape closes it" {
  tab = open_page()
  tab.click("Why are they the same?")
  expect tab.is_visible("Why a doughnut is a mug")
  tab.press("escape")
  expect tab.count(role(:dialog)) == 0
}
