// What the page says and ticks when a tool runs into a wall, another piece, or a far-off hole.
import test_tabs { wait }

import ./page_helpers {
  after_cut, caption, cells, choose, counts, open_page, pick, press, release, ticks,
}

with test_tabs

test "a dent won't break through the coconut's wall, and counts as trying to tear it" {
  set_time_limit(2m)
  tab = open_page()
  choose(tab, "Coconut")
  tab.click("Dent")
  press(tab, 0.0, 0.0)
  wait(2s)
  expect caption(tab) == "It won't break through. That would put a hole in this wall."
  release(tab)
  expect counts(tab) == "1 0 1" and cells(tab) == "2,948" and ticks(tab) == ["Try to tear it"]
}

test "two pieces that are swollen toward each other won't stick, and no line is ticked" {
  set_time_limit(2m)
  tab = after_cut("Doughnut", "Punch", 1, [(0.0, 11.0), (0.0, -12.0)])
  expect counts(tab) == "2 0 0" and cells(tab) == "2,634"
  pick(tab, "Swell", 4)
  press(tab, 0.0, 6.5)
  wait(2s)
  expect caption(tab) == "They won't stick. If these two parts met, they'd make a new join."
  release(tab)
  expect counts(tab) == "2 0 0" and cells(tab) == "2,634" and ticks(tab).is_empty()
}

test "with a tunnel anywhere in the lump, a narrow dent is called a hole and earns the tick" {
  set_time_limit(2m)
  tab = after_cut("Ball", "Punch", 1, [(-4.0, 0.0)])
  expect counts(tab) == "1 1 0" and cells(tab) == "2,799"
  pick(tab, "Dent", 4)
  press(tab, 2.0, 0.0)
  wait(1s)
  expect caption(tab) == "It won't close. Going on would seal this hole."
  expect ticks(tab).has("Try to close the hole")
}
