// Whether a drag that begins beside the clay turns the view, or uses the tool.
import test_tabs { BrowserTab, wait }

import ./page_helpers {
  advice, choose, counts, follow_the_advice, gauge, open_page, point, press, release, shows_clay,
}

with test_tabs

fn drag_for_a_second(tab: BrowserTab, from: F64, to: F64, y: F64) {
  press(tab, from, y)
  for done in 1..=10 {
    point(tab, from + (to - from) * F64(done) / 10.0, y)
    wait(100ms)
  }

  release(tab)
}

fn with_tool(tool: Str, size: Str) -> BrowserTab {
  tab = open_page()
  tab.click(tool)
  tab.type("Tool size", size)
  tab
}

test "dragging the background turns a handmade mug round, and spills nothing" {
  set_time_limit(3m)
  (from, to, y) = each((12.0, -4.0, 1.0), (-7.0, 8.0, -11.0))
  tab = open_page()
  choose(tab, "Make your own")
  expect follow_the_advice(tab) == 3
  tab.click("From the side")
  wait(500ms)
  full = gauge(tab)
  expect shows_clay(tab, -10.5, 0.0)
  drag_for_a_second(tab, from, to, y)
  expect gauge(tab) == full and advice(tab).starts_with("You made a mug!")
  expect not shows_clay(tab, -10.5, 0.0)
  choose(tab, "Undo")
  expect gauge(tab) == "0 cells of coffee"
}

test "the largest Dent turns the doughnut from 3 widths beside it" {
  tab = with_tool("Dent", "9")
  drag_for_a_second(tab, 13.0, 7.0, 0.0)
  expect tab.is_disabled("Undo") and not shows_clay(tab, -8.0, 0.0)
}

test "Dent still works from the doughnut's very edge, and Push from beside it" {
  set_time_limit(2m)
  (tool, size, from) = each(("Dent", "1", 10.2), ("Dent", "9", 10.2), ("Push", "9", 13.0))
  tab = with_tool(tool, size)
  drag_for_a_second(tab, from, 7.0, 0.0)
  expect not tab.is_disabled("Undo") and shows_clay(tab, -8.0, 0.0)
  expect not shows_clay(tab, 9.5, 0.0)
}

test "Punch still cuts in from beside the doughnut" {
  tab = with_tool("Punch", "9")
  drag_for_a_second(tab, 13.0, 0.0, 0.0)
  expect counts(tab) == "1 0 0"
}
