// Whether a drag that begins beside the clay turns the view, or uses the tool.
import test_tabs { wait }

import ./page_helpers {
  advice, choose, counts, drag, follow_the_advice, gauge, open_page, pick, shows_clay,
}

with test_tabs

// Ten even steps along a level line, which take a second with a pause of 100 ms.
fn across(from: F64, to: F64, y: F64) -> List<(F64, F64)> {
  List.filled_by(11, done => (from + (to - from) * F64(done) / 10.0, y))
}

test "dragging the background turns a handmade mug round, and spills nothing" {
  set_time_limit(3m)
  (from, to, y) = each((12.0, -4.0, 1.0), (-7.0, 8.0, -11.0))
  tab = open_page()
  choose(tab, "Make your own")
  expect follow_the_advice(tab) == 3
  tab.click("From the side")
  wait(500ms)
  full = gauge(tab)
  expect shows_clay(tab, -10.5, 0.0)
  drag(tab, across(from, to, y), pause: 100ms)
  expect gauge(tab) == full and advice(tab).starts_with("You made a mug!")
  expect not shows_clay(tab, -10.5, 0.0)
  choose(tab, "Undo")
  expect gauge(tab) == "0 cells of coffee"
}

test "the largest Dent turns the doughnut from 3 widths beside it" {
  tab = open_page()
  pick(tab, "Dent", 9)
  drag(tab, across(13.0, 7.0, 0.0), pause: 100ms)
  expect tab.is_disabled("Undo") and not shows_clay(tab, -8.0, 0.0)
}

test "Dent still works from the doughnut's very edge, and Push from beside it" {
  set_time_limit(2m)
  (tool, size, from) = each(("Dent", 1, 10.2), ("Dent", 9, 10.2), ("Push", 9, 13.0))
  tab = open_page()
  pick(tab, tool, size)
  drag(tab, across(from, 7.0, 0.0), pause: 100ms)
  expect not tab.is_disabled("Undo") and shows_clay(tab, -8.0, 0.0)
  expect not shows_clay(tab, 9.5, 0.0)
}

test "Punch still cuts in from beside the doughnut" {
  tab = open_page()
  pick(tab, "Punch", 9)
  drag(tab, across(13.0, 0.0, 0.0), pause: 100ms)
  expect counts(tab) == "1 0 0"
}
