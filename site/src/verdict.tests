// What the page says once it has kneaded, for lumps with more or less clay than it starts with.
import test_tabs { BrowserTab, becomes_true, css }

import ./page_helpers {
  caption, cells, choose, counts, open_page, point, press, release, shows_clay,
}

with test_tabs

const its_a_mug = "It's a mug! The tunnel is its handle, and the cup is only a dent."

// Opens a fresh page, and drags the punch or the glue through one of the ready-made shapes.
fn after_cut(shape: Str, tool: Str, size: Int, path: [(F64, F64)]) -> BrowserTab {
  tab = open_page()
  choose(tab, shape)
  tab.type("Tool size", "{size}")
  tab.click(tool)
  press(tab, path[0].0, path[0].1)
  for (x, y) in path[1..] { point(tab, x, y) }
  release(tab)
  tab
}

// Presses a goal's button, and returns what the page says when it stops.
fn verdict_on(tab: BrowserTab, goal: Str) -> Text {
  before = (counts(tab), cells(tab))
  choose(tab, goal)
  expect becomes_true(9900ms, () => not tab.is_visible("Stop"))
  expect (counts(tab), cells(tab)) == before
  caption(tab)
}

fn is_mug_ticked(tab: BrowserTab) -> Bool {
  tab.texts(css(".challenges .done")).any(line => line.contains("See it become a mug"))
}

test "a punched ball becomes a mug, and the page says so and ticks the lesson's line" {
  set_time_limit(2m)
  tab = after_cut("Ball", "Punch", 7, [(0.0, 0.0)])
  expect counts(tab) == "1 1 0" and cells(tab) == "2,330" and not is_mug_ticked(tab)
  expect verdict_on(tab, "A mug") == its_a_mug and is_mug_ticked(tab)
  expect shows_clay(tab, 0.0, 0.0) and not shows_clay(tab, 4.6, 0.0) and shows_clay(tab, 8.5, 0.0)
}
