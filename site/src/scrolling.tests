import test_tabs { BrowserTab, css, wait }
import ./page_helpers { choose, counts, is_in_sight, open_page }

with test_tabs

fn open_at(width: Int, height: Int) -> BrowserTab {
  tab = open_page()
  tab.resize(width, height)
  wait(100ms)
  tab
}

fn scroll_down(tab: BrowserTab, pixels: F64) {
  tab.scroll_by(css("main"), 0.0, pixels)
  wait(200ms)
}

fn shows_counts_and_clay(tab: BrowserTab, width: Int, height: Int) -> Bool {
  is_in_sight(tab, ".tally dl", width, height) and is_in_sight(tab, "canvas", width, height)
}

test "on a phone, starting again and asking for a mug bring the counts and the clay into sight" {
  set_time_limit(2m)
  tab = open_at(390, 780)
  for (pixels, button) in [(5000.0, "Pretzel"), (300.0, "A mug")] {
    scroll_down(tab, pixels)
    expect not is_in_sight(tab, ".tally dl", 390, 780)
    tab.click(button)
    wait(1s)
    expect shows_counts_and_clay(tab, 390, 780)
  }
}

test "on a laptop, neither moves the canvas" {
  tab = open_page()
  before = tab.bounding_box(css("canvas"))
  for button in ["Pretzel", "A mug"] {
    choose(tab, button)
    expect tab.bounding_box(css("canvas")) == before
  }
}

test "Undo and Redo don't scroll, even with the counts out of sight" {
  set_time_limit(2m)
  tab = open_at(390, 780)
  choose(tab, "Pretzel")
  scroll_down(tab, 300.0)
  expect not is_in_sight(tab, ".tally dl", 390, 780)
  before = tab.bounding_box(css("canvas"))
  for (button, after) in [("Undo", "1 1 0"), ("Redo", "1 3 0")] {
    choose(tab, button)
    expect counts(tab) == after and tab.bounding_box(css("canvas")) == before
  }
}

// This finds the buttons on the page, so it covers one that's added later.
test "every button for a shape shows the counts and the clay, in any window that they fit" {
  set_time_limit(5m)
  (width, height) = each((390, 780), (375, 667), (320, 568), (412, 1000), (768, 1024), (900, 450))
  tab = open_at(width, height)
  tab.set_frame_rate(4)
  buttons = tab.texts(css(".lesson section button"))
  expect buttons.size >= 9
  for button in buttons {
    scroll_down(tab, 5000.0)
    choose(tab, button)
    expect shows_counts_and_clay(tab, width, height)
    tab.press("escape")
    wait(300ms)
  }
}

test "nothing scrolls if they're in sight already, even with only just room for the counts" {
  set_time_limit(2m)
  (button, is_at_top) = (each("A mug", "Make your own"), each(true, false))
  tab = open_at(390, 1130)
  if not is_at_top { scroll_down(tab, tab.bounding_box(css(".tally dl")).y - 1.0) }
  before = tab.bounding_box(css("canvas"))
  expect shows_counts_and_clay(tab, 390, 1130)
  choose(tab, button)
  expect tab.bounding_box(css("canvas")) == before
}

test "where they don't fit together, the clay is shown" {
  tab = open_at(780, 390)
  scroll_down(tab, 5000.0)
  choose(tab, "Pretzel")
  expect is_in_sight(tab, "canvas", 780, 390)
}
