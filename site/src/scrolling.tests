// On a phone, the buttons that change the whole lump are far below it.
import test_tabs { BrowserTab, css, wait }
import ./page_helpers { choose, is_in_sight, open_page }

with test_tabs

fn open_at(width: Int, height: Int) -> BrowserTab {
  tab = open_page()
  tab.resize(width, height)
  wait(100ms)
  tab
}

fn scroll_down(tab: BrowserTab, pixels: F64) {
  tab.scroll_by(css("main"), 0.0, pixels)
  wait(200ms)
}

fn shows_counts_and_clay(tab: BrowserTab, width: Int, height: Int) -> Bool {
  is_in_sight(tab, ".tally dl", width, height) and is_in_sight(tab, "canvas", width, height)
}

test "on a phone, starting again and asking for a mug bring the counts and the clay into sight" {
  set_time_limit(2m)
  tab = open_at(390, 780)
  for (pixels, button) in [(5000.0, "Pretzel"), (300.0, "A mug")] {
    scroll_down(tab, pixels)
    expect not is_in_sight(tab, ".tally dl", 390, 780)
    tab.click(button)
    wait(1s)
    expect shows_counts_and_clay(tab, 390, 780)
  }
}

test "on a laptop, neither moves the canvas" {
  tab = open_page()
  before = tab.bounding_box(css("canvas"))
  for button in ["Pretzel", "A mug"] {
    choose(tab, button)
    expect tab.bounding_box(css("canvas")) == before
  }
}
