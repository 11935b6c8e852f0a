// The Coffee switch, and what the gauge counts.
import test_tabs { BrowserTab, css, wait }

import ./page_helpers {
  advice, caption, cells, choose, color, counts, drag, gauge, hold, look_from_above, open_page,
  pick, shows_clay, ticks, with_coffee,
}

with test_tabs

test "Coffee is off at first, and the gauge only shows while it's on" {
  tab = open_page()
  expect not tab.is_checked("Coffee") and tab.count(css(".gauge")) == 0
  choose(tab, "Coffee")
  expect tab.is_checked("Coffee") and gauge(tab) == "0 cells of coffee"
  expect not tab.has_text(css(".tally"), "coffee")
  choose(tab, "Coffee")
  expect tab.count(css(".gauge")) == 0
}

test "only the mug holds coffee, whichever way it's seen" {
  tab = with_coffee("Doughnut")
  for shape in ["Ball", "Pretzel", "Coconut"] {
    choose(tab, shape)
    expect gauge(tab) == "0 cells of coffee"
  }

  choose(tab, "Mug")
  expect gauge(tab) == "1,250 cells of coffee" and counts(tab) == "1 1 0" and cells(tab) == "2,984"
  expect advice(tab) == "To make your own mug, knead the doughnut by hand."
  expect ticks(tab).is_empty()
  for _ in 0..14 { tab.press("up") }
  wait(100ms)
  expect gauge(tab) == "1,250 cells of coffee" and not shows_clay(tab, -4.0, 6.5)
}

fn shows_coffee(tab: BrowserTab, x: F64, y: F64) -> Bool {
  seen = color(tab, x, y)
  seen.a == 255 and seen.r < 100 and seen.r > seen.g > seen.b + 8
}

test "the mug's coffee shows at the brim in every look, and through the wall only in X-ray" {
  look = each("Skin", "Cells", "X-ray")
  tab = with_coffee("Mug")
  choose(tab, look)
  wait(600ms)
  expect shows_coffee(tab, -4.0, 6.3) and not shows_clay(tab, 5.0, 0.5)
  expect shows_coffee(tab, -4.0, 0.0) == (look == "X-ray")
  choose(tab, "Coffee")
  expect not shows_coffee(tab, -4.0, 6.3) and not shows_coffee(tab, -4.0, 0.0)
}

test "a punched mug drains down to the hole, and Undo fills it again" {
  set_time_limit(2m)
  tab = with_coffee("Mug")
  for (size, x, y, is_from_above, after, held) in [
    ("1", -4.0, 4.0, false, "1 2 0", "535"),
    ("1", -4.0, 0.0, false, "1 3 0", "109"),
    ("4", 9.3, 0.0, false, "1 0 0", "1,250"),
    ("4", -4.0, -1.0, true, "1 2 0", "0"),
  ] {
    if is_from_above { look_from_above(tab) }
    tab.type("Tool size", size)
    hold(tab, "Punch", x, y, 0s)
    expect counts(tab) == after and gauge(tab) == "{held} cells of coffee"
    choose(tab, "Undo")
    expect gauge(tab) == "1,250 cells of coffee"
  }
}

fn lidded_mug() -> BrowserTab {
  tab = with_coffee("Mug")
  look_from_above(tab)
  pick(tab, "Glue", 9)
  drag(tab, [(-9.0, 2.0), (0.5, 2.0), (0.5, -1.5), (-9.0, -1.5)])
  tab
}

test "a mug with a lid on holds coffee only in the lid's creases" {
  set_time_limit(2m)
  tab = lidded_mug()
  expect counts(tab) == "1 1 1" and (gauge(tab).cut(' ').0.to_int() else 999) < 30
  choose(tab, "From the side")
  choose(tab, "X-ray")
  wait(400ms)
  expect not shows_coffee(tab, -4.0, 0.0)
  choose(tab, "Undo")
  expect shows_coffee(tab, -4.0, 0.0)
}

test "the keys still work while the switch has the focus" {
  tab = with_coffee("Mug")
  tab.press_in("Coffee", "3")
  tab.press_in("Coffee", "ctrl+z")
  wait(100ms)
  expect caption(tab) == "Press and hold, to sink a hollow." and cells(tab) == "2,992"
}
