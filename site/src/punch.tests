// What the page counts and shows after one use of the punch.
import test_tabs { BrowserTab }

import ./page_helpers {
  after_cut, caption, cells, choose, counts, drag, hold, open_page, pick, shows_clay,
}

with test_tabs

// Whether there's a hole here, and clay on the way from it to the nearest edge of the lump.
fn shows_hole(tab: BrowserTab, x: F64, y: F64) -> Bool {
  not shows_clay(tab, x, y) and List.filled_by(40, it => it).any(step => {
    outward = 1.0 + F64(step) / 10.0 / (x * x + y * y).sqrt()
    shows_clay(tab, x * outward, y * outward)
  })
}

test "a punch near the ball's edge makes one tunnel, and the page sets about kneading a mug" {
  set_time_limit(2m)
  (size, x, y) = each((4, -4.0, -2.0), (1, -5.0, -1.0), (9, -3.0, -1.0))
  tab = after_cut("Ball", "Punch", size, [(x, y)])
  expect counts(tab) == "1 1 0" and shows_hole(tab, x, y)
  expect caption(tab) == "That's a new shape. It had 0 tunnels, and now it has 1 tunnel."
  choose(tab, "A mug")
  expect tab.is_visible("Stop") and not caption(tab).starts_with("No kneading")
}

test "a punch near the doughnut's edge adds one tunnel" {
  set_time_limit(2m)
  (size, x, y) = each((4, 0.0, -7.0), (1, -8.0, 0.0))
  tab = after_cut("Doughnut", "Punch", size, [(x, y)])
  expect counts(tab) == "1 2 0" and shows_hole(tab, x, y)
}

test "a punch through both walls of the cup adds two tunnels" {
  expect counts(after_cut("Mug", "Punch", 4, [(-4.0, 0.0)])) == "1 3 0"
}

test "the smallest punch makes a tunnel" {
  tab = after_cut("Ball", "Punch", 1, [(0.0, 0.0)])
  expect counts(tab) == "1 1 0" and cells(tab) == "2,780" and not shows_clay(tab, 0.0, 0.0)
}

test "a punch on the ball's edge makes a groove" {
  tab = after_cut("Ball", "Punch", 4, [(-7.0, 0.0)])
  expect counts(tab) == "1 0 0"
    and not shows_clay(tab, -6.0, 0.0)
    and not shows_hole(tab, -6.0, 0.0)
}

test "a hole that's been squeezed almost shut outlasts a punch beside it" {
  set_time_limit(3m)
  tab = open_page()
  hold(tab, "Swell", 0.5, 0.0, 4s)
  expect counts(tab) == "1 1 0" and shows_clay(tab, -2.0, 0.0) and shows_clay(tab, 2.0, 0.0)
  pick(tab, "Punch", 1)
  drag(tab, [(-6.0, 0.0)])
  expect counts(tab) == "1 2 0"
}

test "the page says what a cut changed" {
  tab = open_page()
  tab.click("Punch")
  drag(tab, [(0.0, 11.0), (0.0, -12.0)])
  expect counts(tab) == "2 0 0"
  expect caption(tab)
    == "That's a new shape. It had 1 piece and 1 tunnel, and now it has 2 pieces and 0 tunnels."
}
