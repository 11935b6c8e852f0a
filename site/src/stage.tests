import test_tabs { BrowserTab, css, wait }
import ./page_helpers {
  caption, cells, choose, color, counts, drag, open_page, pixel_of, point, press, release,
  shows_clay,
}

with test_tabs

const pull_hint = "Grab the clay and drag, to draw it out."

fn is_still_a_doughnuts_worth(tab: BrowserTab) -> Bool {
  counts(tab) == "1 1 0" and cells(tab) == "2,992"
}

test "pulling draws the clay after the pointer, and stops when it's let go" {
  tab = open_page()
  drag(tab, [(7.0, 3.0), (11.0, 7.0)])
  expect shows_clay(tab, 11.0, 7.0) and caption(tab) == pull_hint
  point(tab, 12.0, -4.0)
  wait(600ms)
  expect shows_clay(tab, 11.0, 7.0) and not shows_clay(tab, 12.0, -4.0)
  expect is_still_a_doughnuts_worth(tab)
}

test "a pinched ring glows gold and won't tear, and the warning fades afterward" {
  tab = open_page()
  tab.click("Pinch")
  press(tab, 6.4, 0.8)
  wait(1200ms)
  expect caption(tab) == "It won't tear. Going on would snap this strand."
  expect shows_clay(tab, 6.4, 0.8) and color(tab, 6.4, 0.8).g > 180
  expect color(tab, 6.4, 0.8).r > color(tab, 6.4, 0.8).b + 60
  expect not shows_clay(tab, 9.0, 0.8) and is_still_a_doughnuts_worth(tab)
  release(tab)
  wait(1s)
  expect caption(tab) == "Press and hold, to squeeze the clay thin."
}

test "dragging the background turns the doughnut edge on" {
  tab = open_page()
  drag(tab, [(-14.0, 13.0), (-3.0, 13.0)])
  expect shows_clay(tab, 0.0, 0.0) and not shows_clay(tab, 6.5, 0.0)
}

test "the view tips to look from above and back, and jumps if less motion was asked for" {
  tab = open_page()
  is_reduced = each(false, true)
  tab.set_reduced_motion(is_reduced)
  choose(tab, "From above")
  expect shows_clay(tab, 0.0, 7.0) != is_reduced and not tab.is_visible("From above")
  wait(400ms)
  expect shows_clay(tab, 0.0, 0.0) and not shows_clay(tab, 0.0, 7.0)
  choose(tab, "From the side")
  expect shows_clay(tab, 0.0, 0.0) != is_reduced and not tab.is_visible("From the side")
  wait(400ms)
  expect not shows_clay(tab, 0.0, 0.0) and shows_clay(tab, 0.0, 7.0) and tab.is_disabled("Undo")
}

test "the button for tipping follows the view, however that was turned" {
  tab = open_page()
  for _ in 0..8 { tab.press("down") }
  wait(100ms)
  expect tab.is_visible("From the side")
  tab.press("up")
  wait(100ms)
  choose(tab, "From above")
  choose(tab, "Mug")
  expect tab.is_visible("From above") and not shows_clay(tab, 5.0, 0.5)
}

test "a touch that's interrupted lets go of the tool, and the next one works" {
  tab = open_page()
  tab.click("Pinch")
  (x, y) = pixel_of(tab, 6.4, 0.8)
  tab.finger_down(css("canvas"), x, y)
  tab.cancel_touch()
  wait(1s)
  expect caption(tab) == "Press and hold, to squeeze the clay thin."
  tab.finger_down(css("canvas"), x, y)
  wait(1s)
  expect caption(tab).starts_with("It won't tear.")
}

test "the ring is as wide as the tool" {
  tab = open_page()
  tab.type("Tool size", "9")
  point(tab, 0.0, 0.0)
  ten_cells = pixel_of(tab, 10.0, 0.0).0 - pixel_of(tab, 0.0, 0.0).0
  expect tab.bounding_box(css(".ring")).width.is_near(ten_cells, 1.0)
}

// How many separate times a line across the middle of the canvas meets the green core.
fn core_crossings(tab: BrowserTab) -> Int {
  (left, y) = pixel_of(tab, -11.0, 0.0)
  is_green = List.filled_by(125, n => tab.color_at(css("canvas"), left + 3.0 * F64(n), y).g > 200)
  List.filled_by(124, n => is_green[n + 1] and not is_green[n]).count(it => it)
}

test "the X-ray shows a loop inside the doughnut" {
  tab = open_page()
  choose(tab, "X-ray")
  expect core_crossings(tab) == 2 and not shows_clay(tab, 0.0, 0.0)
}

test "the cells make the same shape as the skin, but in facets" {
  tab = open_page()
  choose(tab, "Cells")
  expect shows_clay(tab, 6.5, 0.0) and not shows_clay(tab, 0.0, 0.0)
  reds = List.filled_by(12, n => color(tab, 5.5 + 0.15 * F64(n), 0.0).r)
  expect List.filled_by(11, n => (reds[n + 1] - reds[n]).abs()).count(jump => jump > 20) >= 2
}

test "the skin quivers by itself, unless less motion was asked for" {
  tab = open_page()
  is_reduced = each(false, true)
  tab.set_reduced_motion(is_reduced)
  var outlines = Set<List<Int>>()
  for _ in 0..3 {
    wait(300ms)
    _ = outlines.add(List.filled_by(12, n => color(tab, 9.5 + 0.06 * F64(n), 0.0).a))
  }

  expect (outlines.size == 1) == is_reduced
}
