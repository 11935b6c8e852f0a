// The Center button. Where each cell goes in these same cases is checked in studio/center.tests.
import test_tabs { BrowserTab, css, wait }

import ./page_helpers {
  advice, after_cut, caption, cells, choose, counts, cross, drag, gauge, hold, is_in_sight,
  look_from_above, open_page, pixel_of, shows_clay, ticks, with_coffee,
}

with test_tabs

// This waits for the wobble to die down.
fn settle_after(tab: BrowserTab, button: Str) {
  tab.click(button)
  wait(1s)
}

test "a ball that's squashed against the wall comes back to the middle, as one step" {
  set_time_limit(3m)
  tab = open_page()
  choose(tab, "Ball")
  tab.type("Tool size", "9")
  for x in [6.0, 11.0] { hold(tab, "Swell", x, 0.0, 3s) }
  expect not shows_clay(tab, 0.0, 0.0) and shows_clay(tab, 14.0, 0.0)
  settle_after(tab, "Center")
  expect shows_clay(tab, 0.0, 0.0)
  expect not shows_clay(tab, 10.0, 0.0) and not shows_clay(tab, -10.0, 0.0)
  expect counts(tab) == "1 0 0" and cells(tab) == "2,891"
  settle_after(tab, "Undo")
  expect not shows_clay(tab, 0.0, 0.0) and shows_clay(tab, 14.0, 0.0)
  settle_after(tab, "Redo")
  expect shows_clay(tab, 0.0, 0.0) and not shows_clay(tab, 10.0, 0.0)
}

test "the ready-made mug slides with its coffee, isn't made handmade, and only slides once" {
  set_time_limit(2m)
  tab = with_coffee("Mug")
  for _ in 0..2 {
    settle_after(tab, "Center")
    expect shows_clay(tab, 12.0, 2.0) and not shows_clay(tab, -9.5, 0.0)
    expect gauge(tab) == "1,250 cells of coffee"
    expect advice(tab) == "To make your own mug, knead the doughnut by hand."
  }

  settle_after(tab, "Undo")
  expect cells(tab) == "2,984" and not shows_clay(tab, 12.0, 2.0) and shows_clay(tab, -9.5, 0.0)
}

test "with nothing to gain, Center uses up no step of Undo or Redo" {
  set_time_limit(2m)
  tab = open_page()
  choose(tab, "Center")
  expect tab.is_disabled("Undo")
  hold(tab, "Pinch", 7.0, 0.0, 1s)
  expect not shows_clay(tab, 9.3, 0.0)
  choose(tab, "Undo")
  settle_after(tab, "Center")
  expect tab.is_disabled("Undo") and shows_clay(tab, 9.3, 0.0)
  settle_after(tab, "Redo")
  expect not shows_clay(tab, 9.3, 0.0)
}

test "a handmade lump stays so, and the cross and the coffee follow it" {
  set_time_limit(3m)
  tab = open_page()
  choose(tab, "Make your own")
  tab.type("Tool size", "9")
  hold(tab, "Swell", -7.0, 0.0, 2s)
  choose(tab, "Center")
  look_from_above(tab)
  (x, y) = cross(tab)
  expect advice(tab).contains("Dent") and x * x + y * y < 4.0
  tab.type("Tool size", "7")
  hold(tab, "Dent", x, y, 2s)
  expect ticks(tab).has("Make a mug by hand")
  praise = advice(tab)
  choose(tab, "Center")
  expect praise.starts_with("You made a mug!") and advice(tab) == praise
  expect tab.is_visible("From the side")
}

test "two pieces slide together" {
  tab = after_cut("Doughnut", "Punch", 9, [(3.0, -11.0), (3.0, 11.0)])
  expect counts(tab) == "2 0 0" and not shows_clay(tab, 11.0, 0.0) and shows_clay(tab, -9.0, 0.0)
  settle_after(tab, "Center")
  expect counts(tab) == "2 0 0" and shows_clay(tab, 11.0, 0.0) and not shows_clay(tab, -9.0, 0.0)
}

test "Center stops the page's kneading with no verdict, and what it did is a step of its own" {
  set_time_limit(2m)
  tab = open_page()
  tab.click("A mug")
  wait(2s)
  expect tab.is_visible("Stop")
  tab.click("Center")
  wait(5s)
  expect not tab.is_visible("Stop") and caption(tab) == "Grab the clay and drag, to draw it out."
  settle_after(tab, "Undo")
  expect shows_clay(tab, -2.0, 0.0) and not tab.is_disabled("Undo")
  settle_after(tab, "Undo")
  expect not shows_clay(tab, -2.0, 0.0) and tab.is_disabled("Undo")
}

test "with no clay, Center changes nothing" {
  set_time_limit(2m)
  tab = after_cut("Ball", "Punch", 9, [(-7.0, 5.0), (7.0, 5.0), (7.0, 0.0), (-7.0, 0.0)])
  left = cells(tab)
  drag(tab, [(-7.0, -5.0), (7.0, -5.0)])
  choose(tab, "Center")
  expect cells(tab) == "0" and caption(tab).starts_with("There's no clay left.")
  choose(tab, "Undo")
  expect cells(tab) == left and left != "0"
}

test "Center is in sight along with the clay, and is well out of its way, even with Coffee on" {
  set_time_limit(2m)

  // On a small phone, the other buttons reach a little way into the room too.
  (width, height, clearance) = each((1100, 720, 16.0), (390, 780, 16.0), (360, 640, 14.0))
  tab = open_page()
  tab.resize(width, height)
  for _ in 0..2 {
    choose(tab, "Coffee")
    expect is_in_sight(tab, ".center", width, height) and is_in_sight(tab, "canvas", width, height)
  }

  (button, box) = (tab.bounding_box(css(".center")), tab.bounding_box(css("canvas")))
  (x, y) = pixel_of(tab, 0.0, 0.0)
  across = max(box.x + x - button.x - button.width, 0.0)
  down = box.y + y - button.y - button.height
  expect (across * across + down * down).sqrt() > pixel_of(tab, clearance, 0.0).0 - x
}
