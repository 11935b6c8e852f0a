// The lesson's seventh line, and the advice that leads to it.
import test_tabs { BrowserTab, css, wait }

import ./page_helpers {
  advice, caption, cells, choose, counts, gauge, hold, look_from_above, open_page, press, release,
  shows_clay, ticks, with_coffee,
}

with test_tabs

const by_hand = "To make your own mug, knead the doughnut by hand."

fn is_ticked(tab: BrowserTab) -> Bool { ticks(tab).has("Make a mug by hand") }

fn held(tab: BrowserTab) -> Int {
  gauge(tab).cut(' ').0.replace(",", "").to_int() else panic("the gauge begins with a number")
}

fn swell_a_body(tab: BrowserTab) {
  tab.type("Tool size", "9")
  hold(tab, "Swell", -7.0, 0.0, 2s)
  tab.type("Tool size", "7")
}

fn follow_the_recipe(tab: BrowserTab) {
  swell_a_body(tab)
  look_from_above(tab)
  hold(tab, "Dent", -7.0, -2.0, 2s)
}

test "the recipe makes a mug, which is ticked once Dent is let go, and stays ticked" {
  set_time_limit(3m)
  tab = open_page()
  choose(tab, "Pretzel")
  choose(tab, "Make your own")
  expect counts(tab) == "1 1 0" and tab.is_checked("Coffee") and advice(tab).contains("Swell")
  expect tab.attribute(css("progress"), "max") == "250"
  swell_a_body(tab)
  expect advice(tab).contains("From above")
  look_from_above(tab)
  tab.click("Dent")
  press(tab, -7.0, -2.0)
  var readings: List<Int> = [held(tab)]
  for _ in 0..4 {
    wait(500ms)
    expect advice(tab).contains("Dent")
      and not is_ticked(tab)
      and held(tab) > readings.sum() / readings.size
    expect tab.attribute(css("progress"), "value") == "{min(held(tab), 250)}"
    readings.push(held(tab))
  }

  release(tab)
  expect 370 <= held(tab) <= 410 and is_ticked(tab)
  expect advice(tab)
    == "You made a mug! It holds {held(tab)} cells of coffee, and still has 1 tunnel."
  expect counts(tab) == "1 1 0" and cells(tab) == "2,992"
  choose(tab, "Undo")
  expect gauge(tab) == "0 cells of coffee" and advice(tab).contains("Dent") and is_ticked(tab)
}

test "a dent that's too short, called off or from the side earns no tick" {
  set_time_limit(3m)
  tab = with_coffee("Doughnut")
  swell_a_body(tab)
  hold(tab, "Dent", -7.0, 0.0, 2s)
  expect 40 <= held(tab) <= 60
  choose(tab, "Undo")

  look_from_above(tab)
  hold(tab, "Dent", -7.0, -2.0, 500ms)
  expect 50 <= held(tab) <= 70 and advice(tab).contains("Dent")
  choose(tab, "Undo")

  press(tab, -7.0, -2.0)
  wait(2s)
  expect held(tab) >= 250
  tab.press("escape")
  release(tab)
  expect held(tab) == 0 and not is_ticked(tab)
}

test "a mug isn't ticked with Coffee off, or with glue on it, until the glue is undone" {
  set_time_limit(3m)
  tab = open_page()
  follow_the_recipe(tab)
  expect not is_ticked(tab)
  tab.type("Tool size", "4")
  hold(tab, "Glue", 5.0, 0.5, 0s)
  choose(tab, "Coffee")
  expect 370 <= held(tab) <= 410 and advice(tab) == by_hand and not is_ticked(tab)
  choose(tab, "Undo")
  expect is_ticked(tab) and advice(tab).starts_with("You made a mug!")
  choose(tab, "Redo")
  expect advice(tab) == by_hand
}

test "the page's own mug fills up, but isn't handmade, even after a touch of Smooth" {
  set_time_limit(3m)
  tab = with_coffee("Doughnut")
  tab.click("A mug")
  wait(3500ms)
  expect 0 < held(tab) < 1242
  wait(2s)
  expect held(tab) == 1242 and caption(tab).starts_with("It's a mug!")
  hold(tab, "Smooth", -4.0, 0.0, 100ms)
  expect held(tab) >= 250 and advice(tab) == by_hand and not is_ticked(tab)
}

test "a punched coconut and a dented ball hold coffee, but earn no tick" {
  set_time_limit(2m)
  tab = with_coffee("Coconut")
  hold(tab, "Punch", 0.0, 4.0, 0s)
  expect counts(tab) == "1 1 0" and held(tab) == 575
  choose(tab, "Ball")
  look_from_above(tab)
  tab.type("Tool size", "9")
  hold(tab, "Dent", 0.0, 0.0, 1s)
  expect counts(tab) == "1 0 0" and 300 <= held(tab) <= 340
  expect advice(tab) == by_hand and not is_ticked(tab)
}

test "a doughnut that the page has begun to knead is only handmade again after Undo" {
  set_time_limit(3m)
  tab = with_coffee("Doughnut")
  tab.click("A mug")
  wait(1s)
  choose(tab, "Stop")
  expect advice(tab) == by_hand
  choose(tab, "Undo")
  follow_the_recipe(tab)
  expect is_ticked(tab)
}

test "the switch interrupts neither the page's kneading nor a stroke" {
  set_time_limit(3m)
  tab = open_page()
  choose(tab, "A mug")
  for _ in 0..2 { choose(tab, "Coffee") }
  choose(tab, "Stop")
  choose(tab, "Undo")
  expect tab.is_disabled("Undo")

  tab.click("Dent")
  press(tab, -6.5, 0.0)
  wait(100ms)
  tab.press_in("Coffee", "space")
  wait(2s)
  release(tab)
  expect tab.is_checked("Coffee") and not shows_clay(tab, -9.0, 0.0)
}
