// Where following the gauge's advice ends.
import test_tabs { BrowserTab, css }

import ./page_helpers {
  advice, choose, follow_the_advice, gauge, hold, look_from_above, open_page, press_arrow,
}

with test_tabs

const too_hard = "This lump is hard to make into a mug. Press “Make your own” to start again."

fn expect_a_mug_after_starting_again(tab: BrowserTab) {
  choose(tab, "Make your own")
  expect advice(tab).starts_with("Hold Swell")
  expect follow_the_advice(tab) == 3 and advice(tab).starts_with("You made a mug!")
  expect gauge(tab).cut(' ').0.to_int() is some(cells) and 430 <= cells <= 455
}

test "after trying to close the hole, the advice ends within twelve steps" {
  set_time_limit(10m)
  (size, time) = each(("4", 2s), ("4", 3s), ("4", 5s), ("9", 2s))
  tab = open_page()
  tab.type("Tool size", size)
  hold(tab, "Swell", 0.0, 0.0, time)
  choose(tab, "Coffee")
  _ = follow_the_advice(tab)
  expect advice(tab).starts_with("You made a mug!") or advice(tab) == too_hard
  expect_a_mug_after_starting_again(tab)
}

test "three steps make a mug of a fresh doughnut that's been turned" {
  set_time_limit(5m)
  tab = open_page()
  choose(tab, "Make your own")
  press_arrow(tab, "left", each(6, 13))
  expect follow_the_advice(tab) == 3 and advice(tab).starts_with("You made a mug!")
}

test "when no turn brings a cross into sight, the advice is to start again" {
  set_time_limit(5m)
  tab = open_page()
  look_from_above(tab)
  tab.type("Tool size", "9")
  for _ in 0..3 { hold(tab, "Swell", 0.0, 0.0, 2s) }
  choose(tab, "Coffee")
  expect advice(tab).contains("Turn the lump")
  _ = follow_the_advice(tab)
  expect advice(tab) == too_hard and tab.count(css(".mark")) == 0
  expect_a_mug_after_starting_again(tab)
}
