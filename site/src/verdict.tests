// What the page says once it has kneaded, and which way it then turns the view.
import test_tabs { BrowserTab, becomes_true, wait }

import ./page_helpers {
  after_cut, caption, cells, choose, counts, drag, hold, look_from_above, open_page, pick,
  press_arrow, shows_clay, shows_gap, ticks,
}

with test_tabs

const its_a_mug = "It's a mug! The tunnel is its handle, and the cup is only a dent."

// Presses a goal's button, and returns what the page says when it stops.
fn verdict_on(tab: BrowserTab, goal: Str) -> Text {
  before = (counts(tab), cells(tab))
  choose(tab, goal)
  expect becomes_true(9900ms, () => not tab.is_visible("Stop"))
  expect (counts(tab), cells(tab)) == before
  caption(tab)
}

fn is_mug_ticked(tab: BrowserTab) -> Bool { ticks(tab).has("See it become a mug") }

test "a punched ball becomes a mug, and the page says so and ticks the lesson's line" {
  set_time_limit(10m)
  size = each(1..=9)
  left = ["2,780", "2,728", "2,672", "2,598", "2,520", "2,430", "2,330", "2,228", "2,114"]
  tab = after_cut("Ball", "Punch", size, [(0.0, 0.0)])
  expect counts(tab) == "1 1 0" and cells(tab) == left[size - 1] and not is_mug_ticked(tab)
  expect verdict_on(tab, "A mug") == its_a_mug and is_mug_ticked(tab)
  expect shows_clay(tab, 0.0, 0.0) and not shows_clay(tab, 4.6, 0.0) and shows_clay(tab, 8.5, 0.0)
}

fn hollowed_ball() -> BrowserTab {
  tab = after_cut("Ball", "Punch", 9, [(-1.5, -1.5), (1.5, -1.5), (1.5, 1.5), (-1.5, 1.5)])
  expect counts(tab) == "1 1 0" and cells(tab) == "1,081"
  tab
}

test "a third of the clay makes a small mug" {
  set_time_limit(2m)
  tab = hollowed_ball()
  expect verdict_on(tab, "A mug") == its_a_mug and is_mug_ticked(tab)
  expect shows_clay(tab, -6.5, 3.5) and not shows_clay(tab, -9.0, 0.0)
  expect not shows_clay(tab, 3.7, 0.2) and shows_clay(tab, 6.5, 0.2)
}

test "a third of the clay makes a small doughnut" {
  set_time_limit(2m)
  tab = hollowed_ball()
  expect verdict_on(tab, "A doughnut") == "It's a doughnut, and nothing was torn or sealed."
  expect not shows_clay(tab, 0.0, 0.0) and shows_clay(tab, 4.8, 0.0) and not is_mug_ticked(tab)
}

test "twice the clay makes a large mug" {
  set_time_limit(3m)
  top = [(9.0, 0.0), (8.0, 8.0), (0.0, 11.0), (-8.0, 8.0), (-11.0, 0.0)]
  bottom = [(-8.0, -8.0), (0.0, -11.0), (8.0, -8.0), (11.0, 0.0)]
  tab = after_cut("Doughnut", "Glue", 9, top[..] + bottom)
  expect counts(tab) == "1 1 0" and cells(tab) == "6,297"
  expect verdict_on(tab, "A mug") == its_a_mug and is_mug_ticked(tab)
  expect shows_clay(tab, -12.5, 6.0)
    and not shows_clay(tab, 6.5, 0.5)
    and shows_clay(tab, 12.0, 0.5)
}

test "a handle alone is too little clay for a mug, and the lesson's line stays unticked" {
  set_time_limit(2m)
  cup = [(-8.0, 8.0), (-8.0, -8.0), (-1.5, -8.0), (-1.5, 8.0), (-5.0, 8.0), (-5.0, -8.0)]
  tab = after_cut("Mug", "Punch", 9, cup)
  expect counts(tab) == "1 1 0" and cells(tab) == "421"
  expect verdict_on(tab, "A mug")
    == "The counts match a mug's, but there's too little clay. Glue some more on."
  expect not is_mug_ticked(tab)
}

test "a lump that only looks like the shape is still told which count is wrong" {
  set_time_limit(2m)
  tab = open_page()
  choose(tab, "Ball")
  expect counts(tab) == "1 0 0" and cells(tab) == "2,891"
  expect verdict_on(tab, "A mug")
    == "No kneading can do that. A mug has 1 tunnel, and this has 0 tunnels."
  expect not is_mug_ticked(tab)

  choose(tab, "Coconut")
  expect counts(tab) == "1 0 1" and cells(tab) == "2,948"
  expect verdict_on(tab, "A ball")
    == "No kneading can do that. A ball has 0 cavities, and this has 1 cavity. X-ray shows what's inside."
}

test "the pretzel becomes neither a mug nor a ball, and only the ball earns a tick" {
  set_time_limit(2m)
  tab = open_page()
  choose(tab, "Pretzel")
  expect verdict_on(tab, "A mug")
    == "No kneading can do that. A mug has 1 tunnel, and this has 3 tunnels."
  expect ticks(tab).is_empty()
  expect verdict_on(tab, "A ball")
    == "No kneading can do that. A ball has 0 tunnels, and this has 3 tunnels."
  expect ticks(tab) == ["See it fail to become a ball"]
  expect counts(tab) == "1 3 0" and cells(tab) == "2,949"
}

const no_ball = "No kneading can do that. A ball has 0 tunnels, and this has 1 tunnel."

test "a second after the page has failed to make a ball, the background shows through the tunnel" {
  set_time_limit(3m)
  shape = each("Doughnut", "Mug")
  tab = open_page()
  choose(tab, shape)
  expect verdict_on(tab, "A ball") == no_ball
  wait(900ms)
  expect shows_gap(tab, 0.0, 0.0) and caption(tab) == no_ball
  expect shows_clay(tab, 4.0, 0.0) and not shows_clay(tab, 9.0, 0.0)
  choose(tab, "Undo")
  expect shows_clay(tab, 9.0, 0.0) and tab.is_disabled("Undo") == (shape == "Doughnut")
}

test "a failed ball whose tunnel can't be seen through points to the X-ray" {
  set_time_limit(3m)
  tab = open_page()
  if each(true, false) {
    press_arrow(tab, "right", 9)
    pick(tab, "Push", 9)
    drag(tab, [(7.0, 0.0), (-12.0, 0.0)], held_for: 2s)
  } else {
    look_from_above(tab)
    pick(tab, "Pull", 7)
    drag(tab, [(0.0, 0.0), (1.0, 12.0)], held_for: 2s)
    tab.type("Tool size", "9")
    hold(tab, "Swell", -7.0, 0.0, 3s)
  }

  verdict = verdict_on(tab, "A ball")
  wait(900ms)
  expect shows_clay(tab, 0.0, 0.0) and not shows_gap(tab, 0.0, 0.0)
  expect verdict == "{no_ball} X-ray shows what's inside." and caption(tab) == verdict

  // The hint belongs to that verdict alone.
  choose(tab, "Doughnut")
  expect verdict_on(tab, "A ball") == no_ball
}

test "that hint outlasts a turn after the verdict, but isn't given after a turn before it" {
  set_time_limit(3m)
  tab = open_page()
  press_arrow(tab, "right", 9)
  pick(tab, "Push", 9)
  drag(tab, [(7.0, 0.0), (-12.0, 0.0)], held_for: 2s)
  if each(true, false) {
    expect verdict_on(tab, "A ball") == "{no_ball} X-ray shows what's inside."
    press_arrow(tab, "left", 5)
    expect caption(tab) == "{no_ball} X-ray shows what's inside."
  } else {
    choose(tab, "A ball")
    press_arrow(tab, "left", 1)
    expect becomes_true(10s, () => not tab.is_visible("Stop"))
    expect caption(tab) == no_ball
  }
}

test "the view stays where an arrow key put it while the page was kneading" {
  set_time_limit(2m)
  tab = open_page()
  choose(tab, "A ball")
  tab.press("down")
  wait(4s)
  expect caption(tab) == no_ball and not shows_gap(tab, 0.0, 0.0)

  // Undoing that key, and the tilt of the first view, brings the tunnel into sight.
  for key in ["up", "up", "up", "right"] { tab.press(key) }
  wait(100ms)
  expect shows_gap(tab, 0.0, 0.0)
}
