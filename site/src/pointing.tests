// What one finger does, and what a second one does to it.
import test_tabs { BrowserTab, css, wait }

import ./page_helpers { caption, cells, choose, color, counts, open_page, pixel_of, shows_clay }

with test_tabs

fn touch(tab: BrowserTab, x: F64, y: F64, finger: Int = 1) {
  (across, down) = pixel_of(tab, x, y)
  tab.finger_down(css("canvas"), across, down, finger: finger)
}

fn slide(tab: BrowserTab, x: F64, y: F64, finger: Int = 1) {
  (across, down) = pixel_of(tab, x, y)
  tab.finger_move(css("canvas"), across, down, finger: finger)
}

fn lift_both(tab: BrowserTab) {
  tab.finger_up()
  tab.finger_up(finger: 2)
}

// The second finger lands below the first, after `delay`, and both then go to the right. Unless
// they're told otherwise, they go far enough to turn the doughnut edge on.
fn turn_with_two_fingers(tab: BrowserTab, x: F64, y: F64, delay: Duration, distance: F64 = 11.0) {
  touch(tab, x, y)

  // No finger lands quite still.
  slide(tab, x + 0.12, y)
  wait(delay)
  touch(tab, x, y - 3.5, finger: 2)
  slide(tab, x + distance, y)
  slide(tab, x + distance, y - 3.5, finger: 2)
  lift_both(tab)
}

test "a second finger turns the view, and takes back what the first one did" {
  tab = open_page()
  tab.click("Dent")
  turn_with_two_fingers(tab, -6.5, 0.0, 200ms)
  wait(200ms)
  expect shows_clay(tab, 0.0, 0.0) and not shows_clay(tab, 6.5, 0.0) and tab.is_disabled("Undo")
}

test "two fingers on the clay turn the view, and leave the page kneading" {
  set_time_limit(2m)
  tab = open_page()
  choose(tab, "A mug")
  turn_with_two_fingers(tab, -6.5, 0.0, 0ms, distance: 1.8)
  wait(500ms)
  expect tab.is_visible("Stop")
}

test "two fingers only turn the view, wherever they land and whatever tool is picked" {
  set_time_limit(3m)
  (tool, x, y, delay) = each(
    ("Dent", -6.5, 0.0, 0ms),
    ("Punch", -6.5, 0.0, 150ms),
    ("Glue", -11.0, 0.0, 100ms),
    ("Pull", -14.0, 13.0, 150ms),
  )
  tab = open_page()
  tab.click(tool)
  choose(tab, "A ball")
  turn_with_two_fingers(tab, x, y, delay)
  wait(100ms)
  expect shows_clay(tab, 0.0, 0.0) and tab.is_visible("Stop")
  wait(2500ms)
  expect caption(tab).starts_with("No kneading can do that.") and cells(tab) == "2,992"

  // All of the page's kneading is still one step.
  choose(tab, "Undo")
  expect tab.is_disabled("Undo")
}

test "one finger takes over from the page, whether it taps or is held" {
  set_time_limit(2m)
  is_held = each(false, true)
  tab = open_page()
  tab.click("Punch")
  choose(tab, "A ball")
  touch(tab, -5.5, 0.0)
  for x in [-13.0, 0.0] { slide(tab, x, 0.0) }
  if not is_held { tab.finger_up() }
  wait(if is_held { 400ms } else { 100ms })
  expect not tab.is_visible("Stop") and counts(tab) == "1 0 0"
}

fn touch_again_and_lift_both(tab: BrowserTab) {
  touch(tab, 12.0, -12.0, finger: 2)
  lift_both(tab)
  wait(600ms)
}

test "a dent outlasts a stray second finger, unless that lands with the first" {
  set_time_limit(2m)
  (delay, is_kept) = each((2s, true), (150ms, false))
  tab = open_page()
  tab.click("Dent")
  touch(tab, -6.5, 0.0)
  wait(delay)
  touch_again_and_lift_both(tab)
  expect shows_clay(tab, -9.0, 0.0) != is_kept and tab.is_disabled("Undo") != is_kept
  if not is_kept { return }
  choose(tab, "Undo")
  expect shows_clay(tab, -9.0, 0.0) and tab.is_disabled("Undo")
  choose(tab, "Redo")
  expect not shows_clay(tab, -9.0, 0.0)
}

test "a cut outlasts a stray second finger, as one step of Undo" {
  set_time_limit(2m)
  tab = open_page()
  tab.click("Punch")
  touch(tab, -8.0, 0.0)
  for x in [-13.0, 0.0] { slide(tab, x, 0.0) }
  wait(1s)
  expect counts(tab) == "1 0 0"
  touch_again_and_lift_both(tab)
  expect counts(tab) == "1 0 0"
  choose(tab, "Undo")
  expect counts(tab) == "1 1 0" and tab.is_disabled("Undo")
}

// Makes a move with one finger, which a second finger may end, and then drags two fingers. Gives
// what the page shows after that, and after Undo.
fn story_of(tool: Str, is_kneading: Bool, time: Duration, is_interrupted: Bool) -> List<Text> {
  tab = open_page()
  tab.set_reduced_motion(true)
  tab.click(tool)
  if is_kneading { choose(tab, "A ball") }
  touch(tab, -6.5, 2.0)
  slide(tab, -10.0, 5.0)
  wait(time)
  if is_interrupted { touch(tab, 12.0, -12.0, finger: 2) } else { tab.finger_up() }

  // A story takes a whole number of frames, so that the next one's frames fall in the same places.
  wait(Duration.from_ms(650 - time.ms() % 50))
  var story: List<Text> = [snapshot(tab)]
  if not is_interrupted {
    touch(tab, -10.0, 5.0)
    touch(tab, 12.0, -12.0, finger: 2)
  }

  slide(tab, -7.0, 5.0)
  slide(tab, 15.0, -12.0, finger: 2)
  lift_both(tab)
  wait(100ms)
  story.push(snapshot(tab))
  tab.press("ctrl+z")
  wait(100ms)
  story.push(snapshot(tab))
  tab.close()
  story
}

fn snapshot(tab: BrowserTab) -> Text {
  reds = List.filled_by(8, n => "{color(tab, F64(n) - 11.0, 3.0).r}").join(" ")
  "{counts(tab)}, {cells(tab)}, {tab.is_disabled("Undo")}, {reds}"
}

test "whatever the tool, a second finger after a quarter of a second is like lifting the first" {
  set_time_limit(10m)
  (tool, is_kneading, time) = each(
    ("Pull", false, 260ms),
    ("Push", true, 400ms),
    ("Dent", true, 260ms),
    ("Pinch", false, 400ms),
    ("Swell", false, 260ms),
    ("Smooth", false, 700ms),
    ("Punch", true, 260ms),
    ("Glue", false, 3s),
  )
  lifted = story_of(tool, is_kneading, time, false)
  expect story_of(tool, is_kneading, time, true) == lifted
  expect lifted[0] != lifted[1] and lifted[1] != lifted[2]
}

// The reds across the near end of the tunnel, after a finger has landed just before the verdict.
fn dimple_after_late_touch(has_turned: Bool) -> List<Int> {
  tab = open_page()
  tab.set_reduced_motion(true)
  tab.click("A ball")
  if has_turned {
    for key in ["left", "right"] { tab.press(key) }
  }

  wait(2100ms)
  expect tab.is_visible("Stop")
  touch(tab, -14.0, 13.0)
  wait(1s)
  expect caption(tab).starts_with("No kneading can do that.")
  reds = List.filled_by(8, n => color(tab, 1.0, -0.5 * F64(n)).r)
  tab.close()
  reds
}

test "the page doesn't turn the view under a finger that's waiting for a second one" {
  set_time_limit(3m)
  expect dimple_after_late_touch(false) == dimple_after_late_touch(true)
}
