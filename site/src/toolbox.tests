import test_tabs { css, wait }

import ./page_helpers {
  caption, cells, choose, counts, drag, is_in_sight, open_page, point, press, release, shows_clay,
}

with test_tabs

test "a stroke is one step of Undo, and so is a fresh start" {
  tab = open_page()
  expect tab.is_disabled("Undo") and tab.is_disabled("Redo")
  drag(tab, [(7.0, 3.0), (11.0, 7.0)])
  choose(tab, "Ball")
  choose(tab, "Ball")
  choose(tab, "Undo")
  expect counts(tab) == "1 1 0" and shows_clay(tab, 11.0, 7.0)
  choose(tab, "Undo")
  expect not shows_clay(tab, 11.0, 7.0) and tab.is_disabled("Undo")
  choose(tab, "Redo")
  expect shows_clay(tab, 11.0, 7.0)
}

test "Escape or Undo in the middle of a stroke takes it back, and the rest of the drag does nothing" {
  set_time_limit(2m)
  tab = open_page()
  press(tab, 7.0, 3.0)
  point(tab, 11.0, 7.0)
  wait(400ms)
  expect shows_clay(tab, 11.0, 7.0)
  tab.press(each("escape", "ctrl+z"))
  point(tab, 11.5, 7.5)
  release(tab)
  expect not shows_clay(tab, 11.0, 7.0) and tab.is_disabled("Undo")
}

test "keys pick a tool, size it and turn the view, but leave the slider its arrows" {
  tab = open_page()
  tab.press("3")
  tab.press("]")
  expect caption(tab) == "Press and hold, to sink a hollow." and tab.value("Tool size") == "5"
  for _ in 0..8 { tab.press("left") }
  wait(100ms)
  expect shows_clay(tab, 0.0, 0.0) and not shows_clay(tab, 6.5, 0.0)
  tab.press_in("Tool size", "right")
  expect tab.value("Tool size") == "6"
}

test "keys 1 to 8 pick the tools in order, and the brackets stop at sizes 9 and 1" {
  tab = open_page()
  for place, name in ["Pull", "Push", "Dent", "Pinch", "Swell", "Smooth", "Punch", "Glue"] {
    tab.press("{place + 1}")
    expect tab.texts(css(".tools [aria-pressed=true]")) == [name]
  }

  for _ in 0..7 { tab.press("]") }
  expect tab.texts(css(".size b")) == ["9"]
  for _ in 0..10 { tab.press("[") }
  expect tab.texts(css(".size b")) == ["1"]
}

test "the tool's size is shown as a number, which keeps up with the slider and the keys" {
  tab = open_page()
  expect tab.texts(css(".size b")) == ["4"]
  slider = tab.bounding_box(css(".size input"))
  tab.point_at(css(".size input"), slider.width / 2.0, slider.height / 2.0)
  tab.pointer_down()
  expect tab.texts(css(".size b")) == ["5"]
  tab.point_at(css(".size input"), slider.width - 1.0, slider.height / 2.0)
  expect tab.texts(css(".size b")) == ["9"]
  tab.pointer_up()
  for _ in 0..2 { tab.press_in("Tool size", "left") }
  expect tab.texts(css(".size b")) == ["7"]
  tab.press_in("Pull", "[")
  expect tab.texts(css(".size b")) == ["6"]
}

test "the number is in sight along with the slider, on a laptop and on a phone" {
  (width, height) = each((1100, 720), (390, 780))
  tab = open_page()
  tab.resize(width, height)
  wait(100ms)
  expect is_in_sight(tab, ".size b", width, height)
  expect is_in_sight(tab, ".size input", width, height)
}

test "the punch and the glue change the counts, and Undo changes them back" {
  tab = open_page()
  tab.click("Punch")
  press(tab, 6.4, 0.0)
  release(tab)
  expect counts(tab) == "1 2 0" and cells(tab) < "2,992" and not shows_clay(tab, 6.4, 0.0)
  expect tab.name_of(css("canvas")) == "Clay with 1 piece, 2 tunnels and 0 cavities"
  choose(tab, "Undo")
  expect counts(tab) == "1 1 0" and cells(tab) == "2,992"

  tab.click("Glue")
  drag(tab, [(0.0, 6.0), (0.0, -6.0)])
  expect counts(tab) == "1 2 0" and cells(tab) > "2,992" and shows_clay(tab, 0.0, 0.0)
}

test "picking the punch in the middle of a pull doesn't turn the pull into a cut" {
  tab = open_page()
  press(tab, 4.0, 0.0)
  tab.press("7")
  point(tab, 12.0, 0.0)
  release(tab)
  expect caption(tab) == "Click to punch right through, or drag to cut."
  expect counts(tab) == "1 1 0" and cells(tab) == "2,992"
}

test "a punch that goes through the doughnut's hole and hits nothing leaves Redo its step" {
  tab = open_page()
  choose(tab, "Mug")
  choose(tab, "Undo")
  tab.click("Punch")
  press(tab, 0.0, 0.0)
  release(tab)
  expect cells(tab) == "2,992" and tab.is_disabled("Undo") and not tab.is_disabled("Redo")
  choose(tab, "Redo")
  expect cells(tab) == "2,984"
}
