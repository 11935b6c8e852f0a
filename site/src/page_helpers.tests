import test_tabs { BrowserTab, TestColor, css, open_blank_tab, wait }

// Twenty frames a second is the fewest at which the clay moves at full speed.
pub fn open_page() -> BrowserTab {
  tab = open_blank_tab()
  tab.resize(1100, 720)
  tab.visit("/")
  tab.set_frame_rate(20)
  wait(100ms)
  tab
}

pub fn choose(tab: BrowserTab, target: Str) {
  tab.click(target)
  wait(100ms)
}

// Pieces, tunnels and cavities, as the page shows them.
pub fn counts(tab: BrowserTab) -> Text { tab.texts(css(".tally dd"))[..3].join(" ") }

pub fn cells(tab: BrowserTab) -> Text { tab.texts(css(".cells dd"))[0] }

// A place is given in cell widths from the middle of the canvas, with y up.
pub fn pixel_of(tab: BrowserTab, x: F64, y: F64) -> (F64, F64) {
  box = tab.bounding_box(css("canvas"))
  scale = min(box.width, box.height) / 31.0
  (box.width / 2.0 + x * scale, box.height / 2.0 - y * scale)
}

pub fn color(tab: BrowserTab, x: F64, y: F64) -> TestColor {
  (across, down) = pixel_of(tab, x, y)
  tab.color_at(css("canvas"), across, down)
}

pub fn shows_clay(tab: BrowserTab, x: F64, y: F64) -> Bool { color(tab, x, y).a == 255 }

// Whether all of it is inside the window, as that's scrolled now.
pub fn is_in_sight(tab: BrowserTab, selector: Str, width: Int, height: Int) -> Bool {
  box = tab.bounding_box(css(selector))
  0.0 <= box.x < box.x + box.width <= F64(width)
    and 0.0 <= box.y < box.y + box.height <= F64(height)
}

pub fn caption(tab: BrowserTab) -> Text { tab.texts(css(".caption p"))[0] }

// The lines of the lesson that are ticked. Each has to tell a screen reader so, too.
pub fn ticks(tab: BrowserTab) -> List<Text> {
  tab.texts(css(".challenges .done"))
    .map(line => line.strip_suffix(" (done)") else panic("“{line}” isn't read out as done"))
}

pub fn point(tab: BrowserTab, x: F64, y: F64) {
  (across, down) = pixel_of(tab, x, y)
  tab.point_at(css("canvas"), across, down)
}

pub fn press(tab: BrowserTab, x: F64, y: F64) {
  point(tab, x, y)
  tab.pointer_down()
}

pub fn release(tab: BrowserTab) {
  tab.pointer_up()
  wait(600ms)
}

pub fn pick(tab: BrowserTab, tool: Str, size: Int) {
  tab.type("Tool size", "{size}")
  tab.click(tool)
}

// Presses at the path's first place, and moves to each of the others with a `pause` after it. It
// lets go once it has been `held_for` that much longer.
pub fn drag(tab: BrowserTab, path: [(F64, F64)], pause: Duration = 0s, held_for: Duration = 0s) {
  press(tab, path[0].0, path[0].1)
  for (x, y) in path[1..] {
    point(tab, x, y)
    if pause > 0s { wait(pause) }
  }

  if held_for > 0s { wait(held_for) }
  release(tab)
}

pub fn hold(tab: BrowserTab, tool: Str, x: F64, y: F64, time: Duration) {
  tab.click(tool)
  drag(tab, [(x, y)], held_for: time)
}

// A fresh page, with Coffee switched on.
pub fn with_coffee(shape: Str) -> BrowserTab {
  tab = open_page()
  tab.click("Coffee")
  choose(tab, shape)
  tab
}

pub fn gauge(tab: BrowserTab) -> Text { tab.texts(css(".gauge h2"))[0] }

pub fn advice(tab: BrowserTab) -> Text { tab.texts(css(".gauge p"))[0] }

pub fn look_from_above(tab: BrowserTab) {
  tab.click("From above")
  wait(500ms)
}

// Where the advice's cross is, in cell widths.
pub fn cross(tab: BrowserTab) -> (F64, F64) {
  (mark, box) = (tab.bounding_box(css(".mark")), tab.bounding_box(css("canvas")))
  (left, top) = pixel_of(tab, 0.0, 0.0)
  scale = pixel_of(tab, 1.0, 0.0).0 - left
  x = mark.x + mark.width / 2.0 - box.x
  y = mark.y + mark.height / 2.0 - box.y
  ((x - left) / scale, (top - y) / scale)
}

pub fn hold_at_cross(tab: BrowserTab, tool: Str, size: Int) {
  pick(tab, tool, size)
  drag(tab, [cross(tab)], held_for: 2s)
}

// Does what the gauge says, twelve times at most, and returns how many steps that took.
pub fn follow_the_advice(tab: BrowserTab) -> Int {
  for steps in 0..12 {
    said = advice(tab)
    if said.starts_with("Hold Swell at size 9") {
      hold_at_cross(tab, "Swell", 9)
    } else if said.starts_with("Hold Dent at size 7") {
      hold_at_cross(tab, "Dent", 7)
    } else if said.contains("Press “From above”") {
      look_from_above(tab)
    } else if said.contains("Turn the lump") {
      press_arrow(tab, "left", 5)
    } else {
      return steps
    }
  }

  12
}

// The slider would keep the arrow keys for itself, so this takes the focus elsewhere.
pub fn press_arrow(tab: BrowserTab, key: Str, times: Int) {
  for _ in 0..times {
    tab.press_in("Skin", key)
    wait(50ms)
  }

  wait(50ms)
}

// Opens a fresh page, and drags the punch or the glue through one of the ready-made shapes.
pub fn after_cut(shape: Str, tool: Str, size: Int, path: [(F64, F64)]) -> BrowserTab {
  tab = open_page()
  choose(tab, shape)
  pick(tab, tool, size)
  drag(tab, path)
  tab
}

// Whether the background shows in a gap that's 1 cell width across, within 1 width of this place.
pub fn shows_gap(tab: BrowserTab, x: F64, y: F64) -> Bool {
  nudges = [0.0, 0.5, -0.5, 1.0, -1.0]
  rim = [(0.0, 0.0), (0.5, 0.0), (0.0, 0.5), (-0.5, 0.0), (0.0, -0.5)]
  nudges.any(right => nudges.any(up => {
    not rim.any(((across, above)) => shows_clay(tab, x + right + across, y + up + above))
  }))
}
