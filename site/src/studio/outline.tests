import vectors { vec3 }
import ../picture/camera { Camera }
import ../shaping/helpers { made }

const head_on = Camera { yaw: 0.0, pitch: 0.0 }.axes()

fn middle_of(lump: Lump, x: F64, y: F64) -> Spot? {
  Outline(lump, head_on).line_through(vec2(x, y))?.through.xy()
}

test "the line goes through the middle of the hole that was pressed in, and no other" {
  expect middle_of(made(:doughnut), 3.1, -0.5) is some(middle) and middle.length() < 0.2
  side = each(-1.0, 1.0)
  expect middle_of(made(:pretzel), side * 6.5, 5.0) is some(it)
    and (it - vec2(side * 5.4, 3.4)).length() < 0.3
}

test "there's no line on the clay, beside it, in a notch, or far off the page" {
  (x, y) = each((6.5, 0.0), (3.8, 0.0), (10.5, 0.0), (-9000.0, 0.0), (9000.0, -9000.0))
  expect middle_of(made(:doughnut), x, y) is none
  notched = Lump.shaped(point => min(7.0 - point.length(), max(point.x.abs() - 1.0, -point.y)))
  expect middle_of(notched, 0.0, 3.0) is none
}

test "a hole is found in a thin hoop that's as large as the room" {
  hoop = Lump.shaped(point => 0.6 - vec2(point.xy().length() - 15.3, point.z).length())
  expect middle_of(hoop, 14.0, 0.0) is some(middle) and middle.length() < 0.5
}

test "a hole is found from any side, even if only the finest strand closes it" {
  set_time_limit(2m)

  // Half a doughnut, with one row of cells from end to end that are all but on the skin.
  bow = Lump.shaped(point => {
    string = if point.x.abs() < 7.0 and point.y == 0.0 and point.z == 0.0 { 0.01 } else { -1.0 }
    max(min(2.0 - vec2(point.xy().length() - 8.0, point.z).length(), 1.5 - point.y), string)
  })

  expect bow.clay.counts.tunnels == 1
  for yaw in -8..=8 {
    for pitch in -8..=8 {
      axes = Camera { yaw: 0.1 * F64(yaw) + 0.01, pitch: 0.1 * F64(pitch) + 0.01 }.axes()
      expect Outline(bow, axes).line_through(axes.seen(vec3(0.0, -2.5, 0.0)).xy()) is not none
    }
  }
}
