import vectors { vec2, vec3 }

import ../picture/camera { Camera }
import ../picture/helpers as pixels { drawn, holes_in }
import ../shaping/helpers { made, recount }
import ../shaping/tools { Tool }

const head_on = Camera { yaw: 0.0, pitch: 0.0 }.axes()
const overhead = Camera { yaw: 0.0 }.turned(0.0, 9.0).axes()

fn traced(
  lump: Lump,
  path: [Spot],
  radius: F64,
  is_glue: Bool = false,
  axes: Axes = head_on,
) -> Lump {
  landing = aim.within_reach(lump, axes, path[0], 9.0) else panic("the path starts near the clay")
  var cut = Cut(lump, axes, landing, radius, is_glue)
  for spot in path { cut.follow(spot) }
  cut.outcome()
}

test "the punch makes a tunnel, opens a ring, cuts it in two and opens a cavity" {
  expect recount(traced(made(:ball), [vec2(0.0, 0.0)], 1.8)) == (1, 1, 0)
  expect recount(traced(made(:doughnut), [vec2(11.0, 0.0), vec2(0.0, 0.0)], 1.8)) == (1, 0, 0)
  expect recount(traced(made(:doughnut), [vec2(11.0, 0.0), vec2(-900.0, 0.0)], 1.8)) == (2, 0, 0)
  expect recount(traced(made(:coconut), [vec2(0.0, 0.0)], 1.8)) == (1, 1, 0)
}

test "glue plugs a hole, bridges one, and adds a handle" {
  expect recount(traced(made(:doughnut), [vec2(-0.6, 0.0), vec2(0.6, 0.0)], 3.0, is_glue: true))
    == (1, 0, 0)
  expect recount(traced(made(:doughnut), [vec2(-6.0, 0.0), vec2(6.0, 0.0)], 1.8, is_glue: true))
    == (1, 2, 0)
  arch = [vec2(5.0, 4.5), vec2(12.0, 4.0), vec2(12.0, -4.0), vec2(5.0, -4.5)]
  expect recount(traced(made(:ball), arch, 1.8, is_glue: true)) == (1, 1, 0)
}

test "a lid that's glued over the mug seals a cavity" {
  zigzag = [vec2(-9.0, 2.0), vec2(0.5, 2.0), vec2(0.5, -2.0), vec2(-9.0, -2.0)]
  expect recount(traced(made(:mug), zigzag, 3.0, is_glue: true, axes: overhead)) == (1, 1, 1)
}

test "a crumb that the punch leaves is cleared, but a tiny cavity far from it is kept" {
  pea = Lump.shaped(point => 2.1 - point.length())
  expect traced(pea, [vec2(-1.7, 0.0)], 3.0).clay.size == 0
  bubble =
    Lump.shaped(point => min(7.0 - point.length(), (point - vec3(4.0, 0.0, 0.0)).length() - 0.6))
  expect recount(traced(bubble, [vec2(-3.0, 0.0)], 1.8)) == (1, 1, 1)
}

// One click of the punch, in the page's first view. It's none if the click misses the clay.
fn clicked(lump: Lump, size: Int, spot: Spot) -> Lump? {
  radius = Tool.punch.radius(size)
  axes = Camera {}.axes()
  Cut(lump, axes, try aim.within_reach(lump, axes, spot, radius + 2.0), radius, false).outcome()
}

test "one click on the ball leaves one tunnel or none, at every size and whole-numbered place" {
  set_time_limit(10m)
  size = each(1..=9)
  ball = made(:ball)
  for x in -10..=10 {
    for y in -8..=8 {
      counts = (clicked(ball, size, vec2(F64(x), F64(y))) else continue).clay.counts
      expect counts.pieces == 1 and counts.tunnels <= 1 and counts.cavities == 0
    }
  }
}

// These are on a phone's canvas in the first view.
fn holes_on_screen(lump: Lump) -> Int { holes_in(drawn(lump, Camera {}, 300)) }

test "a hole whose wall the punch leaves as thin as a hair still shows as a hole" {
  after = clicked(made(:doughnut), 6, vec2(-7.0, 1.0)) else panic("that's on the doughnut")
  expect recount(after) == (1, 2, 0) and holes_on_screen(after) == 2
}

test "where a punch leaves the ball a very thin wall, the picture and the count agree" {
  set_time_limit(10m)
  size = each(1..=9)
  ball = made(:ball)
  for turn in 0..24 {
    wall = 0.5 + 0.02 * F64(turn)
    spot = vec2(F64(turn).cos(), F64(turn).sin()) * (7.07 - wall - Tool.punch.radius(size))
    after = clicked(ball, size, spot) else panic("that's on the ball")
    expect recount(after) == (1, holes_on_screen(after), 0)
  }
}

test "a tiny cavity or tunnel that's just beside the punch is kept" {
  pinhole =
    Lump.shaped(point => min(7.0 - point.length(), (point.xy() - vec2(4.0, 0.0)).length() - 0.3))
  expect recount(pinhole) == (1, 1, 0)
  expect recount(traced(pinhole, [vec2(0.5, 0.0)], 1.8)) == (1, 2, 0)
  bubble =
    Lump.shaped(point => min(7.0 - point.length(), (point - vec3(4.0, 0.0, 0.0)).length() - 0.6))
  expect recount(traced(bubble, [vec2(0.5, 0.0)], 1.8)) == (1, 1, 1)
}

test "a crumb that was there before outlasts the punch or the glue, if they only pass beside it" {
  is_glue = each(false, true)
  crumb = Lump.shaped(point => 0.6 - (point - vec3(0.0, 0.0, 0.5)).length())
  after = traced(crumb, [vec2(3.6, 0.0)], 1.8, is_glue: is_glue)
  expect crumb.clay.size == 2 and recount(after) == (1 + Int(is_glue), 0, 0)
  expect aim.skin_under(after, head_on, vec2(0.0, 0.0)) is not none
}

test "glue leaves a tiny cavity that it doesn't reach" {
  bubble =
    Lump.shaped(point => min(7.0 - point.length(), (point - vec3(4.0, 0.0, 0.0)).length() - 0.6))
  expect recount(traced(bubble, [vec2(7.6, 0.0)], 1.8, is_glue: true)) == (1, 0, 1)
}

test "a thick wall isn't mended, and a wide window in a thin one stays open" {
  expect clicked(made(:ball), 4, vec2(-0.28, 3.35))?.clay.size == 2634
  expect clicked(made(:coconut), 7, vec2(3.0, -7.0)).map(recount) == (1, 0, 0)
}

// One straight stroke of the glue, in the page's first view.
fn smeared(lump: Lump, size: Int, from: Spot, to: Spot) -> Lump {
  traced(lump, [from, to], Tool.glue.radius(size), is_glue: true, axes: Camera {}.axes())
}

test "a stroke of glue across the doughnut's hole adds one tunnel that shows, or none" {
  set_time_limit(10m)
  size = each(1..=9)
  doughnut = made(:doughnut)
  for halves in -8..=8 {
    k = F64(halves) / 2.0
    for (from, to) in [(vec2(k, 6.0), vec2(k, -6.0)), (vec2(-6.0, k), vec2(6.0, k))] {
      after = smeared(doughnut, size, from, to)
      (pieces, tunnels, cavities) = recount(after)
      expect pieces == 1 and tunnels <= 2 and cavities == 0

      // The largest glue can hide what's left of the old hole behind it.
      shown = holes_on_screen(after)
      expect shown == tunnels or (size == 9 and tunnels == 1 and shown == 0)
    }
  }
}

test "as the glue's end comes up to the far side of the hole, the picture and the count agree" {
  set_time_limit(10m)
  size = each(1..=5)
  doughnut = made(:doughnut)
  var seen = Set<Int>()
  for step in 0..24 {
    end = vec2(Tool.glue.radius(size) - 3.0 + 0.05 * F64(step), 0.2)
    after = smeared(doughnut, size, end, vec2(7.0, 3.2))
    expect recount(after) == (1, holes_on_screen(after), 0)
    seen.add(after.clay.counts.tunnels)
  }

  expect seen.has(1) and seen.has(2) and seen.size == 2
}

test "a thin bridge leaves a hole on each side, whichever way it runs" {
  set_time_limit(5m)
  size = each(1..=3)
  for turn in 0..12 {
    end = vec2((0.26 * F64(turn)).cos(), (0.26 * F64(turn)).sin()) * 6.0
    after = smeared(made(:doughnut), size, end, -end)
    expect recount(after) == (1, 2, 0) and holes_on_screen(after) == 2
  }
}
