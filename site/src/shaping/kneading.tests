import random
import vectors { vec3 }
import ../rules/grid { Point }
import ./arithmetic { fade }
import ./field { sample }
import ./helpers { keeps_the_rules, made }
import ./rubber { Danger }

// Keeps adding or taking clay round one place, and returns what the last step was held back from.
fn work_at(edit lump: Lump, center: Point, radius: F64, change: F64, times: Int) -> Danger? {
  var felt: Resistance? = none
  for _ in 0..times {
    felt = knead(
      edit lump,
      (cell, _) => change * fade((position(cell) - center).length(), radius, radius + 2.0),
    )
  }

  felt?.danger
}

test "with no wishes, nothing moves" {
  var lump = made(:mug)
  expect knead(edit lump, (_, _) => 0.0) is none
  expect lump.clay == made(:mug).clay
}

test "a dent goes in freely, and the clay swells elsewhere" {
  var lump = made(:ball)
  expect work_at(edit lump, vec3(0.0, 6.0, 0.0), 3.0, -0.4, 8) is none
  expect sample(lump.depth, vec3(0.0, 5.0, 0.0)) < 0.0
  expect sample(lump.depth, vec3(0.0, -7.15, 0.0)) > 0.0
  expect keeps_the_rules(lump, made(:ball))
}

test "a handle resists being torn, and stays thick enough to see" {
  var lump = made(:doughnut)
  expect work_at(edit lump, vec3(6.7, 0.0, 0.0), 4.0, -0.4, 25) == :tear
  expect sample(lump.depth, vec3(6.7, 0.0, 0.0)) > 0.3
  expect keeps_the_rules(lump, made(:doughnut))
}

test "a hole resists being sealed, and stays wide enough to see through" {
  var lump = made(:doughnut)
  expect work_at(edit lump, vec3(0.0, 0.0, 0.0), 4.0, 0.4, 25) == :seal
  for z in -8..=8 { expect sample(lump.depth, vec3(0.0, 0.0, F64(z))) < -0.3 }
  expect keeps_the_rules(lump, made(:doughnut))
}

test "the wall of a cavity resists being punctured" {
  var lump = made(:coconut)
  expect work_at(edit lump, vec3(0.0, 6.5, 0.0), 2.0, -0.4, 12) == :puncture
  expect keeps_the_rules(lump, made(:coconut))
}

test "two pieces resist being welded, and each keeps its own clay" {
  before = Lump.shaped(point => 4.0 - (point.abs() - vec3(6.0, 0.0, 0.0)).length())
  var lump = copy before
  expect work_at(edit lump, vec3(-1.0, 0.0, 0.0), 2.5, 0.4, 12) == :weld
  expect keeps_the_rules(lump, before)
  expect regions.find(lump.clay.filled, true).labels.count(it => it == 0) * 2 == before.clay.size
}

fn piece_sizes(lump: Lump) -> List<Int> {
  found = regions.find(lump.clay.filled, true)
  List.filled_by(found.seeds.size, label => found.labels.count(it => it == label)).sorted()
}

test "pieces that almost touch each keep their own clay, whatever is wished for" {
  set_time_limit(2m)
  var dice = random.new(each(0..12))
  before = Lump.shaped(
    point => min(7.0 - point.length(), min((point.x - 0.25).abs(), (point.y - 0.25).abs()) - 0.5)
  )
  var lump = copy before
  for _ in 0..12 {
    wishes = List.filled_by(cell_count, _ => dice.float() - 0.5)
    _ = knead(edit lump, (cell, _) => wishes[cell])
    expect piece_sizes(lump) == piece_sizes(before)
  }

  expect before.clay.counts.pieces == 4 and lump.clay != before.clay
}

test "the clay can't be drawn out of the room" {
  var lump = made(:pretzel)
  _ = work_at(edit lump, vec3(15.0, 4.0, 0.0), 4.0, 0.4, 25)
  furthest = lump.clay.cells().map(cell => position(cell).length()).max()
  expect furthest is some(it) and 15.5 < it < 16.0
}

test "a hole can be squeezed right at the room's wall" {
  before = Lump.shaped(point => point.xy().length() - 0.8)
  var lump = copy before
  expect work_at(edit lump, vec3(0.0, 0.0, 15.0), 3.0, 0.4, 2) == :seal
  expect keeps_the_rules(lump, before)
}
