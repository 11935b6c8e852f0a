// Whether a hole can be seen through, going by the pixels alone.
import random
import vectors { vec2 }

import ../picture/camera { Spot }
import ../picture/model { Look }
import ../shaping/helpers as lumps { keeps_the_rules }
import ../shaping/shapes { Shape }
import ../shaping/tools
import ./bench { Bench }
import ./helpers { Screen, any_kneader, spot_of, use_anywhere }

fn run(edit work: Bench, steps: Int) {
  for _ in 0..steps { work.step() }
}

fn press_swell(edit work: Bench, size: Int, spot: Spot) {
  work.obey(:press(:knead(:swell), 1.4 + 0.4 * F64(size), spot))
}

test "at every size, the doughnut's hole shrinks by half under Swell, and can be seen for 10 seconds" {
  set_time_limit(10m)
  (size, spot) = (each(1..=9), vec2(each(0.0, 0.5), 0.0))
  var work = Bench()
  hole = Screen(work).hole_at(spot)
  press_swell(edit work, size, spot)
  for seconds in 1..=10 {
    run(edit work, 60)
    screen = Screen(work)
    expect screen.gap_in(hole) > 1.0 and work.report().danger_by_hand() == :seal
    if seconds >= 3 { expect 0 < screen.holes().size * 2 < hole.size }
  }

  work.obey(:release)
  run(edit work, 30)
  for look in Look.all { expect Screen(work, look: look).gap_in(hole) > 1.0 }
  expect keeps_the_rules(work.dough, Bench().dough)
}

// Kneads and cuts a ready-made shape at random, and turns it until a hole shows.
fn with_any_hole(edit dice: random.Rng) -> Bench {
  var work = Bench()
  while not work.report().can_undo or Screen(work).holes().is_empty() {
    work.obey(:start_with([Shape.doughnut, :mug, :pretzel][dice.below(3)]))
    use_anywhere(edit work, any_kneader(edit dice), edit dice)
    use_anywhere(edit work, tools.cutting_tools[dice.below(2)], edit dice)
    run(edit work, 60)
  }

  work
}

test "any hole that Swell is pressed in stays in sight, from any side and at any size" {
  set_time_limit(10m)
  var dice = random.new(each(0..24))
  var work = with_any_hole(edit dice)
  first = Screen(work)
  pixels = first.holes()
  spot = spot_of(pixels[dice.below(pixels.size)])
  hole = first.hole_at(spot)
  before = copy work.dough

  // The quiver can take 0.2 off a gap, and a gap is measured to 0.2.
  narrowest = min(first.gap_in(hole) - 0.3, 1.0)
  press_swell(edit work, 1 + dice.below(9), spot)
  for _ in 0..8 {
    run(edit work, 15)
    expect Screen(work).gap_in(hole) > narrowest
  }

  expect work.report().danger_by_hand() == :seal
  work.obey(:release)
  run(edit work, 10)
  expect Screen(work).gap_in(hole) > narrowest and keeps_the_rules(work.dough, before)
}
