// Whether a hole can be seen through, going by the pixels alone.
import random
import vectors { vec2 }

import ../picture/model { Look }
import ../shaping/helpers as lumps { keeps_the_rules }
import ../shaping/likeness { counts_of }
import ../shaping/shapes { Shape }
import ../shaping/tools
import ../words
import ./bench { Bench, Order }
import ./helpers { Screen, any_kneader, pressing, run, spot_of, use_anywhere }

test "at every size, the doughnut's hole shrinks by half under Swell, and can be seen for 10 seconds" {
  set_time_limit(10m)
  (size, spot) = (each(1..=9), vec2(each(0.0, 0.5), 0.0))
  var work = Bench()
  hole = Screen(work).hole_at(spot)
  work.obey(pressing(:swell, size, spot))
  for seconds in 1..=10 {
    run(edit work, 60)
    screen = Screen(work)
    expect screen.gap_in(hole) > 1.0 and work.report().danger_by_hand() == :seal
    if seconds >= 3 { expect 0 < screen.holes().size * 2 < hole.size }
  }

  work.obey(:release)
  run(edit work, 30)
  for look in Look.all { expect Screen(work, look: look).gap_in(hole) > 1.0 }
  expect keeps_the_rules(work.lump, Bench().lump)
}

// Kneads and cuts a ready-made shape at random, and turns it until a hole shows.
fn with_any_hole(edit dice: random.Rng) -> Bench {
  var work = Bench()
  while not work.report().can_undo or Screen(work).holes().is_empty() {
    work.obey(:start_with([Shape.doughnut, :mug, :pretzel][dice.below(3)]))
    use_anywhere(edit work, any_kneader(edit dice), edit dice)
    use_anywhere(edit work, tools.cutting_tools[dice.below(2)], edit dice)
    run(edit work, 60)
  }

  work
}

test "any hole that Swell is pressed in stays in sight, from any side and at any size" {
  set_time_limit(10m)
  var dice = random.new(each(0..24))
  var work = with_any_hole(edit dice)
  first = Screen(work)
  pixels = first.holes()
  spot = spot_of(pixels[dice.below(pixels.size)])
  hole = first.hole_at(spot)
  before = copy work.lump

  // The quiver can take 0.2 off a gap, and a gap is measured to 0.2.
  narrowest = min(first.gap_in(hole) - 0.3, 1.0)
  work.obey(pressing(:swell, 1 + dice.below(9), spot))
  for _ in 0..8 {
    run(edit work, 15)
    expect Screen(work).gap_in(hole) > narrowest
  }

  expect work.report().danger_by_hand() == :seal
  work.obey(:release)
  run(edit work, 10)
  expect Screen(work).gap_in(hole) > narrowest and keeps_the_rules(work.lump, before)
}

fn knead_to_verdict(edit work: Bench) {
  while work.report().news is none { work.step() }
}

test "a lump with one tunnel that fails to become a ball is turned smoothly to show it, in a second" {
  set_time_limit(10m)
  var dice = random.new(each(0..10)), work = with_any_hole(edit dice)
  while work.report().counts != counts_of(:doughnut) { work = with_any_hole(edit dice) }
  work.obey(:turn(60.0 * dice.float() - 30.0, 4.0 * dice.float() - 2.0))
  work.obey(:mold_into(:ball))
  knead_to_verdict(edit work)
  (judged, verdict) = (copy work.lump, work.report())
  for _ in 0..60 {
    before = work.camera.axes()
    work.step()
    after = work.camera.axes()
    expect (after.toward - before.toward).length() < 0.1 and (after.up - before.up).length() < 0.1
  }

  screen = Screen(work)
  expect screen.gap_in(screen.holes()) > 1.0
  expect work.lump == judged and work.report().news == verdict.news
}

// The tunnel may run any way, and the lump may have a loose piece or a cavity too.
fn with_any_tunnel(edit dice: random.Rng) -> Bench {
  var work = Bench()
  while not work.report().can_undo or work.report().counts.tunnels != 1 {
    work.obey(:start_with([Shape.doughnut, :ball, :coconut][dice.below(3)]))
    for _ in 0..1 + dice.below(3) {
      work.obey(:turn(6.3 * dice.float(), 2.0 * dice.float() - 1.0))
      from = vec2(12.0 * dice.float() - 6.0, 12.0 * dice.float() - 6.0)
      work.obey(:press(:punch, 1.1 + dice.float(), from))
      if dice.below(2) == 0 {
        for y in [-12.0, 12.0] { work.obey(:drag(vec2(from.x, y))) }
      }
    }

    use_anywhere(edit work, any_kneader(edit dice), edit dice)
  }

  work
}

test "once the page has turned to a tunnel, the background shows, or else it points to the X-ray" {
  set_time_limit(10m)
  var dice = random.new(each(0..24)), work = with_any_tunnel(edit dice)
  work.obey(:mold_into(:ball))
  knead_to_verdict(edit work)
  run(edit work, 60)
  said = words.caption(work.report(), :punch)
  gaps = Look.all.map(look => {
    screen = Screen(work, look: look)
    screen.gap_in(screen.holes())
  })

  if said.ends_with(". X-ray shows what's inside.") {
    expect said.split_text("X-ray").count(_ => true) == 2
    expect gaps[0] < 2.0 or work.report().counts.cavities > 0
  } else {
    expect gaps.all(gap => gap > 0.4) and not said.contains("X-ray")
  }
}

test "once the student has turned the view, pressed a tool or moved on, the page leaves it alone" {
  set_time_limit(10m)
  var work = Bench()
  work.obey(:mold_into(:ball))
  run(edit work, 100)
  is_judged = each(false, true)
  if is_judged {
    knead_to_verdict(edit work)
    run(edit work, 10)
  }

  for order in [
    Order.turn(0.0, 0.15),
    :look_from_above,
    :look_from_the_side,
    :press(:knead(:dent), 3.0, vec2(4.0, 0.0)),
    :press(:punch, 1.2, vec2(4.0, 0.0)),
    :press(:knead(:pull), 3.0, vec2(-14.0, 13.0)),
    :start_with(:mug),
    :mold_into(:mug),
    :undo,
  ] {
    var tried = copy work
    tried.obey(order)
    left_at = tried.camera
    run(edit tried, 60)
    expect tried.camera == left_at
  }
}

test "for someone who has asked for less motion, the view jumps to where it would have turned" {
  set_time_limit(2m)
  var work = Bench()
  work.obey(:mold_into(:ball))
  knead_to_verdict(edit work)
  var still = copy work
  still.step(is_still: true)
  run(edit work, 60)
  expect still.camera == work.camera and still.camera != Bench().camera
}

test "no other verdict turns the view" {
  set_time_limit(5m)
  (shape, goal) = each((Shape.doughnut, Shape.doughnut), (:pretzel, :ball), (:coconut, :ball))
  var work = Bench()
  work.obey(:start_with(shape))
  work.obey(:mold_into(goal))
  knead_to_verdict(edit work)
  run(edit work, 60)
  expect work.camera == Bench().camera
}
