// Where the advice leads, when there's no limit on its steps.
import random
import vectors { vec2 }

import ../shaping/tools { Kneader }
import ./helpers { any_kneader, pressing, run, use_anywhere }
import ./moves { Move, advised, holding }

fn reading(work: Bench, last: Advice? = none) -> Gauge {
  Gauge(work, Coffee(work.lump.clay), last, 0)
}

fn play(edit work: Bench, moves: [Move]) {
  for move in moves {
    work.obey(move.order)
    run(edit work, move.steps)
  }
}

// Does what the advice says until there's a mug, or it has gone on too long, and returns what it
// said. Each press misses the cross by up to ½ a cell width. These tests need a mug in the end, so
// each turn also brings the view level, since one from straight above would show nothing new.
fn follow(edit work: Bench, edit dice: random.Rng) -> List<Advice> {
  var said = List<Advice>()
  while said.size < 20 {
    now = reading(work)
    said.push(now.advice)
    angle = 6.3 * dice.float()
    miss = vec2(angle.cos(), angle.sin()) * 0.5 * dice.float().sqrt()
    step = advised(now, miss, [Order.turn(1.0, -work.camera.pitch)], edit dice)
    if step.is_empty() { break }
    play(edit work, step)
  }

  said
}

test "from the doughnut, the three steps make a mug, even with an unsteady hand" {
  set_time_limit(3m)
  var dice = random.new(each(0..6)), work = Bench()
  expect (reading(work).mark else vec2(0.0, 0.0)).x < -5.0
  expect follow(edit work, edit dice) == [:swell, :look_down, :dent, :made_a_mug]
}

test "letting go of each tool as soon as the gauge moves on makes a mug too" {
  set_time_limit(3m)
  var work = Bench(), now = reading(work)
  for (tool, size, step) in [(Kneader.swell, 9, Advice.swell), (:dent, 7, :dent)] {
    expect now.advice == step
    work.obey(pressing(tool, size, now.mark else panic("there's a mark")))
    for _ in 0..120 {
      if now.advice != step or now.cells >= 250 { break }
      work.step()
      now = reading(work, last: now.advice)
    }

    expect now.advice == if tool == :swell { Advice.look_down } else { :dent }
    work.obey(:look_from_above)
    now = reading(work, last: now.advice)
  }

  expect now.advice == :made_a_mug
}

test "the advice leads to a mug from any side, whatever kneading came first" {
  set_time_limit(10m)
  var dice = random.new(each(0..10)), work = Bench()
  for _ in 0..1 + dice.below(6) { use_anywhere(edit work, any_kneader(edit dice), edit dice) }
  expect follow(edit work, edit dice).last() == :made_a_mug
}

test "the advice leads to a mug from a lump that's been kneaded and then centered" {
  set_time_limit(10m)
  var dice = random.new(each(0..5)), work = Bench()
  for _ in 0..1 + dice.below(6) { use_anywhere(edit work, any_kneader(edit dice), edit dice) }
  work.obey(:center)
  expect follow(edit work, edit dice).last() == :made_a_mug
}

test "a dent that was too short is taken further, and one that was spoiled is swollen again" {
  set_time_limit(3m)
  (spot, steps, next) =
    each((vec2(-7.0, -2.0), 30, Advice.dent), (vec2(-7.0, 0.5), 120, Advice.swell))
  var dice = random.new(1), work = Bench()
  play(edit work, holding(:swell, 9, vec2(-7.0, 0.0), 120))
  work.obey(:look_from_above)
  play(edit work, holding(:dent, 7, spot, steps))
  said = follow(edit work, edit dice)
  expect said[0] == next and said.last() == :made_a_mug
}

test "a body that's under its own handle isn't ready to dent" {
  set_time_limit(3m)
  var dice = random.new(1), work = Bench()
  work.obey(:turn(0.0, -3.0))
  play(edit work, holding(:swell, 9, vec2(0.0, 0.0), 120))
  work.obey(:look_from_above)
  said = follow(edit work, edit dice)
  expect said[0] == :swell and said.last() == :made_a_mug
}

test "a body that's squashed against the room's wall is turned round, and swollen elsewhere" {
  set_time_limit(3m)
  var dice = random.new(1), work = Bench()
  work.obey(:look_from_above)
  for _ in 0..3 { play(edit work, holding(:swell, 9, vec2(0.0, 0.0), 120)) }
  said = follow(edit work, edit dice)
  expect said[0] == :turn_round and said.last() == :made_a_mug
}
