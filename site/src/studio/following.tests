// Where the advice ends. This goes by the same calls as the page makes, so its steps are counted.
import random
import vectors { vec2 }

import ../picture/camera { Spot }
import ../shaping/tools { Kneader }
import ./bench { Order }
import ./gauge { Advice, Gauge }
import ./helpers { pressing }
import ./moves { Move, advised, holding }
import ./studio { Studio }

// A student with Coffee on, who sees the gauge after each thing that they do.
unique type Student { workshop: Studio, reading: Gauge, dice: random.Rng }

fn read_gauge(edit workshop: Studio) -> Gauge { workshop.gauge(true) else panic("Coffee is on") }

fn Student.new(seed: Int) -> Student {
  var workshop = studio.open()
  Student { reading: read_gauge(edit workshop), workshop, dice: random.new(seed) }
}

fn Student.send(edit self, order: Order, steps: Int = 1) {
  _ = @workshop.advance([order], steps)
  @reading = read_gauge(edit @workshop)
}

fn Student.play(edit self, moves: [Move]) {
  for move in moves { @send(move.order, steps: move.steps) }
}

fn Student.any_spot(edit self, across: F64) -> Spot {
  vec2(@dice.float() - 0.5, @dice.float() - 0.5) * across
}

// One view in six is from straight above or below.
fn Student.turn_anywhere(edit self) {
  @send(:look_from_the_side)
  @send(:turn(6.3 * @dice.float(), 3.8 * @dice.float() - 2.26))
}

// It returns false if the advice asks for nothing. These tests count steps, so the hand is a little
// steadier than in gauge.tests: it misses by up to 0.35 of a width across, and as much up or down.
// It only turns with the left arrow, which shows nothing new from above, so the steps can run out.
fn Student.take_step(edit self) -> Bool {
  miss = @any_spot(0.7)
  step = advised(@reading, miss, List.filled(5, Order.turn(-0.15, 0.0)), edit @dice)
  @play(step)
  not step.is_empty()
}

// It's none if the advice still asks for more after that many steps.
fn Student.follow(edit self, most_steps: Int) -> Advice? {
  for _ in 0..=most_steps {
    if not @take_step() { return @reading.advice }
  }

  none
}

test "from any view of the fresh doughnut, three steps make a mug" {
  set_time_limit(10m)
  var student = Student(each(0..40))
  student.turn_anywhere()
  expect student.follow(3) == :made_a_mug
}

test "a first Swell that misses by nearly ½ a width, and so needs more steps, still ends in a mug" {
  set_time_limit(5m)
  var student = Student(8)
  student.turn_anywhere()
  mark = student.reading.mark else panic("there's a cross")
  student.play(holding(:swell, 9, mark + vec2(-0.39, -0.29), 114))
  expect student.reading.advice == :swell and student.follow(11) == :made_a_mug
}

test "from any handmade lump and view, the advice ends within twelve steps" {
  set_time_limit(20m)
  var student = Student(each(0..8))

  // Long holds of a large Swell bury the tunnel from in front, and squash the lump against the wall
  // from above or below.
  student.send(:turn(0.0, each(0.0, 2.0, -2.0)))
  for _ in 0..1 + student.dice.below(4) {
    spot = student.any_spot(2.0)
    student.play(holding(:swell, 7 + student.dice.below(3), spot, 120 + student.dice.below(60)))
  }

  for _ in 0..student.dice.below(3) {
    (tool, size) = (Kneader.all[student.dice.below(6)], 1 + student.dice.below(9))
    (from, to) = (student.any_spot(12.0), student.any_spot(24.0))
    student.play(holding(tool, size, from, 60, to: to))
    if student.dice.below(2) == 0 { student.turn_anywhere() }
  }

  expect student.follow(12) is not none and student.reading.mark is none
}

// From above, no turn to the left or right shows anywhere to swell this lump.
fn with_squashed_lump() -> Student {
  var student = Student(1), middle = vec2(0.0, 0.0)
  student.send(:look_from_above)
  for _ in 0..3 { student.play(holding(:swell, 9, middle, 120)) }
  student
}

test "being told to start again follows Undo and Redo, and outlasts a move or a turn" {
  set_time_limit(5m)
  var student = with_squashed_lump()
  expect student.follow(10) == :start_again
  for order in [Order.look_from_the_side, :press(:knead(:smooth), 3.0, vec2(0.0, 9.0)), :release] {
    student.send(order, steps: 30)
    expect student.reading.advice == :start_again and student.reading.mark is none
  }

  for (order, is_told) in [
    (Order.undo, true),
    (Order.undo, false),
    (Order.redo, true),
    (Order.start_with(:doughnut), false),
    (Order.undo, true),
  ] {
    student.send(order)
    expect (student.reading.advice == :start_again) == is_told
  }
}

test "a student who's been told to start again can still knead a mug" {
  set_time_limit(5m)
  var student = with_squashed_lump(), guide = with_squashed_lump()
  expect student.follow(10) == :start_again
  for _ in 0..10 { student.send(:turn(0.75, 0.0)) }

  // The guide turns the same lump in a better way, and the student does what the guide is told.
  for order in [Order.center, :turn(1.0, -1.5)] {
    student.send(order)
    guide.send(order)
  }

  while guide.reading.advice != :made_a_mug {
    student.reading = guide.reading
    expect student.take_step() and guide.take_step()
  }

  expect student.reading.advice == :made_a_mug
}

test "a student whose dents always break the wall down is told to start again" {
  set_time_limit(5m)
  var student = Student(1), steps = 0
  while student.reading.advice != :start_again {
    if student.reading.advice == :dent {
      student.reading.mark = student.reading.mark.map(mark => mark + vec2(0.0, 3.5))
    }

    expect student.take_step()
    steps += 1
    expect steps <= 12
  }
}

test "other moves, turns and holds that are taken back use up no steps of the advice" {
  set_time_limit(10m)
  var student = Student(1)
  for _ in 0..13 {
    mark = student.reading.mark else panic("there's a cross")
    student.send(pressing(:swell, 9, mark), steps: 30)
    student.send(:cancel)
    student.play(holding(:swell, 9, mark, 30))
    student.send(:undo)
    student.play(holding(:smooth, 1, mark, 30))
    student.send(:turn(0.75, 0.0))
  }

  expect student.take_step() and student.reading.advice == :look_down
  for _ in 0..13 {
    for order in [Order.look_from_above, :look_from_the_side] { student.send(order) }
  }

  expect student.follow(2) == :made_a_mug
}
