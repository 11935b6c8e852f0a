import vectors { vec2 }

import ../shaping/helpers { made }
import ../shaping/tools { Kneader }
import ./gauge { Advice }
import ./helpers as hands { pressing }

fn asking_for(advice: Advice) -> Gauge {
  Gauge { cells: 0, advice, mark: if advice is :swell | :dent { vec2(-7.0, 0.0) } else { none } }
}

test "a hold counts once, if it's of the tool and size that are asked for, on the cross and no tap" {
  (advice, tool, size, x, ticks, steps) = each(
    (Advice.swell, Kneader.swell, 9, -7.0, 300, 1),
    (:swell, :swell, 9, -2.5, 30, 1),
    (:dent, :dent, 7, -7.0, 120, 2),
    (:swell, :swell, 9, -7.0, 29, 0),
    (:swell, :swell, 9, -1.5, 120, 0),
    (:swell, :swell, 8, -7.0, 120, 0),
    (:swell, :dent, 7, -7.0, 120, 0),
    (:look_down, :swell, 9, -7.0, 120, 0),
  )
  var course = Course(), clay = made(:doughnut).clay
  course.show(asking_for(advice))
  course.note_order(pressing(tool, size, vec2(x, 0.0)), clay)
  for _ in 0..ticks { course.count_steps(1, Camera {}) }
  course.note_order(:release, clay)
  course.count_steps(60, Camera {})
  expect course.steps == steps
}

test "five presses of an arrow key are one turn, if it's asked for while Coffee is on" {
  (advice, is_coffee_on) = (each(Advice.turn_round, :swell), each(true, false))
  var course = Course(), view = Camera {}
  course.show(asking_for(advice))
  for _ in 0..15 {
    course.count_steps(1, view)
    course.show(if is_coffee_on { asking_for(advice) } else { none })
    view = view.turned(-0.15, 0.0)
    course.count_steps(1, view)
  }

  expect course.steps == if advice == :turn_round and is_coffee_on { 3 } else { 0 }
}

test "advice isn't followed once Undo has changed the lump, until the gauge has been read again" {
  (advice, is_read_again) = (each(Advice.turn_round, :swell), each(true, false))
  var course = Course(), clay = made(:doughnut).clay
  course.show(asking_for(advice))
  course.restore_count(:undo, clay)
  if is_read_again { course.show(asking_for(advice)) }
  course.note_order(pressing(:swell, 9, vec2(-7.0, 0.0)), clay)
  course.count_steps(60, Camera {}.turned(0.15, 0.0))
  expect course.steps == Int(is_read_again)
}
