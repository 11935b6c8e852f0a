// The page's way in to the bench and its picture. This module and all that it imports run as Wasm,
// and the grid stays in there.
import ../picture/camera { Frame }
import ../picture/model { Look, Model, Picture, Viewing }
import ../rules/clay { is_kneaded_from }
import ../rules/coffee { Coffee }
import ./bench { Bench, Order, Report }
import ./course { Course }
import ./gauge { Gauge }

// The coffee and the course of its advice are kept apart from the bench, so they can't change a
// cell, a verdict or a step of Undo.
pub unique type Studio { bench: Bench, model: Model, coffee: Coffee, course: Course = Course() }
  claim every method except [advance] { identical(@bench, old @bench) }

export fn open() -> Studio {
  fresh = Bench()
  Studio { model: Model(fresh.lump, :skin), coffee: Coffee(fresh.lump.clay), bench: fresh }
}

export fn Studio.advance(edit self, orders: [Order], steps: Int, is_still: Bool = false) -> Report {
  claim result == @bench.report() and result.is_true_of(@bench.lump.clay)

  // The figures only change if the student breaks the rules on purpose.
  spec is_only_kneading = not old @bench.is_cutting() and not orders.any(breaks_the_rules)
  claim if is_only_kneading {
    is_kneaded_from(@bench.lump.clay, old @bench.lump.clay) and not @bench.is_cutting()
  }

  // No order is lost, repeated or taken out of turn.
  claim before Bench.obey(_, order) { identical(some(order), orders.get(Bench.obey.calls.size)) }
  claim Bench.obey.calls.size == orders.size and Bench.step.calls.size == max(steps, 0)

  for order in orders {
    invariant if is_only_kneading {
      is_kneaded_from(@bench.lump.clay, old @bench.lump.clay) and not @bench.is_cutting()
    }

    @course.note_order(order, @bench.lump.clay)
    @bench.obey(order)
    @course.restore_count(order, @bench.lump.clay)
  }

  for _ in 0..steps { @bench.step(is_still: is_still) }
  @course.count_steps(steps, @bench.camera)
  @bench.report()
}

spec fn breaks_the_rules(order: Order) -> Bool {
  order is :press(:punch | :glue, _, _) | :start_with(_) | :undo | :redo
}

// The page asks after each `advance`, even while Coffee is off, so the course knows what's on show.
export fn Studio.gauge(edit self, is_coffee_on: Bool) -> Gauge? {
  claim (result is not none) == is_coffee_on
  claim if result is some(reading) { reading.is_true_of(@bench) }
  claim if result is some(reading) and @bench.is_at_rest() {
    reading.keeps_to_twelve(old @course.steps)
  }

  if is_coffee_on {
    @refill()
    @course.show(Gauge(@bench, @coffee, @course.shown?.advice, @course.steps))
  } else {
    @course.show(none)
  }

  @course.shown
}

fn Studio.refill(edit self) {
  if @coffee.clay != @bench.lump.clay { @coffee = Coffee(@bench.lump.clay) }
}

export fn Studio.picture(
  edit self,
  frame: Frame,
  look: Look,
  is_still: Bool,
  has_coffee: Bool = false,
) -> Picture {
  // What's drawn is never left over from another lump, or from another look.
  claim before Model.picture(drawn, _) {
    drawn.look == look
      and drawn.has_coffee == has_coffee
      and (drawn.lump == old @bench.lump or identical(drawn.lump, old @bench.lump))
  }

  if not @model.shows(@bench.lump, look, has_coffee) {
    if has_coffee { @refill() }
    @model = Model(@bench.lump, look, held: if has_coffee { some(@coffee) } else { none })
  }

  jelly = if is_still { none } else { some(@bench.jelly) }
  @model.picture(Viewing { frame, axes: @bench.shown_camera().axes(), jelly, glow: @bench.glow })
}
