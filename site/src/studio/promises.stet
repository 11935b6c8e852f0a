// What the bench's claims mean. Each rule compares the bench with how it `was` before one order or
// one step. None of this file is ever run.
part of bench

// The figures are a fresh count of this clay, and any verdict is fair to it.
pub spec fn Report.is_true_of(self, clay: Clay) -> Bool {
  @counts == holes.count(clay.filled)
    and @size == clay.filled.count(it => it)
    and if @news is some(:molded(goal, outcome, _)) { is_fair(outcome, clay, goal) }
}

// These orders may put other clay on the bench. No other order changes it at all.
spec fn is_deliberate(order: Order, activity: Activity) -> Bool {
  match order {
    :press(:punch | :glue, _, _) | :start_with(_) | :center | :undo | :redo | :cancel => true
    :drag(_) => activity is :cutting(_)
    else => false
  }
}

// A press of the punch or the glue either misses, or begins a cut of the clay as it stands. A drag
// carries on with the same tool, on the clay that the press began on.
spec fn Bench.cuts_as_told(self, was: Bench, order: Order) -> Bool {
  match order {
    :press(tool, radius, spot) if tool is :punch | :glue => {
      if aim.within_reach(was.lump, was.camera.axes(), spot, radius + aim.landing_margin) is none {
        return identical(@lump, was.lump)
      }

      @activity is :cutting(begun)
        and begun.is_glue == (tool == :glue)
        and identical(begun.radius, radius)
        and begun.leads(was.lump.clay, @lump.clay)
    }
    :drag(_) if was.activity is :cutting(earlier) => @activity is :cutting(now)
      and now.is_glue == earlier.is_glue
      and identical(now.radius, earlier.radius)
      and identical(@before, was.before)
    else => true
  }
}

pub spec fn Bench.is_cutting(self) -> Bool { @activity is :cutting(_) }

spec fn Bench.sight(self) -> Sightline? {
  if @activity is :stroking(under_way) { under_way.sight } else { none }
}

// Swell takes its line of sight from the hole that it's pressed in, and no other tool has one.
// Until the stroke ends, no order changes that line or turns the view.
spec fn Bench.keeps_sight(self, was: Bench, order: Order) -> Bool {
  @activity is not :stroking(_)
    or identical(@camera, was.camera) and identical(@sight(), match order {
      :press(:knead(:swell), _, spot) => Outline(was.lump, was.camera.axes()).line_through(spot)
      :press(_, _, _) => none
      else => was.sight()
    })
}

// A drag only turns the view if its press took hold of the background. Then neither that press, the
// drag nor letting go changes the lump, or what there is to undo and redo. Nor does any other
// turn.
spec fn Bench.turns_for_free(self, was: Bench, order: Order) -> Bool {
  is_free = identical(@lump, was.lump) and identical(@if_finished(), was.if_finished())
  match order {
    :press(_, _, _) => @background_drag is none or is_free
    :drag(_) | :release if was.background_drag is none => identical(@camera, was.camera)
    :drag(_) | :release | :turn(_, _) | :look_from_above | :look_from_the_side => is_free
    else => true
  }
}

// The first five of these put just the right lump on the bench. Any other order either ends the
// move, which makes it one step for Undo, or leaves its start as it was.
spec fn Bench.keeps_history(self, was: Bench, order: Order) -> Bool {
  match order {
    :undo => @rests_at(was.if_finished().undone())
    :redo => @rests_at(was.if_finished().redone())
    :start_with(shape) => @rests_at(was.if_finished().then(Lump.ready_made(shape)))
    :center => @rests_at(match was.lump.centered() {
      some(centered) => was.if_finished().then(centered)
      none => was.if_finished()
    })
    :cancel if was.background_drag is none => @rests_at(was.if_called_off())
    :cancel => identical(self, Bench { ..was, background_drag: none })
    :mold_into(_) => @has_finished(was)
    :press(_, _, _) if @background_drag is none => @has_finished(was)
    _ if @activity is :idle => @has_finished(was)
    else => identical(@if_called_off(), was.if_called_off())
  }
}

// The lump and its history, as they'd be if the move that's under way had never begun.
spec fn Bench.if_called_off(self) -> Timeline {
  Timeline { now: @before else @lump, history: @history }
}

spec fn Bench.if_finished(self) -> Timeline {
  if @before is none { @if_called_off() } else { @if_called_off().then(@lump) }
}

spec fn Bench.has_finished(self, was: Bench) -> Bool {
  identical(@if_called_off(), was.if_finished())
}

spec fn Bench.rests_at(self, line: Timeline) -> Bool {
  @activity is :idle and identical(Timeline { now: @lump, history: @history }, line)
}

// An order never makes up a verdict, and news of a cut has the counts from before that cut. The
// lump is as the cut left it, unless Center ended the cut and slid it.
spec fn Bench.has_true_news(self, was: Bench, order: Order) -> Bool {
  match @news {
    none => true
    some(:cut(counts)) if was.is_cutting() => counts == was.if_called_off().now.clay.counts
      and identical(
        @lump,
        if order is :center { was.lump.centered() else was.lump } else { was.lump },
      )
    else => @news == was.news and identical(@lump, was.lump)
  }
}

spec fn Bench.credits_no_new_danger(self, was: Bench) -> Bool {
  @report().danger_by_hand() is none or @report().danger_by_hand() == was.report().danger_by_hand()
}

// A second press of Center changes no cell and takes no step, and one Undo takes back a slide.
pub fn centers_once_and_undoes(take work: Bench) -> ProofOnly<Bool> {
  claim result

  start = copy work.lump
  work.obey(:center)
  once = copy work
  work.obey(:center)
  twice = copy work
  work.obey(:undo)
  proof_only(
    identical(twice.if_called_off(), once.if_called_off())
      and (identical(once.lump, start) or identical(work.lump, start))
  )
}
