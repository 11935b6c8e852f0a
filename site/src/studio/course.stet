// Keeps the advice that's on show, and counts the steps of it that the student has followed, so
// that it can't go on for ever. Their own moves, and their own turns of the view, aren't counted.
import ../picture/camera { Camera }
import ../rules/clay { Clay }
import ./bench { Order }
import ./gauge { Gauge, dent_steps, swell_steps }

// The advised tool is on the cross. It's `worth` that many steps once it's been there long enough.
data Hold { worth: Int, ticks_left: Int }

// `shown` is the reading on the page, and is none while Coffee is off. After Undo or the like it
// `is_outdated`, but is kept, since the next reading goes on from it.
//
// `turn_left` is how many more radians belong to the turn that was last counted. `left_behind` has
// the count for lumps that Undo or Redo may bring back, unless it's 0.
pub type Course {
  pub readonly steps: Int = 0,
  pub readonly shown: Gauge? = none,
  is_outdated: Bool = false,
  hold: Hold? = none,
  view: Camera = Camera {},
  turn_left: F64 = 0.0,
  left_behind: List<(Clay, Int)> = [],
}
  claim if @hold is some(it) { it.worth > 0 }

// A tap does too little to be held against the lump. This is in sixtieths of a second.
const shortest_hold = 30

// Five presses of an arrow key are a little more than this many radians.
const one_turn = 0.7

// That's twice as far back as Undo goes.
const most_left_behind = 100

pub fn Course.new() -> Course { Course {} }

// A mug ends the course, so the advice for one that's then spoiled starts afresh.
pub fn Course.show(edit self, reading: Gauge?) {
  claim @steps == if reading?.advice == :made_a_mug { 0 } else { old @steps }

  @shown = reading
  @is_outdated = false
  if reading?.advice == :made_a_mug { @steps = 0 }
}

// This comes just before an order is obeyed. If the order may begin or end a move, it saves the
// lump's count, and starts timing a press that follows the advice.
pub fn Course.note_order(edit self, order: Order, clay: Clay) {
  claim @steps == old @steps

  if order is :drag(_) | :turn(_, _) | :dismiss_news { return }
  @save_count(clay)
  @turn_left = 0.0
  @hold = none
  if @to_follow() is some(reading) and reading.is_followed_by(order) {
    worth = if reading.advice == :dent { dent_steps } else { swell_steps }
    @hold = Hold { worth, ticks_left: shortest_hold }
  }
}

// This comes just after it. If the order brought back a lump, that lump's count comes back too.
pub fn Course.restore_count(edit self, order: Order, clay: Clay) {
  claim @steps == old @steps or order is :undo | :redo | :cancel | :start_with(_)
  claim if order is :start_with(_) { @steps == 0 }

  match order {
    :undo | :redo | :cancel => @steps = @left_behind.first_where(it => it.0 == clay)?.1 else 0
    :start_with(_) => @steps = 0
    else => return
  }

  @is_outdated = true
}

// Counts a hold that has now lasted long enough, or a turn that was asked for. `ticks` is how many
// sixtieths of a second have passed, and `view` is where all the orders so far have left the
// camera.
pub fn Course.count_steps(edit self, ticks: Int, view: Camera) {
  claim @steps >= old @steps
  claim if old @hold is some(it) and ticks >= it.ticks_left { @steps >= old @steps + it.worth }

  // The student has only followed advice that was there to be read.
  claim if old @hold is none and (old @shown?.advice != :turn_round or old @is_outdated) {
    @steps == old @steps
  }

  if @hold.take() is some(it) {
    if ticks >= it.ticks_left {
      @steps += it.worth
    } else {
      @hold = Hold { ..it, ticks_left: it.ticks_left - ticks }
    }
  }

  angle = (view.yaw - @view.yaw).abs() + (view.pitch - @view.pitch).abs()
  if angle > 0.0 and @turn_left <= 0.0 and @to_follow()?.advice == :turn_round {
    @steps += 1
    @turn_left = one_turn
  }

  @turn_left -= angle
  @view = view
}

// Advice that was meant for another lump can't be followed.
fn Course.to_follow(self) -> Gauge? {
  if @is_outdated { none } else { @shown }
}

fn Course.save_count(edit self, clay: Clay) {
  @left_behind.retain(it => it.0 != clay)
  if @steps > 0 { @left_behind.push((clay, @steps)) }
  if @left_behind.size > most_left_behind { _ = @left_behind.remove(0) }
}
