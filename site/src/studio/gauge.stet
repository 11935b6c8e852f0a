// What the gauge reads while Coffee is on: how much the lump holds, and the next step to a mug.
import ../picture/camera { Spot }
import ../rules/coffee { Coffee, cells_of_coffee }
import ./bench { Bench, Order }
import ./body

// This many cells of coffee make a mug.
pub const mugful = 250

// Following the advice never takes more steps than this.
const most_steps = 12

// What each hold is worth. "From above" is counted with the dent, so that it costs nothing to tip
// the view to and fro.
pub const swell_steps = 1
pub const dent_steps = 2

// The sizes at which the advice asks for its two tools.
pub const swell_size = 9
pub const dent_size = 7

// `turn_round` comes before `swell` if there's nowhere in sight to do that.
pub type Advice = knead_by_hand | turn_round | swell | look_down | dent | made_a_mug | start_again

// `mark` is where to hold the tool, since a dent that's a little off the middle lets the coffee
// out.
pub data Gauge { cells: Int, advice: Advice, mark: Spot? = none }

// The number is a fresh count by the rule, and only a handmade lump that's at rest and holds 250
// cells or more is called a mug.
pub spec fn Gauge.is_true_of(self, work: Bench) -> Bool {
  @cells == cells_of_coffee(work.lump.clay.filled)
    and (@advice == :knead_by_hand) == not work.lump.is_handmade
    and (@advice == :made_a_mug) == (work.lump.is_handmade and work.is_at_rest() and @cells >= 250)
}

// After this many steps of the advice, it only asks for more if a mug could still be made by the
// twelfth. It doesn't give up before the tenth, and then shows no cross.
pub spec fn Gauge.keeps_to_twelve(self, steps: Int) -> Bool {
  match @advice {
    :turn_round | :swell => steps + 3 <= 12
    :look_down | :dent => steps + 2 <= 12
    :start_again => steps >= 10 and @mark is none
    :made_a_mug | :knead_by_hand => @mark is none
  }
}

// `last` is the advice that's showing, and `steps` is how many steps of it have been followed.
pub fn Gauge.new(work: Bench, held: Coffee, last: Advice?, steps: Int) -> Gauge {
  proved require held.clay == work.lump.clay
  claim result.is_true_of(work)
  claim if work.is_at_rest() { result.keeps_to_twelve(steps) }

  cells = held.cells.size
  if not work.lump.is_handmade { return Gauge { cells, advice: :knead_by_hand } }
  is_from_above = work.camera.is_from_above()
  if not work.is_at_rest() {
    if last == :start_again { return Gauge { cells, advice: :start_again } }

    // A dent hollows the body before it holds anything, so the advice never goes back in a move.
    has_body = last is some(:look_down | :dent | :made_a_mug) or body_of(held).is_ready
    return Gauge { cells, advice: next_step(has_body, is_from_above) }
  }

  if cells >= mugful { return Gauge { cells, advice: :made_a_mug } }
  (thickest, axes) = (body_of(held), work.camera.axes())
  steps_needed = if thickest.is_ready { dent_steps } else { swell_steps + dent_steps }
  if steps + steps_needed > most_steps { return Gauge { cells, advice: :start_again } }
  advice = next_step(thickest.is_ready, is_from_above)
  if advice == :look_down { return Gauge { cells, advice } }
  if advice == :dent {
    return Gauge { cells, advice, mark: axes.seen(thickest.middle).xy() }
  }

  mark = thickest.place_to_swell(work.lump, axes)
  Gauge { cells, advice: if mark is none { :turn_round } else { :swell }, mark }
}

// Whether it's a press of the tool that's asked for, at that size, with the cross inside its ring.
pub fn Gauge.is_followed_by(self, order: Order) -> Bool {
  (:press(tool, radius, spot), some(mark)) = (order, @mark) else return false
  size = match (@advice, tool) {
    (:swell, :knead(:swell)) => swell_size
    (:dent, :knead(:dent)) => dent_size
    else => return false
  }

  radius.is_near(tool.radius(size), 0.1) and (spot - mark).length() <= radius
}

fn body_of(held: Coffee) -> body.Body { body.of(held) else panic("a handmade lump has clay") }

table next_step(has_body: Bool, is_from_above: Bool) -> Advice {
  false | _     => :swell
  true  | false => :look_down
  true  | true  => :dent
}
