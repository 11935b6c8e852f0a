// What the page shows while Coffee is on.
import ../picture/camera { Spot }
import ../rules/coffee { Coffee, cells_of_coffee }
import ./bench { Bench }
import ./body

// This many cells of coffee make a mug.
pub const mugful = 250

// `turn_round` comes before `swell` if there's nowhere in sight to do that.
pub type Advice = knead_by_hand | turn_round | swell | look_down | dent | made_a_mug

// `mark` is where to hold the tool, since a dent that's a little off the middle lets the coffee
// out.
pub data Gauge { cells: Int, advice: Advice, mark: Spot? = none }

// The number is a fresh count by the rule, and only a handmade lump that's at rest and holds 250
// cells or more is called a mug.
pub spec fn Gauge.is_true_of(self, work: Bench) -> Bool {
  @cells == cells_of_coffee(work.dough.clay.filled)
    and (@advice == :knead_by_hand) == not work.dough.is_handmade
    and (@advice == :made_a_mug) == (work.dough.is_handmade and work.is_at_rest() and @cells >= 250)
}

// `last` is the advice that's showing.
pub fn Gauge.new(work: Bench, held: Coffee, last: Advice?) -> Gauge {
  proved require held.solid == work.dough.clay
  claim result.is_true_of(work)

  cells = held.cells.size
  if not work.dough.is_handmade { return Gauge { cells, advice: :knead_by_hand } }
  is_from_above = work.camera.is_from_above()
  if not work.is_at_rest() {
    // A dent hollows the body before it holds anything, so the advice never goes back in a move.
    has_body = last is some(:look_down | :dent | :made_a_mug) or body_of(held).is_ready
    return Gauge { cells, advice: next_step(has_body, is_from_above) }
  }

  if cells >= mugful { return Gauge { cells, advice: :made_a_mug } }
  (thickest, axes) = (body_of(held), work.camera.axes())
  advice = next_step(thickest.is_ready, is_from_above)
  if advice == :look_down { return Gauge { cells, advice } }
  if advice == :dent {
    return Gauge { cells, advice, mark: axes.seen(thickest.middle).xy() }
  }

  mark = thickest.place_to_swell(work.dough, axes)
  Gauge { cells, advice: if mark is none { :turn_round } else { :swell }, mark }
}

fn body_of(held: Coffee) -> body.Body { body.of(held) else panic("a handmade lump has clay") }

table next_step(has_body: Bool, is_from_above: Bool) -> Advice {
  false | _     => :swell
  true  | false => :look_down
  true  | true  => :dent
}
