// Makes the clay stiffen before it runs out of safe moves.
//
// The check of a cell's neighbors would let a handle thin to a hair, or a hole shrink until nobody
// could see it. So each step is first rehearsed, going a little further than it means to. Where the
// rehearsal gets stuck, the real step is held back. The counts don't depend on that, since
// `Clay.move` checks each move anyway.
import vectors { vec3 }
import ../rules/grid { Cell, Point, cell_count, position }
import ../rules/neighbors
import ./field
import ./sightline { Sightline }
import ./wearing { wear_away }

// How much deeper a tool would like a cell to be. It's negative to take clay away.
pub data Wish { cell: Cell, change: F64 }

// What would have happened if the clay had given way.
pub type Danger = tear | puncture | seal | weld

pub fn Danger.is_from_thinning(self) -> Bool { self is :tear | :puncture }

// `force` is the share of the tool's work that's being held back, from 0 to 1.
pub data Resistance { danger: Danger, at: Point, force: F64 }

data Snag { cell: Cell, danger: Danger }

// How freely each cell may lose and gain clay, from 0 to 1.
pub type Rubber { snags: List<Snag>, may_lose: List<F32>, may_gain: List<F32> }

// How much further than the real step a rehearsal goes. A hole is given more room, so that it can
// still be seen through from a little to one side.
const narrow_margin = 0.55
const hole_margin = 1.35

// The clay is rigid this near to a snag, and is quite soft again this far from it.
const rigid_within = 1.6
const soft_beyond = 3.4

// The clay slows this near to a line of sight. No step is longer, so none overshoots.
const slowing_within = 0.5

// The steps to the cells round a snag, and how free each is.
const surroundings: List<(Int, F32)> =
  field.falloff(rigid_within, soft_beyond).map(((step, share)) => (step, F32(1.0 - share)))

pub fn Rubber.new(filled: [Bool], depth: [F64], wishes: [Wish], sight: Sightline?) -> Rubber {
  var may_lose = List.filled(cell_count, F32(1.0)), may_gain = List.filled(cell_count, F32(1.0))
  snags = rehearse(filled, depth, wishes, true, narrow_margin)
    + rehearse(filled, depth, wishes, false, narrow_margin)
    + rehearse(filled, depth, wishes, false, hole_margin).filter(snag => snag.danger == :seal)
  for snag in snags {
    edit freedom = if snag.danger.is_from_thinning() { may_lose } else { may_gain }
    for (step, share) in surroundings {
      freedom[snag.cell + step] = min(freedom[snag.cell + step], share)
    }
  }

  var stiffness = Rubber { snags, may_lose, may_gain }
  if sight is some(line) { stiffness.hold_back_from(line, depth, wishes) }
  stiffness
}

// The clay slows as it nears a line of sight, and stops short of it, as if the hole were sealing.
fn Rubber.hold_back_from(edit self, line: Sightline, depth: [F64], wishes: [Wish]) {
  for wish in wishes {
    room = line.clearance(position(wish.cell)) - depth[wish.cell]
    if room >= slowing_within { continue }
    @may_gain[wish.cell] = min(@may_gain[wish.cell], F32(max(room, 0.0) / slowing_within))
    @snags.push(Snag { cell: wish.cell, danger: :seal })
  }
}

// The part of a change that the rubber lets through.
pub fn Rubber.allow(self, cell: Cell, change: F64) -> F64 {
  change * F64(if change < 0.0 { @may_lose[cell] } else { @may_gain[cell] })
}

// Finds where these wishes are held back the most, if that's enough to feel.
pub fn Rubber.resistance(self, wishes: [Wish]) -> Resistance? {
  worst = try wishes.max_by(wish => @held_back(wish))
  strongest = try wishes.max_by(wish => wish.change.abs())
  if @held_back(worst) <= 0.3 * strongest.change.abs() { return none }

  there = position(worst.cell)
  near = @snags.filter(
    snag => snag.danger.is_from_thinning() == (worst.change < 0.0)
      and (position(snag.cell) - there).length() < soft_beyond + 1.0
  )
  var sum = vec3(0.0, 0.0, 0.0)
  for snag in near { sum += position(snag.cell) }
  Resistance {
    danger: try Danger.all.max_by(danger => near.count(snag => snag.danger == danger)),
    at: sum / F64(near.size),
    force: @held_back(worst) / strongest.change.abs(),
  }
}

fn Rubber.held_back(self, wish: Wish) -> F64 {
  (wish.change - @allow(wish.cell, wish.change)).abs()
}

// Wears away a copy of the clay, or of the air, to a margin beyond what's wished for.
fn rehearse(
  filled: [Bool],
  depth: [F64],
  wishes: [Wish],
  is_clay: Bool,
  margin: F64,
) -> List<Snag> {
  sign = if is_clay { 1.0 } else { -1.0 }
  var doomed = List<(F64, Cell)>()
  for wish in wishes {
    left = sign * (depth[wish.cell] + wish.change)
    if filled[wish.cell] == is_clay and left < margin { doomed.push((left, wish.cell)) }
  }

  doomed.sort_by(it => it.0)
  var worn = filled.map(it => it == is_clay)
  stuck = wear_away(edit worn, doomed.map(it => it.1))
  stuck.map(cell => Snag {
    cell,
    danger: danger_of(is_clay, neighbors.is_one_patch(neighbors.filled_around(worn, cell))),
  })
}

// A cell gets stuck either in a sheet or in a thread. A thread of air is a narrow hole.
table danger_of(is_clay: Bool, is_sheet: Bool) -> Danger {
  true  | false => :tear
  true  | true  => :puncture
  false | false => :seal
  false | true  => :weld
}
