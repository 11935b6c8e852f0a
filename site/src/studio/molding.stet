// The page's own hands, which knead the lump toward a ready-made shape that's resized to suit it.
// They go by the same rules as anyone's, so they only get there if the counts match.
import ../rules/clay { Clay, is_kneaded_from }
import ../rules/grid { Cell, Point, position }
import ../rules/holes { Counts }
import ../rules/pieces { keeps_pieces }
import ../shaping/arithmetic { fade, mix }
import ../shaping/hoop { Hoop }
import ../shaping/kneading
import ../shaping/likeness { counts_of, fewest_cells, has_shape, most_cells }
import ../shaping/lump { Lump }
import ../shaping/rubber { Resistance }
import ../shaping/shapes { Shape }
import ../shaping/tools

// `impossible` has the counts that the goal needs. In every other case they matched. `stuck` means
// that the amount of clay would do too, but these hands didn't find a way.
pub type Outcome = reached | impossible(Counts) | too_little_clay | too_much_clay | stuck

// The shape that the clay is drawn toward in one step.
type Mold = rounding(hoop: Hoop, progress: F64) | stage(F64) | whole(shape: Shape, center: Point)

// `molds` has one for each step that's left, with the next at the end. They're all used at `scale`
// times their ready-made size.
pub type Molding { pub readonly goal: Shape, scale: F64, molds: List<Mold>, tries: Int = 1 }

const one_tunnel = Counts { pieces: 1, tunnels: 1, cavities: 0 }
const rounding_steps = 130
const doughnut_to_mug_steps = 260.0
const settling_steps = 35
const most_tries = 3

pub fn Molding.new(lump: Lump, goal: Shape) -> Molding {
  scale = likeness.scale_for(lump.clay, goal)

  // With the wrong amount of clay there's nothing to try, so the page says so at once.
  if judge(lump.clay, goal) is :too_little_clay | :too_much_clay {
    return Molding { goal, scale, molds: [] }
  }

  Molding { goal, scale, molds: plan(lump, goal, closest_stage(lump, scale)).reversed() }
}

pub fn Molding.step(edit self, edit lump: Lump) -> Resistance? {
  claim is_kneaded_from(lump.clay, old lump.clay) and keeps_pieces(lump.clay, old lump.clay)
  claim lump.is_handmade == (old lump.is_handmade and lump.clay == old lump.clay)

  mold = try @molds.pop()
  earlier = copy lump.clay
  felt = kneading.knead(edit lump, (cell, depth) => mold.wish(@scale, cell, depth))
  if lump.clay != earlier { lump.is_handmade = false }

  // A tunnel that was missed has been squeezed small by now, which makes it easier to find.
  if @outcome(lump) == :stuck and @tries < most_tries {
    @tries += 1
    @molds = plan(lump, @goal, none).reversed()
  }

  felt
}

// It's none until the work is over.
pub fn Molding.outcome(self, lump: Lump) -> Outcome? {
  claim (result == :reached) == (@molds.is_empty() and has_shape(lump.clay, @goal))

  if @molds.is_empty() { judge(lump.clay, @goal) } else { none }
}

// The shape is announced just when it's there, the holes get the blame just when they're wrong, and
// otherwise the amount does, just when it could never pass.
pub spec fn is_fair(verdict: Outcome, clay: Clay, goal: Shape) -> Bool {
  (verdict == :reached) == has_shape(clay, goal)
    and (verdict is :impossible(_)) == (holes.count(clay.filled) != counts_of(goal))
    and match verdict {
      :impossible(needed) => needed == counts_of(goal)
      :too_little_clay => clay.size < fewest_cells(goal)
      :too_much_clay => clay.size > most_cells(goal)
      :reached | :stuck => fewest_cells(goal) <= clay.size <= most_cells(goal)
    }
}

fn judge(clay: Clay, goal: Shape) -> Outcome {
  claim is_fair(result, clay, goal)

  if clay.counts != counts_of(goal) { return :impossible(counts_of(goal)) }
  if has_shape(clay, goal) { return :reached }
  if clay.size < fewest_cells(goal) { return :too_little_clay }
  if clay.size > most_cells(goal) { return :too_much_clay }
  :stuck
}

// A lump with one tunnel goes by way of the doughnut, even toward a ball. Any other lump is pressed
// straight toward its goal.
fn plan(lump: Lump, goal: Shape, stage: F64?) -> List<Mold> {
  if goal == :ball and lump.clay.counts == counts_of(:ball) { return roll_to_middle(lump) }
  straight = List.filled(rounding_steps, Mold.whole(goal, Point.zero()))
  if lump.clay.counts != one_tunnel { return straight }
  match goal {
    :mug => route(lump, stage, 1.0)
    :doughnut => route(lump, stage, 0.0)
    _ if stage == 0.0 => straight
    else => route(lump, stage, 0.0) + straight
  }
}

// The ball starts where the lump is, since a mold that's far off has no hold on a small one.
fn roll_to_middle(lump: Lump) -> List<Mold> {
  var start = Point.zero()
  for cell in lump.clay.cells() { start += position(cell) / F64(lump.clay.size) }

  arrival = F64(rounding_steps - settling_steps)
  List.filled_by(rounding_steps, done => Mold.whole(:ball, start * fade(F64(done), 0.0, arrival)))
}

// Leads from one stage to another. A lump that isn't at any is first rounded into a doughnut.
fn route(lump: Lump, stage: F64?, last: F64) -> List<Mold> {
  var molds = List<Mold>()
  if stage is none and hoop.around_tunnel(lump) is some(found) {
    molds =
      List.filled_by(rounding_steps, done => Mold.rounding(found, F64(done) / F64(rounding_steps)))
  }

  first = stage else 0.0
  count = ((last - first).abs() * doughnut_to_mug_steps).to_int_clamped(0, 1000)
  for done in 0..count { molds.push(:stage(mix(first, last, F64(done) / F64(count)))) }

  molds + List.filled(settling_steps, Mold.stage(last))
}

// The stage between the doughnut and the mug that the lump is at, if it's close to one.
fn closest_stage(lump: Lump, scale: F64) -> F64? {
  points = lump.clay.cells().map(cell => position(cell) / scale)
  stages = List.filled_by(21, n => F64(n) / 20.0)
  stage = try stages.min_by(it => points.count(point => shapes.doughnut_to_mug(it, point) < 0.0))
  strays = points.count(point => shapes.doughnut_to_mug(stage, point) < -0.8)
  if strays * 100 < points.size { stage } else { none }
}

fn Mold.wish(self, scale: F64, cell: Cell, depth: [F64]) -> F64 {
  point = position(cell)
  (wanted, speed) = match self {
    :rounding(found, progress) => (found.depth_at(progress, scale, point), 0.3)
    :stage(stage) => (scale * shapes.doughnut_to_mug(stage, point / scale), 0.3)
    :whole(shape, center) => (scale * shape.depth_at((point - center) / scale), 0.12)
  }

  // The further there is to go, the nearer this comes to full speed. Smoothing makes a thin wall
  // retreat from its rim, where it's free to move.
  gap = wanted - depth[cell]
  effort = gap / (gap.abs() + 0.6)
  speed * effort + 0.7 * effort * effort * tools.bumpiness(depth, cell)
}
