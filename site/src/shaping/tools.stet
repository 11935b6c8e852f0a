// The tools, their sizes, and what each of the kneading ones wishes for.
import ../rules/grid { Cell, Point, position, steps }
import ./arithmetic { fade }
import ./field

pub type Kneader = pull | push | dent | pinch | swell | smooth

pub type Tool = knead(Kneader) | punch | glue

pub const kneading_tools: List<Tool> = Kneader.all.map(kneader => Tool.knead(kneader))
pub const cutting_tools: List<Tool> = [:punch, :glue]

// Sizes run from 1 up to this.
pub const largest_size = 9

// This is in cell widths. The punch and the glue are finer than a hand.
pub fn Tool.radius(self, size: Int) -> F64 {
  (1.4 + 0.4 * F64(size)) * if self is :knead(_) { 1.0 } else { 0.6 }
}

// `radius` is in cell widths.
pub data Brush { tool: Kneader, radius: F64 }

// Where a tool is, how far it's going in this step, and the way back to the person's eye.
pub data Hand { at: Point, motion: Point, toward: Point }

// How far a dent, a pinch or a swelling moves the skin in a step.
const pressing_speed = 0.16

pub fn Brush.wish(self, hand: Hand, cell: Cell, depth: [F64]) -> F64 {
  offset = position(cell) - hand.at
  grip = @grip(offset, hand.toward)

  // Every tool smooths a little, and further out than it grips, so that it leaves no sharp rim.
  softening = max(grip, fade(offset.length(), 1.3 * @radius, 2.6 * @radius))
  if softening == 0.0 { return 0.0 }
  rounding = softening * bumpiness(depth, cell)
  match @tool {
    :pull => {
      // The fingers keep hold of a ball of clay, so what's drawn out doesn't end in a spike.
      held = 0.62 * @radius - (offset - hand.motion).length()
      change = carried(depth, cell, hand.motion * grip) + 0.25 * rounding
      max(change, min(held - depth[cell], hand.motion.length()))
    }
    :push => carried(depth, cell, hand.motion * grip) + 0.2 * rounding
    :dent => 0.3 * rounding - pressing_speed * grip
    :pinch => 0.7 * (rounding - pressing_speed * grip)
    :swell => 0.3 * rounding + pressing_speed * grip
    :smooth => 1.2 * grip * rounding
  }
}

// How firmly the tool holds a place that's this far from it, from 0 to 1.
fn Brush.grip(self, offset: Point, toward: Point) -> F64 {
  match @tool {
    :pull => fade(offset.length(), 0.8 * @radius, 2.2 * @radius)

    // These work on all that's under them, right through to the back.
    :push | :pinch => fade(offset.cross(toward).length(), 0.3 * @radius, 2.0 * @radius)
    :dent => fade(offset.length(), 0.2 * @radius, 1.4 * @radius)
    else => fade(offset.length(), 0.7 * @radius, 2.0 * @radius)
  }
}

// The change that brings a cell the clay from just behind it.
fn carried(depth: [F64], cell: Cell, motion: Point) -> F64 {
  field.sample_closely(depth, position(cell) - motion) - depth[cell]
}

// The change that would bring a cell level with its neighbors.
pub fn bumpiness(depth: [F64], cell: Cell) -> F64 {
  var sum = 0.0
  for step in steps { sum += depth[cell + step] }
  sum / 14.0 - depth[cell]
}
