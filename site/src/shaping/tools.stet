// The tools, and what each of the kneading ones wishes for.
import ../rules/grid { Cell, Point, position, steps }
import ./field { fade }

pub type Tool = pull | push | dent | swell | smooth

// `radius` is in cell widths.
pub data Brush { tool: Tool, radius: F64 }

// Where a tool is, how far it's going in this step, and the way back to the person's eye.
pub data Hand { at: Point, motion: Point, toward: Point }

// How far a dent or a swelling moves the skin in a step.
const pressing_speed = 0.16

pub fn Brush.wish(self, hand: Hand, cell: Cell, depth: [F64]) -> F64 {
  offset = position(cell) - hand.at
  grip = @grip(offset, hand.toward)
  if grip == 0.0 { return 0.0 }
  rounding = grip * bumpiness(depth, cell)
  match @tool {
    :pull => {
      // The fingers keep hold of a ball of clay, so what's drawn out doesn't end in a spike.
      held = 0.62 * @radius - (offset - hand.motion).length()
      change = carried(depth, cell, hand.motion * grip) + 0.35 * rounding
      max(change, min(held - depth[cell], hand.motion.length()))
    }
    :push => carried(depth, cell, hand.motion * grip) + 0.2 * rounding
    :dent => 0.4 * rounding - pressing_speed * grip
    :swell => 0.4 * rounding + pressing_speed * grip
    :smooth => 1.2 * rounding
  }
}

// How firmly the tool holds a place that's this far from it, from 0 to 1.
fn Brush.grip(self, offset: Point, toward: Point) -> F64 {
  match @tool {
    :pull => fade(offset.length(), 0.8 * @radius, 2.2 * @radius)

    // A push moves all that's under it, right through to the back.
    :push => fade(offset.cross(toward).length(), 0.3 * @radius, 2.0 * @radius)
    :smooth => fade(offset.length(), @radius, 1.8 * @radius)
    else => fade(offset.length(), 0.3 * @radius, 1.3 * @radius)
  }
}

// The change that brings a cell the clay from just behind it.
fn carried(depth: [F64], cell: Cell, motion: Point) -> F64 {
  field.sample_closely(depth, position(cell) - motion) - depth[cell]
}

// The change that would bring a cell level with its neighbors.
fn bumpiness(depth: [F64], cell: Cell) -> F64 {
  var sum = 0.0
  for step in steps { sum += depth[cell + step] }
  sum / 14.0 - depth[cell]
}
