// Works the bench's tools at random, and measures what a student would see.
import random
import vectors { vec2 }

import ../picture/camera { Frame, Spot }
import ../picture/helpers { clay_in, drawn, spread }
import ../picture/model { Look }
import ../rules/grid { position }
import ../shaping/helpers as lumps { any_radius }
import ../shaping/tools { Kneader, Tool }
import ./bench { Bench, Order }

pub fn any_kneader(edit dice: random.Rng) -> Tool { :knead(Kneader.all[dice.below(6)]) }

// The order that the page sends for a press at this tool size.
pub fn pressing(tool: Kneader, size: Int, spot: Spot) -> Order {
  :press(:knead(tool), Tool.knead(tool).radius(size), spot)
}

pub fn run(edit work: Bench, steps: Int) {
  for _ in 0..steps { work.step() }
}

// Turns the view, presses a tool of any size on the clay, drags it twice, and lets go.
pub fn use_anywhere(edit work: Bench, tool: Tool, edit dice: random.Rng) {
  work.obey(:turn(6.3 * dice.float(), 2.0 * dice.float() - 1.0))
  cells = work.lump.clay.cells()
  if cells.is_empty() { return }
  var spot = work.camera.axes().seen(position(cells[dice.below(cells.size)])).xy()
  work.obey(:press(tool, any_radius(tool, edit dice), spot))
  for _ in 0..2 {
    for _ in 0..8 { work.step() }
    spot += vec2(dice.float() - 0.5, dice.float() - 0.5) * 16.0
    work.obey(:drag(spot))
  }

  for _ in 0..8 { work.step() }
  work.obey(:stop)
}

// What a student sees of the bench, quiver and all, at ten pixels to a cell width.
pub type Screen { is_clay: List<Bool> }

const side = 310
const frame = Frame { width: 310.0, height: 310.0 }

pub fn Screen.new(work: Bench, look: Look = :skin) -> Screen {
  patch = drawn(work.lump, work.camera, side, look: look, jelly: work.jelly, glow: work.glow)
  var is_clay = List.filled(side * side, false)
  for place, is_covered in clay_in(patch) {
    is_clay[(patch.top + place / patch.width) * side + patch.left + place % patch.width] =
      is_covered
  }

  Screen { is_clay }
}

// The pixels of background that the clay closes off, in all the holes.
pub fn Screen.holes(self) -> List<Int> {
  var is_other = copy @is_clay
  _ = spread(edit is_other, side, 0)
  List.filled_by(side * side, it => it).filter(pixel => not is_other[pixel])
}

// The pixels of the hole at this spot. There are none if it isn't in one.
pub fn Screen.hole_at(self, spot: Spot) -> List<Int> {
  at = frame.pixel_at(spot)
  var is_other = copy @is_clay
  found = spread(
    edit is_other,
    side,
    at.y.round().to_int_clamped(0, side) * side + at.x.round().to_int_clamped(0, side),
  )
  if found.has(0) { [] } else { found }
}

pub fn spot_of(pixel: Int) -> Spot { frame.spot_at(F64(pixel % side), F64(pixel / side)) }

// How many cell widths this spot is from the nearest pixel of clay.
pub fn Screen.distance_to_clay(self, spot: Spot) -> F64 {
  var least = 99.0
  for pixel, is_clay in @is_clay {
    if is_clay { least = min(least, (spot_of(pixel) - spot).length()) }
  }

  least
}

// How many cell widths across is the widest disc of background that's centered on one of these.
pub fn Screen.gap_in(self, pixels: [Int]) -> F64 {
  var left = pixels.filter(pixel => not @is_clay[pixel]), radius = 0
  while not left.is_empty() and radius < 20 {
    radius += 1
    left.retain(pixel => @is_clear_round(pixel, radius))
  }

  F64(max(2 * radius - 1, 0)) / 10.0
}

fn Screen.is_clear_round(self, pixel: Int, radius: Int) -> Bool {
  for x in -radius..=radius {
    for y in -radius..=radius {
      if x * x + y * y <= radius * radius and @is_clay.get(pixel + y * side + x) == true {
        return false
      }
    }
  }

  true
}
