import random
import vectors { vec2 }

import ../picture/raster { Patch }
import ../rules/grid { position }
import ../shaping/lump
import ../shaping/tools { Kneader, Tool }
import ./bench { Bench }

pub fn any_kneader(edit dice: random.Rng) -> Tool { :knead(Kneader.all[dice.below(6)]) }

// Turns the view, presses a tool of any size on the clay, drags it twice, and lets go.
pub fn use_anywhere(edit work: Bench, tool: Tool, edit dice: random.Rng) {
  work.obey(:turn(6.3 * dice.float(), 2.0 * dice.float() - 1.0))
  cells = lump.filled_cells(work.dough.clay.filled)
  if cells.is_empty() { return }
  var spot = work.camera.axes().seen(position(cells[dice.below(cells.size)])).xy()
  radius = (1.8 + 0.4 * F64(dice.below(9))) * if tool is :knead(_) { 1.0 } else { 0.6 }
  work.obey(:press(tool, radius, spot))
  for _ in 0..2 {
    for _ in 0..8 { work.step() }
    spot += vec2(dice.float() - 0.5, dice.float() - 0.5) * 16.0
    work.obey(:drag(spot))
  }

  for _ in 0..8 { work.step() }
  work.obey(:stop)
}

// The patches of background that the clay closes off. One more is the outside.
pub fn holes_in(patch: Patch) -> Int { count_patches(patch, false) - 1 }

// The separate patches of clay.
pub fn pieces_in(patch: Patch) -> Int { count_patches(patch, true) }

fn count_patches(patch: Patch, is_clay: Bool) -> Int {
  var is_open = patch.bytes.chunks(4).map(pixel => (pixel[3] > 128) == is_clay), patches = 0
  while is_open.find(true) is some(first) {
    var waiting: List<Int> = [first]
    while waiting.pop() is some(pixel) {
      if is_open.get(pixel) != true { continue }
      is_open[pixel] = false
      waiting.extend([pixel - 1, pixel + 1, pixel - patch.width, pixel + patch.width])
    }

    patches += 1
  }

  patches
}
