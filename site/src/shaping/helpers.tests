import random

import ../rules/holes
import ./lump { Lump }
import ./shapes { Shape }
import ./tools { Tool }

pub fn made(shape: Shape) -> Lump { Lump.ready_made(shape) }

pub fn any_radius(tool: Tool, edit dice: random.Rng) -> F64 { tool.radius(1 + dice.below(9)) }

// Pieces, tunnels and cavities, counted afresh.
pub fn recount(lump: Lump) -> (Int, Int, Int) {
  found = holes.count(lump.clay.filled)
  (found.pieces, found.tunnels, found.cavities)
}

pub fn keeps_the_rules(after: Lump, before: Lump) -> Bool {
  recount(after) == recount(before)
    and after.clay.filled.count(it => it) == before.clay.filled.count(it => it)
    and after.depth.map(it => it > 0.0) == after.clay.filled
}
