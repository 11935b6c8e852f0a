// The check that decides whether a cell may be filled or emptied. It sees only the cell's 14
// immediate neighbors.
import ./grid { Cell, cell_count, steps }

// Some of a cell's neighbors, with a bit for each of `grid.steps`.
pub type Neighbors = u16 where it <= everyone

pub const everyone: u16 = 0x3fff

// For each neighbor, the other neighbors that it touches.
const touching: [u16; 14] = find_touching()

fn find_touching() -> [u16; 14] {
  var found = [u16(0); 14]
  for one in 0..14 {
    for other in 0..14 {
      if steps.has(steps[other] - steps[one]) { found[one] |= u16(1) << other }
    }
  }

  found
}

pub fn filled_around(filled: [Bool], cell: Cell) -> Neighbors {
  require filled.size == cell_count

  var found: u16 = 0
  for side in 0..14 { found |= u16(filled[cell + steps[side]]) << side }
  found
}

pub fn includes(group: u16, side: Int) -> Bool {
  require 0 <= side < 14

  (group >> side) & 1 == 1
}

// Adds those of `group` that touch the patch.
pub fn spread(patch: u16, group: u16) -> u16 {
  var reached = patch
  for side in 0..14 {
    if includes(patch, side) { reached |= touching[side] }
  }

  reached & group
}

pub fn first_of(group: u16) -> u16 { group & (0 -% group) }

// Whether the group has someone in it, and all of it can be reached from there.
pub fn is_one_patch(group: Neighbors) -> Bool {
  var patch = first_of(group)
  for _ in 0..13 { patch = spread(patch, group) }
  group != 0 and patch == group
}

// A cell is safe to change if the clay round it is one patch, and so is the air.
//
// With no clay round it, the cell would be a piece by itself, and with no air it would be a cavity.
// With two patches of clay it's a bridge between them, and with two of air it's a plug.
pub fn is_safe(clay: Neighbors) -> Bool { is_one_patch(clay) and is_one_patch(clay ^ everyone) }
