// The check that decides whether a cell may be filled or emptied. It sees only the cell's 14
// immediate neighbors.
import ./grid { Cell, cell_count, steps }

// Some of a cell's neighbors, with a bit for each of `grid.steps`.
pub type Neighbors = u16 where it <= everyone

pub const everyone: u16 = 0x3fff

// For each neighbor, the other neighbors that it touches.
const touching: [u16; 14] = find_touching()

fn find_touching() -> [u16; 14] {
  var found = [u16(0); 14]
  for one in 0..14 {
    for other in 0..14 {
      if steps.has(steps[other] - steps[one]) { found[one] |= u16(1) << other }
    }
  }

  found
}

pub fn filled_around(filled: [Bool], cell: Cell) -> Neighbors {
  require filled.size == cell_count
  claim every side in 0..14 { includes(result, side) == filled[cell + steps[side]] }

  var found: u16 = 0
  for side in 0..14 { found |= u16(filled[cell + steps[side]]) << side }
  found
}

pub fn includes(group: u16, side: Int) -> Bool {
  require 0 <= side < 14

  (group >> side) & 1 == 1
}

// Adds those of `group` that touch the patch.
fn spread(patch: u16, group: u16) -> u16 {
  var reached = patch
  for side in 0..14 {
    if includes(patch, side) { reached |= touching[side] }
  }

  reached & group
}

fn first_of(group: u16) -> u16 { group & (0 -% group) }

// Whether the group has someone in it, and all of it can be reached from there.
pub fn is_one_patch(group: Neighbors) -> Bool {
  var patch = first_of(group)
  for _ in 0..13 { patch = spread(patch, group) }
  group != 0 and patch == group
}

// A cell is safe to change if the clay round it is one patch, and so is the air.
//
// With no clay round it, the cell would be a piece by itself, and with no air it would be a cavity.
// With two patches of clay it's a bridge between them, and with two of air it's a plug.
pub fn is_safe(clay: Neighbors) -> Bool { is_one_patch(clay) and is_one_patch(clay ^ everyone) }

pub spec fn member_of(group: Neighbors) -> Int {
  claim if group != 0 { 0 <= result < 14 and includes(group, result) }

  Int(group.trailing_zeros())
}

// If part of a patch touches none of the rest, then there's no rest.
pub proof fn cannot_be_parted(group: Neighbors, part: Neighbors, first: Int) {
  require is_one_patch(group)
    and 0 <= first < 14
    and includes(group, first)
    and includes(part, first)
  require every one in 0..14 {
    every other in 0..14 {
      if includes(group, one) and includes(group, other) and steps.has(steps[other] - steps[one]) {
        includes(part, one) == includes(part, other)
      }
    }
  }

  claim every side in 0..14 {
    if includes(group, side) { includes(part, side) }
  }

  // Spreading can never get out of the part.
  prove spread(part & group, group) == part & group
  prove part & group == group by bits
}
