// Counts a shape's pieces, tunnels and sealed cavities, by looking at the whole grid.
import ./grid { Cell, cell_count, step_a, step_b, step_c, steps }
import ./neighbors { Neighbors, includes }
import ./regions
import ./safety

part euler_proof

pub data Counts { pieces: Int, tunnels: Int, cavities: Int }

pub fn count(filled: [Bool]) -> Counts {
  require filled.size == cell_count
  claim never panics
  claim terminates

  pieces = regions.find(filled, true).seeds.size

  // One region of air is the outside.
  cavities = regions.find(filled, false).seeds.size - 1

  // For any solid, Euler's number is pieces - tunnels + cavities.
  Counts { pieces, tunnels: pieces + cavities - euler_number(filled), cavities }
}

// Take a point for each filled cell, a line for each two that touch, a triangle for each three and
// a tetrahedron for each four. Euler's number is points - lines + triangles - tetrahedra.
pub fn euler_number(filled: [Bool]) -> Int {
  claim result == shares_before(filled, cell_count)
  claim -26 * cell_count <= result <= 26 * cell_count
  claim never panics

  var total = 0
  for cell in 0..cell_count { total += share(filled, cell) }

  total
}

pub spec fn shares_before(filled: [Bool], end: Int) -> Int {
  if 0 < end <= cell_count { shares_before(filled, end - 1) + share(filled, end - 1) } else { 0 }
}

// Each line, triangle and tetrahedron is counted at one of its corners: the one from which the
// steps a, b and c lead to the others.
pub fn share(filled: [Bool], cell: Int) -> Int {
  require 0 <= cell < cell_count
  claim -26 <= result <= 26

  if not is_filled(filled, cell) { return 0 }
  share_of(
    is_filled(filled, cell + step_a),
    is_filled(filled, cell + step_b),
    is_filled(filled, cell + step_c),
    is_filled(filled, cell + step_a + step_b),
    is_filled(filled, cell + step_a + step_c),
    is_filled(filled, cell + step_b + step_c),
    is_filled(filled, cell + step_a + step_b + step_c),
  )
}

fn share_of(a: Bool, b: Bool, c: Bool, ab: Bool, ac: Bool, bc: Bool, abc: Bool) -> Int {
  // The far corner touches all the others, so each figure without it cancels one that has it.
  if abc { return 0 }
  lines = Int(a) + Int(b) + Int(c) + Int(ab) + Int(ac) + Int(bc)
  triangles =
    Int(a and ab) + Int(a and ac) + Int(b and ab) + Int(b and bc) + Int(c and ac) + Int(c and bc)
  1 - lines + triangles
}

fn is_filled(filled: [Bool], cell: Int) -> Bool { 0 <= cell < filled.size and filled[cell] }
