import random
import vectors { vec2, vec3 }

import ../shaping/helpers { made, recount }
import ../shaping/rubber { Danger }
import ../shaping/shapes { Shape }
import ../shaping/tools { Kneader }
import ../studio/bench { Bench }
import ../studio/helpers as hands { any_kneader, use_anywhere }

expect tetrahedra.size == 24

test "a ball's skin is round, and faces outward" {
  for vertex in of(made(:ball)).vertices {
    expect vertex.at.length().is_near(7.07, 0.05)
    expect vertex.normal.dot(vertex.at.normalize_or_zero()) > 0.995
  }
}

test "each shape's skin is watertight, and has as many handles as the clay has tunnels" {
  lump = made(Shape.all[each(0..5)])
  mesh = of(lump)
  var edges = Map<(Int, Int), Int>()
  for (a, b, c) in mesh.triangles {
    for (from, to) in [(a, b), (b, c), (c, a)] {
      edges.get_or_insert((min(from, to), max(from, to)), 0) += 1
    }
  }

  expect edges.all((_, uses) => uses == 2)
  counts = lump.clay.counts
  expect mesh.vertices.size - edges.size + mesh.triangles.size
    == 2 * (counts.pieces + counts.cavities - counts.tunnels)
}

// For each vertex, the far side of each triangle that it's a corner of.
fn rims_of(mesh: Mesh) -> List<List<(Int, Int)>> {
  var rims = mesh.vertices.map(_ => List<(Int, Int)>())
  for (a, b, c) in mesh.triangles {
    for (corner, from, to) in [(a, b, c), (b, c, a), (c, a, b)] { rims[corner].push((from, to)) }
  }

  rims
}

// Whether the sides join up into one ring. If not, the skin is torn or pinched there.
fn is_one_ring(rim: [(Int, Int)]) -> Bool {
  var left: List<(Int, Int)> = copy rim
  (first, second) = left.pop() else return false
  var end = second
  while end != first {
    (from, to) =
      left.swap_remove(left.find_where(it => it.0 == end or it.1 == end) else return false)
    end = if from == end { to } else { from }
  }

  left.is_empty()
}

// For each vertex, the first vertex of the separate sheet of skin that it's in.
fn sheets_of(rims: [List<(Int, Int)>]) -> List<Int> {
  var sheets = List.filled(rims.size, -1)
  for first in 0..rims.size {
    var waiting: List<Int> = [first]
    while waiting.pop() is some(vertex) {
      if sheets[vertex] >= 0 { continue }
      sheets[vertex] = first
      for (from, to) in rims[vertex] { waiting.extend([from, to]) }
    }
  }

  sheets
}

// Whether a line that goes from the point toward higher z passes through the triangle.
fn is_ahead(mesh: Mesh, triangle: (Int, Int, Int), point: Point) -> Bool {
  a = mesh.vertices[triangle.0].at - point
  b = mesh.vertices[triangle.1].at - point
  c = mesh.vertices[triangle.2].at - point
  (u, v, w) = (b.x * c.y - b.y * c.x, c.x * a.y - c.y * a.x, a.x * b.y - a.y * b.x)
  u * v > 0.0 and v * w > 0.0 and (u * a.z + v * b.z + w * c.z) * u > 0.0
}

// This keeps a line from running exactly along a triangle's side.
const nudge = vec3(0.000_131, 0.000_217, 0.0)

// Pieces, tunnels and cavities, from the triangles alone. A sheet lines a cavity if it's inside an
// odd number of others, and each handle lowers its corners - sides + triangles by two.
fn counts_in(mesh: Mesh) -> (Int, Int, Int) {
  rims = rims_of(mesh)
  expect rims.all(rim => is_one_ring(rim))
  sheets = sheets_of(rims)
  var pieces = 0, cavities = 0
  for vertex, sheet in sheets {
    if vertex != sheet { continue }
    point = mesh.vertices[vertex].at + nudge
    walls = mesh.triangles.count(it => sheets[it.0] != sheet and is_ahead(mesh, it, point))
    if walls % 2 == 0 { pieces += 1 } else { cavities += 1 }
  }

  (pieces, pieces + cavities - (mesh.vertices.size - mesh.triangles.size / 2) / 2, cavities)
}

// Smoothing could close a hole, or thin a strand to nothing, and still leave the same triangles. So
// this asks whether the cells that are a quarter of a width from the skin are on the right side.
fn runs_between_cells(mesh: Mesh, lump: Lump) -> Bool {
  every cell, depth in lump.depth {
    if 0.25 < depth.abs() < 0.3 {
      point = position(cell) + nudge
      (mesh.triangles.count(it => is_ahead(mesh, it, point)) % 2 == 1) == lump.clay.filled[cell]
    }
  }
}

test "a lump that's been kneaded, glued and punched has a skin with just its holes" {
  set_time_limit(5m)
  seed = each(0..25)
  var work = Bench(), dice = random.new(seed)
  work.obey(:start_with(Shape.all[seed % 5]))
  for tool in [any_kneader(edit dice), :glue, :punch, :glue, any_kneader(edit dice)] {
    use_anywhere(edit work, tool, edit dice)
    expect counts_in(of(work.lump)) == recount(work.lump)
  }

  expect runs_between_cells(of(work.lump), work.lump)
}

test "so does one that's been kneaded for as far as the rubber lets it" {
  set_time_limit(5m)
  (shape, tool, x, danger) = each(
    (Shape.doughnut, Kneader.pinch, 6.5, Danger.tear),
    (:doughnut, :swell, 0.0, :seal),
    (:coconut, :dent, 0.0, :puncture),
  )
  var work = Bench()
  work.obey(:start_with(shape))
  work.obey(:press(:knead(tool), 3.0, vec2(x, 0.0)))
  for _ in 0..120 { work.step() }
  mesh = of(work.lump)
  expect work.report().danger == danger
  expect counts_in(mesh) == recount(made(shape)) and runs_between_cells(mesh, work.lump)
}

test "so does a ragged sponge, full of crumbs, pinholes and bubbles" {
  set_time_limit(5m)
  var dice = random.new(each(0..20))
  sponge = Lump.from_depth(List.filled_by(cell_count, cell => {
    point = position(cell)
    if point.length() < 8.0 { (0.5 + point.x / 5.0).clamp(0.12, 0.88) - dice.float() } else { -1.0 }
  }))

  (pieces, tunnels, cavities) = recount(sponge)
  expect pieces > 10 and tunnels > 10 and cavities > 10
  expect counts_in(of(sponge)) == (pieces, tunnels, cavities)
}
