// Builds the smooth skin, as triangles.
//
// Any four cells that all touch make a tetrahedron, and the skin cuts each of those between its
// filled corners and its empty ones. So the skin has just the holes that the cells have.
import ../rules/grid { Cell, Point, cell_count, position, steps }
import ../shaping/field
import ../shaping/lump { Lump, crossing }
import ../shaping/wearing { wear_away }

pub data Vertex { at: Point, normal: Point }

// Each triangle has the positions of three vertices.
pub data Mesh { vertices: List<Vertex> = [], triangles: List<(Int, Int, Int)> = [] }

// The skin round a cell that's less deep than this may be too fine to cover a pixel.
const faintest = 0.3

// A hair is drawn as if it were this deep, which makes it about ⅓ of a cell width across.
const hair_depth = 0.5

// The steps from a cell to the other corners of each of the 24 tetrahedra that it's in.
const tetrahedra: List<[Int; 3]> = find_tetrahedra()

fn find_tetrahedra() -> List<[Int; 3]> {
  var found = List<[Int; 3]>()
  for a in steps {
    for b in steps {
      for c in steps {
        all_touch = steps.has(b - a) and steps.has(c - a) and steps.has(c - b)
        if a < b < c and all_touch { found.push([a, b, c]) }
      }
    }
  }

  found
}

pub fn of(lump: Lump) -> Mesh {
  filled = lump.clay.filled
  var depth = copy lump.depth
  for is_clay in [true, false] { widen_hairs(edit depth, filled, is_clay) }
  around(filled, (inner, outer) => vertex_between(depth, inner, outer))
}

// `vertex_at` says where the skin passes between a filled cell and an empty neighbor.
pub fn around(filled: [Bool], vertex_at: fn(Cell, Cell) -> Vertex) -> Mesh {
  var mesh = Mesh {}, numbers = Map<Int, Int>(), surface = List<Cell>()
  for cell in grid.flagged_cells(filled) {
    for step in steps {
      if filled[cell + step] { continue }
      if surface.last() != cell { surface.push(cell) }
      numbers[edge(cell, cell + step)] = mesh.vertices.size
      mesh.vertices.push(vertex_at(cell, cell + step))
    }
  }

  for cell in surface {
    for others in tetrahedra { cut(filled, numbers, cell, others, edit mesh.triangles) }
  }

  for _ in 0..2 { mesh.relax() }
  mesh
}

// Gives every hair of clay, or of air, enough depth to be seen. A faint cell is left as it is only
// if it's a mere bump on a deeper one, which the counts don't depend on.
fn widen_hairs(edit depth: [F64], filled: [Bool], is_clay: Bool) {
  sign = if is_clay { 1.0 } else { -1.0 }
  faint = grid.flagged_cells(depth.map(it => 0.0 < sign * it < faintest))
  bumps = faint
    .filter(cell => steps.any(step => sign * depth[cell + step] >= faintest))
    .sorted_by(cell => sign * depth[cell])
  var worn: List<Bool> = copy filled
  _ = wear_away(edit worn, bumps, is_clay: is_clay)
  for cell in faint {
    if worn[cell] == is_clay { depth[cell] = sign * hair_depth }
  }
}

// Moves each vertex to the middle of the triangles round it, which irons out the grid's grain.
fn Mesh.relax(edit self) {
  zero = Point.zero()
  var sums = List.filled(@vertices.size, (zero, zero, 0.0))
  for (a, b, c) in @triangles {
    at = @vertices[a].at + @vertices[b].at + @vertices[c].at
    normal = @vertices[a].normal + @vertices[b].normal + @vertices[c].normal
    for corner in [a, b, c] {
      edit sum = sums[corner]
      sum = (sum.0 + at, sum.1 + normal, sum.2 + 3.0)
    }
  }

  @vertices =
    sums.map(((at, normal, count)) => Vertex { at: at / count, normal: normal.normalize_or_zero() })
}

fn edge(inner: Int, outer: Int) -> Int { inner * cell_count + outer }

pub fn vertex_between(depth: [F64], inner: Cell, outer: Cell) -> Vertex {
  along = crossing(depth[inner], depth[outer])
  Vertex {
    at: position(inner).mix(position(outer), along),
    normal: -field.slope(depth, inner).mix(field.slope(depth, outer), along).normalize_or_zero(),
  }
}

// Adds one tetrahedron's triangles, unless an earlier filled cell has done that already.
fn cut(
  filled: [Bool],
  numbers: Map<Int, Int>,
  a: Cell,
  others: [Int; 3],
  edit triangles: List<(Int, Int, Int)>,
) {
  // The other corners are put in order, with the filled ones first.
  var corners = [0; 3], inside = 0, outside = 0
  for step in others {
    if not filled[a + step] {
      outside += 1
      corners[3 - outside] = a + step
    } else if step > 0 {
      corners[inside] = a + step
      inside += 1
    } else {
      return
    }
  }

  [b, c, d] = corners
  match inside {
    0 => triangles.push((numbers[edge(a, b)], numbers[edge(a, c)], numbers[edge(a, d)]))
    1 => {
      triangles.push((numbers[edge(a, c)], numbers[edge(a, d)], numbers[edge(b, d)]))
      triangles.push((numbers[edge(a, c)], numbers[edge(b, c)], numbers[edge(b, d)]))
    }
    2 => triangles.push((numbers[edge(a, d)], numbers[edge(b, d)], numbers[edge(c, d)]))
    else => {}
  }
}
