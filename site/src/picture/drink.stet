// Builds the coffee, as triangles.
import vectors { vec3 }
import ../rules/coffee { Coffee }
import ../rules/grid { Cell, cell_count, height, position, step_a, step_b, step_c }
import ./skin { Mesh, Vertex }

const up = vec3(0.0, 1.0, 0.0)

// The steps to the four neighbors that are half a width higher, in order round a square.
const rising = [step_a, step_a + step_b + step_c, step_c, -step_b]

// Where the middles of a hollow's highest cells of coffee are.
fn level_of(brim: Int) -> F64 { F64(brim - 1) / 2.0 }

// The lip's skin may barely reach that level, so the top is drawn this far under it.
const freeboard = 0.15

// The level top of every hollow, which is all of the coffee that the clay doesn't hide. It runs on
// as far as the middles of the cells of clay round it, so it leaves no gap and never comes through.
pub fn top(held: Coffee) -> Mesh {
  var bases = Set<Int>(), mesh = Mesh {}
  for cell in held.cells {
    if held.brims[cell] == height(cell) + 2 { _ = bases.add(cell) }
    if held.brims[cell] == height(cell) + 1 {
      for step in rising { _ = bases.add(cell - step) }
    }
  }

  // Each base is under the middle of a square of four triangles.
  for base in bases {
    (brim, first) = (height(base) + 2, mesh.vertices.size)
    square = rising.map(step => base + step) + [base]
    for cell in square {
      at = position(cell)
      mesh.vertices.push(Vertex { at: vec3(at.x, level_of(brim) - freeboard, at.z), normal: up })
    }

    for one in 0..4 {
      other = (one + 1) % 4
      if [one, other, 4].any(corner => held.brims[square[corner]] == brim) {
        mesh.triangles.push((first + one, first + other, first + 4))
      }
    }
  }

  mesh
}

// All of the coffee, for when the clay can be seen through. `depth` is the clay's.
pub fn whole(held: Coffee, depth: [F64]) -> Mesh {
  var is_coffee = List.filled(cell_count, false)
  for cell in held.cells { is_coffee[cell] = true }
  skin.around(is_coffee, (inner, outer) => vertex_between(held, depth, inner, outer))
}

// The coffee ends at the clay's skin or at its own top, whichever comes first.
fn vertex_between(held: Coffee, depth: [F64], inner: Cell, outer: Cell) -> Vertex {
  // The top has to pass above the cells that it closes in.
  level = level_of(held.brims[inner]) + 0.05
  if held.clay.filled[outer] {
    wall = skin.vertex_between(depth, outer, inner)
    if wall.at.y <= level { return Vertex { at: wall.at, normal: -wall.normal } }
  }

  (from, to) = (position(inner), position(outer))
  Vertex { at: from.mix(to, (level - from.y) / (to.y - from.y)), normal: up }
}
