import ../shaping/helpers { made }
import ../shaping/shapes { Shape }

expect tetrahedra.size == 24

test "a ball's skin is round, and faces outward" {
  for vertex in of(made(:ball)).vertices {
    expect vertex.at.length().is_near(7.07, 0.05)
    expect vertex.normal.dot(vertex.at.normalize_or_zero()) > 0.995
  }
}

test "each shape's skin is watertight, and has as many handles as the clay has tunnels" {
  dough = made(Shape.all[each(0..5)])
  mesh = of(dough)
  var edges = Map<(Int, Int), Int>()
  for (a, b, c) in mesh.triangles {
    for (from, to) in [(a, b), (b, c), (c, a)] {
      edges.get_or_insert((min(from, to), max(from, to)), 0) += 1
    }
  }

  expect edges.all((_, uses) => uses == 2)
  counts = dough.clay.counts
  expect mesh.vertices.size - edges.size + mesh.triangles.size
    == 2 * (counts.pieces + counts.cavities - counts.tunnels)
}
