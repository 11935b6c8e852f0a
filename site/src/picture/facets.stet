// Builds the cells as they really are. Each has eight hexagons and six squares, one for each
// neighbor, and only those that face the air are made.
import vectors { vec3 }

import ../rules/grid { Point, position, steps }
import ../shaping/field { directions }
import ./skin { Mesh, Vertex }

// The corners of each face, in order round it.
const faces: List<List<Point>> = directions.map(face_toward)

fn face_toward(neighbor: Point) -> List<Point> {
  // A cell's corners are half a width along one axis, and a quarter along another.
  quarters =
    List.filled_by(125, n => vec3(F64(n % 5 - 2), F64(n / 5 % 5 - 2), F64(n / 25 - 2)) / 4.0)
  corners = quarters.filter(
    it => it.length_squared() == 0.3125 and (it - neighbor).length_squared() == 0.3125
  )
  across = corners[0] - neighbor / 2.0
  corners.sorted_by(it => it.dot(neighbor.cross(across)).atan2(it.dot(across)))
}

pub fn of(filled: [Bool]) -> Mesh {
  var mesh = Mesh {}
  for cell in grid.flagged_cells(filled) {
    for side, step in steps {
      if filled[cell + step] { continue }
      first = mesh.vertices.size
      normal = directions[side].normalize_or_zero()
      for corner in faces[side] {
        mesh.vertices.push(Vertex { at: position(cell) + corner, normal })
      }

      for last in first + 2..mesh.vertices.size { mesh.triangles.push((first, last - 1, last)) }
    }
  }

  mesh
}

expect faces.count(it => it.size == 6) == 8 and faces.count(it => it.size == 4) == 6
expect of(grid.cells_where(point => point.length() == 0.0)).triangles.size == 8 * 4 + 6 * 2
