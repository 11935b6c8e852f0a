// How the clay is lit. The lamps move with the camera, so the side that's in view is never dark.
import vectors { vec3 }
import ../rules/grid { cell_count, step_a, step_b, step_c }
import ../shaping/arithmetic { fade }
import ../shaping/field
import ./camera { Axes }
import ./raster { Color }
import ./skin { Vertex }

const lit_clay = vec3(1.0, 0.7, 0.5)
const plain_clay = vec3(0.89, 0.44, 0.32)
const shaded_clay = vec3(0.33, 0.11, 0.17)
const rim_light = vec3(0.2, 0.33, 0.42)
const black_coffee = vec3(0.2, 0.105, 0.05)
const crema = vec3(0.66, 0.4, 0.19)

// These point toward the main lamp and its highlight, as the camera sees them.
const lamp = vec3(-0.5, 0.68, 0.54)
const highlight = (lamp + vec3(0.0, 0.0, 1.0)).normalize_or_zero()

// The share of the cells round each cell that are filled. A hollow is crowded, and so is dark.
pub fn crowding(filled: [Bool]) -> List<F64> {
  var blurred = filled.map(it => F64(Int(it)))
  for step in [step_a, step_b, -step_c, step_a + step_b + step_c] {
    blurred = smeared(blurred, step)
  }

  blurred
}

// Averages each value with four on either side of it, along one diagonal of the grid.
fn smeared(values: [F64], step: Int) -> List<F64> {
  var means = List.filled(cell_count, 0.0)
  for cell in step..cell_count - 4 * step {
    dropped = if cell >= 5 * step { values[cell - 5 * step] } else { 0.0 }
    means[cell] = means[cell - step] + (values[cell + 4 * step] - dropped) * (1.0 / 9.0)
  }

  means
}

pub fn solid(vertex: Vertex, axes: Axes, crowded: [F64]) -> Color {
  normal = axes.seen(vertex.normal)
  above = vertex.at + vertex.normal * 1.5
  openness = fade(field.sample(crowded, above), 0.1, 0.8)
  sunshine = fade(field.sample(crowded, above + axes.point_at(lamp.xy(), lamp.z) * 4.0), 0.05, 0.7)

  // The light wraps a little way round, as it does on anything soft.
  facing = ((normal.dot(lamp) + 0.45) / 1.45).clamp(0.0, 1.0)
  level = 0.26 * openness + 0.74 * facing * facing * sunshine
  body = if level < 0.55 {
    shaded_clay.mix(plain_clay, level / 0.55)
  } else {
    plain_clay.mix(lit_clay, (level - 0.55) / 0.45)
  }

  sheen = max(normal.dot(highlight), 0.0).powi(40) * 0.2 * sunshine
  rim = (1.0 - normal.z.abs()).powi(2) * max(0.3 + 0.7 * normal.x, 0.0) * openness
  body + vec3(sheen, sheen, sheen * 1.2) + rim_light * rim
}

// Coffee is dark, with a ring of foam where its top meets the clay. `depth` is the clay's.
pub fn coffee(vertex: Vertex, axes: Axes, depth: [F64]) -> Color {
  foam = fade(-field.sample(depth, vertex.at), -0.3, 1.0) * max(vertex.normal.y, 0.0)
  facing = max(axes.seen(vertex.normal).dot(lamp), 0.0)
  (black_coffee * (1.0 + 0.6 * facing)).mix(crema, 0.8 * foam)
}

// Glass shows most where it's seen edge on.
pub fn glassy(vertex: Vertex, axes: Axes) -> Color {
  edge = (1.0 - vertex.normal.dot(axes.toward).abs()).powi(2)
  vec3(0.13, 0.1, 0.13).mix(vec3(0.72, 0.38, 0.28), edge)
}
