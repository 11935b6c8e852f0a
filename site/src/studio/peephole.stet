// Finds where the background shows through a hole in the lump.
import vectors { Vec2, vec2 }
import ../picture/camera { Axes, Frame, Spot }
import ../picture/raster { Color, Corner, Raster }
import ../picture/skin
import ../shaping/lump { Lump }
import ../shaping/sightline { Sightline }

// The finest strand is two pixels wide, so it's never missed.
const pixels_per_cell = 6.0

// This takes in the whole room, with a border of background.
const side = 204

// The line of sight through the widest part of the hole at this spot. It's none if the spot is on
// the clay, or on background that the clay doesn't close off.
pub fn line_through(dough: Lump, axes: Axes, spot: Spot) -> Sightline? {
  is_clay = outline(dough, axes)
  at = pixel_at(spot) + vec2(0.5, 0.5)
  first = at.y.to_int_clamped(0, side - 1) * side + at.x.to_int_clamped(0, side - 1)

  // The skin quivers, so a press that looked to be in the hole may be just outside it.
  (inside, rim) =
    try [0, -1, 1, -side, side].filter_map(step => hole_at(is_clay, first + step)).first()
  middle =
    try inside.max_by(place => rim.map(edge => (edge - place).length_squared()).min() else 0.0)
  Sightline { through: axes.point_at(middle, 0.0), along: axes.toward }
}

// Says for each pixel whether the skin covers it.
fn outline(dough: Lump, axes: Axes) -> List<Bool> {
  mesh = skin.of(dough)
  corners = mesh.vertices.map(vertex => {
    pixel = pixel_at(axes.seen(vertex.at).xy())
    Corner { x: pixel.x, y: pixel.y, nearness: 0.0, color: Color.zero() }
  })

  var canvas = Raster(Frame { width: F64(side), height: F64(side) }, corners)
  for (a, b, c) in mesh.triangles { canvas.fill(corners[a], corners[b], corners[c]) }
  patch = canvas.finish()
  var is_clay = List.filled(side * side, false)
  for place, pixel in patch.bytes.chunks(4) {
    is_clay[(patch.top + place / patch.width) * side + patch.left + place % patch.width] =
      pixel[3] > 128
  }

  is_clay
}

// The spots in the hole that has this pixel, and those on the clay round it.
fn hole_at(is_clay: [Bool], first: Int) -> (List<Spot>, List<Spot>)? {
  if is_clay.get(first) != false { return none }
  var inside = List<Spot>(), rim = List<Spot>()
  var is_seen = List.filled(is_clay.size, false), waiting: List<Int> = [first]
  while waiting.pop() is some(pixel) {
    // Only the outside reaches the top or the bottom.
    if try is_seen.get(pixel) { continue }
    is_seen[pixel] = true
    if is_clay[pixel] {
      rim.push(spot_at(pixel))
    } else {
      inside.push(spot_at(pixel))
      waiting.extend([pixel - 1, pixel + 1, pixel - side, pixel + side])
    }
  }

  (inside, rim)
}

fn pixel_at(spot: Spot) -> Vec2<F64> { spot * pixels_per_cell + vec2(F64(side / 2), F64(side / 2)) }

fn spot_at(pixel: Int) -> Spot {
  vec2(F64(pixel % side - side / 2), F64(pixel / side - side / 2)) / pixels_per_cell
}
