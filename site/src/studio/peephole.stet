// Finds where the background shows, round the lump and through its holes.
import vectors { Vec2, vec2 }
import ../picture/camera { Axes, Frame, Spot }
import ../picture/raster { Color, Corner, Raster }
import ../picture/skin
import ../shaping/lump { Lump }
import ../shaping/sightline { Sightline }

// Where a spot is in the picture. One that's on the clay is `near` it.
pub type Place = in_hole | near | clear

// The finest strand is two pixels wide, so it's never missed.
const pixels_per_cell = 6.0

// This takes in the whole room, with a border of background.
const side = 204

// A gap with this radius stays open through the quiver, and between the cells when they're shown.
const plain_gap = 0.65

// The line of sight through the widest part of the hole at this spot. It's none if the spot is on
// the clay, or on background that the clay doesn't close off.
pub fn line_through(dough: Lump, axes: Axes, spot: Spot) -> Sightline? {
  is_clay = outline(dough, axes)
  first = pixel_under(spot)

  // The skin quivers, so a press that looked to be in the hole may be just outside it.
  (inside, rim) =
    try [0, -1, 1, -side, side].filter_map(step => hole_at(is_clay, first + step)).first()
  middle =
    try inside.max_by(place => rim.map(edge => (edge - place).length_squared()).min() else 0.0)
  Sightline { through: axes.point_at(middle, 0.0), along: axes.toward }
}

// Whether the background shows through the lump, as more than a speck.
pub fn shows_gap(dough: Lump, axes: Axes) -> Bool {
  is_clay = outline(dough, axes)
  is_outside = outside(is_clay)
  for pixel, is_covered in is_clay {
    if is_covered or is_outside[pixel] { continue }
    if not is_clay_near(is_clay, spot_at(pixel), plain_gap) { return true }
  }

  false
}

// A spot that's in no hole is near if it's within `margin` cell widths of the lump's outline.
pub fn place_of(dough: Lump, axes: Axes, spot: Spot, margin: F64) -> Place {
  (is_clay, pixel) = (outline(dough, axes), pixel_under(spot))
  if not is_clay[pixel] and not outside(is_clay)[pixel] { return :in_hole }
  if is_clay_near(is_clay, spot, margin) { :near } else { :clear }
}

// Says for each pixel whether the skin covers it.
fn outline(dough: Lump, axes: Axes) -> List<Bool> {
  mesh = skin.of(dough)
  corners = mesh.vertices.map(vertex => {
    pixel = pixel_at(axes.seen(vertex.at).xy())
    Corner { x: pixel.x, y: pixel.y, nearness: 0.0, color: Color.zero() }
  })

  var canvas = Raster(Frame { width: F64(side), height: F64(side) }, corners)
  for (a, b, c) in mesh.triangles { canvas.fill(corners[a], corners[b], corners[c]) }
  patch = canvas.finish()
  var is_clay = List.filled(side * side, false)
  for place, pixel in patch.bytes.chunks(4) {
    is_clay[(patch.top + place / patch.width) * side + patch.left + place % patch.width] =
      pixel[3] > 128
  }

  is_clay
}

// Says for each pixel whether it's background that the clay doesn't close off.
fn outside(is_clay: [Bool]) -> List<Bool> {
  var is_outside = List.filled(is_clay.size, false), waiting: List<Int> = [0]
  while waiting.pop() is some(pixel) {
    if is_outside.get(pixel) != false or is_clay[pixel] { continue }
    is_outside[pixel] = true
    waiting.extend([pixel - 1, pixel + 1, pixel - side, pixel + side])
  }

  is_outside
}

fn is_clay_near(is_clay: [Bool], spot: Spot, distance: F64) -> Bool {
  for pixel, is_covered in is_clay {
    if is_covered and (spot_at(pixel) - spot).length() <= distance { return true }
  }

  false
}

// The spots in the hole that has this pixel, and those on the clay round it.
fn hole_at(is_clay: [Bool], first: Int) -> (List<Spot>, List<Spot>)? {
  if is_clay.get(first) != false { return none }
  var inside = List<Spot>(), rim = List<Spot>()
  var is_seen = List.filled(is_clay.size, false), waiting: List<Int> = [first]
  while waiting.pop() is some(pixel) {
    // Only the outside reaches the top or the bottom.
    if try is_seen.get(pixel) { continue }
    is_seen[pixel] = true
    if is_clay[pixel] {
      rim.push(spot_at(pixel))
    } else {
      inside.push(spot_at(pixel))
      waiting.extend([pixel - 1, pixel + 1, pixel - side, pixel + side])
    }
  }

  (inside, rim)
}

fn pixel_at(spot: Spot) -> Vec2<F64> { spot * pixels_per_cell + vec2(F64(side / 2), F64(side / 2)) }

// A spot that's off the picture gets a pixel of its border.
fn pixel_under(spot: Spot) -> Int {
  at = pixel_at(spot) + vec2(0.5, 0.5)
  at.y.to_int_clamped(0, side - 1) * side + at.x.to_int_clamped(0, side - 1)
}

fn spot_at(pixel: Int) -> Spot {
  vec2(F64(pixel % side - side / 2), F64(pixel / side - side / 2)) / pixels_per_cell
}
