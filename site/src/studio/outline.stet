// The lump's outline from one side, and where the background shows round it and through its holes.
import vectors { Vec2, vec2 }
import ../picture/camera { Axes, Frame, Spot }
import ../picture/raster { Color, Corner, Raster }
import ../picture/skin
import ../shaping/lump { Lump }
import ../shaping/sightline { Sightline }

// `is_clay` says for each pixel whether the skin covers it, when it's seen along `axes`.
pub type Outline { is_clay: List<Bool>, axes: Axes }

// Where a spot is in the picture. One that's on the clay is `near` it.
pub type Place = in_hole | near | clear

// The spots in a patch of background that the clay closes off, and those on the clay round it.
data Hole { inside: List<Spot> = [], rim: List<Spot> = [] }

// The finest strand is two pixels wide, so it's never missed.
const pixels_per_cell = 6.0

// This takes in the whole room, with a border of background.
const side = 204

// A gap with this radius stays open through the quiver, and between the cells when they're shown.
const plain_gap = 0.65

pub fn Outline.new(lump: Lump, axes: Axes) -> Outline {
  mesh = skin.of(lump)
  corners = mesh.vertices.map(vertex => {
    pixel = pixel_at(axes.seen(vertex.at).xy())
    Corner { x: pixel.x, y: pixel.y, nearness: 0.0, color: Color.zero() }
  })

  var canvas = Raster(Frame { width: F64(side), height: F64(side) }, corners)
  for (a, b, c) in mesh.triangles { canvas.fill(corners[a], corners[b], corners[c]) }
  patch = canvas.finish()
  var is_clay = List.filled(side * side, false)
  for place, pixel in patch.bytes.chunks(4) {
    is_clay[(patch.top + place / patch.width) * side + patch.left + place % patch.width] =
      pixel[3] > 128
  }

  Outline { is_clay, axes }
}

// The line of sight through the widest part of the hole at this spot. It's none if the spot is on
// the clay, or on background that the clay doesn't close off.
pub fn Outline.line_through(self, spot: Spot) -> Sightline? {
  first = pixel_under(spot)

  // The skin quivers, so a press that looked to be in the hole may be just outside it.
  Hole { inside, rim } =
    try [0, -1, 1, -side, side].filter_map(step => @hole_at(first + step)).first()
  middle =
    try inside.max_by(place => rim.map(edge => (edge - place).length_squared()).min() else 0.0)
  Sightline { through: @axes.point_at(middle, 0.0), along: @axes.toward }
}

// Whether the background shows through the lump, as more than a speck.
pub fn Outline.shows_gap(self) -> Bool {
  is_outside = @flood(0, _ => true)
  for pixel, is_covered in @is_clay {
    if is_covered or is_outside[pixel] { continue }
    if not @is_clay_near(spot_at(pixel), plain_gap) { return true }
  }

  false
}

// A spot that's in no hole is near if it's within `margin` cell widths of the clay.
pub fn Outline.place_of(self, spot: Spot, margin: F64) -> Place {
  if @hole_at(pixel_under(spot)) is not none { return :in_hole }
  if @is_clay_near(spot, margin) { :near } else { :clear }
}

fn Outline.is_clay_near(self, spot: Spot, distance: F64) -> Bool {
  for pixel, is_covered in @is_clay {
    if is_covered and (spot_at(pixel) - spot).length() <= distance { return true }
  }

  false
}

fn Outline.hole_at(self, first: Int) -> Hole? {
  if @is_clay.get(first) != false { return none }
  var hole = Hole {}, is_closed = true
  _ = @flood(first, pixel => {
    if @is_clay[pixel] {
      hole.rim.push(spot_at(pixel))
    } else {
      hole.inside.push(spot_at(pixel))

      // Only the outside reaches the top or the bottom.
      is_closed = side <= pixel < side * (side - 1)
    }

    is_closed
  })

  if is_closed { hole } else { none }
}

// Spreads through the background from one pixel, up to and including the clay round it, and says
// for each pixel whether it got there. `goes_on` is given each one in turn, and can stop it early.
fn Outline.flood(self, first: Int, goes_on: fn(Int) -> Bool) -> List<Bool> {
  var is_reached = List.filled(side * side, false), waiting: List<Int> = [first]
  while waiting.pop() is some(pixel) {
    if is_reached.get(pixel) != false { continue }
    is_reached[pixel] = true
    if not goes_on(pixel) { break }
    if not @is_clay[pixel] {
      waiting.extend([pixel - 1, pixel + 1, pixel - side, pixel + side])
    }
  }

  is_reached
}

fn pixel_at(spot: Spot) -> Vec2<F64> { spot * pixels_per_cell + vec2(F64(side / 2), F64(side / 2)) }

// A spot that's off the picture gets a pixel of its border.
fn pixel_under(spot: Spot) -> Int {
  at = pixel_at(spot) + vec2(0.5, 0.5)
  at.y.to_int_clamped(0, side - 1) * side + at.x.to_int_clamped(0, side - 1)
}

fn spot_at(pixel: Int) -> Spot {
  vec2(F64(pixel % side - side / 2), F64(pixel / side - side / 2)) / pixels_per_cell
}
