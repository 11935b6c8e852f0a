// Fills triangles into pixels. A 2D canvas can't tell which of two shapes is nearer, or blend three
// colors across one, so that's done here and the canvas is handed the result.
import vectors { Vec3, vec3 }
import ./camera { Frame }

// Red, green and blue, each from 0 to 1.
pub type Color = Vec3<F64>

// A triangle's corner, in the frame's pixels.
pub data Corner { x: F64, y: F64, nearness: F64, color: Color }

// The part of a frame that has something in it, at four bytes a pixel.
pub data Patch { left: Int, top: Int, width: Int, height: Int, bytes: List<u8> }

pub type Raster { patch: Patch, nearness: List<F32> }

const far_away: F32 = -1000.0

// Two pixels that differ by this much in nearness are on either side of an outline.
const outline_gap: F32 = 0.7

// Makes an empty raster that covers these corners.
pub fn Raster.new(frame: Frame, corners: [Corner]) -> Raster {
  (left, width) = extent(corners.map(it => it.x), frame.width)
  (top, height) = extent(corners.map(it => it.y), frame.height)
  Raster {
    patch: Patch { left, top, width, height, bytes: List.filled(width * height * 4, u8(0)) },
    nearness: List.filled(width * height, far_away),
  }
}

// The first pixel and the number of them, with a border in which to soften the outline.
fn extent(places: [F64], limit: F64) -> (Int, Int) {
  size = limit.to_int_clamped(1, 10_000)
  first = ((places.min() else 0.0) - 2.0).to_int_clamped(0, size - 1)
  (first, ((places.max() else 0.0) + 4.0).to_int_clamped(first + 1, size) - first)
}

// Draws a triangle wherever nothing nearer has been drawn.
pub fn Raster.fill(edit self, a: Corner, b: Corner, c: Corner) {
  for_each_pixel(@patch.window(), a, b, c, (pixel, share) => {
    nearness = F32(a.nearness * share.x + b.nearness * share.y + c.nearness * share.z)
    if nearness <= @nearness[pixel] { return }
    @nearness[pixel] = nearness
    @patch.set(pixel, a.color * share.x + b.color * share.y + c.color * share.z, 1.0)
  })
}

// Adds a triangle's light to whatever is there, so that every layer shows.
pub fn Raster.glaze(edit self, a: Corner, b: Corner, c: Corner) {
  for_each_pixel(@patch.window(), a, b, c, (pixel, share) => {
    under = @patch.color(pixel)
    light = a.color * share.x + b.color * share.y + c.color * share.z
    @nearness[pixel] = 0.0
    @patch.set(pixel, under + light - under.times(light), 1.0)
  })
}

// Softens the staircase along each outline.
pub fn Raster.finish(take self) -> Patch {
  Raster { patch, nearness } = take self
  var softened = List<(Int, Color, F64)>()
  for pixel in patch.width + 1..nearness.size - patch.width - 1 {
    across = (nearness[pixel - 1] - nearness[pixel + 1]).abs()
    down = (nearness[pixel - patch.width] - nearness[pixel + patch.width]).abs()
    if across + down < outline_gap { continue }

    // The ends of a row have no neighbor on one side, but only the far end of another row.
    if (pixel + 1) % patch.width < 2 { continue }
    (color, opacity) = patch.blurred(pixel)
    softened.push((pixel, color, opacity))
  }

  var result = patch
  for (pixel, color, opacity) in softened { result.set(pixel, color, opacity) }
  result
}

fn Patch.blurred(self, pixel: Int) -> (Color, F64) {
  var sum = vec3(0.0, 0.0, 0.0), covered = 0.0
  for row in -1..=1 {
    for column in -1..=1 {
      other = pixel + row * @width + column
      if @bytes[other * 4 + 3] == 0 { continue }
      weight = F64((2 - row.abs()) * (2 - column.abs())) / 16.0
      sum += @color(other) * weight
      covered += weight
    }
  }

  (sum / covered, covered)
}

inline fn Patch.color(self, pixel: Int) -> Color {
  bytes = @bytes[pixel * 4..pixel * 4 + 4]
  vec3(F64(bytes[0]), F64(bytes[1]), F64(bytes[2])) * (1.0 / 255.0)
}

inline fn Patch.set(edit self, pixel: Int, color: Color, opacity: F64) {
  edit bytes = @bytes[pixel * 4..pixel * 4 + 4]
  bytes[0] = byte(color.x)
  bytes[1] = byte(color.y)
  bytes[2] = byte(color.z)
  bytes[3] = byte(opacity)
}

inline fn byte(level: F64) -> u8 { u8((level * 255.0 + 0.5).to_int_clamped(0, 255)) }

data Bounds { left: Int, top: Int, right: Int, bottom: Int }

fn Patch.window(self) -> Bounds {
  Bounds { left: @left, top: @top, right: @left + @width, bottom: @top + @height }
}

// Calls `visit` with each pixel in a triangle, and the share that each corner has in it.
inline fn for_each_pixel(
  bounds: Bounds,
  a: Corner,
  b: Corner,
  c: Corner,
  visit: fn(Int, Vec3<F64>),
) {
  area = (b.x - a.x) * (c.y - a.y) - (c.x - a.x) * (b.y - a.y)
  if area.abs() < 1e-9 { return }
  per_column = vec3(b.y - c.y, c.y - a.y, a.y - b.y) / area
  per_row = vec3(c.x - b.x, a.x - c.x, b.x - a.x) / area
  (left, right) = covered(a.x, b.x, c.x, bounds.left, bounds.right)
  (top, bottom) = covered(a.y, b.y, c.y, bounds.top, bounds.bottom)
  for y in top..bottom {
    row = (y - bounds.top) * (bounds.right - bounds.left) - bounds.left
    var share = vec3(1.0, 0.0, 0.0) + per_column * (F64(left) - a.x) + per_row * (F64(y) - a.y)
    for x in left..right {
      if (share.x >= 0.0) & (share.y >= 0.0) & (share.z >= 0.0) { visit(row + x, share) }
      share += per_column
    }
  }
}

inline fn covered(a: F64, b: F64, c: F64, low: Int, high: Int) -> (Int, Int) {
  (
    min(a, min(b, c)).ceil().to_int_clamped(low, high),
    max(a, max(b, c)).ceil().to_int_clamped(low, high),
  )
}
