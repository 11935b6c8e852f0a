import random

const frame = Frame { width: 40.0, height: 40.0 }

fn triangle(nearness: F64, color: Color, size: F64) -> [Corner; 3] {
  [
    Corner { x: 4.5, y: 4.5, nearness, color },
    Corner { x: size, y: 4.5, nearness, color },
    Corner { x: 4.5, y: size, nearness, color },
  ]
}

fn Patch.bytes_at(self, x: Int, y: Int) -> List<u8> {
  pixel = (y - @top) * @width + x - @left
  @bytes[pixel * 4..pixel * 4 + 4]
}

test "the nearer triangle wins, whichever is drawn first, and one that's too large is cropped" {
  var both = [triangle(5.0, vec3(1.0, 0.0, 0.0), 20.0), triangle(1.0, vec3(0.0, 0.0, 1.0), 500.0)]
  if each(false, true) { both.reverse() }
  var raster = Raster(frame, both.flat_map(it => it))
  for [a, b, c] in both { raster.fill(a, b, c) }
  patch = raster.finish()
  expect patch.bytes_at(8, 8) == [255, 0, 0, 255] and patch.bytes_at(30, 30) == [0, 0, 255, 255]
  expect patch.bytes_at(30, 4) == [0, 0, 255, 64] and patch.bytes_at(30, 3) == [0, 0, 0, 0]
  expect patch.left + patch.width == 40 and patch.top + patch.height == 40
}

test "clay that runs off the left of the frame leaves no line down the right" {
  var corners = triangle(1.0, vec3(1.0, 0.0, 0.0), 20.0)
  for edit corner in corners { corner.x -= 10.0 }
  patch = drawn(corners, frame)
  expect patch.bytes_at(0, 8)[3] > 128 and patch.bytes_at(patch.width - 1, 8) == [0, 0, 0, 0]
}

fn drawn(corners: [Corner; 3], within: Frame) -> Patch {
  var raster = Raster(within, corners)
  raster.fill(corners[0], corners[1], corners[2])
  raster.finish()
}

fn Patch.covers(self, x: Int, y: Int) -> Bool {
  @left <= x < @left + @width and @top <= y < @top + @height and @bytes_at(x, y)[3] > 0
}

test "a frame that crops a triangle shows nothing that a larger one doesn't" (seed: u32) {
  var dice = random.new(seed), corners = triangle(1.0, vec3(1.0, 0.0, 0.0), 20.0)
  for edit corner in corners {
    corner.x = 80.0 * dice.float() - 20.0
    corner.y = 80.0 * dice.float() - 20.0
  }

  cropped = drawn(corners, frame)
  for edit corner in corners {
    corner = Corner { ..corner, x: corner.x + 30.0, y: corner.y + 30.0 }
  }

  whole = drawn(corners, Frame { width: 100.0, height: 100.0 })
  for x in 0..40 {
    for y in 0..40 {
      is_on_border = x is 0 | 39 or y is 0 | 39
      if cropped.covers(x, y) or not is_on_border {
        expect cropped.covers(x, y) == whole.covers(x + 30, y + 30)
      }
    }
  }
}

test "glazes show through each other" {
  both = [triangle(5.0, vec3(1.0, 0.0, 0.0), 20.0), triangle(1.0, vec3(0.0, 0.0, 1.0), 20.0)]
  var raster = Raster(frame, both[0])
  for [a, b, c] in both { raster.glaze(a, b, c) }
  expect raster.finish().bytes_at(8, 8) == [255, 0, 255, 255]
}

expect Raster(frame, []).finish().bytes.all(it => it == 0)
