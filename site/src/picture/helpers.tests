// Draws a lump, and counts what's in the pixels. The counting shares nothing with the code that it
// checks.
import ../rules/coffee { Coffee }
import ../shaping/lump { Lump }
import ./camera { Camera, Frame }
import ./glow { Glow }
import ./jelly { Jelly }
import ./model { Look, Model, Viewing }
import ./raster { Patch }

// The canvas is square, and this many pixels across.
pub fn drawn(
  lump: Lump,
  camera: Camera,
  pixels: Int,
  look: Look = :skin,
  jelly: Jelly? = none,
  glow: Glow = Glow(),
  held: read Coffee? = none,
) -> Patch {
  frame = Frame { width: F64(pixels), height: F64(pixels) }
  Model(lump, look, held: held).picture(Viewing { frame, axes: camera.axes(), jelly, glow }).clay
}

// Says for each pixel whether it shows clay.
pub fn clay_in(patch: Patch) -> List<Bool> { patch.bytes.chunks(4).map(pixel => pixel[3] > 128) }

// The patches of background that the clay closes off. One more is the outside.
pub fn holes_in(patch: Patch) -> Int { count_patches(patch, false) - 1 }

// The separate patches of clay.
pub fn pieces_in(patch: Patch) -> Int { count_patches(patch, true) }

fn count_patches(patch: Patch, is_clay: Bool) -> Int {
  var is_taken = clay_in(patch).map(it => it != is_clay), patches = 0
  while is_taken.find(false) is some(first) {
    _ = spread(edit is_taken, patch.width, first)
    patches += 1
  }

  patches
}

// Takes every pixel that can be reached from the first without crossing a taken one.
pub fn spread(edit is_taken: [Bool], width: Int, first: Int) -> List<Int> {
  var found = List<Int>(), waiting: List<Int> = [first]
  while waiting.pop() is some(pixel) {
    if is_taken.get(pixel) != false { continue }
    is_taken[pixel] = true
    found.push(pixel)
    waiting.extend([pixel - 1, pixel + 1, pixel - width, pixel + width])
  }

  found
}
