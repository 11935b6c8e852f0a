// Puts the studio's picture on the 2D canvas.
import browser
import math
import ./picture/camera { Frame }
import ./picture/model { Picture, Wire }
import ./picture/raster { Patch }

// Every pixel of the clay is worked out on the processor, so a large screen gets fewer than it has.
const most_pixels_across = 1000.0

// Gives the canvas as many pixels as suit its size on the page.
pub fn fit(element: HTMLCanvasElement) -> Frame {
  (across, down) = (F64(max(element.client_width, 1)), F64(max(element.client_height, 1)))
  density = min(window.device_pixel_ratio, most_pixels_across / min(across, down))
  width = (across * density).to_int_clamped(1, 10_000)
  height = (down * density).to_int_clamped(1, 10_000)
  if element.width != width { element.width = width }
  if element.height != height { element.height = height }
  Frame { width: F64(width), height: F64(height) }
}

pub fn draw(pen: CanvasRenderingContext2D, picture: Picture) {
  clay = picture.clay
  pen.clear_rect(0, 0, pen.canvas.width, pen.canvas.height)
  pen.put_image_data(ImageData(clay.bytes, clay.width, clay.height), clay.left, clay.top)
  draw_shadow(pen, clay)
  draw_wires(pen, picture.wires)
}

fn draw_wires(pen: CanvasRenderingContext2D, wires: [Wire]) {
  // The cage round a cavity has so many wires that they have to be fine.
  thickness = F64(min(pen.canvas.width, pen.canvas.height)) / 150.0
  pen.line_width = if wires.size > 600 { thickness / 4.0 } else { thickness }
  pen.line_cap = :round
  pen.stroke_style = "#b6ffd9"
  pen.begin_path()
  for wire in wires {
    pen.move_to(wire.from.x, wire.from.y)
    pen.line_to(wire.to.x, wire.to.y)
    if wire.from == wire.to { pen.arc(wire.to.x, wire.to.y, thickness / 2.0, 0, math.tau) }
  }

  pen.stroke()
}

fn draw_shadow(pen: CanvasRenderingContext2D, clay: Patch) {
  middle = F64(clay.left) + F64(clay.width) / 2.0
  radius = min(0.6 * F64(clay.width), min(middle, F64(pen.canvas.width) - middle))
  pen.save()
  pen.global_composite_operation = :destination_over
  pen.translate(middle, F64(clay.top + clay.height))
  pen.scale(radius, radius * 0.23)
  shade = pen.create_radial_gradient(0, 0, 0, 0, 0, 1)
  shade.add_color_stop(0, "rgb(2 8 14 / 0.55)")
  shade.add_color_stop(0.55, "rgb(2 8 14 / 0.2)")
  shade.add_color_stop(1, "rgb(2 8 14 / 0)")
  pen.fill_style = shade
  pen.fill_rect(-1, -1, 2, 2)
  pen.restore()
}
