// The camera circles the middle of the grid. It has no perspective, so every line of sight is
// parallel. A place on the screen is measured in cell widths from its middle, with y up.
import math { pi }
import vectors { Vec2, vec2, vec3 }
import ../rules/grid { Point }

pub type Spot = Vec2<F64>

pub data Camera { yaw: F64 = -0.18, pitch: F64 = 0.36 }

// The directions that point right, up and out of the screen.
pub data Axes { right: Point, up: Point, toward: Point }

// A canvas, in pixels.
pub data Frame { width: F64, height: F64 }

// How many cell widths fit across a frame's shorter side.
pub const span = 31.0

pub fn Camera.turned(self, yaw: F64, pitch: F64) -> Camera {
  Camera { yaw: @yaw + yaw, pitch: (@pitch + pitch).clamp(-pi / 2.0, pi / 2.0) }
}

// Whether it looks straight down, or so nearly that it seems to.
pub fn Camera.is_from_above(self) -> Bool { @pitch > pi / 2.0 - 0.1 }

pub fn Camera.axes(self) -> Axes {
  right = vec3(@yaw.cos(), 0.0, @yaw.sin())
  toward = vec3(-@yaw.sin() * @pitch.cos(), @pitch.sin(), @yaw.cos() * @pitch.cos())
  Axes { right, up: toward.cross(right), toward }
}

// Gives a point's spot on the screen, with its nearness as z.
pub fn Axes.seen(self, point: Point) -> Point {
  vec3(point.dot(@right), point.dot(@up), point.dot(@toward))
}

pub fn Axes.point_at(self, spot: Spot, nearness: F64) -> Point {
  @right * spot.x + @up * spot.y + @toward * nearness
}

pub fn Frame.pixels_per_cell(self) -> F64 { max(min(@width, @height), 1.0) / span }

pub fn Frame.spot_at(self, x: F64, y: F64) -> Spot {
  vec2(x - @width / 2.0, @height / 2.0 - y) / @pixels_per_cell()
}

pub fn Frame.pixel_at(self, spot: Spot) -> Vec2<F64> {
  vec2(@width, @height) / 2.0 + vec2(spot.x, -spot.y) * @pixels_per_cell()
}
