// The skin's quiver. It only moves what's drawn, and never the cells.
import vectors { vec3 }
import ../rules/grid { Point }

const zero = vec3(0.0, 0.0, 0.0)

// The skin round `anchor` is on a spring, and is `stretch` from where it belongs.
pub type Jelly { seconds: F64, anchor: Point, stretch: Point, velocity: Point }

const stiffness = 230.0
const damping = 7.0

pub fn Jelly.new() -> Jelly {
  Jelly { seconds: 0.0, anchor: zero, stretch: zero, velocity: zero }
}

pub fn Jelly.poke(edit self, at: Point, velocity: Point) {
  @anchor = at
  @velocity = velocity
}

// Holds the skin out at one place for this long. It springs back when the holding stops.
pub fn Jelly.hold(edit self, at: Point, stretch: Point, seconds: F64) {
  @anchor = @anchor.mix(at, 0.3)
  @velocity += (stretch * stiffness - @velocity * damping) * seconds
}

pub fn Jelly.advance(edit self, seconds: F64) {
  @seconds += seconds
  @velocity -= (@stretch * stiffness + @velocity * damping) * seconds
  @stretch += @velocity * seconds
}

pub fn Jelly.moved(self, point: Point) -> Point {
  nearness = 1.0 / (1.0 + (point - @anchor).length_squared() / 45.0)
  ripple = vec3(
    (point.y * 0.42 + @seconds * 3.1).sin(),
    (point.x * 0.37 + point.z * 0.3 - @seconds * 3.7).sin(),
    (point.x * 0.33 - point.y * 0.25 + @seconds * 2.3).sin(),
  )
  point + @stretch * (1.15 * nearness - 0.15) + ripple * 0.075
}
