// The page's own turning of the view, to show the tunnel that kept a lump from becoming a ball.
import math { pi }
import ../picture/camera { Camera }
import ../shaping/arithmetic { fade, mix }

// The page may only turn the view if the student has left it alone since asking for a shape.
pub type Steering = hands_off | awaiting_verdict | showing_tunnel(from: Camera, steps_done: Int)

const turning_steps = 40

// Exactly head on, rows of pixels would fall on the triangles' sides, and some would be missed.
const head_on = Camera { yaw: 0.003, pitch: 0.002 }

// The page kneads a tunnel until it runs from front to back, so the nearer end is faced.
pub fn facing_tunnel(from: Camera) -> Camera { head_on.turned((from.yaw / pi).round() * pi, 0.0) }

// Gives the view for the next step. It jumps for someone who has asked for less motion.
pub fn Steering.step(edit self, current: Camera, is_still: Bool) -> Camera {
  :showing_tunnel(from, steps_done) = copy self else return current
  done = if is_still { turning_steps } else { steps_done + 1 }
  self = if done < turning_steps { :showing_tunnel(from, done) } else { :hands_off }

  to = facing_tunnel(from)
  along = 1.0 - fade(F64(done), 0.0, F64(turning_steps))
  Camera { yaw: mix(from.yaw, to.yaw, along), pitch: mix(from.pitch, to.pitch, along) }
}
