// When the view is tipped by its button, the camera goes there at once, and the picture catches up.
import ../picture/camera { Camera }
import ../shaping/arithmetic { fade }

// `lag` is how many radians of tilt the picture began behind the camera.
pub type Tipping { lag: F64, steps_done: Int = 0 }

const tipping_steps = 24

pub fn Tipping.new(lag: F64) -> Tipping { Tipping { lag } }

// It's none once the picture has caught up.
pub fn Tipping.next(self) -> Tipping? {
  if @steps_done + 1 < tipping_steps {
    Tipping { ..self, steps_done: @steps_done + 1 }
  } else {
    none
  }
}

pub fn Tipping.shown(self, aimed: Camera) -> Camera {
  aimed.turned(0.0, @lag * fade(F64(@steps_done), 0.0, F64(tipping_steps)))
}
