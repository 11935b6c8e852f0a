// All that's on the workbench, and what each of the page's orders does to it.
import vectors { vec3 }
import ../picture/camera { Camera }
import ../picture/jelly { Jelly }
import ../rules/holes { Counts }
import ../shaping/lump { Lump }
import ../shaping/shapes { Shape }

pub type Order = start_with(Shape) | turn(yaw: F64, pitch: F64)

// What the page shows beside the picture.
pub data Report { counts: Counts, size: Int }

pub type Bench { pub readonly dough: Lump, pub readonly camera: Camera, pub readonly jelly: Jelly }

pub const seconds_per_step = 1.0 / 60.0

pub fn Bench.new() -> Bench {
  Bench {
    dough: Lump.shaped(point => Shape.doughnut.depth_at(point)),
    camera: Camera {},
    jelly: Jelly(),
  }
}

pub fn Bench.obey(edit self, order: Order) {
  match order {
    :start_with(shape) => @start_with(shape)
    :turn(yaw, pitch) => @camera = @camera.turned(yaw, pitch)
  }
}

pub fn Bench.step(edit self) { @jelly.advance(seconds_per_step) }

pub fn Bench.report(self) -> Report {
  Report { counts: @dough.clay.counts, size: @dough.clay.size }
}

fn Bench.start_with(edit self, shape: Shape) {
  @dough = Lump.shaped(point => shape.depth_at(point))
  @camera = Camera {}
  @jelly.poke(vec3(0.0, 8.0, 0.0), vec3(4.0, -26.0, 0.0))
}
