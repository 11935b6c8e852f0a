// The page's way in to the bench and its picture. This module and all that it imports run as Wasm,
// and the grid stays in there.
import ../picture/camera { Frame }
import ../picture/light
import ../picture/raster { Corner, Patch, Raster }
import ../picture/skin { Mesh }
import ./bench { Bench, Order, Report }

// `model` is kept from one picture to the next, until the clay changes.
pub unique type Studio { bench: Bench, model: Model }

data Model { depth: List<F64> = [], mesh: Mesh = Mesh {}, crowding: List<F64> = [] }

export fn open() -> Studio { Studio { bench: Bench(), model: Model {} } }

export fn Studio.advance(edit self, orders: [Order], steps: Int) -> Report {
  for order in orders { @bench.obey(order) }
  for _ in 0..steps { @bench.step() }
  @bench.report()
}

export fn Studio.picture(edit self, frame: Frame, is_still: Bool) -> Patch {
  dough = @bench.dough
  if @model.depth != dough.depth {
    @model = Model {
      depth: dough.depth,
      mesh: skin.of(dough),
      crowding: light.crowding(dough.clay.filled),
    }
  }

  axes = @bench.camera.axes()
  corners = @model.mesh.vertices.map(vertex => {
    seen = axes.seen(if is_still { vertex.at } else { @bench.jelly.moved(vertex.at) })
    pixel = frame.pixel_at(seen.xy())
    Corner {
      x: pixel.x,
      y: pixel.y,
      nearness: seen.z,
      color: @bench.glow.tint(light.solid(vertex, axes, @model.crowding), vertex.at),
    }
  })

  var canvas = Raster(frame, corners)
  for (a, b, c) in @model.mesh.triangles { canvas.fill(corners[a], corners[b], corners[c]) }
  canvas.finish()
}
