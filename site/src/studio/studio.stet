// The page's way in to the bench and its picture. This module and all that it imports run as Wasm,
// and the grid stays in there.
import ../picture/camera { Frame }
import ../picture/model { Look, Model, Picture, Viewing }
import ./bench { Bench, Order, Report }

pub unique type Studio { bench: Bench, model: Model }

export fn open() -> Studio {
  fresh = Bench()
  Studio { model: Model(fresh.dough, :skin), bench: fresh }
}

export fn Studio.advance(edit self, orders: [Order], steps: Int) -> Report {
  for order in orders { @bench.obey(order) }
  for _ in 0..steps { @bench.step() }
  @bench.report()
}

export fn Studio.picture(edit self, frame: Frame, look: Look, is_still: Bool) -> Picture {
  if not @model.shows(@bench.dough, look) { @model = Model(@bench.dough, look) }
  jelly = if is_still { none } else { some(@bench.jelly) }
  @model.picture(Viewing { frame, axes: @bench.camera.axes(), jelly, glow: @bench.glow })
}
