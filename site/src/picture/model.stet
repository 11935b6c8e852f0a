// Makes the picture of a lump. A model has all that stays the same while the lump only quivers or
// is turned, so it's kept until the clay changes.
import vectors { Vec2 }

import ../rules/coffee { Coffee }
import ../rules/grid { Point }
import ../shaping/core { Core }
import ../shaping/lump { Lump }
import ./camera { Axes, Frame }
import ./drink
import ./facets
import ./glow { Glow }
import ./jelly { Jelly }
import ./light
import ./raster { Color, Corner, Patch, Raster }
import ./skin { Mesh, Vertex }

pub table Look | label: Str {
  skin         | "Skin"
  cells        | "Cells"
  x_ray        | "X-ray"
}

// A link of the core, in the frame's pixels.
pub data Wire { from: Vec2<F64>, to: Vec2<F64> }

pub data Picture { clay: Patch, wires: List<Wire> }

// There's no jelly for someone who has asked for less motion.
pub data Viewing { frame: Frame, axes: Axes, jelly: Jelly?, glow: Glow }

pub type Model {
  pub readonly look: Look,
  pub readonly lump: Lump,
  pub readonly has_coffee: Bool,
  mesh: Mesh,
  coffee_mesh: Mesh,
  crowding: List<F64>,
  wiring: Core,
}
  claim identical(@mesh, mesh_of(@lump, @look))

// This is nearer than any clay.
const in_front = 100.0

pub fn Model.new(lump: Lump, look: Look, held: read Coffee? = none) -> Model {
  proved require if held is some(it) { it.clay == lump.clay }

  var wiring = if look == :x_ray { core.of(lump) } else { Core {} }
  wiring.tighten(4, _ => true)
  Model {
    look,
    lump,
    has_coffee: held is not none,
    mesh: mesh_of(lump, look),
    coffee_mesh: held.map(it => if look == :x_ray {
      drink.whole(it, lump.depth)
    } else {
      drink.top(it)
    }) else Mesh {},
    crowding: light.crowding(lump.clay.filled),
    wiring,
  }
}

fn mesh_of(lump: Lump, look: Look) -> Mesh {
  if look == :cells { facets.of(lump.clay.filled) } else { skin.of(lump) }
}

pub fn Model.shows(self, lump: Lump, look: Look, has_coffee: Bool) -> Bool {
  @look == look and @has_coffee == has_coffee and @lump == lump
}

pub fn Model.picture(self, viewing: Viewing) -> Picture {
  corners = @mesh.vertices.map(vertex => {
    (pixel, nearness) = viewing.project(vertex.at)
    Corner { x: pixel.x, y: pixel.y, nearness, color: @color(vertex, viewing) }
  })

  var canvas = Raster(viewing.frame, corners)
  for (a, b, c) in @mesh.triangles {
    if @look == :x_ray {
      canvas.glaze(corners[a], corners[b], corners[c])
    } else {
      canvas.fill(corners[a], corners[b], corners[c])
    }
  }

  @draw_coffee(edit canvas, viewing)
  Picture { clay: canvas.finish(), wires: @wires(viewing) }
}

// Clay that's in front of the coffee hides it, except in X-ray.
fn Model.draw_coffee(self, edit canvas: Raster, viewing: Viewing) {
  corners = @coffee_mesh.vertices.map(vertex => {
    (pixel, nearness) = viewing.project(vertex.at)
    Corner {
      x: pixel.x,
      y: pixel.y,
      nearness: if @look == :x_ray { nearness + in_front } else { nearness },
      color: light.coffee(vertex, viewing.axes, @lump.depth),
    }
  })

  for (a, b, c) in @coffee_mesh.triangles { canvas.fill(corners[a], corners[b], corners[c]) }
}

fn Model.color(self, vertex: Vertex, viewing: Viewing) -> Color {
  plain = if @look == :x_ray {
    light.glassy(vertex, viewing.axes)
  } else {
    light.solid(vertex, viewing.axes, @crowding)
  }

  viewing.glow.tint(plain, vertex.at)
}

fn Model.wires(self, viewing: Viewing) -> List<Wire> {
  pixels = @wiring.points.map(point => viewing.project(point).0)
  var wires = List<Wire>()
  for place, others in @wiring.links {
    if others.is_empty() { wires.push(Wire { from: pixels[place], to: pixels[place] }) }
    for other in others {
      if other > place { wires.push(Wire { from: pixels[place], to: pixels[other] }) }
    }
  }

  wires
}

fn Viewing.project(self, point: Point) -> (Vec2<F64>, F64) {
  seen = @axes.seen(@jelly?.moved(point) else point)
  (@frame.pixel_at(seen.xy()), seen.z)
}
