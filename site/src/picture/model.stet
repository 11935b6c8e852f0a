// Makes the picture of a lump. A model has all that stays the same while the lump only quivers or
// is turned, so it's kept until the clay changes.
import vectors { Vec2 }

import ../rules/grid { Point }
import ../shaping/core { Core }
import ../shaping/lump { Lump }
import ./camera { Axes, Frame }
import ./facets
import ./glow { Glow }
import ./jelly { Jelly }
import ./light
import ./raster { Color, Corner, Patch, Raster }
import ./skin { Mesh, Vertex }

pub table Look | label: Str {
  skin         | "Skin"
  cells        | "Cells"
  x_ray        | "X-ray"
}

// A link of the core, in the frame's pixels.
pub data Wire { from: Vec2<F64>, to: Vec2<F64> }

pub data Picture { clay: Patch, wires: List<Wire> }

// There's no jelly for someone who has asked for less motion.
pub data Viewing { frame: Frame, axes: Axes, jelly: Jelly?, glow: Glow }

pub type Model {
  pub readonly look: Look,
  pub readonly dough: Lump,
  mesh: Mesh,
  crowding: List<F64>,
  wiring: Core,
}
  claim identical(@mesh, mesh_of(@dough, @look))

pub fn Model.new(dough: Lump, look: Look) -> Model {
  var wiring = if look == :x_ray { core.of(dough) } else { Core {} }
  wiring.tighten(4, _ => true)
  Model {
    look,
    dough,
    mesh: mesh_of(dough, look),
    crowding: light.crowding(dough.clay.filled),
    wiring,
  }
}

fn mesh_of(dough: Lump, look: Look) -> Mesh {
  if look == :cells { facets.of(dough.clay.filled) } else { skin.of(dough) }
}

pub fn Model.shows(self, dough: Lump, look: Look) -> Bool { @look == look and @dough == dough }

pub fn Model.picture(self, viewing: Viewing) -> Picture {
  corners = @mesh.vertices.map(vertex => {
    (pixel, nearness) = viewing.project(vertex.at)
    Corner { x: pixel.x, y: pixel.y, nearness, color: @color(vertex, viewing) }
  })

  var canvas = Raster(viewing.frame, corners)
  for (a, b, c) in @mesh.triangles {
    if @look == :x_ray {
      canvas.glaze(corners[a], corners[b], corners[c])
    } else {
      canvas.fill(corners[a], corners[b], corners[c])
    }
  }

  Picture { clay: canvas.finish(), wires: @wires(viewing) }
}

fn Model.color(self, vertex: Vertex, viewing: Viewing) -> Color {
  plain = if @look == :x_ray {
    light.glassy(vertex, viewing.axes)
  } else {
    light.solid(vertex, viewing.axes, @crowding)
  }

  viewing.glow.tint(plain, vertex.at)
}

fn Model.wires(self, viewing: Viewing) -> List<Wire> {
  pixels = @wiring.points.map(point => viewing.project(point).0)
  var wires = List<Wire>()
  for place, others in @wiring.links {
    if others.is_empty() { wires.push(Wire { from: pixels[place], to: pixels[place] }) }
    for other in others {
      if other > place { wires.push(Wire { from: pixels[place], to: pixels[other] }) }
    }
  }

  wires
}

fn Viewing.project(self, point: Point) -> (Vec2<F64>, F64) {
  seen = @axes.seen(@jelly?.moved(point) else point)
  (@frame.pixel_at(seen.xy()), seen.z)
}
