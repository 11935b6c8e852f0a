// The light that shows where the clay is resisting. It comes on quickly, and dies away slowly.
import vectors { vec3 }
import ../rules/grid { Point }
import ../shaping/arithmetic { fade }
import ../shaping/rubber { Danger, Resistance }
import ./raster { Color }

pub type Glow { shown: Resistance? }

const gold = vec3(1.0, 0.93, 0.45)
const ice = vec3(0.45, 0.92, 1.0)

pub fn Glow.new() -> Glow { Glow { shown: none } }

pub fn Glow.danger(self) -> Danger? { @shown?.danger }

pub fn Glow.step(edit self, felt: Resistance?) {
  if @shown is none { @shown = felt.map(it => Resistance { ..it, force: 0.1 }) }
  edit shown = @shown else return
  shown.force -= 0.012
  if felt is some(now) {
    // One danger has to fade before another shows, or the caption would flicker between them.
    if now.danger == shown.danger {
      shown.force += 0.2 * (1.0 - shown.force)
      shown.at = shown.at.mix(now.at, 0.15)
    } else {
      shown.force -= 0.1
    }
  }

  if shown.force <= 0.0 { @shown = none }
}

pub fn Glow.tint(self, color: Color, at: Point) -> Color {
  shown = @shown else return color
  light = if shown.danger.is_from_thinning() { gold } else { ice }
  color.mix(
    light * (0.45 + 0.6 * color.x),
    0.95 * shown.force * fade((at - shown.at).length(), 1.0, 4.6),
  )
}
