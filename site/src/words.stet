// What the page says.
import ./picture/model { Look }
import ./rules/holes { Counts }
import ./shaping/rubber { Danger }
import ./shaping/tools { Tool }
import ./studio/bench { Report }

pub table tool_name(tool: Tool) -> Str {
  :knead(:pull)   => "Pull"
  :knead(:push)   => "Push"
  :knead(:dent)   => "Dent"
  :knead(:pinch)  => "Pinch"
  :knead(:swell)  => "Swell"
  :knead(:smooth) => "Smooth"
  :punch          => "Punch"
  :glue           => "Glue"
}

table tool_hint(tool: Tool) -> Str {
  :knead(:pull)   => "Grab the clay and drag, to draw it out."
  :knead(:push)   => "Drag into the clay, to shove it aside."
  :knead(:dent)   => "Press and hold, to sink a hollow."
  :knead(:pinch)  => "Press and hold, to squeeze the clay thin."
  :knead(:swell)  => "Press and hold, to gather clay from the rest of the lump."
  :knead(:smooth) => "Rub the clay, to round off its bumps."
  :punch          => "Click to punch right through, or drag to cut."
  :glue           => "Drag from the clay, to bridge a gap or fill a hole."
}

pub table look_hint(look: Look) -> Str {
  :skin  => "Drag the background to turn it round."
  :cells => "A cell may change only if the clay beside it is one patch, and so is the air."
  :x_ray => "The green core is what's left when every cell that can go has gone."
}

table warning(danger: Danger) -> Str {
  :tear     => "It won't tear. Going on would snap this strand."
  :puncture => "It won't break through. That would put a hole in this wall."
  :seal     => "It won't close. Going on would seal this hole."
  :weld     => "They won't stick. If these two parts met, they'd make a new join."
}

// The line under the picture.
pub fn caption(report: Report, tool: Tool) -> Text {
  if report.danger is some(danger) { return warning(danger) }
  if report.size == 0 {
    return "There's no clay left. Undo, glue some on, or start again."
  }

  tool_hint(tool)
}

pub fn describe(counts: Counts) -> Text {
  pieces = counts.pieces.with_noun("piece", "pieces")
  tunnels = counts.tunnels.with_noun("tunnel", "tunnels")
  "{pieces}, {tunnels} and {counts.cavities.with_noun("cavity", "cavities")}"
}
