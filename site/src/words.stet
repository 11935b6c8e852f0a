// What the page says.
import ./rules/holes { Counts }
import ./shaping/rubber { Danger }
import ./shaping/tools { Tool }
import ./studio/bench { Report }

pub table tool_name(tool: Tool) -> Str {
  :pull   => "Pull"
  :push   => "Push"
  :dent   => "Dent"
  :pinch  => "Pinch"
  :swell  => "Swell"
  :smooth => "Smooth"
}

table tool_hint(tool: Tool) -> Str {
  :pull   => "Grab the clay and drag, to draw it out."
  :push   => "Drag into the clay, to shove it aside."
  :dent   => "Press and hold, to sink a hollow."
  :pinch  => "Press and hold, to squeeze the clay thin."
  :swell  => "Press and hold, to gather clay from the rest of the lump."
  :smooth => "Rub the clay, to round off its bumps."
}

table warning(danger: Danger) -> Str {
  :tear     => "It won't tear. Any thinner, and this strand would snap."
  :puncture => "It won't break through. That would put a hole in this wall."
  :seal     => "It won't close. Any tighter, and this hole would be sealed."
  :weld     => "They won't stick. If these two parts met, they'd make a new join."
}

// The line under the picture.
pub fn caption(report: Report, tool: Tool) -> Text {
  if report.danger is some(danger) { return warning(danger) }
  tool_hint(tool)
}

pub fn describe(counts: Counts) -> Text {
  pieces = counts.pieces.with_noun("piece", "pieces")
  tunnels = counts.tunnels.with_noun("tunnel", "tunnels")
  "{pieces}, {tunnels} and {counts.cavities.with_noun("cavity", "cavities")}"
}
