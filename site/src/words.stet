// What the page says.
import ./picture/model { Look }
import ./rules/holes { Counts }
import ./shaping/rubber { Danger }
import ./shaping/tools { Tool }
import ./studio/bench { News, Report }

pub table tool_name(tool: Tool) -> Str {
  :knead(:pull)   => "Pull"
  :knead(:push)   => "Push"
  :knead(:dent)   => "Dent"
  :knead(:pinch)  => "Pinch"
  :knead(:swell)  => "Swell"
  :knead(:smooth) => "Smooth"
  :punch          => "Punch"
  :glue           => "Glue"
}

table tool_hint(tool: Tool) -> Str {
  :knead(:pull)   => "Grab the clay and drag, to draw it out."
  :knead(:push)   => "Drag into the clay, to shove it aside."
  :knead(:dent)   => "Press and hold, to sink a hollow."
  :knead(:pinch)  => "Press and hold, to squeeze the clay thin."
  :knead(:swell)  => "Press and hold, to gather clay from the rest of the lump."
  :knead(:smooth) => "Rub the clay, to round off its bumps."
  :punch          => "Click to punch right through, or drag to cut."
  :glue           => "Drag from the clay, to bridge a gap or fill a hole."
}

pub table look_hint(look: Look) -> Str {
  :skin  => "Drag the background to turn it round."
  :cells => "A cell may change only if the clay beside it is one patch, and so is the air."
  :x_ray => "The green core is what's left when every cell that can go has gone."
}

table warning(danger: Danger) -> Str {
  :tear     => "It won't tear. Going on would snap this strand."
  :puncture => "It won't break through. That would put a hole in this wall."
  :seal     => "It won't close. Going on would seal this hole."
  :weld     => "They won't stick. If these two parts met, they'd make a new join."
}

// The line under the picture.
pub fn caption(report: Report, tool: Tool) -> Text {
  if report.size == 0 {
    return "There's no clay left. Undo, glue some on, or start again."
  }

  if report.news is some(news) { return tell(news, report.counts) }
  if report.danger is some(danger) { return warning(danger) }
  if report.molding_into is some(goal) { return "Kneading toward a {goal.name}. Watch the counts." }
  tool_hint(tool)
}

fn tell(news: News, counts: Counts) -> Text {
  match news {
    :molded(:mug, :reached) => "It's a mug! The tunnel is its handle, and the cup is only a dent."
    :molded(goal, :reached) => "It's a {goal.name}, and nothing was torn or sealed."
    :molded(goal, :impossible(needed)) => "No kneading can do that. A {goal.name} has {unlike(needed, counts)}, and this has {unlike(counts, needed)}."
    :molded(goal, :too_little_clay) =>
      "The counts match a {goal.name}'s, but there's too little clay. Glue some more on."
    :molded(goal, :too_much_clay) =>
      "The counts match a {goal.name}'s, but there's too much clay. Punch some off."
    :molded(goal, :stuck) =>
      "The counts match a {goal.name}'s, but the page found no way there. Can you?"
    :cut(before) if before == counts => "The pieces, tunnels and cavities came out the same."
    :cut(before) => "That's a new shape. It had {unlike(before, counts)}, and now it has {unlike(counts, before)}."
  }
}

pub fn describe(counts: Counts) -> Text { listed(phrases(counts)) }

// Describes only those counts that differ from another shape's.
fn unlike(counts: Counts, other: Counts) -> Text {
  listed(phrases(counts).filter(phrase => not phrases(other).has(phrase)))
}

fn phrases(counts: Counts) -> List<Text> {
  [
    counts.pieces.with_noun("piece", "pieces"),
    counts.tunnels.with_noun("tunnel", "tunnels"),
    counts.cavities.with_noun("cavity", "cavities"),
  ]
}

fn listed(parts: [Text]) -> Text {
  if parts is [first, second, third] {
    "{first}, {second} and {third}"
  } else {
    parts.join(" and ")
  }
}
