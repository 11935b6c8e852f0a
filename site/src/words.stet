// What the page says.
import ./picture/model { Look }
import ./rules/clay { Clay }
import ./rules/coffee { cells_of_coffee }
import ./rules/holes { Counts }
import ./shaping/likeness { counts_of, has_shape }
import ./shaping/rubber { Danger }
import ./shaping/shapes { Shape }
import ./shaping/tools { Tool }
import ./studio/bench { Bench, News, Report }
import ./studio/gauge { Gauge, dent_size, swell_size }
import ./studio/molding { Outcome }

pub table tool_name(tool: Tool) -> Str {
  :knead(:pull)   => "Pull"
  :knead(:push)   => "Push"
  :knead(:dent)   => "Dent"
  :knead(:pinch)  => "Pinch"
  :knead(:swell)  => "Swell"
  :knead(:smooth) => "Smooth"
  :punch          => "Punch"
  :glue           => "Glue"
}

table tool_hint(tool: Tool) -> Str {
  :knead(:pull)   => "Grab the clay and drag, to draw it out."
  :knead(:push)   => "Drag into the clay, to shove it aside."
  :knead(:dent)   => "Press and hold, to sink a hollow."
  :knead(:pinch)  => "Press and hold, to squeeze the clay thin."
  :knead(:swell)  => "Press and hold, to gather clay from the rest of the lump."
  :knead(:smooth) => "Rub the clay, to round off its bumps."
  :punch          => "Click to punch right through, or drag to cut."
  :glue           => "Drag from the clay, to bridge a gap or fill a hole."
}

pub table look_hint(look: Look) -> Str {
  :skin  => "Drag the background to turn it round."
  :cells => "A cell may change only if the clay beside it is one patch, and so is the air."
  :x_ray => "The green core is what's left when every cell that can go has gone."
}

table warning(danger: Danger, has_tunnel: Bool) -> Str {
  :tear     | _     => "It won't tear. Going on would snap this strand."
  :puncture | _     => "It won't break through. That would put a hole in this wall."
  :seal     | true  => "It won't close. Going on would seal this hole."
  :seal     | false => "It won't close. Going on would seal this hollow."
  :weld     | _     => "They won't stick. If these two parts met, they'd make a new join."
}

// The line under the picture.
pub fn caption(report: Report, tool: Tool) -> Text {
  claim result.starts_with("There's no clay") == (report.size == 0)
  claim every goal: Shape { tells_verdict(result, goal, verdict_on(goal, report)) } by {
    too = "The counts match a {goal.name}'s, but there's too "
    goes_on_with(result, too, "little")
    goes_on_with(result, too, "much")
  }

  claim result.starts_with("That's a new shape")
      == (report.size != 0 and report.news is some(:cut(before)) and before != report.counts) by {
    goes_on_with(result, "Th", "at's a new shape")
  }

  // A verdict that blames a cavity, or a tunnel that's hidden, says where to look.
  claim if report.size != 0
      and report.news is some(:molded(_, :impossible(needed), is_tunnel_hidden)) {
    result.ends_with("X-ray shows what's inside.")
      or (report.counts.cavities <= needed.cavities and not is_tunnel_hidden)
  }

  if report.size == 0 {
    return "There's no clay left. Undo, glue some on, or start again."
  }

  if report.news is some(news) { return tell(news, report.counts) }
  if report.danger is some(danger) { return warning(danger, report.counts.tunnels > 0) }
  if report.molding_into is some(goal) { return "Kneading toward a {goal.name}. Watch the counts." }
  tool_hint(tool)
}

// No student is told that a lump is what it isn't, or that it can't become what its counts allow.
pub proof fn never_misleads(report: Report, clay: Clay, tool: Tool, goal: Shape) {
  require report.is_true_of(clay)

  spec said = caption(report, tool)
  claim if said.starts_with("It's a {goal.name}") { has_shape(clay, goal) }
  claim if said.starts_with("No kneading can do that. A {goal.name}") {
    clay.counts != counts_of(goal)
  }
}

// Only a lump with a tunnel is said to have a hole, and only one with none to have a mere hollow.
pub proof fn tells_holes_from_hollows(report: Report, clay: Clay, tool: Tool) {
  require report.is_true_of(clay)

  spec said = caption(report, tool)
  spec is_warned = report.size != 0 and report.news is none and report.danger == :seal
  claim (said == "It won't close. Going on would seal this hole.")
    == (is_warned and clay.counts.tunnels > 0)
  claim (said == "It won't close. Going on would seal this hollow.")
    == (is_warned and clay.counts.tunnels <= 0)
}

spec fn verdict_on(goal: Shape, report: Report) -> Outcome? {
  if report.size != 0 and report.news is some(:molded(judged, outcome, _)) and judged == goal {
    outcome
  } else {
    none
  }
}

spec fn tells_verdict(said: Str, goal: Shape, verdict: Outcome?) -> Bool {
  counts_match = "The counts match a {goal.name}'s, but "
  said.starts_with("It's a {goal.name}") == (verdict == :reached)
    and said.starts_with("No kneading can do that. A {goal.name}")
      == (verdict is some(:impossible(_)))
    and said.starts_with(counts_match + "there's too little") == (verdict == :too_little_clay)
    and said.starts_with(counts_match + "there's too much") == (verdict == :too_much_clay)
    and said.starts_with(counts_match + "the page found no way") == (verdict == :stuck)
}

// This points the prover to the letter at which two sentences differ.
proof fn goes_on_with(said: [u8], start: [u8], rest: [u8]) {
  require rest.size > 0
  claim if said.starts_with(start + rest) { said.size > start.size and said[start.size] == rest[0] }
}

fn tell(news: News, counts: Counts) -> Text {
  match news {
    :molded(:mug, :reached, _) =>
      "It's a mug! The tunnel is its handle, and the cup is only a dent."
    :molded(goal, :reached, _) => "It's a {goal.name}, and nothing was torn or sealed."
    :molded(goal, :impossible(needed), is_tunnel_hidden) => {
      is_out_of_sight = is_tunnel_hidden or counts.cavities > needed.cavities
      hint = if is_out_of_sight { " X-ray shows what's inside." } else { "" }
      "No kneading can do that. A {goal.name} has {unlike(needed, counts)}, and this has {unlike(counts, needed)}.{hint}"
    }
    :molded(goal, :too_little_clay, _) =>
      "The counts match a {goal.name}'s, but there's too little clay. Glue some more on."
    :molded(goal, :too_much_clay, _) =>
      "The counts match a {goal.name}'s, but there's too much clay. Punch some off."
    :molded(goal, :stuck, _) =>
      "The counts match a {goal.name}'s, but the page found no way there. Can you?"
    :cut(before) if before == counts => "The pieces, tunnels and cavities came out the same."
    :cut(before) => "That's a new shape. It had {unlike(before, counts)}, and now it has {unlike(counts, before)}."
  }
}

pub fn amount(cells: Int) -> Text { "{cells.with_noun("cell", "cells")} of coffee" }

// The line under the gauge.
pub fn advice(reading: Gauge, counts: Counts) -> Text {
  claim result.starts_with("You made a mug!") == (reading.advice == :made_a_mug)

  match reading.advice {
    :knead_by_hand => "To make your own mug, knead the doughnut by hand."
    :turn_round => "There's nowhere to swell from this side. Turn the lump until a cross shows."
    :swell =>
      "Hold Swell at size {swell_size} on one side, at the cross, for 2 seconds to make a body."
    :look_down => "That's a body. Press “From above” to look down on it."
    :dent => "Hold Dent at size {dent_size} in the middle of the body, at the cross, for 2 seconds."
    :start_again => "This lump is hard to make into a mug. Press “Make your own” to start again."
    :made_a_mug => "You made a mug! It holds {amount(reading.cells)}, and still has {counts.tunnels.with_noun("tunnel", "tunnels")}."
  }
}

// No student is praised for a mug that they didn't make, or that holds too little.
pub proof fn never_flatters(reading: Gauge, counts: Counts, work: Bench) {
  require reading.is_true_of(work)

  claim if advice(reading, counts).starts_with("You made a mug!") {
    work.lump.is_handmade and cells_of_coffee(work.lump.clay.filled) >= 250
  }
}

pub fn describe(counts: Counts) -> Text { listed(phrases(counts)) }

// Describes only those counts that differ from another shape's.
fn unlike(counts: Counts, other: Counts) -> Text {
  listed(phrases(counts).filter(phrase => not phrases(other).has(phrase)))
}

fn phrases(counts: Counts) -> List<Text> {
  [
    counts.pieces.with_noun("piece", "pieces"),
    counts.tunnels.with_noun("tunnel", "tunnels"),
    counts.cavities.with_noun("cavity", "cavities"),
  ]
}

fn listed(parts: [Text]) -> Text {
  if parts is [first, second, third] {
    "{first}, {second} and {third}"
  } else {
    parts.join(" and ")
  }
}
