// Things for a student to try, in the order of a lesson.
import ./rules/clay { Clay }
import ./rules/holes
import ./shaping/likeness { has_shape }
import ./studio/bench { Report }

pub table Challenge | title: Str                     | hint: Str {
  tear              | "Try to tear it"               | "Pick Pinch, and hold it on one side of the ring."
  seal              | "Try to close the hole"        | "Pick Swell, and hold it in the middle of the hole."
  mug               | "See it become a mug"          | "Press “A mug”, and keep your eye on the hole."
  ball              | "See it fail to become a ball" | "Press “A ball”. What gets in the way?"
  tunnel            | "Add a tunnel"                 | "Punch through a thick part, or glue a bridge over a hole."
  cavity            | "Trap a pocket of air"         | "Start with a mug, look down into it, and glue a lid on at the largest size."
}

pub fn Challenge.is_met_by(self, report: Report) -> Bool {
  match self {
    :tear => report.danger_by_hand() is some(:tear | :puncture)
    :seal => report.danger_by_hand() == :seal
    :mug => report.news is some(:molded(:mug, :reached))
    :ball => report.news is some(:molded(:ball, :impossible(_)))
    :tunnel => report.news is some(:cut(before)) and report.counts.tunnels > before.tunnels
    :cavity => report.news is some(:cut(before)) and report.counts.cavities > before.cavities
  }
}

pub fn tick_off(edit achieved: Set<Challenge>, report: Report) {
  claim every line: Challenge {
    achieved.has(line) == ((old achieved).has(line) or line.is_met_by(report))
  }

  for line in Challenge.all {
    if line.is_met_by(report) { achieved.add(line) }
  }
}

// The last four lines go by the clay itself. `Studio.advance` only gives reports that are true of
// it.
pub proof fn ticks_follow_the_clay(report: Report, solid: Clay) {
  require report.is_true_of(solid)

  spec counts = holes.count(solid.filled)
  claim Challenge.mug.is_met_by(report)
    == (report.news is some(:molded(:mug, _)) and has_shape(solid, :mug))
  claim Challenge.ball.is_met_by(report)
    == (report.news is some(:molded(:ball, _))
      and (counts.pieces, counts.tunnels, counts.cavities) != (1, 0, 0))
  claim Challenge.tunnel.is_met_by(report)
    == (report.news is some(:cut(before)) and counts.tunnels > before.tunnels)
  claim Challenge.cavity.is_met_by(report)
    == (report.news is some(:cut(before)) and counts.cavities > before.cavities)
}

// The first two are for the student's own hands.
pub proof fn ticks_follow_the_hands(report: Report) {
  claim Challenge.tear.is_met_by(report)
    == (report.danger_by_hand() is some(danger) and danger.is_from_thinning())
  claim Challenge.seal.is_met_by(report) == (report.danger_by_hand() == :seal)
}
