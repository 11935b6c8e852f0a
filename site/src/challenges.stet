// Things for a student to try, in the order of a lesson.
import ./rules/clay { Clay }
import ./rules/coffee { cells_of_coffee }
import ./rules/holes
import ./shaping/likeness { has_shape }
import ./studio/bench { Bench, Report }
import ./studio/gauge { Gauge }

pub table Challenge | title: Str                     | hint: Str {
  tear              | "Try to tear it"               | "Pick Pinch, and hold it on one side of the ring."
  seal              | "Try to close the hole"        | "Pick Swell, and hold it in the middle of the hole."
  mug               | "See it become a mug"          | "Press “A mug”, and keep your eye on the hole."
  ball              | "See it fail to become a ball" | "Press “A ball”. What gets in the way?"
  tunnel            | "Add a tunnel"                 | "Punch through a thick part, or glue a bridge over a hole."
  cavity            | "Trap a pocket of air"         | "Start with a mug, look down into it, and glue a lid on at the largest size."
  handmade          | "Make a mug by hand"           | "Press “Make your own”, and do what the coffee gauge says."
}

// There's no reading while Coffee is off.
pub fn Challenge.is_met_by(self, report: Report, reading: Gauge?) -> Bool {
  match self {
    :tear => report.danger_by_hand() is some(:tear | :puncture)
    :seal => report.danger_by_hand() == :seal and report.counts.tunnels > 0
    :mug => report.news is some(:molded(:mug, :reached, _))
    :ball => report.news is some(:molded(:ball, :impossible(_), _))
    :tunnel => report.news is some(:cut(before)) and report.counts.tunnels > before.tunnels
    :cavity => report.news is some(:cut(before)) and report.counts.cavities > before.cavities
    :handmade => reading?.advice == :made_a_mug
  }
}

pub fn tick_off(edit achieved: Set<Challenge>, report: Report, reading: Gauge?) {
  claim every line: Challenge {
    achieved.has(line) == ((old achieved).has(line) or line.is_met_by(report, reading))
  }

  for line in Challenge.all {
    if line.is_met_by(report, reading) { achieved.add(line) }
  }
}

// The second to sixth lines go by the clay itself. `Studio.advance` only gives reports that are
// true of it.
pub proof fn ticks_follow_the_clay(report: Report, reading: Gauge?, clay: Clay) {
  require report.is_true_of(clay)

  spec counts = holes.count(clay.filled)
  claim if Challenge.seal.is_met_by(report, reading) { counts.tunnels > 0 }
  claim Challenge.mug.is_met_by(report, reading)
    == (report.news is some(:molded(:mug, _, _)) and has_shape(clay, :mug))
  claim Challenge.ball.is_met_by(report, reading)
    == (report.news is some(:molded(:ball, _, _))
      and (counts.pieces, counts.tunnels, counts.cavities) != (1, 0, 0))
  claim Challenge.tunnel.is_met_by(report, reading)
    == (report.news is some(:cut(before)) and counts.tunnels > before.tunnels)
  claim Challenge.cavity.is_met_by(report, reading)
    == (report.news is some(:cut(before)) and counts.cavities > before.cavities)
}

// The first two are for the student's own hands.
pub proof fn ticks_follow_the_hands(report: Report, reading: Gauge?) {
  claim Challenge.tear.is_met_by(report, reading)
    == (report.danger_by_hand() is some(danger) and danger.is_from_thinning())
  claim Challenge.seal.is_met_by(report, reading)
    == (report.danger_by_hand() == :seal and report.counts.tunnels > 0)
}

// The seventh goes by the bench. `Studio.gauge` only gives readings that are true of it.
pub proof fn ticks_follow_the_coffee(report: Report, reading: Gauge, work: Bench) {
  require reading.is_true_of(work)

  claim Challenge.handmade.is_met_by(report, reading)
    == (work.lump.is_handmade
      and work.is_at_rest()
      and cells_of_coffee(work.lump.clay.filled) >= 250)
  claim not Challenge.handmade.is_met_by(report, none)
}
