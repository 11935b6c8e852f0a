// Things for a student to try, in the order of a lesson.
import ./studio/bench { Report }

pub table Challenge | title: Str                     | hint: Str {
  tear              | "Try to tear it"               | "Pick Pinch, and hold it on one side of the ring."
  seal              | "Try to close the hole"        | "Pick Swell, and hold it in the middle of the hole."
  mug               | "See it become a mug"          | "Press “A mug”, and keep your eye on the hole."
  ball              | "See it fail to become a ball" | "Press “A ball”. What gets in the way?"
  tunnel            | "Add a tunnel"                 | "Punch through a thick part, or glue a bridge over a hole."
  cavity            | "Trap a pocket of air"         | "Start with a mug, look down into it, and glue a lid on at the largest size."
}

pub fn Challenge.is_met_by(self, report: Report) -> Bool {
  is_by_hand = report.molding_into is none and report.news is none
  match self {
    :tear => is_by_hand and report.danger is some(:tear | :puncture)
    :seal => is_by_hand and report.danger == :seal
    :mug => report.news is some(:molded(:mug, :reached))
    :ball => report.news is some(:molded(:ball, :impossible(_)))
    :tunnel => report.news is some(:cut(before)) and report.counts.tunnels > before.tunnels
    :cavity => report.news is some(:cut(before)) and report.counts.cavities > before.cavities
  }
}
