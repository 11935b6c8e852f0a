// The moves that a student makes. gauge.tests plays them on a bare bench, where no step is counted,
// to see where the advice leads. following.tests plays them on the studio, to see that it ends.
import random

import ../picture/camera { Spot }
import ../shaping/tools { Kneader }
import ./bench { Order }
import ./gauge { Gauge }
import ./helpers { pressing }

// An order, and the sixtieths of a second that pass before the next.
pub data Move { order: Order, steps: Int = 1 }

// The clay is at rest again by the end.
pub fn holding(tool: Kneader, size: Int, at: Spot, steps: Int, to: Spot? = none) -> List<Move> {
  [
    Move { order: pressing(tool, size, at), steps: 0 },
    Move { order: :drag(to else at), steps },
    Move { order: :release, steps: 31 },
  ]
}

// One step of the advice, or no moves if it asks for nothing. A press is `miss` away from the
// cross, and lasts from 1½ to 2½ seconds. The advice doesn't say how to turn the lump, so `turn`
// does.
pub fn advised(reading: Gauge, miss: Spot, turn: [Order], edit dice: random.Rng) -> List<Move> {
  steps = 90 + dice.below(61)
  match (reading.advice, reading.mark) {
    (:swell, some(mark)) => holding(:swell, 9, mark + miss, steps)
    (:dent, some(mark)) => holding(:dent, 7, mark + miss, steps)
    (:look_down, none) => [Move { order: :look_from_above, steps: 24 }]
    (:turn_round, none) => turn.map(order => Move { order })
    else => []
  }
}
