// Finds the thickest part of a lump, which is where a cup can be sunk. The figures here come from
// trials of Swell at size 9 and Dent at size 7.
import vectors { vec2 }

import ../picture/camera { Axes, Spot }
import ../rules/coffee { Coffee }
import ../rules/grid { Point, position }
import ../shaping/field
import ../shaping/lump { Lump }
import ./aim

// `is_ready` says that a dent in its middle, from above, would make a cup.
pub type Body { pub readonly middle: Point, pub readonly is_ready: Bool }

// A ball of this radius takes nearly all of the doughnut's clay.
const radius = 7.0

// The doughnut has 1,070 cells in such a ball, and about 2,780 once one side is fully swollen.
const least_bulk = 2600

// A dent pushes clay out of the ball. If it's well placed, its coffee makes up for that.
const worth_of_coffee = 3

// It's none if there's no clay.
pub fn of(held: Coffee) -> Body? {
  clay = held.clay.points()
  drink = held.cells.map(cell => position(cell))
  both = clay + drink

  // Of parts that are about as thick, this takes the left one, as the ready-made mug does.
  starts = both.chunks(75).map(run => mean_near(both, run[0]))
  var middle = try starts.max_by(start => F64(count_near(both, start)) - 40.0 * start.x)
  for _ in 0..12 { middle = mean_near(both, middle) }

  bulk = count_near(clay, middle) + worth_of_coffee * count_near(drink, middle)
  is_covered =
    clay.any(point => (point - middle).xz().length() < 1.5 and point.y > middle.y + radius + 2.0)
  Body { middle, is_ready: bulk >= least_bulk and not is_covered }
}

// Swell gathers the body round the place where it lands. This finds a good such place, as near as
// it can to where the body is already. It's none if there's none in sight.
pub fn Body.place_to_swell(self, lump: Lump, axes: Axes) -> Spot? {
  near = axes.seen(@middle).xy()
  spots = List.filled_by(21 * 21, n => near + vec2(F64(n % 21 - 10), F64(n / 21 - 10)) * 1.5)
  center = mean(lump.clay.points())
  best = try spots
    .filter_map(spot => aim.skin_under(lump, axes, spot))
    .filter(point => trouble_at(point) < 2.5)
    .min_by(point => {
      detour = (axes.seen(point).xy() - near).length()
      detour + 4.0 * trouble_at(point) + 8.0 * risk_of_burying(lump, axes, center, point)
    })

  axes.seen(best).xy()
}

// A body that's far out is squashed by the room's wall, and one that's low hangs under its handle.
fn trouble_at(middle: Point) -> F64 { max(middle.length() - 8.5, 0.0) + max(-3.0 - middle.y, 0.0) }

// A body that's gathered on the tunnel's wall, near the lump's center, has the tunnel inside it,
// and more Swell seldom gets it out. A press on skin that's seen edge on may slip off onto that
// wall.
fn risk_of_burying(lump: Lump, axes: Axes, center: Point, landing: Point) -> F64 {
  slant = max(field.sample(lump.depth, landing + axes.toward) + 0.75, 0.0)
  max(5.7 - (landing - center).length(), 0.0) + 2.0 * slant
}

fn mean(points: [Point]) -> Point {
  var sum = Point.zero()
  for point in points { sum += point }
  sum / F64(points.size)
}

fn is_near(point: Point, middle: Point) -> Bool {
  (point - middle).length_squared() < radius * radius
}

fn count_near(points: [Point], middle: Point) -> Int {
  points.count(point => is_near(point, middle))
}

fn mean_near(points: [Point], middle: Point) -> Point {
  var sum = Point.zero()
  for point in points {
    if is_near(point, middle) { sum += point }
  }

  sum / F64(count_near(points, middle))
}
