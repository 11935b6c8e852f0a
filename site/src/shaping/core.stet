// A lump's core is what's left when every cell that can safely go has gone. A solid piece wears
// down to a dot, a tunnel leaves a loop round it, and a cavity leaves a cage.
import ../rules/grid { Point, position, steps }
import ./lump { Lump }
import ./wearing { wear_away }

// `links` has, for each point, the positions of those that it touches.
pub data Core { points: List<Point> = [], links: List<List<Int>> = [] }

pub fn of(lump: Lump) -> Core {
  var worn = copy lump.clay.filled
  shallow_first = grid.flagged_cells(worn).sorted_by(cell => lump.depth[cell])
  cells = wear_away(edit worn, shallow_first)
  var places = Map<Int, Int>()
  for place, cell in cells { places[cell] = place }
  Core {
    points: cells.map(cell => position(cell)),
    links: cells.map(cell => steps.filter_map(step => places.get(cell + step))),
  }
}

// Draws each point toward its neighbors, as if the links were elastic, if it may go there.
pub fn Core.tighten(edit self, rounds: Int, is_allowed: fn(Point) -> Bool) {
  for _ in 0..rounds {
    for place, others in @links {
      var sum = @points[place]
      for other in others { sum += @points[other] }
      mean = sum / F64(others.size + 1)
      if is_allowed(mean) { @points[place] = mean }
    }
  }
}
