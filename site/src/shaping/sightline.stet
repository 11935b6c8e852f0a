// A line of sight that the clay is kept out of, so that a hole can still be seen through.
import ../rules/clay { Clay }
import ../rules/grid { Point, position }

// `along` is one cell width long.
pub data Sightline { through: Point, along: Point }

// No corner of a cell is more than 0.56 from its middle, so this leaves a gap of over 1 cell width.
const radius = 1.1

// How far a point is outside the space that's kept clear.
pub fn Sightline.clearance(self, point: Point) -> F64 {
  (point - @through).cross(@along).length() - radius
}

pub fn Sightline.covers(self, cell: Int) -> Bool { @clearance(position(cell)) < 0.0 }

// No cell round the line has been filled.
pub spec fn keeps_clear(after: Clay, before: Clay, sight: Sightline?) -> Bool {
  if sight is some(line) {
    every cell in 0..after.filled.size {
      not line.covers(cell) or before.filled[cell] or not after.filled[cell]
    }
  }
}
