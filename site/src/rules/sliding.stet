// Slides all the clay together, to the middle of the room. It's worked out in whole numbers, so two
// slides that are equally good tie exactly, and the lump never hops between them.
import ./clay { Clay }
import ./grid { Offset, cell_count, is_in_room, offset }

// The slide that brings the clay's middle nearest to the room's, and is the shortest such.
pub fn toward_middle(solid: Clay) -> Offset {
  (cells, total) = survey(solid.filled)
  anchor = cells.first() else return Offset {}

  // A slide that fits takes the anchor to some cell of the room, so these are all that there are.
  var slides = List<Offset>()
  for to in 0..cell_count {
    if not is_in_room(to) { continue }
    slide = offset(to).plus(offset(anchor).times(-1))
    if miss(total, solid.size, slide) < total.length_squared() { slides.push(slide) }
  }

  slides.sort_by(slide => (miss(total, solid.size, slide), slide.length_squared()))

  // The cells that stick out are the likeliest to meet the wall, so they're tried first.
  outermost = cells.sorted_by(cell => -miss(total, -solid.size, offset(cell)))
  slides.first_where(slide => outermost.all(cell => stays_in_room(cell, slide))) else Offset {}
}

pub fn slid(solid: Clay, slide: Offset) -> Clay {
  step = slide.step()
  Clay(List.filled_by(cell_count, cell => solid.filled.get(cell - step) == true))
}

// The filled cells, and the sum of their offsets.
fn survey(filled: [Bool]) -> (List<Int>, Offset) {
  var cells = List<Int>(), total = Offset {}
  for cell, is_filled in filled {
    if not is_filled { continue }
    cells.push(cell)
    total = total.plus(offset(cell))
  }

  (cells, total)
}

// This grows with how far from the room's middle a slide would leave the clay's.
fn miss(total: Offset, size: Int, slide: Offset) -> Int {
  total.plus(slide.times(size)).length_squared()
}

// A long step can wrap round the grid's side and come back into the room, which doesn't count.
fn stays_in_room(cell: Int, slide: Offset) -> Bool {
  to = cell + slide.step()
  0 <= to < cell_count and is_in_room(to) and offset(to) == offset(cell).plus(slide)
}
