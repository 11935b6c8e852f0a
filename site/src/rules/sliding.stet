// Slides all the clay together, to the middle of the room. It's worked out in whole numbers, so two
// slides that are equally good tie exactly, and the lump never hops between them.
import ./clay { Clay, is_kneaded_from }
import ./grid { Offset, cell_count, is_in_room, offset }
import ./regions { is_of }
import ./shifting { is_shifted, up_to }

part sliding_proof

// The slide takes the one cell onto the other.
pub spec fn leads(slide: Offset, from: Int, to: Int) -> Bool {
  0 <= from < cell_count
    and 0 <= to < cell_count
    and offset(to).x == offset(from).x + slide.x
    and offset(to).y == offset(from).y + slide.y
    and offset(to).z == offset(from).z + slide.z
}

// Every bit of clay has gone just this far, and none has come from anywhere else.
pub spec fn is_slid(after: Clay, before: Clay, slide: Offset) -> Bool {
  (every from in 0..cell_count {
    if before.filled[from] {
      any to in 0..cell_count { after.filled[to] and leads(slide, from, to) }
    }
  })
    and every to in 0..cell_count {
      if after.filled[to] {
        any from in 0..cell_count { before.filled[from] and leads(slide, from, to) }
      }
    }
}

// The slide takes every bit of clay onto a cell of the room.
pub spec fn fits(clay: Clay, slide: Offset) -> Bool {
  every from in 0..cell_count {
    if clay.filled[from] { lands_in_room(from, slide) }
  }
}

pub spec fn lands_in_room(from: Int, slide: Offset) -> Bool {
  any to in 0..cell_count { is_in_room(to) and leads(slide, from, to) }
}

pub spec data Sum { x: Int, y: Int, z: Int }

// The sum of the clay's offsets. Divided by its size, that's the clay's middle.
pub spec fn sum_before(filled: [Bool], end: Int) -> Sum {
  if end <= 0 { return Sum { x: 0, y: 0, z: 0 } }
  rest = sum_before(filled, end - 1)
  if end > cell_count or not is_of(filled, true, end - 1) { return rest }
  last = offset(end - 1)
  Sum { x: rest.x + last.x, y: rest.y + last.y, z: rest.z + last.z }
}

pub spec fn squared(x: Int, y: Int, z: Int) -> Int {
  opaque

  claim result >= 0 and (result == 0) == (x == 0 and y == 0 and z == 0)

  x * x + y * y + z * z
}

// How far a slide would leave the clay's middle from the room's, times its size, and then squared.
pub spec fn distance_after(clay: Clay, slide: Offset) -> Int {
  opaque
  (sum, size) = (sum_before(clay.filled, cell_count), clay.size)
  squared(sum.x + size * slide.x, sum.y + size * slide.y, sum.z + size * slide.z)
}

// The rule: no slide that fits ends nearer, and none that ends as near is shorter.
pub spec fn is_best(clay: Clay, slide: Offset) -> Bool {
  fits(clay, slide) and every other: Offset {
    if fits(clay, other) { is_as_good(clay, slide, other) }
  }
}

pub spec fn is_as_good(clay: Clay, slide: Offset, other: Offset) -> Bool {
  distance_after(clay, slide) < distance_after(clay, other)
    or (distance_after(clay, slide) == distance_after(clay, other)
      and squared(slide.x, slide.y, slide.z) <= squared(other.x, other.y, other.z))
}

// A slide, with the two numbers that it's judged by.
data Choice { slide: Offset, distance: Int, length: Int }

spec fn Choice.is_true_of(self, clay: Clay) -> Bool {
  @distance == distance_after(clay, @slide) and @length == squared(@slide.x, @slide.y, @slide.z)
}

pub fn toward_middle(clay: Clay) -> Offset {
  claim is_best(clay, result)

  (cells, total) = survey(clay.filled)
  anchor = cells.first() else return Offset {}
  choices = gainful_choices(clay, total, anchor).sorted_by(it => (it.distance, it.length))

  // The cells that stick out are the likeliest to meet the wall, so they're tried first.
  outermost = cells.sorted_by(cell => -total.plus(offset(cell).times(-clay.size)).length_squared())
  for tried, choice in choices {
    invariant every it in choices[..tried] { not fits(clay, it.slide) }

    if outermost.all(cell => stays_in_room(cell, choice.slide)) { return choice.slide }
  }

  Offset {}
}

// The slides that would bring the clay's middle nearer, and keep one cell of it in the room.
fn gainful_choices(clay: Clay, total: Offset, anchor: Int) -> List<Choice> {
  proved require is_of(clay.filled, true, anchor) and is_total(total, clay.filled)
  claim every it in result { it.is_true_of(clay) and is_gainful(clay, it.slide) }
  claim every slide: Offset {
    if is_gainful(clay, slide) and lands_in_room(anchor, slide) {
      any it in result { it.slide == slide }
    }
  }

  staying = weigh(clay, total, Offset {})
  var choices = List<Choice>()
  for to in 0..cell_count {
    invariant every slide: Offset {
      every done in 0..to {
        if is_gainful(clay, slide) and is_in_room(done) and leads(slide, anchor, done) {
          any it in choices { it.slide == slide }
        }
      }
    }

    if not is_in_room(to) { continue }
    choice = weigh(clay, total, offset(to).plus(offset(anchor).times(-1)))

    if choice.distance < staying.distance { choices.push(choice) }
  }

  choices
}

fn weigh(clay: Clay, total: Offset, slide: Offset) -> Choice {
  proved require is_total(total, clay.filled)
  claim result.slide == slide and result.is_true_of(clay)

  distance = total.plus(slide.times(clay.size)).length_squared()
  Choice { slide, distance, length: slide.length_squared() }
}

spec fn is_total(total: Offset, filled: [Bool]) -> Bool {
  sum_before(filled, cell_count) == Sum { x: total.x, y: total.y, z: total.z }
}

spec fn is_gainful(clay: Clay, slide: Offset) -> Bool {
  distance_after(clay, slide) < distance_after(clay, Offset {})
}

// The new clay is counted afresh, though it's proved to come out the same.
pub fn slid(clay: Clay, slide: Offset) -> Clay {
  proved require fits(clay, slide)
  claim is_slid(result, clay, slide)

  step = slide.step()
  Clay(List.filled_by(cell_count, cell => clay.filled.get(cell - step) == true))
}

// The filled cells, and the sum of their offsets.
fn survey(filled: [Bool]) -> (List<Int>, Offset) {
  proved require filled.size == cell_count
  claim every cell in result.0 { is_of(filled, true, cell) }
  claim every cell in 0..cell_count {
    if filled[cell] { result.0.has(cell) }
  }

  claim is_total(result.1, filled)

  var cells = List<Int>(), total = Offset {}
  for cell, is_filled in filled {
    if not is_filled { continue }
    cells.push(cell)
    total = total.plus(offset(cell))
  }

  (cells, total)
}

// A long step can wrap round the grid's side and come back into the room, which doesn't count.
fn stays_in_room(cell: Int, slide: Offset) -> Bool {
  require 0 <= cell < cell_count
  claim result == lands_in_room(cell, slide)

  to = cell + slide.step()
  0 <= to < cell_count and is_in_room(to) and offset(to) == offset(cell).plus(slide)
}
