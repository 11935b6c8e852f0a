import random
import vectors { vec3 }

import ../shaping/helpers { made }
import ../shaping/shapes { Shape }
import ./grid { Point, cells_where, position }

fn held_by(is_clay: fn(Point) -> Bool) -> List<Point> {
  Coffee(Clay(cells_where(is_clay))).cells.map(cell => position(cell))
}

test "of the ready-made shapes, only the mug holds coffee" {
  shape = each(Shape.all)
  expect Coffee(made(shape).clay).cells.size == if shape == :mug { 1250 } else { 0 }
}

test "an empty room holds none, and nor does a full one" {
  expect held_by(_ => false).is_empty() and held_by(_ => true).is_empty()
}

fn is_shell(point: Point) -> Bool { 3.0 < point.length() < 5.0 }

test "a bowl is full to its brim, and holds nothing once it's shut, upside down or holed" {
  bowl = held_by(point => is_shell(point) and point.y <= 0.0)
  expect bowl.size == cells_where(point => point.length() <= 3.0 and point.y <= 0.0).count(it => it)
  expect held_by(is_shell).is_empty()
  expect held_by(point => is_shell(point) and point.y >= 0.0).is_empty()
  expect held_by(point => is_shell(point) and point.y <= 0.0 and point.xz().length() > 0.0)
    .is_empty()
}

test "each hollow has its own brim" {
  aside = vec3(6.0, 0.0, 0.0)
  held = held_by(point => {
    (is_shell(point - aside) and point.y <= 1.5) or (is_shell(point + aside) and point.y <= -1.0)
  })

  expect held.filter(it => it.x > 0.0).map(it => it.y).max() == 1.5
  expect held.filter(it => it.x < 0.0).map(it => it.y).max() == -1.0
}

// The cells that have a way out which goes no higher than this.
fn with_way_out(filled: [Bool], heights: [F64], outside: [Int], ceiling: F64) -> List<Bool> {
  var is_reached = List.filled(cell_count, false), waiting: List<Int> = copy outside
  while waiting.pop() is some(cell) {
    if filled.get(cell) != false or is_reached[cell] or heights[cell] > ceiling { continue }
    is_reached[cell] = true
    for step in steps {
      if is_reached.get(cell + step) == false and is_in_room(cell + step) {
        waiting.push(cell + step)
      }
    }
  }

  is_reached
}

// The rule, as it's worded, with a fresh search for each height.
fn slowly_held(filled: [Bool]) -> List<Int> {
  all = List.filled_by(cell_count, cell => cell)
  heights = all.map(cell => position(cell).y)
  outside = all.filter(cell => not is_in_room(cell) and position(cell).length() < 17.5)
  is_open = with_way_out(filled, heights, outside, 99.0)
  var held = List<Int>()
  for halves in -32..=32 {
    level = F64(halves) / 2.0
    drains = with_way_out(filled, heights, outside, level)
    held.extend(all.filter(cell => heights[cell] == level and is_open[cell] and not drains[cell]))
  }

  held.sorted()
}

test "a sponge of any size holds just what a slow search says" (seed: u32) {
  set_time_limit(5m)
  var dice = random.new(seed)

  // At these shares, the air is a maze with many dead ends, and the largest reach the room's wall.
  (radius, share) = (8.0 + 12.0 * dice.float(), 0.65 + 0.2 * dice.float())
  filled = cells_where(point => point.length() < radius and dice.float() < share)
  held = Coffee(Clay(filled)).cells.map(cell => Int(cell))
  expect held == slowly_held(filled) and not held.is_empty()
}
