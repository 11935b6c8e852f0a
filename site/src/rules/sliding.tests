import random
import vectors { vec3 }
import ./grid { Point, cells_where, position }

fn points(clay: Clay) -> List<Point> {
  List.filled_by(cell_count, it => it).filter(cell => clay.filled[cell]).map(it => position(it))
}

fn in_widths(slide: Offset) -> Point { vec3(F64(slide.x), F64(slide.y), F64(slide.z)) / 2.0 }

fn balls(middles: [Point], radii: [F64]) -> Clay {
  Clay(cells_where(point => {
    List.filled_by(radii.size, n => (point - middles[n]).length() < radii[n]).has(true)
  }))
}

// The ticket's rule, by trying every slide. This gives the best one's miss and length, squared. The
// miss is times the number of cells, so all of these are quarters, which floats hold exactly.
fn best_by_trying_all(clay: [Point]) -> (F64, F64) {
  var sum = Point.zero(), best = (1e30, 0.0)
  for point in clay { sum += point }
  for x in -64..=64 {
    for y in -64..=64 {
      if (x + y) % 2 != 0 { continue }
      for z in -64..=64 {
        if (x + z) % 2 != 0 { continue }
        slide = vec3(F64(x), F64(y), F64(z)) / 2.0
        score = ((sum + slide * F64(clay.size)).length_squared(), slide.length_squared())
        if score < best and clay.all(point => (point + slide).length() < 16.0) { best = score }
      }
    }
  }

  best
}

test "scattered pieces slide as well as trying every slide can do, and don't slide again" {
  set_time_limit(5m)
  var dice = random.new(each(0..24))
  radii =
    List.filled_by(1 + dice.below(4), n => 0.6 + dice.float() * if n == 0 { 5.0 } else { 1.5 })
  middles = radii.map(_ => {
    way = vec3(dice.float() - 0.5, dice.float() - 0.5, dice.float() - 0.5).normalize_or_zero()
    way * (9.0 + 6.0 * dice.float())
  })

  before = balls(middles, radii)
  slide = toward_middle(before)
  after = slid(before, slide)
  var sum = Point.zero()
  for point in points(after) { sum += point }
  expect (sum.length_squared(), in_widths(slide).length_squared())
    == best_by_trying_all(points(before))
  expect points(after) == points(before).map(point => point + in_widths(slide))
  expect after.counts == before.counts and toward_middle(after) == Offset {}
}

test "one cell at the wall comes all the way to the middle" {
  place = each(vec3(15.5, 0.5, 0.5), vec3(-0.5, -15.5, 0.5), vec3(0.0, 0.0, -15.0))
  expect in_widths(toward_middle(balls([place], [0.1]))) == -place
}

test "of two slides that are equally good, the shorter is taken, even if it's none at all" {
  (left, expected) = each((5.0, -10), (-6.0, 10), (0.0, 0), (-1.0, 0))
  pair = balls([vec3(left, 0.0, 0.0), vec3(left + 1.0, 0.0, 0.0)], [0.1, 0.1])
  expect toward_middle(pair) == Offset { x: expected }
}

test "a crumb that meets the wall stops the whole lump short" {
  // Its middle would need a slide of 9 widths, and the crumb only has room for 3½.
  clay = balls([vec3(9.0, 0.0, 0.0), vec3(-12.0, 0.0, 0.0)], [4.0, 0.1])
  expect in_widths(toward_middle(clay)).x == -3.5
  expect slid(clay, toward_middle(clay)).size == clay.size
}

test "a crumb isn't slid out through one wall and in through the other" {
  clay = balls([vec3(13.0, 0.0, 0.0), vec3(-15.5, 0.5, 0.5)], [2.5, 0.1])
  expect toward_middle(clay) == Offset {}
  expect not stays_in_room(grid.middle - 15, Offset { x: -26 })
}

test "an empty room and a full one have nothing to gain" {
  is_full = each(false, true)
  expect toward_middle(Clay(cells_where(_ => is_full))) == Offset {}
}
