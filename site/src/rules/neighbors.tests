import ./grid { Point, cells_where, middle }

fn is_middle_safe(is_clay: fn(Point) -> Bool) -> Bool {
  is_safe(filled_around(cells_where(is_clay), middle))
}

test "a cell on a flat face, or at the tip of a thread, may change" {
  expect is_middle_safe(point => point.y <= 0.0)
  expect is_middle_safe(point => point.xz().length() == 0.0 and point.y <= 0.0)
}

test "a lone crumb may not change, and nor may a cell deep inside" {
  expect not is_middle_safe(_ => false)
  expect not is_middle_safe(_ => true)
}

test "the middle of a thread may not change, and nor may the middle of a pinhole" {
  expect not is_middle_safe(point => point.xz().length() == 0.0)
  expect not is_middle_safe(point => point.xz().length() != 0.0)
}

test "a cell of a thin wall may not change, and nor may one in a thin gap" {
  expect not is_middle_safe(point => 0.0 <= point.x <= 0.5)
  expect not is_middle_safe(point => not (0.0 <= point.x <= 0.5))
}

// Counts patches the slow way, by giving each neighbor a name and merging those that touch.
fn count_patches(sides: [Int]) -> Int {
  var names = sides.map(side => side)
  for i, one in sides {
    for j, other in sides {
      gap = grid.position(middle + steps[one]) - grid.position(middle + steps[other])
      (kept, merged) = (names[i], names[j])
      if gap.length() <= 1.0 and kept != merged {
        names = names.map(name => if name == merged { kept } else { name })
      }
    }
  }

  Set.of(names).size
}

test "every one of the 16,384 neighborhoods gets the same answer as a slow count gives" {
  set_time_limit(2m)
  sides = List.filled_by(14, side => side)
  for group in 0..=everyone {
    expect is_one_patch(group) == (count_patches(sides.filter(side => includes(group, side))) == 1)
  }
}
