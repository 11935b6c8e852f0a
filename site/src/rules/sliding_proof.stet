// The proof that a slide keeps the clay's figures, and that the best one leaves nothing to gain.
// None of this file is ever run.
part of sliding

pub proof fn keeps_the_figures(after: Clay, before: Clay, slide: Offset) {
  require is_slid(after, before, slide)
  claim is_kneaded_from(after, before)

  if before.filled.has(true) {
    is_a_shift(after, before, slide)
    shifting.keeps_counts(after.filled, before.filled, step_of(slide))
  }
}

// Any slide from where the best one ends would have been a slide from where it began.
pub proof fn leaves_nothing_to_gain(after: Clay, before: Clay, slide: Offset) {
  require is_slid(after, before, slide) and is_best(before, slide)
  claim is_best(after, Offset {})
  claim slide == Offset {} or after != before

  keeps_the_figures(after, before, slide)
  stays_put(after)
  if before.filled.find(true) is some(cell) {
    is_a_shift(after, before, slide)
    moves_the_sum(after, before, slide, 2 * cell_count)
    prove every other: Offset {
      if fits(after, other) { is_as_good(after, Offset {}, other) }
    } by {
      is_short(before, slide, cell)
      is_short(after, other, cell + step_of(slide))
      both = Offset { x: slide.x + other.x, y: slide.y + other.y, z: slide.z + other.z }
      prove fits(before, both)
      prove distance_after(after, other) == distance_after(before, both)
    }
  } else {
    stays_put(before)
  }
}

proof fn stays_put(clay: Clay) { claim fits(clay, Offset {}) }

proof fn is_short(clay: Clay, slide: Offset, cell: Int) {
  require fits(clay, slide) and is_of(clay.filled, true, cell)
  claim -84 <= slide.x <= 84 and -84 <= slide.y <= 84 and -84 <= slide.z <= 84
}

spec fn step_of(slide: Offset) -> Int { (slide.x + 37 * slide.y) / 2 + 1369 * slide.z }

proof fn is_a_shift(after: Clay, before: Clay, slide: Offset) {
  require is_slid(after, before, slide) and before.filled.has(true)
  claim is_shifted(after.filled, before.filled, step_of(slide))
  claim -cell_count < step_of(slide) < cell_count
  claim every cell in 0..cell_count {
    if before.filled[cell] { leads(slide, cell, cell + step_of(slide)) }
  }

  prove every cell in 0..cell_count {
    if is_in_room(cell) { grid.longest_step <= cell < cell_count - grid.longest_step }
  } by {
    grid.room_is_clear_of_ends(cell)
  }
}

proof fn moves_the_sum(after: Clay, before: Clay, slide: Offset, end: Int) {
  spec step = step_of(slide)

  require is_shifted(after.filled, before.filled, step) and -cell_count < step < cell_count
  require end >= -cell_count
  require every cell in 0..cell_count {
    if before.filled[cell] { leads(slide, cell, cell + step) }
  }

  spec size = before.filled[..up_to(end)].count(it => it)
  spec was = sum_before(before.filled, up_to(end))
  claim sum_before(after.filled, up_to(end + step))
    == Sum { x: was.x + size * slide.x, y: was.y + size * slide.y, z: was.z + size * slide.z }

  decreases end + cell_count

  if end > -cell_count { moves_the_sum(after, before, slide, end - 1) }
}
