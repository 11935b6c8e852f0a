// The proof that a safe cell makes no difference to Euler's number. Only eight cells' shares depend
// on it, and in each of the neighborhoods that pass the check, the changes to those cancel out.
part of holes

pub proof fn keeps_euler_number(full: [Bool], empty: [Bool], cell: Cell, clay: Neighbors) {
  require safety.differ_only_at(full, empty, cell) and full[cell]
  require safety.is_group(full, true, cell, clay) and neighbors.is_safe(clay)
  claim euler_number(full) == euler_number(empty)

  only_eight_shares_change(full, empty, cell, cell_count)
  safe_cell_adds_nothing(clay)
  changes_depend_on_neighbors(full, empty, cell, clay)
}

proof fn changes_depend_on_neighbors(full: [Bool], empty: [Bool], cell: Cell, clay: Neighbors) {
  require safety.differ_only_at(full, empty, cell) and full[cell]
  require safety.is_group(full, true, cell, clay)
  claim changes_before(full, empty, cell, cell_count) == added_by_cell(clay)

  prove change_at(full, empty, cell, cell_count) == own_share(clay)
  prove every side in 7..14 {
    change_at(full, empty, cell + steps[side], cell_count) == added_to_share(clay, side)
  }
}

spec fn change_at(full: [Bool], empty: [Bool], cell: Int, end: Int) -> Int {
  if 0 <= cell < end <= cell_count { share(full, cell) - share(empty, cell) } else { 0 }
}

spec fn changes_before(full: [Bool], empty: [Bool], cell: Cell, end: Int) -> Int {
  change_at(full, empty, cell, end)
    + change_at(full, empty, cell - step_a, end)
    + change_at(full, empty, cell - step_b, end)
    + change_at(full, empty, cell - step_c, end)
    + change_at(full, empty, cell - step_a - step_b, end)
    + change_at(full, empty, cell - step_a - step_c, end)
    + change_at(full, empty, cell - step_b - step_c, end)
    + change_at(full, empty, cell - step_a - step_b - step_c, end)
}

proof fn only_eight_shares_change(full: [Bool], empty: [Bool], cell: Cell, end: Int) {
  require safety.differ_only_at(full, empty, cell) and 0 <= end <= cell_count
  claim shares_before(full, end) - shares_before(empty, end)
    == changes_before(full, empty, cell, end)

  if end > 0 { only_eight_shares_change(full, empty, cell, end - 1) }
}

proof fn safe_cell_adds_nothing(clay: Neighbors) {
  require neighbors.is_safe(clay)
  claim added_by_cell(clay) == 0 by bits
}

spec fn added_by_cell(clay: Neighbors) -> Int {
  own_share(clay)
    + added_to_share(clay, 7)
    + added_to_share(clay, 8)
    + added_to_share(clay, 9)
    + added_to_share(clay, 10)
    + added_to_share(clay, 11)
    + added_to_share(clay, 12)
    + added_to_share(clay, 13)
}

spec fn own_share(clay: Neighbors) -> Int {
  (a, b, c) = (includes(clay, 0), includes(clay, 1), includes(clay, 2))
  share_of(a, b, c, includes(clay, 3), includes(clay, 4), includes(clay, 5), includes(clay, 6))
}

// What filling a cell adds to the share of one of the seven neighbors behind it.
spec fn added_to_share(clay: Neighbors, side: Int) -> Int {
  (a, b, c) = (includes(clay, 0), includes(clay, 1), includes(clay, 2))
  (ab, ac, bc) = (includes(clay, 3), includes(clay, 4), includes(clay, 5))
  (back_a, back_b, back_c) = (includes(clay, 7), includes(clay, 8), includes(clay, 9))
  (back_ab, back_ac, back_bc) = (includes(clay, 10), includes(clay, 11), includes(clay, 12))
  match side {
    7 if back_a and not bc => Int(b) + Int(c) - 1
    8 if back_b and not ac => Int(a) + Int(c) - 1
    9 if back_c and not ab => Int(a) + Int(b) - 1
    10 if back_ab and not c => Int(back_a) + Int(back_b) - 1
    11 if back_ac and not b => Int(back_a) + Int(back_c) - 1
    12 if back_bc and not a => Int(back_b) + Int(back_c) - 1
    13 if includes(clay, 13) => -share_of(back_bc, back_ac, back_ab, back_c, back_b, back_a, false)
    else => 0
  }
}
