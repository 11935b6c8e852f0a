// Keeps each piece's clay to itself. The check of a cell's neighbors doesn't, since a bit that's
// safe to lift from one piece may be just as safe to put down on another.
//
// `owners` says for each cell which piece has been there in this step, or is -1 if none has.
import ./clay { Clay, is_kneaded_from }
import ./grid { Cell, cell_count, steps }
import ./regions { is_painting }

// The cells can be shared out among the pieces so that each has the ones that it began in, touches
// no other piece's clay, and has as much clay as it did.
pub spec fn keeps_pieces(after: Clay, before: Clay) -> Bool {
  after.filled == before.filled or any owners: List<Int> {
    follows(after.filled, owners, before.filled, regions.find(before.filled, true).labels)
  }
}

pub spec fn follows(filled: [Bool], owners: [Int], was_filled: [Bool], were_owners: [Int]) -> Bool {
  filled.size == owners.size == was_filled.size == were_owners.size
    and is_painting(filled, true, owners)
    and (every cell, owner in were_owners { owner == -1 or owners[cell] == owner })
    and is_permutation(of_clay(filled, owners), of_clay(was_filled, were_owners))
}

// The owner of each bit of clay, with -1 for the air.
pub spec fn of_clay(filled: [Bool], owners: [Int]) -> [Int] {
  require filled.size == owners.size

  range_list(0, filled.size).map(cell => if filled[cell] { owners[cell] } else { -1 })
}

// Makes a move, unless it would take the bit to another piece.
pub fn move(edit clay: Clay, edit owners: List<Int>, from: Cell, to: Cell) -> Bool {
  proved require is_painting(clay.filled, true, owners)
  claim is_kneaded_from(clay, old clay)
  claim follows(clay.filled, owners, old clay.filled, old owners)
  claim every cell, is_filled in clay.filled {
    not is_filled or old clay.filled[cell] or cell == to
  }

  piece = owners[from]
  if owners[to] != -1 and owners[to] != piece { return false }
  if steps.any(step => clay.filled[to + step] and owners[to + step] != piece) { return false }
  if not clay.move(from, to) { return false }
  owners[to] = piece

  // The two cells have swapped their owners.
  spec was = of_clay(old clay.filled, old owners)
  prove of_clay(clay.filled, owners) == was.with_item_at(from, was[to]).with_item_at(to, was[from])
  true
}
