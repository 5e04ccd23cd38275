// A lemma for the proofs about a piece.
part of piece

// If cells that touch are both among `others` or both not, then so is a whole piece.
pub proof fn is_all_in_or_out(cells: [Cell], others: [Cell], at: Int) {
  require 0 <= at < cells.size and grows_from_first(cells)
  require every a in cells {
    every b in cells {
      if touches(a, b) { others.has(a) == others.has(b) }
    }
  }

  claim others.has(cells[at]) == others.has(cells[0])
  decreases at

  if cells[..at].find_where(cell => touches(cell, cells[at])) is some(earlier) {
    is_all_in_or_out(cells, others, earlier)
  }
}
