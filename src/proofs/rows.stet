// Why sliding a range of cells moves exactly the letters in it, and leaves the rest of the
// row as read or unread as it was.
part of rows

proof fn cells_slid_with_letters(
  before: [u8],
  after: [u8],
  start: Int,
  end: Int,
  first: Int,
  last: Int,
  distance: Int,
) {
  require holds_letter(before, start, first), holds_letter(before, end - 1, last), start < end
  require are_cells_slid(before, after, start, end, distance)
  claim is_slid(before, after, first, last, distance)

  prove every column in 0..before.size {
    letter = ungapped(before[..column]).size
    moved_by = if first <= letter <= last { distance } else { 0 }
    before[column] == gap or holds_letter(after, column + moved_by, letter)
  } by {
    cell_slid_with_letter(before, after, start, end, first, last, distance, column)
  }
}

proof fn cell_slid_with_letter(
  before: [u8],
  after: [u8],
  start: Int,
  end: Int,
  first: Int,
  last: Int,
  distance: Int,
  column: Int,
) {
  require holds_letter(before, start, first), holds_letter(before, end - 1, last), start < end
  require are_cells_slid(before, after, start, end, distance), 0 <= column < before.size

  spec letter = ungapped(before[..column]).size
  spec moved_by = if first <= letter <= last { distance } else { 0 }
  claim before[column] == gap or holds_letter(after, column + moved_by, letter)

  from = min(start, start + distance)
  to = max(end, end + distance)
  if before[column] == gap or column < start { return }
  if column < end {
    // A letter in the block has only gained or lost gaps before it.
    letters_add_up(before, column + 1, end)
    no_letters_in(before, from, start)
    no_letters_in(after, from, start + distance)
    letters_add_up(after, start + distance, column + distance)
  } else {
    // A later letter has the same cells after it, so it has as many letters before it.
    letters_add_up(before, end, column)
    letters_add_up(before, column, before.size)  // The row's total hasn't changed.
  }
}

// If one side of a column is unchanged, the other side still has as many letters.
pub proof fn one_side_decides_unread(x: [u8], y: [u8], column: Int) {
  require ungapped(x) == ungapped(y), x.size == y.size, 0 <= column < x.size
  require x[..column + 1] == y[..column + 1] or x[column..] == y[column..]
  claim is_unread(x, column) == is_unread(y, column)

  unread_by_letter_count(x, column)
  unread_by_letter_count(y, column)  // The same counts decide it in both rows.
}

proof fn unread_by_letter_count(cells: [u8], column: Int) {
  require 0 <= column < cells.size
  claim is_unread(cells, column)
    == (cells[column] == gap
      and (ungapped(cells[..column]).size == 0 or ungapped(cells[column..]).size == 0))
}

pub proof fn padding_moves_nothing(wide: [u8], narrow: [u8]) {
  require is_padded(wide, narrow)
  claim is_slid(narrow, wide, 0, 0, 0)
}

pub proof fn unmoved_row_slides_alike(
  seen: Row,
  before: Row,
  after: [u8],
  first: Int,
  last: Int,
  distance: Int,
) {
  require is_unmoved(seen, before), is_slid(before.cells, after, first, last, distance)
  claim is_slid(seen.cells, after, first, last, distance)
}

pub proof fn unmoved_letter_keeps_column(seen: Row, now: Row, letter: Size) {
  require is_unmoved(seen, now), letter < now.sequence.size
  claim seen.column_of(letter) == now.column_of(letter)
}

proof fn letters_add_up(cells: [u8], from: Int, to: Int) {
  require 0 <= from <= to <= cells.size
  claim ungapped(cells[..to]).size == ungapped(cells[..from]).size + ungapped(cells[from..to]).size
}

proof fn no_letters_in(cells: [u8], from: Int, to: Int) {
  require 0 <= from <= to <= cells.size, every i in from..to { cells[i] == gap }
  claim ungapped(cells[..to]).size == ungapped(cells[..from]).size
}
