// One row of the alignment: a sequence, and the gaps that have been put among its letters.
// Letters and columns count from 0 here, and from 1 in the protocol.
part proofs/rows

import ./names { Name }
import ./notes { Note, NoteId }
import ./refusal { Refusal }

pub const max_columns = 32_768  // A lemur's mitochondrial genome has about 17,000 letters.
pub const gap: u8 = '-'

pub type ColumnCount = Int where 0 <= it <= max_columns

// A row as a client writes it, in IUPAC letters and gaps.
pub type RowText = Text where is_row_text(it)

const cell_characters = ascii_set("ACGTURYSWKMBDHVNacgturyswkmbdhvn-")

fn is_row_text(text: Str) -> Bool {
  text.bytes.all(c => cell_characters.has(c)) and text.bytes.any(c => c != gap)
}

pub spec fn ungapped(cells: [u8]) -> [u8] { cells.filter(cell => cell != gap) }

// Whether a column comes before the row's first letter, or after its last.
pub spec fn is_unread(cells: [u8], column: Int) -> Bool {
  (every i, cell in cells { cell == gap or column < i })
    or (every i, cell in cells { cell == gap or i < column })
}

// The columns from a row's first letter to its last. It doesn't include `end`.
pub data Span { start: Size, end: Size }

spec fn is_span_of(span: Span, cells: [u8]) -> Bool {
  0 <= span.start <= span.end <= cells.size
    and (span.end == 0
      or (span.start < span.end and cells[span.start] != gap and cells[span.end - 1] != gap))
    and every i, cell in cells { cell == gap or span.start <= i < span.end }
}

fn span_of(cells: [u8]) -> Span {
  claim is_span_of(result, cells)

  last = cells.find_last_where(cell => cell != gap) else return Span { start: 0, end: 0 }
  Span { start: cells.skip(0, "-"), end: last + 1 }
}

// Returns the span once the letters from column `at` on have moved by `distance`.
inline fn Span.shifted(self, at: Size, distance: Int) -> Span {
  if at >= @end { return self }
  Span { start: if at <= @start { @start + distance } else { @start }, end: @end + distance }
}

pub type Row {
  pub readonly name: Name,
  pub readonly sequence: List<u8>,
  pub readonly cells: List<u8>,
  pub readonly span: Span,  // This is kept so that scoring a few columns needn't search the row.
  pub readonly notes: List<Note> = [],
}
  // Removing the gaps gives back the original sequence.
  claim ungapped(@cells) == @sequence
  claim every note in @notes { note.letter < @sequence.size }
  claim is_span_of(@span, @cells)

pub fn Row.new(name: Name, cells: [u8]) -> Row {
  claim result.name == name and result.cells == cells

  Row { name, sequence: cells.filter(cell => cell != gap), cells, span: span_of(cells) }
}

pub fn Row.rename(edit self, name: Name) { @name = name }

// Whether that letter of the sequence is in this column.
pub spec fn holds_letter(cells: [u8], column: Int, letter: Int) -> Bool {
  0 <= column < cells.size and cells[column] != gap and ungapped(cells[..column]).size == letter
}

pub fn Row.column_of(self, letter: Size) -> Size {
  claim succeeds == (letter < @sequence.size)
  claim if succeeds { holds_letter(@cells, result, letter) }

  var letters_passed = 0
  for column, cell in @cells {
    invariant letters_passed == ungapped(@cells[..column]).size and letters_passed <= letter

    if cell == gap { continue }
    if letters_passed == letter { return column }
    letters_passed += 1
  }

  fail Refusal.missing
}

// ## Gaps

fn gaps(count: Size) -> List<u8> {
  claim result.size == count and every cell in result { cell == gap }
  claim ungapped(result).size == 0

  List.filled(count, gap)
}

// Whether two rows differ in nothing but where their gaps are.
pub spec fn same_but_for_gaps(a: Row, b: Row) -> Bool {
  a.name == b.name and a.sequence == b.sequence and a.notes == b.notes
}

// Whether `wide` is `narrow` with `count` more gaps at `at`.
pub spec fn has_gaps_added(wide: [u8], narrow: [u8], at: Int, count: Int) -> Bool {
  0 <= at <= narrow.size
    and count >= 0
    and wide.size == narrow.size + count
    and every i, cell in wide {
      cell == if i < at { narrow[i] } else if i < at + count { gap } else { narrow[i - count] }
    }
}

// Whether `wide` is `narrow` followed by nothing but gaps.
pub spec fn is_padded(wide: [u8], narrow: [u8]) -> Bool {
  has_gaps_added(wide, narrow, narrow.size, wide.size - narrow.size)
}

pub fn Row.with_gaps_inserted(self, at: Size, count: ColumnCount) -> Row {
  require at <= @cells.size
  claim same_but_for_gaps(result, self)
  claim has_gaps_added(result.cells, @cells, at, count)

  Row { ..self, cells: @cells[..at] + gaps(count) + @cells[at..], span: @span.shifted(at, count) }
}

pub fn Row.with_gaps_removed(self, at: Size, count: ColumnCount) -> Row {
  require at + count <= @cells.size
  claim succeeds == every i in at..at + count { @cells[i] == gap }
  claim if succeeds {
    same_but_for_gaps(result, self) and has_gaps_added(@cells, result.cells, at, count)
  }

  if not is_all_gaps(@cells[at..at + count]) { fail Refusal.blocked }
  Row { ..self, cells: @cells[..at] + @cells[at + count..], span: @span.shifted(at, -count) }
}

// Whether the letters from `first` to `last` have moved by `distance`, and no others have moved.
pub spec fn is_slid(before: [u8], after: [u8], first: Int, last: Int, distance: Int) -> Bool {
  every column, cell in before {
    letter = ungapped(before[..column]).size
    moved_by = if first <= letter <= last { distance } else { 0 }
    cell == gap or holds_letter(after, column + moved_by, letter)
  }
}

// Whether every letter is in the column that it was in.
pub spec fn is_unmoved(before: Row, after: Row) -> Bool {
  before.sequence == after.sequence and is_slid(before.cells, after.cells, 0, 0, 0)
}

// Whether the row has those letters, and they have room to move by `distance`.
pub spec fn Row.can_slide(self, first: Size, last: Size, distance: Int) -> Bool {
  @column_of(first) returns start
    and @column_of(last) returns end
    and can_cells_slide(@cells, start, end + 1, distance)
}

pub fn Row.with_letters_slid(self, first: Size, last: Size, distance: Int) -> Row {
  require first <= last
  claim succeeds == @can_slide(first, last, distance)
  claim if succeeds {
    same_but_for_gaps(result, self) and result.cells.size == @cells.size
  }

  claim if succeeds { is_slid(@cells, result.cells, first, last, distance) }

  (start, end) = (@column_of(first), @column_of(last) + 1)
  slid = @with_cells_slid(start, end, distance)
  proof cells_slid_with_letters(@cells, slid.cells, start, end, first, last, distance)
  slid
}

// Whether the cells in `start..end` would stay inside the row, and pass over nothing but gaps.
spec fn can_cells_slide(cells: [u8], start: Int, end: Int, distance: Int) -> Bool {
  (from, to) = (min(start, start + distance), max(end, end + distance))
  0 <= from and to <= cells.size and every i in from..to { start <= i < end or cells[i] == gap }
}

spec fn are_cells_slid(before: [u8], after: [u8], start: Int, end: Int, distance: Int) -> Bool {
  (from, to) = (min(start, start + distance), max(end, end + distance))
  can_cells_slide(before, start, end, distance)
    and after.size == before.size
    and ungapped(after) == ungapped(before)
    and every i, cell in after {
      cell
        == if start + distance <= i < end + distance {
          before[i - distance]
        } else if from <= i < to {
          gap
        } else {
          before[i]
        }
    }
}

// Moves the cells in `start..end` to the right by `distance`, or to the left if that's negative.
// The gaps that they pass over go to their other side.
fn Row.with_cells_slid(self, start: Size, end: Size, distance: Int) -> Row {
  require start <= end <= @cells.size
  claim succeeds == can_cells_slide(@cells, start, end, distance)
  claim if succeeds {
    same_but_for_gaps(result, self) and are_cells_slid(@cells, result.cells, start, end, distance)
  }

  if distance < -start or distance > @cells.size - end { fail Refusal.edge }
  cells = if distance >= 0 {
    if not is_all_gaps(@cells[end..end + distance]) { fail Refusal.blocked }
    swapped(@cells, start, end, end + distance)
  } else {
    if not is_all_gaps(@cells[start + distance..start]) { fail Refusal.blocked }
    swapped(@cells, start + distance, start, end)
  }

  Row { ..self, span: span_of(cells), cells }
}

fn is_all_gaps(cells: [u8]) -> Bool {
  claim result == every cell in cells { cell == gap }
  claim if result { ungapped(cells).size == 0 }

  cells.all(cell => cell == gap)
}

// Exchanges the cells in `from..middle` with those in `middle..to`.
fn swapped(cells: [u8], from: Size, middle: Size, to: Size) -> List<u8> {
  require from <= middle <= to <= cells.size
  claim result == cells[..from] + cells[middle..to] + cells[from..middle] + cells[to..]
  claim if ungapped(cells[from..middle]).size == 0 or ungapped(cells[middle..to]).size == 0 {
    ungapped(result) == ungapped(cells)
  }

  cells[..from] + cells[middle..to] + cells[from..middle] + cells[to..]
}

// ## Notes

pub fn Row.add_note(edit self, note: Note) {
  if note.letter >= @sequence.size { fail Refusal.missing }
  @notes.push(note)
}

pub fn Row.drop_note(edit self, id: NoteId) { @notes.retain(note => note.id != id) }

pub data PlacedNote { note: Note, column: Size }

// Returns the notes on the letters in columns `from..to`, oldest first.
pub fn Row.notes_in(self, from: Size, to: Size) -> List<PlacedNote> {
  require from <= to <= @cells.size

  // A note is shown in the column of its own letter.
  claim every placed in result {
    @notes.has(placed.note)
      and from <= placed.column < to
      and holds_letter(@cells, placed.column, placed.note.letter)
  }

  // Every note on those letters is shown, once.
  spec first = ungapped(@cells[..from]).size
  spec end = ungapped(@cells[..to]).size
  claim result.map(placed => placed.note) == @notes.filter(note => first <= note.letter < end)

  if @notes.is_empty() { return [] }
  first_letter = @letters_before(from)
  var columns = List<Size>()
  for column in from..to {
    invariant first_letter + columns.size == ungapped(@cells[..column]).size
    invariant every i, each in columns {
      from <= each < to and holds_letter(@cells, each, first_letter + i)
    }

    if @cells[column] != gap { columns.push(column) }
  }

  @notes.filter_map(note => PlacedNote {
    note,
    column: try columns.get(note.letter - first_letter),
  })
}

pub fn Row.letters_before(self, column: Size) -> Size {
  require column <= @cells.size
  claim result == ungapped(@cells[..column]).size

  @cells[..column].count(cell => cell != gap)
}
