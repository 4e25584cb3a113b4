// One row of the alignment: a sequence, and the gaps that have been put among its letters.
// Letters and columns count from 0 here, and from 1 in the protocol.
import ./names { Name }

pub const max_columns = 32_768  // A lemur's mitochondrial genome has about 17,000 letters.
pub const gap: u8 = '-'

pub type ColumnCount = Int where 0 <= it <= max_columns

// A row as a client writes it, in IUPAC letters and gaps.
pub type RowText = Text where is_row_text(it)

const cell_characters = ascii_set("ACGTURYSWKMBDHVNacgturyswkmbdhvn-")

fn is_row_text(text: Str) -> Bool {
  text.bytes.all(c => cell_characters.has(c)) and text.bytes.any(c => c != gap)
}

pub spec fn ungapped(cells: [u8]) -> [u8] { cells.filter(cell => cell != gap) }

pub type Row {
  pub readonly name: Name,
  pub readonly sequence: List<u8>,
  pub readonly cells: List<u8>,
}
  // Removing the gaps gives back the original sequence.
  claim ungapped(@cells) == @sequence

pub fn Row.new(name: Name, cells: [u8]) -> Row {
  claim result.name == name and result.cells == cells

  Row { name, sequence: cells.filter(cell => cell != gap), cells }
}

fn gaps(count: Size) -> List<u8> {
  claim result.size == count and every cell in result { cell == gap }
  claim ungapped(result).size == 0

  List.filled(count, gap)
}

// Whether two rows differ in nothing but where their gaps are.
pub spec fn same_but_for_gaps(a: Row, b: Row) -> Bool {
  a.name == b.name and a.sequence == b.sequence
}

pub fn Row.with_gaps_inserted(self, at: Size, count: ColumnCount) -> Row {
  require at <= @cells.size
  claim same_but_for_gaps(result, self)
  claim result.cells.size == @cells.size + count
  claim every i, cell in result.cells {
    cell == if i < at { @cells[i] } else if i < at + count { gap } else { @cells[i - count] }
  }

  Row { ..self, cells: @cells[..at] + gaps(count) + @cells[at..] }
}
