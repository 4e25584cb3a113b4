// The shared alignment. Other modules can only change it through these methods.
import ./anchors { Anchor, Blocks }
import ./names { Name }
import ./refusal { Refusal }
import ./rows { ColumnCount, max_columns, Row }

pub const max_rows = 256  // There are about 110 species of lemur.

pub type Alignment {
  pub readonly rows: List<Frozen<Row>> = [],
  pub readonly width: ColumnCount = 0,
}
  claim @rows.size <= max_rows

  // All rows are the same length.
  claim every row in @rows { row.cells.size == @width }

pub fn Alignment.new() -> Alignment { Alignment {} }

pub fn Alignment.find_row(self, name: Name) -> Size {
  claim if succeeds { result < @rows.size and @rows[result].name == name }

  @rows.find_where(row => row.name == name) else fail Refusal.missing
}

// Returns the column that an anchor stands for now, which may be outside the alignment.
fn Alignment.column_at(self, anchor: Anchor) -> Int {
  claim if succeeds {
    any row in @rows {
      row.name == anchor.row and rows.holds_letter(row.cells, result - anchor.offset, anchor.letter)
    }
  }

  @rows[@find_row(anchor.row)].column_of(anchor.letter) + anchor.offset
}

// Whether two lists have the same rows, apart from where their gaps are.
pub spec fn same_rows(a: [Frozen<Row>], b: [Frozen<Row>]) -> Bool {
  a.size == b.size and every i in 0..a.size { rows.same_but_for_gaps(a[i].value, b[i].value) }
}

// Adds a row at the bottom. Whichever rows are shorter get gaps at their ends.
pub fn Alignment.add_row(edit self, name: Name, cells: [u8]) {
  claim if fails { identical(self, old self) }
  claim if succeeds {
    @rows.size == (old @rows).size + 1 and @rows[@rows.size - 1].sequence == rows.ungapped(cells)
  }

  claim every i, row in old @rows { rows.same_but_for_gaps(@rows[i].value, row.value) }

  if @rows.any(row => row.name == name) { fail Refusal.exists }
  if @rows.size >= max_rows or cells.size > max_columns { fail Refusal.full }

  width = max(@width, cells.size)
  if width > @width {
    @rows = @rows.map(row => Frozen.of(row.with_gaps_inserted(@width, width - @width)))
  }

  @rows.push(Frozen.of(Row(name, cells).with_gaps_inserted(cells.size, width - cells.size)))
  @width = width
}

// Slides all the blocks by the distance that takes the first one's first letter to `target`.
pub fn Alignment.slide(edit self, blocks: Blocks, target: Anchor) {
  claim if fails { identical(self, old self) }
  claim same_rows(@rows, old @rows) and @width == old @width

  lead = Anchor { row: blocks[0].row, letter: blocks[0].first }
  distance = @column_at(target) - @column_at(lead)

  var slid = @rows
  for block in blocks {
    invariant same_rows(slid, @rows) and every row in slid { row.cells.size == @width }

    index = @find_row(block.row)
    row = @rows[index]
    (start, end) = (row.column_of(block.first), row.column_of(block.last) + 1)
    slid[index] = Frozen.of(row.with_cells_slid(start, end, distance))
  }

  @rows = slid
}
