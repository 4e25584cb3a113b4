// The shared alignment. Other modules can only change it through these methods.
import ./names { Name }
import ./refusal { Refusal }
import ./rows { ColumnCount, max_columns, Row }

pub const max_rows = 256  // There are about 110 species of lemur.

pub type Alignment {
  pub readonly rows: List<Frozen<Row>> = [],
  pub readonly width: ColumnCount = 0,
}
  claim @rows.size <= max_rows

  // All rows are the same length.
  claim every row in @rows { row.cells.size == @width }

pub fn Alignment.new() -> Alignment { Alignment {} }

// Adds a row at the bottom. Whichever rows are shorter get gaps at their ends.
pub fn Alignment.add_row(edit self, name: Name, cells: [u8]) {
  claim if fails { identical(self, old self) }
  claim if succeeds {
    @rows.size == (old @rows).size + 1 and @rows[@rows.size - 1].sequence == rows.ungapped(cells)
  }

  claim every i, row in old @rows { rows.same_but_for_gaps(@rows[i].value, row.value) }

  if @rows.any(row => row.name == name) { fail Refusal.exists }
  if @rows.size >= max_rows or cells.size > max_columns { fail Refusal.full }

  width = max(@width, cells.size)
  if width > @width {
    @rows = @rows.map(row => Frozen.of(row.with_gaps_inserted(@width, width - @width)))
  }

  @rows.push(Frozen.of(Row(name, cells).with_gaps_inserted(cells.size, width - cells.size)))
  @width = width
}
