// The shared alignment. Other modules can only change it through these methods.
import ./anchors { Anchor, Block, Blocks }
import ./names { Name }
import ./refusal { Refusal }
import ./rows { ColumnCount, max_columns, Row }

pub const max_rows = 256  // There are about 110 species of lemur.

pub type Alignment {
  pub readonly rows: List<Frozen<Row>> = [],
  pub readonly width: ColumnCount = 0,
}
  claim @rows.size <= max_rows

  claim every i in 0..@rows.size {
    every j in 0..i { @rows[i].name != @rows[j].name }
  }

  // All rows are the same length.
  claim every row in @rows { row.cells.size == @width }

pub fn Alignment.new() -> Alignment { Alignment {} }

pub fn Alignment.find_row(self, name: Name) -> Size {
  claim if succeeds { result < @rows.size and @rows[result].name == name }

  @rows.find_where(row => row.name == name) else fail Refusal.missing
}

// Returns the column that an anchor stands for now, which may be outside the alignment.
fn Alignment.column_at(self, anchor: Anchor) -> Int {
  claim if succeeds {
    any row in @rows {
      row.name == anchor.row and rows.holds_letter(row.cells, result - anchor.offset, anchor.letter)
    }
  }

  @rows[@find_row(anchor.row)].column_of(anchor.letter) + anchor.offset
}

// Whether two lists have the same rows, apart from where their gaps are.
pub spec fn same_rows(a: [Frozen<Row>], b: [Frozen<Row>]) -> Bool {
  a.size == b.size and every i in 0..a.size { rows.same_but_for_gaps(a[i].value, b[i].value) }
}

// Adds a row at the bottom. Whichever rows are shorter get gaps at their ends.
pub fn Alignment.add_row(edit self, name: Name, cells: [u8]) {
  claim if fails { identical(self, old self) }
  claim if succeeds {
    @rows.size == (old @rows).size + 1 and @rows[@rows.size - 1].sequence == rows.ungapped(cells)
  }

  claim every i, row in old @rows { rows.same_but_for_gaps(@rows[i].value, row.value) }

  if @rows.any(row => row.name == name) { fail Refusal.exists }
  if @rows.size >= max_rows or cells.size > max_columns { fail Refusal.full }

  width = max(@width, cells.size)
  if width > @width {
    @rows = @rows.map(row => Frozen.of(row.with_gaps_inserted(@width, width - @width)))
  }

  @rows.push(Frozen.of(Row(name, cells).with_gaps_inserted(cells.size, width - cells.size)))
  @width = width
}

// Slides all the blocks by the distance that takes the first one's first letter to `target`.
pub fn Alignment.slide(edit self, blocks: Blocks, target: Anchor) {
  claim if fails { identical(self, old self) }
  claim same_rows(@rows, old @rows) and @width == old @width

  // The letters that were named move as far as they were told to, and no others move.
  claim if succeeds {
    are_slid(old @rows, @rows, blocks, (old self).distance_to(target, blocks[0]))
  }

  distance = @distance_to(target, blocks[0])
  var slid = @rows
  for done, block in blocks {
    invariant same_rows(slid, @rows) and every row in slid { row.cells.size == @width }
    invariant are_slid(@rows, slid, blocks[..done], distance)

    index = @find_row(block.row)
    slid[index] = Frozen.of(@rows[index].with_letters_slid(block.first, block.last, distance))
  }

  @rows = slid
}

fn Alignment.distance_to(self, target: Anchor, block: Block) -> Int {
  claim if succeeds {
    any row in @rows {
      row.name == block.row
        and rows.holds_letter(row.cells, @column_at(target) - result, block.first)
    }
  }

  @column_at(target) - @column_at(Anchor { row: block.row, letter: block.first })
}

spec fn are_slid(
  before: [Frozen<Row>],
  after: [Frozen<Row>],
  blocks: [Block],
  distance: Int,
) -> Bool {
  before.size == after.size and every i, row in before {
    (after[i].cells == row.cells or any block in blocks { block.row == row.name })
      and every block in blocks {
        block.row != row.name
          or rows.is_slid(row.cells, after[i].cells, block.first, block.last, distance)
      }
  }
}

// Inserts columns of gaps, so that the first is at `anchor`.
pub fn Alignment.insert_columns(edit self, anchor: Anchor, count: ColumnCount) {
  claim if fails { identical(self, old self) }
  claim same_rows(@rows, old @rows)
  claim if succeeds {
    has_gap_columns(@rows, old @rows, (old self).column_at(anchor), count)
  }

  at = @column_at(anchor)
  if not 0 <= at <= @width { fail Refusal.edge }
  if count > max_columns - @width { fail Refusal.full }

  @rows = @rows.map(row => Frozen.of(row.with_gaps_inserted(at, count)))
  @width += count
}

// Deletes columns from `anchor` on, which have to hold nothing but gaps.
pub fn Alignment.delete_columns(edit self, anchor: Anchor, count: ColumnCount) {
  claim if fails { identical(self, old self) }
  claim same_rows(@rows, old @rows)
  claim if succeeds {
    has_gap_columns(old @rows, @rows, (old self).column_at(anchor), count)
  }

  at = @column_at(anchor)
  if not 0 <= at <= @width - count { fail Refusal.edge }

  @rows = @rows.map(row => Frozen.of(row.with_gaps_removed(at, count)))
  @width -= count
}

// Whether `wide` is `narrow` with `count` more columns at `at`, which hold nothing but gaps.
spec fn has_gap_columns(wide: [Frozen<Row>], narrow: [Frozen<Row>], at: Int, count: Int) -> Bool {
  wide.size == narrow.size and every i in 0..wide.size {
    rows.has_gaps_added(wide[i].cells, narrow[i].cells, at, count)
  }
}
