// Sliding blocks of letters, and counting the columns that a slide changes.
part of alignment

// Whether the letters that a slide names all exist, and each block is as far from the anchor as
// the first and has room to move.
pub spec fn Alignment.can_slide(self, blocks: Blocks, target: Anchor) -> Bool {
  @distance_to(target, blocks[0]) returns distance
    and every block in blocks { @can_block_slide(block, target, distance) }
}

spec fn Alignment.can_block_slide(self, block: Block, target: Anchor, distance: Int) -> Bool {
  @distance_to(target, block) returns own and own == distance and any row in @rows {
    row.name == block.row and row.can_slide(block.first, block.last, distance)
  }
}

// Slides blocks that start in one column, so that they all start at `target`.
pub fn Alignment.slide(edit self, blocks: Blocks, target: Anchor) {
  claim if fails { identical(self, old self) }
  claim succeeds == (old self).can_slide(blocks, target)
  claim same_rows(@rows, old @rows) and @width == old @width
  claim same_trees(@candidates, old @candidates)

  // The letters that were named move as far as they were told to, and no others move.
  claim if succeeds {
    are_slid(old @rows, @rows, blocks, (old self).distance_to(target, blocks[0]))
  }

  // Every block lands on the anchor, wherever others have left it since the sender looked.
  claim if succeeds { all_start_at(@rows, blocks, (old self).column_at(target)) }

  distance = @distance_to(target, blocks[0])
  var slid = @rows, from: ColumnCount = @width, to: ColumnCount = 0
  for done, block in blocks {
    invariant same_rows(slid, @rows) and every row in slid { row.cells.size == @width }
    invariant are_slid(@rows, slid, blocks[..done], distance)
    invariant every earlier in blocks[..done] { @can_block_slide(earlier, target, distance) }
    invariant same_outside(@rows, slid, from, to) and to <= @width

    // Someone may have moved this block or the first since the sender looked.
    if @distance_to(target, block) != distance { fail Refusal.apart }

    index = @find_row(block.row)
    slid[index] = Frozen.of(@rows[index].with_letters_slid(block.first, block.last, distance))
    if changed_range(@rows[index].cells, slid[index].cells) is some((start, end)) {
      (from, to) = (min(from, start), max(to, end))
    }
  }

  if from > to { return }  // The blocks were already there.
  @candidates = @candidates.map(candidate => rescored(candidate, @rows, slid, @width, from, to))
  @rows = slid
}

spec fn same_outside(x: [Frozen<Row>], y: [Frozen<Row>], from: Int, to: Int) -> Bool {
  x.size == y.size and every i in 0..x.size {
    x[i].cells.size == y[i].cells.size
      and every at, cell in x[i].cells { from <= at < to or cell == y[i].cells[at] }
  }
}

// Returns the range from the first cell that differs to the last, or none if none does.
fn changed_range(before: [u8], after: [u8]) -> (Size, Size)? {
  require before.size == after.size
  claim match result {
    none => before == after
    some((start, end)) => start < end <= before.size
      and every at, cell in before { start <= at < end or cell == after[at] }
  }

  var start = 0, end = before.size
  while start < end and before[start] == after[start] { start += 1 }
  while start < end and before[end - 1] == after[end - 1] { end -= 1 }
  if start < end { (start, end) } else { none }
}

// Brings a score up to date, by counting only the columns in `from..to`.
fn rescored(
  candidate: Candidate,
  before: [Frozen<Row>],
  after: [Frozen<Row>],
  width: ColumnCount,
  from: ColumnCount,
  to: ColumnCount,
) -> Candidate {
  proved require is_up_to_date(candidate, before, width) and same_outside(before, after, from, to)
  proved require same_rows(before, after) and before.size <= max_rows and from <= to <= width
  proved require every row in before { row.cells.size == width }
  claim is_up_to_date(result, after, width)
  claim result.name == candidate.name and result.tree == candidate.tree

  tree = candidate.tree.value
  proof only_changed_columns_count(tree, before, after, width, from, to)
  change = fitch.count(tree, after, from, to) - fitch.count(tree, before, from, to)
  Candidate { ..candidate, score: candidate.score + change }
}

pub fn Alignment.distance_to(self, target: Anchor, block: Block) -> Int {
  claim succeeds == (@has_letter(target.row, target.letter) and @has_letter(block.row, block.first))
  claim if succeeds {
    any row in @rows {
      row.name == block.row
        and rows.holds_letter(row.cells, @column_at(target) - result, block.first)
    }
  }

  @column_at(target) - @column_at(Anchor { row: block.row, letter: block.first })
}

pub spec fn are_slid(
  before: [Frozen<Row>],
  after: [Frozen<Row>],
  blocks: [Block],
  distance: Int,
) -> Bool {
  before.size == after.size and every i, row in before {
    (after[i].cells == row.cells or any block in blocks { block.row == row.name })
      and every block in blocks {
        block.row != row.name
          or rows.is_slid(row.cells, after[i].cells, block.first, block.last, distance)
      }
  }
}

pub spec fn all_start_at(all: [Frozen<Row>], blocks: [Block], column: Int) -> Bool {
  every block in blocks {
    any row in all {
      row.name == block.row and rows.holds_letter(row.cells, column, block.first)
    }
  }
}
