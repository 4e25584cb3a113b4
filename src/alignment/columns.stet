// Inserting and deleting columns of gaps.
part of alignment

pub spec fn Alignment.can_insert(self, anchor: Anchor, count: Int) -> Bool {
  @column_at(anchor) returns at and 0 <= at <= @width and @width + count <= max_columns
}

// Inserts columns of gaps, so that the first is at `anchor`.
pub fn Alignment.insert_columns(edit self, anchor: Anchor, count: ColumnCount) {
  claim if fails { identical(self, old self) }
  claim succeeds == (old self).can_insert(anchor, count)
  claim same_rows(@rows, old @rows) and same_trees(@candidates, old @candidates)
  claim if succeeds {
    has_gap_columns(@rows, old @rows, (old self).column_at(anchor), count)
  }

  at = @column_at(anchor)
  if not 0 <= at <= @width { fail Refusal.edge }
  if count > max_columns - @width { fail Refusal.full }

  wide = @rows.map(row => Frozen.of(row.with_gaps_inserted(at, count)))

  // Columns of gaps cost nothing, so there's nothing to count.
  prove every candidate in @candidates { is_up_to_date(candidate, wide, @width + count) } by {
    gap_columns_keep_score(candidate.tree.value, wide, @rows, @width, at, count)
  }

  @rows = wide
  @width += count
}

pub spec fn Alignment.can_delete(self, anchor: Anchor, count: Size) -> Bool {
  @column_at(anchor) returns at and 0 <= at and at + count <= @width and every row in @rows {
    every column in at..at + count { row.cells[column] == rows.gap }
  }
}

// Deletes columns from `anchor` on, which have to hold nothing but gaps.
pub fn Alignment.delete_columns(edit self, anchor: Anchor, count: ColumnCount) {
  claim if fails { identical(self, old self) }
  claim succeeds == (old self).can_delete(anchor, count)
  claim same_rows(@rows, old @rows) and same_trees(@candidates, old @candidates)
  claim if succeeds {
    has_gap_columns(old @rows, @rows, (old self).column_at(anchor), count)
  }

  at = @column_at(anchor)
  if not 0 <= at <= @width - count { fail Refusal.edge }

  narrow = @rows.map(row => Frozen.of(row.with_gaps_removed(at, count)))
  prove every candidate in @candidates { is_up_to_date(candidate, narrow, @width - count) } by {
    gap_columns_keep_score(candidate.tree.value, @rows, narrow, @width - count, at, count)
  }

  @rows = narrow
  @width -= count
}

// Whether `wide` is `narrow` with `count` more columns at `at`, which hold nothing but gaps.
pub spec fn has_gap_columns(
  wide: [Frozen<Row>],
  narrow: [Frozen<Row>],
  at: Int,
  count: Int,
) -> Bool {
  wide.size == narrow.size and every i in 0..wide.size {
    rows.has_gaps_added(wide[i].cells, narrow[i].cells, at, count)
  }
}
