// Why an edit only has to count the columns that it changes, and why trying out a row's place
// costs nothing.
part of alignment

// Someone places a row anywhere, and then sets it aside. That's always accepted, and they have
// every tree and score back. Nothing calls this. It's only here for its claim.
pub fn placing_can_be_undone(start: Alignment, name: Name, beside: [Name]) -> ProofOnly<Bool> {
  claim result

  var state = copy start
  state.place(name, beside) catch _ { return proof_only(true) }
  spec row = start.find_row(name)
  prove every i, was in start.candidates {
    state.candidates[i].tree.value != :leaf(row)
      and trees.pruned(state.candidates[i].tree.value, row) == was.tree.value
  } by {
    prove every branch in 0..trees.branch_count(was.tree.value) {
      trees.joined(was.tree.value, branch, row) is :fork(_, _)
        and trees.pruned(trees.joined(was.tree.value, branch, row), row) == was.tree.value
    } by {
      trees.leaving_undoes_joining(was.tree.value, branch, row)
    }
  }

  state.set_aside(name) catch _ { return proof_only(false) }
  proof_only(state.candidates == start.candidates and state.is_aside == start.is_aside)
}

// ## Lemmas

// Columns are scored one by one, so ranges of them add up.
proof fn score_splits(tree: Tree, all: [Frozen<Row>], from: Int, middle: Int, to: Int) {
  require from <= middle <= to
  decreases to - middle
  claim fitch.score(tree, all, from, to)
    == fitch.score(tree, all, from, middle) + fitch.score(tree, all, middle, to)

  if middle < to { score_splits(tree, all, from, middle, to - 1) }
}

// A column's score doesn't depend on where it is.
proof fn same_columns_score_alike(
  tree: Tree,
  x: [Frozen<Row>],
  y: [Frozen<Row>],
  from: Int,
  to: Int,
  shift: Int,
) {
  require x.size == y.size
  require every i in 0..x.size {
    every at in from..to {
      fitch.scored_cell(x[i].cells, at) == fitch.scored_cell(y[i].cells, at + shift)
    }
  }

  decreases to - from
  claim fitch.score(tree, x, from, to) == fitch.score(tree, y, from + shift, to + shift)

  if from < to {
    same_columns_score_alike(tree, x, y, from, to - 1, shift)
    prove fitch.column_of(x, to - 1) == fitch.column_of(y, to - 1 + shift)
  }
}

proof fn gaps_score_nothing(tree: Tree, all: [Frozen<Row>], from: Int, to: Int) {
  require every row in all {
    every at in from..to { row.cells.get(at) == rows.gap }
  }

  decreases to - from
  claim fitch.score(tree, all, from, to) == 0

  if from < to {
    gaps_score_nothing(tree, all, from, to - 1)
    fitch.gap_column_scores_nothing(tree, fitch.column_of(all, to - 1))
  }
}

proof fn gap_columns_keep_score(
  tree: Tree,
  wide: [Frozen<Row>],
  narrow: [Frozen<Row>],
  width: Int,
  at: Int,
  count: Int,
) {
  require has_gap_columns(wide, narrow, at, count), 0 <= at <= width, count >= 0
  require every row in narrow { row.cells.size == width }
  claim fitch.score(tree, wide, 0, width + count) == fitch.score(tree, narrow, 0, width)

  score_splits(tree, narrow, 0, at, width)
  score_splits(tree, wide, 0, at, width + count)
  score_splits(tree, wide, at, at + count, width + count)
  same_columns_score_alike(tree, narrow, wide, 0, at, 0)
  same_columns_score_alike(tree, narrow, wide, at, width, count)
  gaps_score_nothing(tree, wide, at, at + count)
}

proof fn only_changed_columns_count(
  tree: Tree,
  before: [Frozen<Row>],
  after: [Frozen<Row>],
  width: Int,
  from: Int,
  to: Int,
) {
  require same_rows(before, after), same_outside(before, after, from, to), 0 <= from <= to <= width
  require every row in before { row.cells.size == width }
  claim fitch.score(tree, after, 0, width) - fitch.score(tree, after, from, to)
    == fitch.score(tree, before, 0, width) - fitch.score(tree, before, from, to)

  prove every i, row in before {
    every at in 0..width {
      from <= at < to or rows.is_unread(row.cells, at) == rows.is_unread(after[i].cells, at)
    }
  } by {
    if not from <= at < to { rows.one_side_decides_unread(row.cells, after[i].cells, at) }
  }

  score_splits(tree, before, 0, from, width)
  score_splits(tree, before, from, to, width)
  score_splits(tree, after, 0, from, width)
  score_splits(tree, after, from, to, width)
  same_columns_score_alike(tree, before, after, 0, from, 0)
  same_columns_score_alike(tree, before, after, to, width, 0)
}

proof fn notes_keep_scores(
  candidates: [Candidate],
  before: [Frozen<Row>],
  after: [Frozen<Row>],
  width: Int,
) {
  require same_cells(before, after)
  require every candidate in candidates { is_up_to_date(candidate, before, width) }
  claim every candidate in candidates { is_up_to_date(candidate, after, width) } by {
    same_columns_score_alike(candidate.tree.value, before, after, 0, width, 0)
  }
}

proof fn new_row_keeps_score(
  tree: Tree,
  before: [Frozen<Row>],
  after: [Frozen<Row>],
  width: Int,
  new_width: Int,
) {
  require trees.is_within(tree, before.size), after.size == before.size + 1, 0 <= width <= new_width
  require every i, row in before {
    row.cells.size == width
      and rows.has_gaps_added(after[i].cells, row.cells, width, new_width - width)
  }

  claim fitch.score(tree, after, 0, new_width) == fitch.score(tree, before, 0, width)

  gap_columns_keep_score(tree, after[..before.size], before, width, width, new_width - width)
  fitch.only_species_count(tree, after, after[..before.size], new_width)
}
