// The shared alignment, and how rows are added, dropped and renamed. Each other kind of edit has a
// file in alignment/. Other modules can only change it through these methods.
part alignment/candidates, alignment/columns, alignment/going_back, alignment/joining
part alignment/notes, alignment/slides, proofs/alignment

import ./anchors { Anchor, Block, Blocks }
import ./fitch { Fit, Score }
import ./names { Name }
import ./notes { max_notes, Note, NoteId }
import ./refusal { Refusal }
import ./rows { ColumnCount, max_columns, Row }
import ./trees { Side, Tree }

pub const max_rows = 256  // There are about 110 species of lemur.
pub const max_trees = 32

pub data Candidate { name: Name, tree: Frozen<Tree>, score: Score }

pub type Alignment {
  pub readonly rows: List<Frozen<Row>> = [],
  pub readonly is_aside: List<Bool> = [],  // for each row, whether it's left out of the trees
  pub readonly width: ColumnCount = 0,
  pub readonly candidates: List<Candidate> = [],

  // The departures that can still be undone, oldest first. Only the last one's paths are for the
  // trees as they are now. `update_departures` says how long each lasts.
  pub readonly departures: List<Departure> = [],
}
  claim @rows.size <= max_rows and @is_aside.size == @rows.size

  claim every i in 0..@rows.size {
    every j in 0..i { @rows[i].name != @rows[j].name }
  }

  claim every i in 0..@candidates.size {
    every j in 0..i { @candidates[i].name != @candidates[j].name }
  }

  // All rows are the same length.
  claim every row in @rows { row.cells.size == @width }

  // Every tree has exactly the rows that aren't aside.
  claim every candidate in @candidates { trees.has_right_species(candidate.tree.value, @is_aside) }

  // Each running score equals a count made from scratch.
  claim every candidate in @candidates { is_up_to_date(candidate, @rows, @width) }

  claim every departure in @departures {
    departure.row < @rows.size and every each in @candidates { departure.paths.has(each.name) }
  }

spec fn is_up_to_date(candidate: Candidate, all: [Frozen<Row>], width: Int) -> Bool {
  trees.is_within(candidate.tree.value, all.size)
    and candidate.score == fitch.score(candidate.tree.value, all, 0, width)
}

pub fn Alignment.new() -> Alignment { Alignment {} }

pub spec fn Alignment.has_row(self, name: Name) -> Bool {
  any row in @rows { row.name == name }
}

pub spec fn Alignment.has_letter(self, name: Name, letter: Int) -> Bool {
  any row in @rows { row.name == name and 0 <= letter < row.sequence.size }
}

pub fn Alignment.find_row(self, name: Name) -> Size {
  claim succeeds == @has_row(name)
  claim if succeeds { result < @rows.size and @rows[result].name == name }

  @rows.find_where(row => row.name == name) else fail Refusal.missing
}

// Returns the column that an anchor stands for now, which may be outside the alignment.
pub fn Alignment.column_at(self, anchor: Anchor) -> Int {
  claim succeeds == @has_letter(anchor.row, anchor.letter)
  claim if succeeds {
    any row in @rows {
      row.name == anchor.row and rows.holds_letter(row.cells, result - anchor.offset, anchor.letter)
    }
  }

  @rows[@find_row(anchor.row)].column_of(anchor.letter) + anchor.offset
}

// Whether two lists have the same rows, apart from where their gaps are.
pub spec fn same_rows(a: [Frozen<Row>], b: [Frozen<Row>]) -> Bool {
  a.size == b.size and every i in 0..a.size { rows.same_but_for_gaps(a[i].value, b[i].value) }
}

pub spec fn Alignment.can_add_row(self, name: Name, cells: [u8]) -> Bool {
  not @has_row(name) and @rows.size < max_rows and cells.size <= max_columns
}

pub spec fn is_row_added(before: Alignment, after: Alignment, name: Name, cells: [u8]) -> Bool {
  if after.rows.size != before.rows.size + 1 { return false }
  added = after.rows[before.rows.size]
  after.width == max(before.width, cells.size)
    and same_rows(after.rows[..before.rows.size], before.rows)
    and added.name == name
    and added.notes.is_empty()
    and rows.is_padded(added.cells, cells)
    and every i, row in before.rows { rows.is_padded(after.rows[i].cells, row.cells) }
}

// Adds a row at the bottom, which is aside if there are trees. Whichever rows are shorter get gaps
// at their ends.
pub fn Alignment.add_row(edit self, name: Name, cells: [u8]) {
  claim if fails { identical(self, old self) }
  claim succeeds == (old self).can_add_row(name, cells)
  claim identical(@candidates, old @candidates)
  claim if succeeds { @is_aside == old @is_aside + [not @candidates.is_empty()] }

  // No letter moves, in the new row or the others.
  claim if succeeds { is_row_added(old self, self, name, cells) }

  if @rows.any(row => row.name == name) { fail Refusal.exists }
  if @rows.size >= max_rows or cells.size > max_columns { fail Refusal.full }

  spec before = @rows
  width = max(@width, cells.size)
  if width > @width {
    @rows = @rows.map(row => Frozen.of(row.with_gaps_inserted(@width, width - @width)))
  }

  @rows.push(Frozen.of(Row(name, cells).with_gaps_inserted(cells.size, width - cells.size)))
  prove every candidate in @candidates { is_up_to_date(candidate, @rows, width) } by {
    new_row_keeps_score(candidate.tree.value, before, @rows, @width, width)
  }

  @is_aside.push(not @candidates.is_empty())
  @width = width
}

pub spec fn is_row_dropped_from(before: [Candidate], after: [Candidate], row: Size) -> Bool {
  after.size == before.size and every i, was in before {
    after[i].name == was.name
      and after[i].tree.value == trees.renumbered(trees.pruned(was.tree.value, row), row)
  }
}

// Removes a row, along with its notes and its place in every tree.
pub fn Alignment.drop_row(edit self, name: Name) {
  claim if fails { identical(self, old self) }
  claim succeeds == (old self).can_leave(name)
  claim if succeeds {
    @rows == (old @rows).without((old self).find_row(name))
      and @is_aside == (old @is_aside).without((old self).find_row(name))
      and is_row_dropped_from(old @candidates, @candidates, (old self).find_row(name))
  }

  claim if succeeds {
    are_departures_dropped(old self, @departures, (old self).find_row(name))
  }

  row = @find_leaver(name)
  prove every each in @candidates {
    trees.has_right_species(
      trees.renumbered(trees.pruned(each.tree.value, row), row),
      @is_aside.without(row),
    )
  } by {
    trees.dropping_keeps_right_species(each.tree.value, @is_aside, row)
  }

  event: TreeEvent = if @is_aside[row] { :dropped_while_aside(row) } else { :dropped_from_trees }
  update_departures(edit @departures, event)
  _ = @rows.remove(row)
  _ = @is_aside.remove(row)
  if @rows.is_empty() { @width = 0 }
  @candidates = @candidates.map(
    each => scored(each.name, each.tree.without(row).after_dropping(row), @rows, @width)
  )
}

pub spec fn Alignment.can_rename(self, name: Name, new_name: Name) -> Bool {
  @has_row(name) and not @has_row(new_name)
}

// Whether that row has its new name, and every letter, gap, note, branch and score is as it was.
pub spec fn is_row_renamed(
  before: Alignment,
  after: Alignment,
  name: Name,
  new_name: Name,
) -> Bool {
  after.candidates == before.candidates
    and after.is_aside == before.is_aside
    and after.width == before.width
    and after.rows.size == before.rows.size
    and every i, was in before.rows {
      now = after.rows[i]
      now.name == (if was.name == name { new_name } else { was.name })
        and now.sequence == was.sequence
        and now.cells == was.cells
        and now.notes == was.notes
    }
}

// Returns the position of a row, if no row has the name that it's to get.
pub fn Alignment.find_row_to_rename(self, name: Name, new_name: Name) -> Size {
  claim succeeds == @can_rename(name, new_name)
  claim if succeeds { result == @find_row(name) }

  index = @find_row(name)
  if @rows.any(row => row.name == new_name) { fail Refusal.exists }
  index
}

// A tree holds its rows' positions and not their names, so no tree has to change.
pub fn Alignment.rename_row(edit self, index: Size, new_name: Name) {
  proved require index < @rows.size and not @has_row(new_name)
  claim is_row_renamed(old self, self, (old @rows)[index].name, new_name)

  @rows[index].edit_value(row => row.rename(new_name))
  prove every candidate in @candidates { is_up_to_date(candidate, @rows, @width) }
}
