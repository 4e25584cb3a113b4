// The shared alignment. Other modules can only change it through these methods.
part proofs/alignment

import ./anchors { Anchor, Block, Blocks }
import ./fitch { Fit, Score }
import ./names { Name }
import ./notes { max_notes, Note, NoteId }
import ./refusal { Refusal }
import ./rows { ColumnCount, max_columns, Row }
import ./trees { Side, Tree }

pub const max_rows = 256  // There are about 110 species of lemur.
pub const max_trees = 32

pub data Candidate { name: Name, tree: Frozen<Tree>, score: Score }

// A row that was set aside, and where it was in each tree, by the tree's name. Copies of the trees
// themselves would take tens of megabytes at the limits.
pub data Departure { row: Size, paths: Map<Name, List<Side>> }

pub type Alignment {
  pub readonly rows: List<Frozen<Row>> = [],
  pub readonly is_aside: List<Bool> = [],  // for each row, whether it's left out of the trees
  pub readonly width: ColumnCount = 0,
  pub readonly candidates: List<Candidate> = [],

  // The departures that can still be undone, oldest first. Only the last one's paths fit the trees
  // as they are now.
  pub readonly departures: List<Departure> = [],
}
  claim @rows.size <= max_rows and @is_aside.size == @rows.size

  claim every i in 0..@rows.size {
    every j in 0..i { @rows[i].name != @rows[j].name }
  }

  claim every i in 0..@candidates.size {
    every j in 0..i { @candidates[i].name != @candidates[j].name }
  }

  // All rows are the same length.
  claim every row in @rows { row.cells.size == @width }

  // Every tree has exactly the rows that aren't aside.
  claim every candidate in @candidates { trees.fits(candidate.tree.value, @is_aside) }

  // Each running score equals a count made from scratch.
  claim every candidate in @candidates { is_up_to_date(candidate, @rows, @width) }

  claim every departure in @departures {
    departure.row < @rows.size and every each in @candidates { departure.paths.has(each.name) }
  }

spec fn is_up_to_date(candidate: Candidate, all: [Frozen<Row>], width: Int) -> Bool {
  trees.is_within(candidate.tree.value, all.size)
    and candidate.score == fitch.score(candidate.tree.value, all, 0, width)
}

pub fn Alignment.new() -> Alignment { Alignment {} }

pub spec fn Alignment.has_row(self, name: Name) -> Bool {
  any row in @rows { row.name == name }
}

pub spec fn Alignment.has_letter(self, name: Name, letter: Int) -> Bool {
  any row in @rows { row.name == name and 0 <= letter < row.sequence.size }
}

pub fn Alignment.find_row(self, name: Name) -> Size {
  claim succeeds == @has_row(name)
  claim if succeeds { result < @rows.size and @rows[result].name == name }

  @rows.find_where(row => row.name == name) else fail Refusal.missing
}

// Returns the column that an anchor stands for now, which may be outside the alignment.
pub fn Alignment.column_at(self, anchor: Anchor) -> Int {
  claim succeeds == @has_letter(anchor.row, anchor.letter)
  claim if succeeds {
    any row in @rows {
      row.name == anchor.row and rows.holds_letter(row.cells, result - anchor.offset, anchor.letter)
    }
  }

  @rows[@find_row(anchor.row)].column_of(anchor.letter) + anchor.offset
}

// Whether two lists have the same rows, apart from where their gaps are.
pub spec fn same_rows(a: [Frozen<Row>], b: [Frozen<Row>]) -> Bool {
  a.size == b.size and every i in 0..a.size { rows.same_but_for_gaps(a[i].value, b[i].value) }
}

pub spec fn Alignment.can_add_row(self, name: Name, cells: [u8]) -> Bool {
  not @has_row(name) and @rows.size < max_rows and cells.size <= max_columns
}

pub spec fn is_row_added(before: Alignment, after: Alignment, name: Name, cells: [u8]) -> Bool {
  if after.rows.size != before.rows.size + 1 { return false }
  added = after.rows[before.rows.size]
  after.width == max(before.width, cells.size)
    and same_rows(after.rows[..before.rows.size], before.rows)
    and added.name == name
    and added.notes.is_empty()
    and rows.is_padded(added.cells, cells)
    and every i, row in before.rows { rows.is_padded(after.rows[i].cells, row.cells) }
}

// Adds a row at the bottom, which is aside if there are trees. Whichever rows are shorter get gaps
// at their ends.
pub fn Alignment.add_row(edit self, name: Name, cells: [u8]) {
  claim if fails { identical(self, old self) }
  claim if succeeds {
    @rows.size == (old @rows).size + 1 and @rows[@rows.size - 1].sequence == rows.ungapped(cells)
  }

  claim every i, row in old @rows { rows.same_but_for_gaps(@rows[i].value, row.value) }
  claim succeeds == (old self).can_add_row(name, cells)

  claim identical(@candidates, old @candidates)
  claim if succeeds { @is_aside == old @is_aside + [not @candidates.is_empty()] }

  // No letter moves, in the new row or the others.
  claim if succeeds { is_row_added(old self, self, name, cells) }

  if @rows.any(row => row.name == name) { fail Refusal.exists }
  if @rows.size >= max_rows or cells.size > max_columns { fail Refusal.full }

  spec before = @rows
  width = max(@width, cells.size)
  if width > @width {
    @rows = @rows.map(row => Frozen.of(row.with_gaps_inserted(@width, width - @width)))
  }

  @rows.push(Frozen.of(Row(name, cells).with_gaps_inserted(cells.size, width - cells.size)))
  prove every candidate in @candidates { is_up_to_date(candidate, @rows, width) } by {
    new_row_keeps_score(candidate.tree.value, before, @rows, @width, width)
  }

  @is_aside.push(not @candidates.is_empty())
  @width = width
}

pub spec fn is_row_dropped_from(before: [Candidate], after: [Candidate], row: Size) -> Bool {
  after.size == before.size and every i, was in before {
    after[i].name == was.name
      and after[i].tree.value == trees.renumbered(trees.pruned(was.tree.value, row), row)
  }
}

// Removes a row, along with its notes and its place in every tree.
pub fn Alignment.drop_row(edit self, name: Name) {
  claim if fails { identical(self, old self) }
  claim succeeds == (old self).can_leave(name)
  claim if succeeds {
    @rows == (old @rows).without((old self).find_row(name))
      and @is_aside == (old @is_aside).without((old self).find_row(name))
      and is_row_dropped_from(old @candidates, @candidates, (old self).find_row(name))
  }

  claim if succeeds {
    are_departures_dropped(old self, @departures, (old self).find_row(name))
  }

  row = @find_leaver(name)
  prove every each in @candidates {
    trees.fits(trees.renumbered(trees.pruned(each.tree.value, row), row), @is_aside.without(row))
  } by {
    trees.dropped_tree_fits(each.tree.value, @is_aside, row)
  }

  @departures = if @is_aside[row] { departures_after_dropping(@departures, row) } else { [] }
  _ = @rows.remove(row)
  _ = @is_aside.remove(row)
  if @rows.is_empty() { @width = 0 }
  @candidates = @candidates.map(
    each => scored(each.name, each.tree.without(row).after_dropping(row), @rows, @width)
  )
}

// Whether the only departures left are some that came after the row had left the trees.
pub spec fn are_departures_dropped(before: Alignment, after: [Departure], row: Size) -> Bool {
  (after.is_empty() or before.is_aside[row]) and are_renumbered(before.departures, after, row)
}

spec fn are_renumbered(before: [Departure], after: [Departure], dropped: Size) -> Bool {
  after.size <= before.size and every i, now in after {
    was = before[before.size - after.size + i]
    was.row == trees.was_at(now.row, dropped) and identical(now.paths, was.paths)
  }
}

// A dropped row can't go back, so nor can any that left before it.
fn departures_after_dropping(departures: [Departure], dropped: Size) -> List<Departure> {
  claim are_renumbered(departures, result, dropped)

  first = if departures.find_last_where(each => each.row == dropped) is some(at) {
    at + 1
  } else {
    0
  }

  departures[first..].map(each => Departure {
    ..each,
    row: if each.row > dropped { each.row - 1 } else { each.row },
  })
}

pub spec fn Alignment.can_rename(self, name: Name, new_name: Name) -> Bool {
  @has_row(name) and not @has_row(new_name)
}

// Whether that row has its new name, and every letter, gap, note, branch and score is as it was.
pub spec fn is_row_renamed(
  before: Alignment,
  after: Alignment,
  name: Name,
  new_name: Name,
) -> Bool {
  after.candidates == before.candidates
    and after.is_aside == before.is_aside
    and after.width == before.width
    and after.rows.size == before.rows.size
    and every i, was in before.rows {
      now = after.rows[i]
      now.name == (if was.name == name { new_name } else { was.name })
        and now.sequence == was.sequence
        and now.cells == was.cells
        and now.notes == was.notes
    }
}

// Returns the position of a row, if no row has the name that it's to get.
pub fn Alignment.find_row_to_rename(self, name: Name, new_name: Name) -> Size {
  claim succeeds == @can_rename(name, new_name)
  claim if succeeds { result == @find_row(name) }

  index = @find_row(name)
  if @rows.any(row => row.name == new_name) { fail Refusal.exists }
  index
}

// A tree holds its rows' positions and not their names, so no tree has to change.
pub fn Alignment.rename_row(edit self, index: Size, new_name: Name) {
  proved require index < @rows.size and not @has_row(new_name)
  claim is_row_renamed(old self, self, (old @rows)[index].name, new_name)

  @rows[index].edit_value(row => row.rename(new_name))
  prove every candidate in @candidates { is_up_to_date(candidate, @rows, @width) }
}

// Whether the letters that a slide names all exist, and each block is as far from the anchor as
// the first and has room to move.
pub spec fn Alignment.can_slide(self, blocks: Blocks, target: Anchor) -> Bool {
  @distance_to(target, blocks[0]) returns distance
    and every block in blocks { @can_block_slide(block, target, distance) }
}

spec fn Alignment.can_block_slide(self, block: Block, target: Anchor, distance: Int) -> Bool {
  @distance_to(target, block) returns own and own == distance and any row in @rows {
    row.name == block.row and row.can_slide(block.first, block.last, distance)
  }
}

// Slides blocks that start in one column, so that they all start at `target`.
pub fn Alignment.slide(edit self, blocks: Blocks, target: Anchor) {
  claim if fails { identical(self, old self) }
  claim succeeds == (old self).can_slide(blocks, target)
  claim same_rows(@rows, old @rows) and @width == old @width
  claim same_trees(@candidates, old @candidates)

  // The letters that were named move as far as they were told to, and no others move.
  claim if succeeds {
    are_slid(old @rows, @rows, blocks, (old self).distance_to(target, blocks[0]))
  }

  // Every block lands on the anchor, wherever others have left it since the sender looked.
  claim if succeeds { all_start_at(@rows, blocks, (old self).column_at(target)) }

  distance = @distance_to(target, blocks[0])
  var slid = @rows, from: ColumnCount = @width, to: ColumnCount = 0
  for done, block in blocks {
    invariant same_rows(slid, @rows) and every row in slid { row.cells.size == @width }
    invariant are_slid(@rows, slid, blocks[..done], distance)
    invariant every earlier in blocks[..done] { @can_block_slide(earlier, target, distance) }
    invariant same_outside(@rows, slid, from, to) and to <= @width

    // Someone may have moved this block or the first since the sender looked.
    if @distance_to(target, block) != distance { fail Refusal.apart }

    index = @find_row(block.row)
    slid[index] = Frozen.of(@rows[index].with_letters_slid(block.first, block.last, distance))
    if changed_range(@rows[index].cells, slid[index].cells) is some((start, end)) {
      (from, to) = (min(from, start), max(to, end))
    }
  }

  if from > to { return }  // The blocks were already there.
  @candidates = @candidates.map(candidate => rescored(candidate, @rows, slid, @width, from, to))
  @rows = slid
}

spec fn same_outside(x: [Frozen<Row>], y: [Frozen<Row>], from: Int, to: Int) -> Bool {
  x.size == y.size and every i in 0..x.size {
    x[i].cells.size == y[i].cells.size
      and every at, cell in x[i].cells { from <= at < to or cell == y[i].cells[at] }
  }
}

// Returns the range from the first cell that differs to the last, or none if none does.
fn changed_range(before: [u8], after: [u8]) -> (Size, Size)? {
  require before.size == after.size
  claim match result {
    none => before == after
    some((start, end)) => start < end <= before.size
      and every at, cell in before { start <= at < end or cell == after[at] }
  }

  var start = 0, end = before.size
  while start < end and before[start] == after[start] { start += 1 }
  while start < end and before[end - 1] == after[end - 1] { end -= 1 }
  if start < end { (start, end) } else { none }
}

// Brings a score up to date, by counting only the columns in `from..to`.
fn rescored(
  candidate: Candidate,
  before: [Frozen<Row>],
  after: [Frozen<Row>],
  width: ColumnCount,
  from: ColumnCount,
  to: ColumnCount,
) -> Candidate {
  proved require is_up_to_date(candidate, before, width) and same_outside(before, after, from, to)
  proved require same_rows(before, after) and before.size <= max_rows and from <= to <= width
  proved require every row in before { row.cells.size == width }
  claim is_up_to_date(result, after, width)
  claim result.name == candidate.name and result.tree == candidate.tree

  tree = candidate.tree.value
  proof only_changed_columns_count(tree, before, after, width, from, to)
  change = fitch.count(tree, after, from, to) - fitch.count(tree, before, from, to)
  Candidate { ..candidate, score: candidate.score + change }
}

pub fn Alignment.distance_to(self, target: Anchor, block: Block) -> Int {
  claim succeeds == (@has_letter(target.row, target.letter) and @has_letter(block.row, block.first))
  claim if succeeds {
    any row in @rows {
      row.name == block.row
        and rows.holds_letter(row.cells, @column_at(target) - result, block.first)
    }
  }

  @column_at(target) - @column_at(Anchor { row: block.row, letter: block.first })
}

pub spec fn are_slid(
  before: [Frozen<Row>],
  after: [Frozen<Row>],
  blocks: [Block],
  distance: Int,
) -> Bool {
  before.size == after.size and every i, row in before {
    (after[i].cells == row.cells or any block in blocks { block.row == row.name })
      and every block in blocks {
        block.row != row.name
          or rows.is_slid(row.cells, after[i].cells, block.first, block.last, distance)
      }
  }
}

pub spec fn all_start_at(all: [Frozen<Row>], blocks: [Block], column: Int) -> Bool {
  every block in blocks {
    any row in all {
      row.name == block.row and rows.holds_letter(row.cells, column, block.first)
    }
  }
}

pub spec fn Alignment.can_insert(self, anchor: Anchor, count: Int) -> Bool {
  @column_at(anchor) returns at and 0 <= at <= @width and @width + count <= max_columns
}

// Inserts columns of gaps, so that the first is at `anchor`.
pub fn Alignment.insert_columns(edit self, anchor: Anchor, count: ColumnCount) {
  claim if fails { identical(self, old self) }
  claim succeeds == (old self).can_insert(anchor, count)
  claim same_rows(@rows, old @rows) and same_trees(@candidates, old @candidates)
  claim if succeeds {
    has_gap_columns(@rows, old @rows, (old self).column_at(anchor), count)
  }

  at = @column_at(anchor)
  if not 0 <= at <= @width { fail Refusal.edge }
  if count > max_columns - @width { fail Refusal.full }

  wide = @rows.map(row => Frozen.of(row.with_gaps_inserted(at, count)))

  // Columns of gaps cost nothing, so there's nothing to count.
  prove every candidate in @candidates { is_up_to_date(candidate, wide, @width + count) } by {
    gap_columns_keep_score(candidate.tree.value, wide, @rows, @width, at, count)
  }

  @rows = wide
  @width += count
}

pub spec fn Alignment.can_delete(self, anchor: Anchor, count: Size) -> Bool {
  @column_at(anchor) returns at and 0 <= at and at + count <= @width and every row in @rows {
    every column in at..at + count { row.cells[column] == rows.gap }
  }
}

// Deletes columns from `anchor` on, which have to hold nothing but gaps.
pub fn Alignment.delete_columns(edit self, anchor: Anchor, count: ColumnCount) {
  claim if fails { identical(self, old self) }
  claim succeeds == (old self).can_delete(anchor, count)
  claim same_rows(@rows, old @rows) and same_trees(@candidates, old @candidates)
  claim if succeeds {
    has_gap_columns(old @rows, @rows, (old self).column_at(anchor), count)
  }

  at = @column_at(anchor)
  if not 0 <= at <= @width - count { fail Refusal.edge }

  narrow = @rows.map(row => Frozen.of(row.with_gaps_removed(at, count)))
  prove every candidate in @candidates { is_up_to_date(candidate, narrow, @width - count) } by {
    gap_columns_keep_score(candidate.tree.value, @rows, narrow, @width - count, at, count)
  }

  @rows = narrow
  @width -= count
}

// Whether `wide` is `narrow` with `count` more columns at `at`, which hold nothing but gaps.
pub spec fn has_gap_columns(
  wide: [Frozen<Row>],
  narrow: [Frozen<Row>],
  at: Int,
  count: Int,
) -> Bool {
  wide.size == narrow.size and every i in 0..wide.size {
    rows.has_gaps_added(wide[i].cells, narrow[i].cells, at, count)
  }
}

// ## Trees

pub fn Alignment.row_names(self) -> List<Name> {
  // A tree is read against this list and scored against the rows, so their orders have to agree.
  claim result.size == @rows.size and every i, row in @rows { result[i] == row.name }

  @rows.map(row => row.name)
}

pub spec fn Alignment.has_tree(self, name: Name) -> Bool {
  any candidate in @candidates { candidate.name == name }
}

// Whether two lists have the same trees, apart from their scores.
pub spec fn same_trees(a: [Candidate], b: [Candidate]) -> Bool {
  a.size == b.size and every i in 0..a.size { a[i].name == b[i].name and a[i].tree == b[i].tree }
}

// No claim says which texts `parse` accepts, so that's left to tests.
pub spec fn Alignment.can_add_tree(self, name: Name, newick: Str) -> Bool {
  not @has_tree(name)
    and @candidates.size < max_trees
    and trees.parse(newick, @row_names(), @is_aside) succeeds
}

pub spec fn is_tree_added(before: [Candidate], after: [Candidate], name: Name) -> Bool {
  after.size == before.size + 1
    and after[..before.size] == before
    and after[before.size].name == name
}

pub spec fn is_tree_dropped(before: [Candidate], after: [Candidate], name: Name) -> Bool {
  any i, candidate in before { candidate.name == name and after == before.without(i) }
}

pub fn Alignment.add_tree(edit self, name: Name, newick: Str) {
  claim if fails { identical(self, old self) }
  claim succeeds == (old self).can_add_tree(name, newick)
  claim identical(@rows, old @rows)
  claim if succeeds { is_tree_added(old @candidates, @candidates, name) }

  if @candidates.any(candidate => candidate.name == name) { fail Refusal.exists }
  if @candidates.size >= max_trees { fail Refusal.full }

  tree = trees.parse(newick, @row_names(), @is_aside)
  @candidates.push(scored(name, tree, @rows, @width))
  @departures.clear()
}

fn scored(name: Name, take tree: Tree, all: [Frozen<Row>], width: ColumnCount) -> Candidate {
  proved require fitch.can_count(tree, all, 0, width)
  claim result.name == name and result.tree.value == old tree and is_up_to_date(result, all, width)

  score = fitch.count(tree, all, 0, width)
  Candidate { name, tree: Frozen.of(tree), score }
}

pub fn Alignment.drop_tree(edit self, name: Name) {
  claim if fails { identical(self, old self) }
  claim succeeds == (old self).has_tree(name)
  claim identical(@rows, old @rows)
  claim if succeeds {
    is_tree_dropped(old @candidates, @candidates, name) and not @has_tree(name)
  }

  index = @candidates.find_where(candidate => candidate.name == name) else fail Refusal.missing
  _ = @candidates.remove(index)
}

// ## Joining and leaving

// Returns where a row that's aside would fit best in each tree.
pub fn Alignment.best_fits(self, name: Name) -> List<Fit> {
  claim succeeds == (@find_row(name) returns row and @is_aside[row])
  claim if succeeds {
    result.size == @candidates.size and every i, each in @candidates {
      fitch.is_best_fit(result[i], each.tree.value, @rows, @find_row(name), @width)
    }
  }

  row = @find_row(name)
  if not @is_aside[row] { fail Refusal.placed }
  @candidates.map(each => fitch.best_fit(each.tree.value, each.score, @rows, row, @width))
}

pub spec fn Alignment.can_place(self, name: Name, beside: [Name]) -> Bool {
  @find_row(name) returns row and @is_aside[row] and every other in beside {
    @find_row(other) returns neighbor and not @is_aside[neighbor]
  }
}

// Whether each tree has gained the row at one of its branches, and is otherwise the same.
pub spec fn are_trees_joined(before: [Candidate], after: [Candidate], row: Size) -> Bool {
  after.size == before.size and every i, was in before {
    after[i].name == was.name and any branch in 0..trees.branch_count(was.tree.value) {
      after[i].tree.value == trees.joined(was.tree.value, branch, row)
    }
  }
}

// Whether the row joined each tree at the branch that `best_fits` foretold, and with its score.
pub spec fn is_placed_as_foretold(before: Alignment, after: Alignment, name: Name) -> Bool {
  before.find_row(name) returns row
    and before.best_fits(name) returns fits
    and after.candidates.size == before.candidates.size
    and every i, was in before.candidates {
      after.candidates[i].tree.value == trees.joined(was.tree.value, fits[i].branch, row)
        and after.candidates[i].score == fits[i].score
    }
}

// Joins a row to every tree, at the smallest branch that holds the species in `beside`. If there
// are none, it goes where it fits best.
pub fn Alignment.place(edit self, name: Name, beside: [Name]) {
  claim if fails { identical(self, old self) }
  claim succeeds == (old self).can_place(name, beside)
  claim identical(@rows, old @rows) and @width == old @width
  claim if succeeds {
    @is_aside == (old @is_aside).with_item_at((old self).find_row(name), false)
      and are_trees_joined(old @candidates, @candidates, (old self).find_row(name))
  }

  claim if succeeds and beside.is_empty() { is_placed_as_foretold(old self, self, name) }

  row = @find_row(name)
  neighbors = Set.of(beside.map(other => @find_row(other)))
  if not @is_aside[row] { fail Refusal.placed }
  if neighbors.any(neighbor => @is_aside[neighbor]) { fail Refusal.aside }

  branches = if beside.is_empty() {
    @best_fits(name).map(fit => fit.branch)
  } else {
    @candidates.map(each => each.tree.smallest_branch_with(neighbors))
  }

  @candidates = List.filled_by(branches.size, i => {
    was = @candidates[i]
    proof trees.joined_tree_fits(was.tree.value, @is_aside, branches[i], row)
    scored(was.name, was.tree.with_row_at(branches[i], row), @rows, @width)
  })

  @is_aside[row] = false
  @departures.clear()
}

pub spec fn Alignment.can_leave(self, name: Name) -> Bool {
  @find_row(name) returns row and every each in @candidates { each.tree.value != :leaf(row) }
}

// Returns the position of a row that the trees can do without.
pub fn Alignment.find_leaver(self, name: Name) -> Size {
  claim succeeds == @can_leave(name)
  claim if succeeds { result == @find_row(name) }

  row = @find_row(name)
  if @candidates.any(each => each.tree.value == :leaf(row)) { fail Refusal.trees }
  row
}

pub spec fn Alignment.can_set_aside(self, name: Name) -> Bool {
  @can_leave(name) and @find_row(name) returns row and not @is_aside[row]
}

pub spec fn are_trees_pruned(before: [Candidate], after: [Candidate], row: Size) -> Bool {
  after.size == before.size and every i, was in before {
    after[i].name == was.name and after[i].tree.value == trees.pruned(was.tree.value, row)
  }
}

// Takes a row out of every tree.
pub fn Alignment.set_aside(edit self, name: Name) {
  claim if fails { identical(self, old self) }
  claim succeeds == (old self).can_set_aside(name)
  claim identical(@rows, old @rows) and @width == old @width
  claim if succeeds {
    @is_aside == (old @is_aside).with_item_at((old self).find_row(name), true)
      and are_trees_pruned(old @candidates, @candidates, (old self).find_row(name))
  }

  claim if succeeds {
    is_departure_recorded(old self, self, (old self).find_row(name))
  }

  // A row that's aside isn't a tree's only species, so the two refusals can't both apply.
  row = @find_leaver(name)
  if @is_aside[row] { fail Refusal.aside }

  prove every each in @candidates {
    trees.fits(trees.pruned(each.tree.value, row), @is_aside.with_item_at(row, true))
  } by {
    trees.pruned_tree_fits(each.tree.value, @is_aside, row)
  }

  if not @candidates.is_empty() { @departures.push(Departure { row, paths: @paths_to(row) }) }

  @candidates = @candidates.map(each => scored(each.name, each.tree.without(row), @rows, @width))
  @is_aside[row] = true
}

// Whether there's one more departure, and undoing it would give back every tree.
pub spec fn is_departure_recorded(before: Alignment, after: Alignment, row: Size) -> Bool {
  if before.candidates.is_empty() { return true }
  latest = after.departures.last() else return false
  identical(after.departures[..after.departures.size - 1], before.departures[..])
    and latest.row == row
    and every was in before.candidates {
      latest.undone_in(was.name, trees.pruned(was.tree.value, row)) == was.tree.value
    }
}

fn Alignment.paths_to(self, row: Size) -> Map<Name, List<Side>> {
  claim every each in @candidates {
    result.get(each.name) is some(path) and each.tree.path_to(row) == path
  }

  Map.of(@candidates, each => (each.name, each.tree.path_to(row) else panic("the row isn't aside")))
}

pub spec fn Alignment.can_place_back(self, name: Name) -> Bool {
  @find_row(name) returns row
    and @is_aside[row]
    and (@candidates.is_empty() or @departures.last()?.row == row)
}

// Undoes a row's latest `set_aside`.
pub fn Alignment.place_back(edit self, name: Name) {
  claim if fails { identical(self, old self) }
  claim succeeds == (old self).can_place_back(name)
  claim identical(@rows, old @rows) and @width == old @width
  claim if succeeds {
    @is_aside == (old @is_aside).with_item_at((old self).find_row(name), false)
      and are_trees_rejoined(old self, @candidates)
  }

  row = @find_row(name)
  if not @is_aside[row] { fail Refusal.placed }
  if @candidates.is_empty() { return @place(name, []) }
  latest = @departures.last() else fail Refusal.back
  if latest.row != row { fail Refusal.back }

  @candidates = @candidates.map(was => {
    path = latest.paths[was.name]
    proof trees.rejoined_tree_fits(was.tree.value, @is_aside, path, row)
    scored(was.name, was.tree.with_row_back(path, row), @rows, @width)
  })

  @is_aside[row] = false
  _ = @departures.pop()
}

// Whether each tree has regained the last row that left, by the path that's on record.
pub spec fn are_trees_rejoined(before: Alignment, after: [Candidate]) -> Bool {
  after.size == before.candidates.size and every i, was in before.candidates {
    after[i].name == was.name
      and before.departures.last() is some(latest)
      and after[i].tree.value == latest.undone_in(was.name, was.tree.value)
  }
}

spec fn Departure.undone_in(self, name: Name, tree: Tree) -> Tree {
  path = @paths.get(name) else return tree
  trees.rejoined(tree, path, @row)
}

// Adds a departure from a snapshot, once its rows and trees have been loaded.
pub fn Alignment.restore_departure(edit self, name: Name, paths: Map<Name, List<Side>>) {
  row = @find_row(name)
  if not @is_aside[row] { fail Refusal.placed }
  if not @candidates.all(each => paths.has(each.name)) { fail Refusal.missing }
  @departures.push(Departure { row, paths })
}

// ## Notes

pub spec fn Alignment.has_note(self, id: NoteId) -> Bool {
  any row in @rows {
    any note in row.notes { note.id == id }
  }
}

pub spec fn Alignment.can_add_note(self, row_name: Name, letter: Int) -> Bool {
  @has_letter(row_name, letter) and @rows.sum(row => row.notes.size) < max_notes
}

pub spec fn is_note_added(
  before: [Frozen<Row>],
  after: [Frozen<Row>],
  name: Name,
  note: Note,
) -> Bool {
  before.size == after.size and every i, row in before {
    after[i].notes == if row.name == name { row.notes + [note] } else { row.notes }
  }
}

pub fn Alignment.add_note(edit self, row_name: Name, note: Note) {
  claim if fails { identical(self, old self) }
  claim succeeds == (old self).can_add_note(row_name, note.letter)
  claim same_cells(@rows, old @rows)
  claim if succeeds { is_note_added(old @rows, @rows, row_name, note) }

  index = @find_row(row_name)
  if @rows.sum(row => row.notes.size) >= max_notes { fail Refusal.full }

  spec before = @rows
  @rows[index].edit_value(row => row.add_note(note))
  proof notes_keep_scores(@candidates, before, @rows, @width)
}

// Whether a row that had this note has lost it, and all else about the notes is as it was.
pub spec fn is_note_dropped(before: [Frozen<Row>], after: [Frozen<Row>], id: NoteId) -> Bool {
  before.size == after.size and any holder in 0..before.size {
    before[holder].notes.any(note => note.id == id) and every i, row in before {
      after[i].notes
        == if i == holder { row.notes.filter(note => note.id != id) } else { row.notes }
    }
  }
}

pub fn Alignment.drop_note(edit self, id: NoteId) {
  claim if fails { identical(self, old self) }
  claim succeeds == (old self).has_note(id)
  claim same_cells(@rows, old @rows)
  claim if succeeds { is_note_dropped(old @rows, @rows, id) }
  claim every i, row in old @rows {
    every note in row.notes { note.id == id or @rows[i].notes.has(note) }
  }

  index = @rows.find_where(row => row.notes.any(note => note.id == id)) else fail Refusal.missing

  spec before = @rows
  @rows[index].edit_value(row => row.drop_note(id))
  proof notes_keep_scores(@candidates, before, @rows, @width)
}

pub spec fn same_cells(a: [Frozen<Row>], b: [Frozen<Row>]) -> Bool {
  a.size == b.size and every i in 0..a.size { a[i].name == b[i].name and a[i].cells == b[i].cells }
}
