// When the columns, each row and each tree last changed. An edit that ends with `SEEN` is stale if
// anything that it relies on has changed since that revision.
import ./anchors { Block }
import ./name_history { NameHistory }
import ./names { Name }
import ./protocol { Command }

pub type ChangeHistory {
  // The last revision that inserted or deleted columns.
  pub readonly columns_changed_at: Int = 0,

  // The last revision that added each row or slid its letters, by the row's first name. A dropped
  // row keeps its entry, since an edit that was stale stays stale.
  pub readonly row_changed_at: Map<Name, Int> = Map(),

  // The revision that added each of the present trees.
  pub readonly tree_added_at: Map<Name, Int> = Map(),
}

pub fn ChangeHistory.new() -> ChangeHistory { ChangeHistory {} }

pub fn ChangeHistory.is_stale(self, command: Command, seen: Int, names: NameHistory) -> Bool {
  match command {
    :slide(blocks, target) => @may_have_moved(target.row, seen, names)
      or blocks.any(block => @may_have_moved(block.row, seen, names))
    :insert_columns(at, _) | :delete_columns(at, _) => @may_have_moved(at.row, seen, names)
    :drop_tree(name) => @tree_added_at.get(name) is some(added) and added > seen
    else => false  // No other request takes `SEEN`.
  }
}

// Whether a row's letters may be in other columns than they were at that revision.
pub fn ChangeHistory.may_have_moved(self, row: Name, since: Int, names: NameHistory) -> Bool {
  @columns_changed_at > since
    or (@row_changed_at.get(names.find_first_name(row)) is some(revision) and revision > since)
}

pub fn ChangeHistory.record_columns(edit self, revision: Int) { @columns_changed_at = revision }

pub fn ChangeHistory.record_row(edit self, first_name: Name, revision: Int) {
  @row_changed_at[first_name] = revision
}

pub fn ChangeHistory.record_slide(edit self, blocks: [Block], names: NameHistory, revision: Int) {
  claim is_slide_recorded(old @row_changed_at, @row_changed_at, names, blocks, revision)

  for block in blocks { @row_changed_at[names.find_first_name(block.row)] = revision }
}

spec fn is_slide_recorded(
  before: Map<Name, Int>,
  after: Map<Name, Int>,
  names: NameHistory,
  blocks: [Block],
  revision: Int,
) -> Bool {
  every name: Name {
    if any block in blocks { names.first_name_of(block.row) == name } {
      after.get(name) is some(recorded) and recorded == revision
    } else {
      after.get(name) == before.get(name)
    }
  }
}

pub fn ChangeHistory.record_tree(edit self, name: Name, revision: Int) {
  @tree_added_at[name] = revision
}

pub fn ChangeHistory.forget_tree(edit self, name: Name) { _ = @tree_added_at.swap_remove(name) }
