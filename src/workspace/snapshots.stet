// How a workspace is written to a snapshot, and loaded from one that any build wrote.
part of workspace

// Scores aren't saved, so loading a snapshot counts them from scratch.
pub type Saved =
  | revision(Size)
  | retired_name(Name)  // The name that a dropped row had at the end.
  | row(name: Name, cells: List<u8>)
  | note(row: Name, note: Note)
  | tree(name: Name, newick: Text)
  | columns_changed(revision: Int)
  | row_changed(name: Name, revision: Int)
  | aside(name: Name)
  | first_name(name: Name, first: Name)
  | departure(row: Name, paths: Map<Name, List<Side>>)
  | tree_added(name: Name, revision: Int)

pub Saved is Bytes

pub Workspace is state_machine.InRows {
  Row = Saved

  fn each_row(self, save: fn(take Saved)) {
    save(:revision(@revision))
    save(:columns_changed(@changes.columns_changed_at))
    for name, revision in @changes.row_changed_at { save(:row_changed(name, revision)) }
    for name in @names.dropped { save(:retired_name(name)) }
    for name, first in @names.first_names { save(:first_name(name, first)) }
    for index, row in @alignment.rows {
      save(:row(row.name, row.cells))
      if @alignment.is_aside[index] { save(:aside(row.name)) }
      for note in row.notes { save(:note(row.name, note)) }
    }

    // The trees come after the rows, or those would be restored as aside.
    names = @alignment.row_names()
    for candidate in @alignment.candidates {
      save(:tree(candidate.name, candidate.tree.newick(names)))
    }

    // These come after the trees, since loading a tree resets them.
    for name, revision in @changes.tree_added_at { save(:tree_added(name, revision)) }
    for departure in @alignment.departures {
      save(:departure(names[departure.row], departure.paths))
    }
  }

  fn restore(edit self, saved: Saved) {
    {
      match saved {
        :revision(revision) => {
          @revision = revision

          // An old build's snapshot doesn't say what changed when, so every earlier view is stale.
          // In any other, `columns_changed` comes next.
          @changes.record_columns(revision)
        }
        :columns_changed(revision) => @changes.record_columns(revision)
        :row_changed(name, revision) => @changes.record_row(name, revision)
        :retired_name(name) => @names.restore_dropped(name)
        :first_name(name, first) => @restore_first_name(name, first)
        :row(name, cells) => @restore_row(name, cells)
        :aside(name) => @alignment.set_aside(name)
        :note(row, note) => @alignment.add_note(row, note)
        :tree(name, newick) => {
          @alignment.add_tree(name, newick)
          @changes.record_tree(name, @revision)  // An old build's snapshot has no `tree_added`.
        }
        :tree_added(name, revision) => {
          if not @changes.tree_added_at.has(name) { fail Refusal.missing }
          @changes.record_tree(name, revision)
        }
        :departure(row, paths) => @alignment.restore_departure(row, paths)
      }
    } catch _ {
      panic("a snapshot only holds what was once accepted")
    }
  }
}

// The names are saved before any row, so that each row can be checked against them.
fn Workspace.restore_first_name(edit self, name: Name, first: Name) {
  if not @alignment.rows.is_empty() { fail Refusal.bad }
  @names.restore_first_name(name, first)
}

fn Workspace.restore_row(edit self, name: Name, cells: [u8]) {
  first = @names.find_first_name(name)
  if @alignment.rows.any(row => @names.find_first_name(row.name) == first) { fail Refusal.exists }
  @alignment.add_row(name, cells)
}
