// Everything that the server saves, and the commands that change it. Nothing here waits.
// name_history.stet says which row may have a name, and change_history.stet judges `SEEN`.
part workspace/snapshots, workspace/specs, proofs/going_back, proofs/workspace

import bytes { Bytes }
import server/state_machine
import ./alignment { Alignment, Departure }
import ./anchors { Anchor, Block }
import ./change_history { ChangeHistory }
import ./name_history { max_dropped_rows, max_new_names, NameHistory }
import ./names { Name }
import ./notes { Note, NoteId }
import ./protocol { Command, Submission }
import ./refusal { Refusal }
import ./rows { Row }
import ./trees { Side, Tree }

pub type Workspace {
  pub readonly alignment: Alignment = Alignment(),
  pub readonly revision: Size = 0,  // How many commands have been accepted.
  names: NameHistory = NameHistory(),
  changes: ChangeHistory = ChangeHistory(),
}
  // No two rows have the same first name.
  claim every i, row in @alignment.rows {
    every j in 0..i {
      @names.first_name_of(row.name) != @names.first_name_of(@alignment.rows[j].name)
    }
  }

  claim every name: Name {
    @changes.tree_added_at.has(name) == @alignment.has_tree(name)
  }

pub fn Workspace.new() -> Workspace { Workspace {} }

pub fn Workspace.submit(edit self, submission: Submission) {
  claim if fails { identical(self, old self) }
  claim succeeds == ((old self).allows(submission.command) and (old self).is_fresh(submission))
  claim if succeeds {
    @revision == old @revision + 1
      and are_rows_edited(old @alignment, @alignment, submission.command, NoteId(@revision))
  }

  if submission.seen is some(seen) {
    if not 1 <= seen <= @revision { fail Refusal.bad }
    if @changes.is_stale(submission.command, seen, @names) { fail Refusal.stale }
  }

  @apply(submission.command)
}

fn Workspace.apply(edit self, command: Command) {
  // The engine doesn't roll anything back, so a refusal has to come before the first edit.
  claim if fails { identical(self, old self) }

  // A command is accepted whenever the rules allow it, and then takes the next revision.
  claim succeeds == (old self).allows(command)
  claim if succeeds { @revision == old @revision + 1 }

  // It does what it asks for to each part of the workspace, and nothing more.
  claim if succeeds {
    is_alignment_edited(old @alignment, @alignment, command, NoteId(@revision))
  }

  claim if succeeds { is_name_history_updated(old self, self, command) }
  claim if succeeds { is_change_history_updated(old self, self, command) }

  match command {
    :add_row(name, cells) => {
      if @names.has(name) { fail Refusal.exists }
      @alignment.add_row(name, cells.bytes)
      @changes.record_row(name, @revision + 1)
    }
    :drop_row(name) => {
      _ = @alignment.find_leaver(name)  // Its refusals come before the history's.
      @names.record_drop(name)
      @alignment.drop_row(name)
    }
    :rename_row(name, new_name) => {
      row = @alignment.find_row_to_rename(name, new_name)
      @names.record_rename(name, new_name)
      @alignment.rename_row(row, new_name)
    }
    :slide(blocks, target) => {
      distance = @alignment.distance_to(target, blocks[0])
      @alignment.slide(blocks, target)
      if distance != 0 { @changes.record_slide(blocks, @names, @revision + 1) }
    }
    :insert_columns(at, count) => {
      @alignment.insert_columns(at, count)
      @changes.record_columns(@revision + 1)
    }
    :delete_columns(at, count) => {
      @alignment.delete_columns(at, count)
      @changes.record_columns(@revision + 1)
    }
    :add_tree(name, newick) => {
      @alignment.add_tree(name, newick)
      @changes.record_tree(name, @revision + 1)
    }
    :drop_tree(name) => {
      @alignment.drop_tree(name)
      @changes.forget_tree(name)
    }
    :add_note(row, letter, text) =>
      @alignment.add_note(row, Note { id: NoteId(@revision + 1), letter, text })
    :drop_note(id) => @alignment.drop_note(id)
    :set_aside(name) => @alignment.set_aside(name)
    :place(name, beside) => @alignment.place(name, beside)
    :place_back(name) => @alignment.place_back(name)
  }

  @revision += 1
}
