// When each command is accepted and what it then does, as the claims on `submit` and `apply` put
// it. None of this runs, and it's kept apart from the code so that one slip can't change both.
part of workspace

// ## Accepting

spec fn Workspace.allows(self, command: Command) -> Bool {
  match command {
    :add_row(name, cells) => not @names.has(name) and @alignment.can_add_row(name, cells.bytes)
    :drop_row(name) => @names.can_drop() and @alignment.can_leave(name)
    :slide(blocks, target) => @alignment.can_slide(blocks, target)
    :insert_columns(at, count) => @alignment.can_insert(at, count)
    :delete_columns(at, count) => @alignment.can_delete(at, count)
    :add_tree(name, newick) => @alignment.can_add_tree(name, newick)
    :drop_tree(name) => @alignment.has_tree(name)
    :add_note(row, letter, _) => @alignment.can_add_note(row, letter)
    :drop_note(id) => @alignment.has_note(id)
    :set_aside(name) => @alignment.can_set_aside(name)
    :place(name, beside) => @alignment.can_place(name, beside)
    :place_back(name) => @alignment.can_place_back(name)
    :rename_row(name, new_name) =>
      @alignment.can_rename(name, new_name) and @names.can_rename(name, new_name)
  }
}

spec fn Workspace.is_fresh(self, submission: Submission) -> Bool {
  seen = submission.seen else return true
  1 <= seen <= @revision and not @changes.is_stale(submission.command, seen, @names)
}

// ## The alignment

spec fn is_alignment_edited(
  before: Alignment,
  after: Alignment,
  command: Command,
  id: NoteId,
) -> Bool {
  are_rows_edited(before, after, command, id)
    and are_sequences_and_notes_kept(before, after, command)
    and are_trees_edited(before, after, command)
    and are_departures_edited(before, after, command)
    and after.is_aside == aside_after(before, command)
}

// What each command does to the rows, with their gaps and their notes.
spec fn are_rows_edited(before: Alignment, after: Alignment, command: Command, id: NoteId) -> Bool {
  match command {
    :add_row(name, cells) => alignment.is_row_added(before, after, name, cells.bytes)
    :drop_row(name) =>
      before.find_row(name) returns index and after.rows == before.rows.without(index)
    :slide(blocks, target) => alignment.same_rows(before.rows, after.rows)
      and before.distance_to(target, blocks[0]) returns distance
      and alignment.are_slid(before.rows, after.rows, blocks, distance)
      and before.column_at(target) returns at
      and alignment.all_start_at(after.rows, blocks, at)
    :insert_columns(anchor, count) => alignment.same_rows(before.rows, after.rows)
      and before.column_at(anchor) returns at
      and alignment.has_gap_columns(after.rows, before.rows, at, count)
    :delete_columns(anchor, count) => alignment.same_rows(before.rows, after.rows)
      and before.column_at(anchor) returns at
      and alignment.has_gap_columns(before.rows, after.rows, at, count)
    :add_tree(_, _) | :drop_tree(_) | :set_aside(_) | :place(_, _) | :place_back(_) =>
      after.rows == before.rows
    :add_note(row, letter, text) => alignment.same_cells(before.rows, after.rows)
      and alignment.is_note_added(before.rows, after.rows, row, Note { id, letter, text })
    :drop_note(dropped) => alignment.same_cells(before.rows, after.rows)
      and alignment.is_note_dropped(before.rows, after.rows, dropped)
    :rename_row(name, new_name) => alignment.is_row_renamed(before, after, name, new_name)
  }
}

// No command takes away or alters a sequence or a note, unless it's the one that drops it.
spec fn are_sequences_and_notes_kept(
  before: Alignment,
  after: Alignment,
  command: Command,
) -> Bool {
  every was in before.rows {
    command == :drop_row(was.name) or any now in after.rows { keeps(was.value, now.value, command) }
  }
}

spec fn keeps(before: Row, after: Row, command: Command) -> Bool {
  after.name
      == (if command is :rename_row(from, to) and from == before.name { to } else { before.name })
    and after.sequence == before.sequence
    and every note in before.notes { command == :drop_note(note.id) or after.notes.has(note) }
}

// No command touches a tree, except to add or drop the tree or the row that it names.
spec fn are_trees_edited(before: Alignment, after: Alignment, command: Command) -> Bool {
  match command {
    :add_tree(name, _) => alignment.is_tree_added(before.candidates, after.candidates, name)
    :drop_tree(name) => alignment.is_tree_dropped(before.candidates, after.candidates, name)
    :drop_row(name) => before.find_row(name) returns row
      and alignment.is_row_dropped_from(before.candidates, after.candidates, row)
    :set_aside(name) => before.find_row(name) returns row
      and alignment.are_trees_pruned(before.candidates, after.candidates, row)
    :place(name, beside) => before.find_row(name) returns row
      and alignment.are_trees_joined(before.candidates, after.candidates, row)
      and (not beside.is_empty() or alignment.is_placed_as_foretold(before, after, name))
    :place_back(_) => alignment.are_trees_rejoined(before, after.candidates)
    else => alignment.same_trees(after.candidates, before.candidates)
  }
}

// A departure is only kept while it's true of the trees.
spec fn are_departures_edited(before: Alignment, after: Alignment, command: Command) -> Bool {
  (was, now) = (before.departures[..], after.departures[..])
  match command {
    :set_aside(name) =>
      before.find_row(name) returns row and alignment.is_departure_recorded(before, after, row)
    :place_back(_) => now.is_empty() or (not was.is_empty() and identical(now, was[..was.size - 1]))
    :drop_row(name) =>
      before.find_row(name) returns row and alignment.are_departures_dropped(before, now, row)
    :add_tree(_, _) | :place(_, _) => now.is_empty()
    else => identical(now, was)
  }
}

// No command changes whether any other row is aside.
spec fn aside_after(before: Alignment, command: Command) -> [Bool] {
  flags = before.is_aside
  match command {
    :add_row(_, _) => flags + [not before.candidates.is_empty()]
    :drop_row(name) if before.find_row(name) returns row => flags.without(row)
    :set_aside(name) if before.find_row(name) returns row => flags.with_item_at(row, true)
    :place(name, _) | :place_back(name) if before.find_row(name) returns row =>
      flags.with_item_at(row, false)
    else => flags
  }
}

// ## The history of names

spec fn is_name_history_updated(before: Workspace, after: Workspace, command: Command) -> Bool {
  are_names_recorded(before, after, command)
    and after.keeps_names_of(before)
    and are_only_its_names_added(before.names, after.names, command)
    and are_names_counted(before, after, command)
    and are_dropped_names_kept(before, after, command)
}

// A new name stands for the row that was renamed.
spec fn are_names_recorded(before: Workspace, after: Workspace, command: Command) -> Bool {
  every name: Name {
    was = if command is :rename_row(from, to) and name == to { from } else { name }
    after.names.first_name_of(name) == before.names.first_name_of(was)
  }
}

// Only a drop's name is dropped, and only a rename's two names are kept from other rows.
spec fn are_only_its_names_added(
  before: NameHistory,
  after: NameHistory,
  command: Command,
) -> Bool {
  (every name in after.dropped { before.dropped.has(name) or command == :drop_row(name) })
    and every name, _ in after.first_names {
      before.first_names.has(name)
        or (command is :rename_row(from, to) and (name == from or name == to))
    }
}

// Every name in the history counts toward a limit.
spec fn are_names_counted(before: Workspace, after: Workspace, command: Command) -> Bool {
  added = if command is :rename_row(_, to) and not before.is_taken(to) { 1 } else { 0 }
  after.names.new_name_count == before.names.new_name_count + added
    and after.names.first_names.size <= before.names.first_names.size + 2 * added
    and after.names.dropped.size <= max(before.names.dropped.size, max_dropped_rows)
}

// An anchor in a row that has gone never lands on another sequence.
spec fn are_dropped_names_kept(before: Workspace, after: Workspace, command: Command) -> Bool {
  every name: Name {
    if before.is_dropped(name) or command == :drop_row(name) { after.is_dropped(name) }
  }
}

// No name that was taken changes its meaning.
spec fn Workspace.keeps_names_of(self, earlier: Workspace) -> Bool {
  every name: Name {
    if earlier.is_taken(name) {
      @is_taken(name) and @names.first_name_of(name) == earlier.names.first_name_of(name)
    }
  }
}

// Whether any row has this name, or has ever had it.
spec fn Workspace.is_taken(self, name: Name) -> Bool {
  @alignment.has_row(name) or @names.has(name)
}

spec fn Workspace.is_dropped(self, name: Name) -> Bool {
  @names.dropped.has(name) and not @alignment.has_row(name)
}

// ## The history of changes

// A command records the changes that make older views stale, and no others.
spec fn is_change_history_updated(before: Workspace, after: Workspace, command: Command) -> Bool {
  are_changes_recorded(before, after, command) and are_new_trees_recorded(before, after, command)
}

spec fn are_changes_recorded(before: Workspace, after: Workspace, command: Command) -> Bool {
  changes_columns = command is :insert_columns(_, _) | :delete_columns(_, _)
  after.changes.columns_changed_at
      == (if changes_columns { after.revision } else { before.changes.columns_changed_at })
    and every name: Name {
      if changes_row(before, command, name) {
        after.changes.row_changed_at.get(name) == after.revision
      } else {
        after.changes.row_changed_at.get(name) == before.changes.row_changed_at.get(name)
      }
    }
}

spec fn changes_row(before: Workspace, command: Command, first: Name) -> Bool {
  match command {
    :add_row(added, _) => before.names.first_name_of(added) == first
    :slide(blocks, target) => before.alignment.distance_to(target, blocks[0]) returns distance
      and distance != 0
      and any block in blocks { before.names.first_name_of(block.row) == first }
    else => false
  }
}

spec fn are_new_trees_recorded(before: Workspace, after: Workspace, command: Command) -> Bool {
  every name, revision in after.changes.tree_added_at {
    if command is :add_tree(added, _) and added == name {
      revision == after.revision
    } else {
      before.changes.tree_added_at.get(name) == revision
    }
  }
}
