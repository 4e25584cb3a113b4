// Why an edit can't land on another row, and one that says what its sender saw can't land in other
// columns or on another tree. And why the history of names can't grow without end.
part of workspace

// Someone looks at a row, and then there are any edits at all. If a row now has the name that they
// saw, it has the sequence that they saw. Nothing calls this. It's only here for its claim.
pub fn name_keeps_its_sequence(
  seen: Workspace,
  others: [Submission],
  name: Name,
) -> ProofOnly<Bool> {
  claim result

  index = seen.alignment.find_row(name) catch _ { return proof_only(true) }
  sequence = seen.alignment.rows[index].sequence
  var state = copy seen
  for other in others {
    invariant state.binds(name, sequence)

    spec earlier = state
    state.submit(other) catch _ { continue }
    proof edit_keeps_binding(earlier, state, other.command, name, sequence)
  }

  proof_only(every row in state.alignment.rows { row.name != name or row.sequence == sequence })
}

// No run of edits makes a new server's history grow without end. A row's first rename adds two
// names. Nothing calls this. It's only here for its claim.
pub fn name_history_is_limited(edits: [Submission]) -> ProofOnly<Bool> {
  claim result

  var state = Workspace()
  for next in edits {
    invariant state.names.first_names.size <= 2 * state.names.new_name_count
    invariant state.names.new_name_count <= max_new_names
      and state.names.dropped.size <= max_dropped_rows

    state.submit(next) catch _ { continue }
  }

  proof_only(state.names.first_names.size + state.names.dropped.size <= 300_000)
}

// Someone looks at a workspace, and any edits at all get in before theirs. If theirs names the
// revision that they saw and is accepted, it lands in the columns that it meant there.
// Nothing calls this. It's only here for its claim.
pub fn seen_edit_lands_as_meant(
  seen: Workspace,
  others: [Submission],
  command: Command,
) -> ProofOnly<Bool> {
  claim result

  var state = copy seen
  for other in others {
    // Any change to what was seen is on record, so an edit that relies on it will be stale.
    invariant state.accounts_for(seen)
    invariant state.keeps_names_of(seen)

    spec earlier = state
    state.submit(other) catch _ { continue }
    proof edit_is_accounted_for(seen, earlier, state, other.command)
  }

  spec before = state
  state.submit(Submission { command, seen: seen.revision }) catch _ { return proof_only(true) }
  proof fresh_edit_lands_as_meant(seen, before, state.alignment, command, NoteId(state.revision))
  proof_only(lands_as_meant(seen, before, state.alignment, command))
}

// Someone looks at a workspace, and any edits at all get in before they drop a tree. If they name
// the revision that they saw and are accepted, that tree was there when they looked, and no other
// has been added under its name. Nothing calls this. It's only here for its claim.
pub fn seen_drop_spares_newer_trees(
  seen: Workspace,
  others: [Submission],
  name: Name,
) -> ProofOnly<Bool> {
  claim result

  var state = copy seen, was_added = false
  for other in others {
    invariant seen.revision <= state.revision
    invariant if state.changes.tree_added_at.get(name) is some(revision) {
      if was_added { revision > seen.revision } else { seen.alignment.has_tree(name) }
    }

    state.submit(other) catch _ { continue }
    if other.command is :add_tree(added, _) and added == name { was_added = true }
  }

  drop = Submission { command: :drop_tree(name), seen: seen.revision }
  state.submit(drop) catch _ { return proof_only(true) }
  proof_only(seen.alignment.has_tree(name) and not was_added)
}

// Whether an edit did what it asks for with every column measured in `seen`.
spec fn lands_as_meant(
  seen: Workspace,
  before: Workspace,
  after: Alignment,
  command: Command,
) -> Bool {
  match command {
    :slide(blocks, target) => every block in blocks {
      block_lands_as_meant(seen, before, after, block, target)
    }
    :insert_columns(anchor, count) => seen.alignment.column_at(
      anchor_as_seen(seen, before, anchor)
    ) returns at and alignment.has_gap_columns(after.rows, before.alignment.rows, at, count)
    :delete_columns(anchor, count) => seen.alignment.column_at(
      anchor_as_seen(seen, before, anchor)
    ) returns at and alignment.has_gap_columns(before.alignment.rows, after.rows, at, count)
    else => true
  }
}

spec fn block_lands_as_meant(
  seen: Workspace,
  before: Workspace,
  after: Alignment,
  block: Block,
  target: Anchor,
) -> Bool {
  meant = Block { ..block, row: name_as_seen(seen, before, block.row) }
  seen.alignment.distance_to(anchor_as_seen(seen, before, target), meant) returns distance
    and seen.alignment.find_row(meant.row) returns was
    and after.find_row(block.row) returns now
    and rows.is_slid(
      seen.alignment.rows[was].cells,
      after.rows[now].cells,
      block.first,
      block.last,
      distance,
    )
}

// A name that was in `seen` means the row that had it there. Any other means the row that has been
// renamed to it since.
spec fn name_as_seen(seen: Workspace, now: Workspace, name: Name) -> Name {
  if seen.alignment.has_row(name) { return name }
  index = seen.alignment.rows.find_where(
    was => seen.names.first_name_of(was.name) == now.names.first_name_of(name)
  ) else return name
  seen.alignment.rows[index].name
}

spec fn anchor_as_seen(seen: Workspace, now: Workspace, anchor: Anchor) -> Anchor {
  Anchor { ..anchor, row: name_as_seen(seen, now, anchor.row) }
}

// ## Lemmas

// Whether the name is taken, and the only row that may have it has this sequence.
spec fn Workspace.binds(self, name: Name, sequence: [u8]) -> Bool {
  @is_taken(name) and every row in @alignment.rows {
    @names.first_name_of(row.name) != @names.first_name_of(name) or row.sequence == sequence
  }
}

proof fn edit_keeps_binding(
  before: Workspace,
  after: Workspace,
  command: Command,
  name: Name,
  sequence: [u8],
) {
  require before.binds(name, sequence), before.allows(command)
  require are_rows_edited(before.alignment, after.alignment, command, NoteId(after.revision))
  require are_names_recorded(before, after, command), after.keeps_names_of(before)
  claim after.binds(name, sequence) by { cases command }
}

// Whether every row is as it was in `seen`, unless a later change is on record.
spec fn Workspace.accounts_for(self, seen: Workspace) -> Bool {
  seen.revision <= @revision and every row in @alignment.rows { @accounts_for_row(seen, row.value) }
}

spec fn Workspace.accounts_for_row(self, seen: Workspace, row: Row) -> Bool {
  @changes.may_have_moved(row.name, seen.revision, @names) or any was in seen.alignment.rows {
    seen.names.first_name_of(was.name) == @names.first_name_of(row.name)
      and rows.is_unmoved(was.value, row)
  }
}

proof fn edit_is_accounted_for(
  seen: Workspace,
  before: Workspace,
  after: Workspace,
  command: Command,
) {
  require before.accounts_for(seen), after.revision == before.revision + 1
  require are_rows_edited(before.alignment, after.alignment, command, NoteId(after.revision))
  require are_changes_recorded(before, after, command)
  require before.allows(command), are_names_recorded(before, after, command)
  claim after.accounts_for(seen)

  prove every i, row in after.alignment.rows { after.accounts_for_row(seen, row.value) } by {
    row_is_accounted_for(before, after, command, i)
    accounts_add_up(seen, before, after, command, row.value)
  }
}

proof fn row_is_accounted_for(before: Workspace, after: Workspace, command: Command, i: Size) {
  require after.revision == before.revision + 1, i < after.alignment.rows.size
  require are_rows_edited(before.alignment, after.alignment, command, NoteId(after.revision))
  require are_changes_recorded(before, after, command)
  require before.allows(command), are_names_recorded(before, after, command)
  claim after.accounts_for_row(before, after.alignment.rows[i].value)

  if command is :add_row(_, _) and i < before.alignment.rows.size {
    rows.padding_moves_nothing(after.alignment.rows[i].cells, before.alignment.rows[i].cells)
  }

  if command is :rename_row(_, _) {
    (was, now) = (before.alignment.rows[i].value, after.alignment.rows[i].value)
    prove before.names.first_name_of(was.name) == after.names.first_name_of(now.name)
    prove rows.is_unmoved(was, now)
  }
}

proof fn accounts_add_up(
  seen: Workspace,
  before: Workspace,
  after: Workspace,
  command: Command,
  row: Row,
) {
  require before.accounts_for(seen), after.accounts_for_row(before, row)
  require after.revision == before.revision + 1, are_changes_recorded(before, after, command)
  claim after.accounts_for_row(seen, row)
}

proof fn fresh_row_is_unmoved(seen: Workspace, now: Workspace, name: Name) {
  require now.accounts_for(seen), now.keeps_names_of(seen), now.alignment.has_row(name)
  require not now.changes.may_have_moved(name, seen.revision, now.names)
  claim seen.alignment.find_row(name_as_seen(seen, now, name)) returns i
    and now.alignment.find_row(name) returns j
    and rows.is_unmoved(seen.alignment.rows[i].value, now.alignment.rows[j].value)
}

proof fn fresh_anchor_is_unmoved(seen: Workspace, now: Workspace, anchor: Anchor) {
  require now.accounts_for(seen), now.keeps_names_of(seen)
  require now.alignment.has_letter(anchor.row, anchor.letter)
  require not now.changes.may_have_moved(anchor.row, seen.revision, now.names)
  claim seen.alignment.column_at(anchor_as_seen(seen, now, anchor)) returns at
    and now.alignment.column_at(anchor) == at

  rows.unmoved_letter_keeps_column(
    seen.alignment.rows[seen.alignment.find_row(name_as_seen(seen, now, anchor.row))].value,
    now.alignment.rows[now.alignment.find_row(anchor.row)].value,
    anchor.letter,
  )
}

proof fn fresh_edit_lands_as_meant(
  seen: Workspace,
  before: Workspace,
  after: Alignment,
  command: Command,
  id: NoteId,
) {
  require before.accounts_for(seen), before.keeps_names_of(seen)
  require not before.changes.is_stale(command, seen.revision, before.names)
  require before.allows(command), are_rows_edited(before.alignment, after, command, id)
  claim lands_as_meant(seen, before, after, command)

  match command {
    :slide(blocks, target) => {
      fresh_anchor_is_unmoved(seen, before, target)
      prove every block in blocks { block_lands_as_meant(seen, before, after, block, target) } by {
        fresh_anchor_is_unmoved(seen, before, Anchor { row: block.row, letter: block.first })
        fresh_row_is_unmoved(seen, before, block.row)
        was = seen.alignment.find_row(name_as_seen(seen, before, block.row))
        now = before.alignment.find_row(block.row)
        rows.unmoved_row_slides_alike(
          seen.alignment.rows[was].value,
          before.alignment.rows[now].value,
          after.rows[now].cells,
          block.first,
          block.last,
          before.alignment.distance_to(target, block),
        )
      }
    }
    // An offset and a count are measured from the anchor's letter, which hasn't moved.
    :insert_columns(anchor, _) | :delete_columns(anchor, _) =>
      fresh_anchor_is_unmoved(seen, before, anchor)
    else => {}
  }
}
