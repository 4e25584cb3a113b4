// Why an edit that says what its sender saw can't land anywhere else.
part of workspace

// Someone looks at a workspace, and any edits at all get in before theirs. If theirs names the
// revision that they saw and is accepted, it lands in the columns that it meant there.
// Nothing calls this. It's only here for its claim.
pub fn seen_edit_lands_as_meant(
  seen: Workspace,
  others: [Submission],
  command: Command,
) -> ProofOnly<Bool> {
  claim result

  var state = copy seen
  for other in others {
    // Any change to what was seen is on record, so an edit that relies on it will be stale.
    invariant state.accounts_for(seen)

    spec earlier = state
    state.submit(other) catch _ { continue }
    proof edit_is_accounted_for(seen, earlier, state, other.command)
  }

  spec before = state
  state.submit(Submission { command, seen: seen.revision }) catch _ { return proof_only(true) }
  proof fresh_edit_lands_as_meant(seen, before, state.alignment, command, NoteId(state.revision))
  proof_only(lands_as_meant(seen.alignment, before.alignment, state.alignment, command))
}

// Whether an edit did what it asks for with every column measured in `seen`.
spec fn lands_as_meant(
  seen: Alignment,
  before: Alignment,
  after: Alignment,
  command: Command,
) -> Bool {
  match command {
    :slide(blocks, target) => every block in blocks {
      block_lands_as_meant(seen, after, block, target)
    }
    :insert_columns(anchor, count) => seen.column_at(anchor) returns at
      and alignment.has_gap_columns(after.rows, before.rows, at, count)
    :delete_columns(anchor, count) => seen.column_at(anchor) returns at
      and alignment.has_gap_columns(before.rows, after.rows, at, count)
    else => true
  }
}

spec fn block_lands_as_meant(
  seen: Alignment,
  after: Alignment,
  block: Block,
  target: Anchor,
) -> Bool {
  seen.distance_to(target, block) returns distance
    and seen.find_row(block.row) returns was
    and after.find_row(block.row) returns now
    and rows.is_slid(seen.rows[was].cells, after.rows[now].cells, block.first, block.last, distance)
}

// ## Lemmas

// Whether every row is as it was in `seen`, unless a later change is on record.
spec fn Workspace.accounts_for(self, seen: Workspace) -> Bool {
  seen.revision <= @revision and every row in @alignment.rows { @accounts_for_row(seen, row.value) }
}

spec fn Workspace.accounts_for_row(self, seen: Workspace, row: Row) -> Bool {
  @columns_changed_at > seen.revision
    or @has_row_changed(row.name, seen.revision)
    or any was in seen.alignment.rows { rows.is_unmoved(was.value, row) }
}

proof fn edit_is_accounted_for(
  seen: Workspace,
  before: Workspace,
  after: Workspace,
  command: Command,
) {
  require before.accounts_for(seen), after.revision == before.revision + 1
  require are_rows_edited(before.alignment, after.alignment, command, NoteId(after.revision))
  require are_changes_recorded(before, after, command)
  claim after.accounts_for(seen)

  prove every i, row in after.alignment.rows { after.accounts_for_row(seen, row.value) } by {
    row_is_accounted_for(before, after, command, i)
    accounts_add_up(seen, before, after, command, row.value)
  }
}

proof fn row_is_accounted_for(before: Workspace, after: Workspace, command: Command, i: Size) {
  require after.revision == before.revision + 1, i < after.alignment.rows.size
  require are_rows_edited(before.alignment, after.alignment, command, NoteId(after.revision))
  require are_changes_recorded(before, after, command)
  claim after.accounts_for_row(before, after.alignment.rows[i].value)

  if command is :add_row(_, _) and i < before.alignment.rows.size {
    rows.padding_moves_nothing(after.alignment.rows[i].cells, before.alignment.rows[i].cells)
  }
}

proof fn accounts_add_up(
  seen: Workspace,
  before: Workspace,
  after: Workspace,
  command: Command,
  row: Row,
) {
  require before.accounts_for(seen), after.accounts_for_row(before, row)
  require after.revision == before.revision + 1, are_changes_recorded(before, after, command)
  claim after.accounts_for_row(seen, row)
}

proof fn fresh_row_is_unmoved(seen: Workspace, now: Workspace, name: Name) {
  require now.accounts_for(seen), now.alignment.has_row(name)
  require now.columns_changed_at <= seen.revision, not now.has_row_changed(name, seen.revision)
  claim seen.alignment.find_row(name) returns i
    and now.alignment.find_row(name) returns j
    and rows.is_unmoved(seen.alignment.rows[i].value, now.alignment.rows[j].value)
}

proof fn fresh_anchor_is_unmoved(seen: Workspace, now: Workspace, anchor: Anchor) {
  require now.accounts_for(seen), now.alignment.has_letter(anchor.row, anchor.letter)
  require now.columns_changed_at <= seen.revision,
    not now.has_row_changed(anchor.row, seen.revision)
  claim seen.alignment.column_at(anchor) returns at and now.alignment.column_at(anchor) == at

  rows.unmoved_letter_keeps_column(
    seen.alignment.rows[seen.alignment.find_row(anchor.row)].value,
    now.alignment.rows[now.alignment.find_row(anchor.row)].value,
    anchor.letter,
  )
}

proof fn fresh_edit_lands_as_meant(
  seen: Workspace,
  before: Workspace,
  after: Alignment,
  command: Command,
  id: NoteId,
) {
  require before.accounts_for(seen), not before.is_stale(command, seen.revision)
  require before.allows(command), are_rows_edited(before.alignment, after, command, id)
  claim lands_as_meant(seen.alignment, before.alignment, after, command)

  match command {
    :slide(blocks, target) => {
      fresh_anchor_is_unmoved(seen, before, target)
      prove every block in blocks {
        block_lands_as_meant(seen.alignment, after, block, target)
      } by {
        fresh_anchor_is_unmoved(seen, before, Anchor { row: block.row, letter: block.first })
        fresh_row_is_unmoved(seen, before, block.row)
        (was, now) = (seen.alignment.find_row(block.row), before.alignment.find_row(block.row))
        rows.unmoved_row_slides_alike(
          seen.alignment.rows[was].value,
          before.alignment.rows[now].value,
          after.rows[now].cells,
          block.first,
          block.last,
          before.alignment.distance_to(target, block),
        )
      }
    }
    // An offset and a count are measured from the anchor's letter, which hasn't moved.
    :insert_columns(anchor, _) | :delete_columns(anchor, _) =>
      fresh_anchor_is_unmoved(seen, before, anchor)
    else => {}
  }
}
