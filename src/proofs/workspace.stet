// Why an edit that says what its sender saw can't land anywhere else.
part of workspace

// Someone looks at a workspace, and any edits at all get in before theirs. If theirs names the
// revision that they saw and is accepted, it lands in the columns that it meant there.
// Nothing calls this. It's only here for its claim.
pub fn seen_edit_lands_as_meant(
  seen: Workspace,
  others: [Submission],
  command: Command,
) -> ProofOnly<Bool> {
  claim result

  var state = copy seen
  for other in others {
    state.submit(other) catch _ {}
  }

  spec before = state.alignment
  state.submit(Submission { command, seen: seen.revision }) catch _ { return proof_only(true) }
  proof_only(lands_as_meant(seen.alignment, before, state.alignment, command))
}

// Whether an edit did what it asks for with every column measured in `seen`.
spec fn lands_as_meant(
  seen: Alignment,
  before: Alignment,
  after: Alignment,
  command: Command,
) -> Bool {
  match command {
    :slide(blocks, target) => every block in blocks {
      seen.distance_to(target, block) returns distance
        and seen.find_row(block.row) returns was
        and after.find_row(block.row) returns now
        and rows.is_slid(
          seen.rows[was].cells,
          after.rows[now].cells,
          block.first,
          block.last,
          distance,
        )
    }
    :insert_columns(anchor, count) => seen.column_at(anchor) returns at
      and alignment.has_gap_columns(after.rows, before.rows, at, count)
    :delete_columns(anchor, count) => seen.column_at(anchor) returns at
      and alignment.has_gap_columns(before.rows, after.rows, at, count)
    else => true
  }
}
