import ./alignment { max_trees }
import ./helpers { accept }
import ./notes { max_note_size, max_notes }
import ./protocol { Listing }

// Everything is at its limit, and the notes are on the letter with the longest number.
fn fullest_workspace() -> Workspace {
  names = List.filled_by(max_rows, i => i.zero_pad(64))
  var state = Workspace(), newick = copy names[0]
  for name in names { accept(edit state, "ROW {name} {"A".repeat(max_columns)}") }
  for i in 0..max_notes {
    accept(edit state, "NOTE {names[i % max_rows]}:{max_columns} {"n".repeat(max_note_size)}")
  }

  for name in names[1..] { newick = "({newick},{name})" }
  for name in names[..max_trees] { accept(edit state, "TREE {name} {newick}") }
  state
}

test "the largest reply of every kind is within the room that's reserved" {
  set_time_limit(120s)
  var state = fullest_workspace()
  :view(region) = protocol.parse("VIEW {max_columns - 999} 1000") else panic("that was a view")
  for lookup in [Lookup.list(:export), :list(:trees), :list(:notes), :view(region)] {
    expect replies.look_up(state, lookup).text.size <= max_reply_size
  }

  leaver = state.alignment.rows[0].name
  accept(edit state, "ASIDE {leaver}")
  expect replies.look_up(state, :list(:fits(leaver))).text.size <= max_reply_size

  // A view is longer for each row that's aside.
  for name in state.alignment.row_names()[..max_trees] { accept(edit state, "DROP TREE {name}") }
  for name in state.alignment.row_names()[1..] { accept(edit state, "ASIDE {name}") }
  expect replies.look_up(state, :view(region)).text.size <= max_reply_size
}
