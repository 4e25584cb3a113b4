// Drives a Workspace by the protocol's lines, without a network or a disk.
import ./protocol
import ./refusal { Goodbye, Refusal }
import ./replies
import ./workspace { Workspace }

pub fn send(edit state: Workspace, line: Str) -> Text {
  respond(edit state, line) catch failure {
    match failure {
      Refusal(reason) => replies.refusal_line(reason)
      Goodbye(reason) => replies.goodbye_line(reason)
    }
  }
}

fn respond(edit state: Workspace, line: Str) -> Text {
  match protocol.parse(line) {
    :submit(submission) => replies.execute(edit state, submission)
    :query(query) => replies.look_up(state, :query(query)).text
    :view(region) => replies.look_up(state, :view(region)).text
    :unview => replies.look_up(state, :revision).text
  }
}

pub fn accept(edit state: Workspace, line: Str) { expect send(edit state, line).starts_with("OK ") }

pub fn state_after(lines: [Str]) -> Workspace {
  var state = Workspace()
  for line in lines { accept(edit state, line) }
  state
}

// Returns the rows' cells, with a space between rows.
pub fn grid(state: Workspace) -> Text {
  state.alignment.rows.map(row => row.cells.utf8_lossy()).join(" ")
}
