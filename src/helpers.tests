// Drives a Workspace by the protocol's lines, without a network or a disk. It also has the lines
// that tests in several files start from.
import ./protocol
import ./refusal { Goodbye, Refusal }
import ./replies
import ./workspace { Workspace }

pub fn send(edit state: Workspace, line: Str) -> Text {
  respond(edit state, line) catch failure {
    match failure {
      Refusal(reason) => replies.refusal_line(reason)
      Goodbye(reason) => replies.goodbye_line(reason)
    }
  }
}

fn respond(edit state: Workspace, line: Str) -> Text {
  match protocol.parse(line) {
    :submit(submission) => replies.execute(edit state, submission)
    :list(listing) => replies.look_up(state, :list(listing)).text
    :view(region) => replies.look_up(state, :view(region)).text
    :unview => replies.look_up(state, :revision).text
  }
}

pub fn accept(edit state: Workspace, line: Str) { expect send(edit state, line).starts_with("OK ") }

pub fn accept_all(edit state: Workspace, lines: [Str]) {
  for line in lines { accept(edit state, line) }
}

pub fn state_after(lines: [Str]) -> Workspace {
  var state = Workspace()
  accept_all(edit state, lines)
  state
}

// Returns the rows' cells, with a space between rows.
pub fn grid(state: Workspace) -> Text {
  state.alignment.rows.map(row => row.cells.utf8_lossy()).join(" ")
}

pub const four_specimens: List<Str> = [
  "ROW a AAAACC",
  "ROW b AAAATT",
  "ROW c GGGGCC",
  "ROW d GGGGTT",
  "TREE ab ((a,b),(c,d));",
  "TREE ac ((a,c),(b,d));",
]

// A fifth has come late, and has been lined up but not placed.
pub const with_late_specimen: List<Str> =
  four_specimens + ["ROW e GGGTC", "NOTE e:1 late", "SLIDE e:1..5 d:2"]
