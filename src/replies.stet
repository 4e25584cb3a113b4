// Runs commands and queries for the engine, and words their replies.
import ./protocol { Command }
import ./workspace { Workspace }

pub type Query = export

pub fn execute(edit state: Workspace, command: Command) -> Text {
  state.apply(command)
  message("OK", state.revision, [])
}

pub fn look_up(state: Workspace, query: Query) -> Text {
  match query {
    :export => message("OK", state.revision, fasta_lines(state))
  }
}

// The first line says how many more there are.
fn message(kind: Str, revision: Int, lines: [Text]) -> Text {
  var text = "{kind} {revision} {lines.size}\n"
  for line in lines { text.add("{line}\n") }
  text
}

fn fasta_lines(state: Workspace) -> List<Text> {
  state.alignment.rows.flat_map(row => [">{row.name}", row.cells.utf8_lossy()])
}
