// Runs commands and queries for the engine, and words their replies.
import ./alignment { Candidate }
import ./protocol { Command }
import ./rows { Row }
import ./workspace { Workspace }

pub type Query = export | trees | notes

pub fn execute(edit state: Workspace, command: Command) -> Text {
  before = state.alignment.candidates
  state.apply(command)
  message("OK", state.revision, score_lines(state.alignment.candidates, before))
}

pub fn look_up(state: Workspace, query: Query) -> Text {
  match query {
    :export => message("OK", state.revision, fasta_lines(state))
    :trees => message("OK", state.revision, tree_lines(state))
    :notes => {
      lines = state.alignment.rows.flat_map(row => note_lines(row.value, 0, row.cells.size))
      message("OK", state.revision, lines)
    }
  }
}

// The first line says how many more there are.
fn message(kind: Str, revision: Int, lines: [Text]) -> Text {
  var text = "{kind} {revision} {lines.size}\n"
  for line in lines { text.add("{line}\n") }
  text
}

fn fasta_lines(state: Workspace) -> List<Text> {
  state.alignment.rows.flat_map(row => [">{row.name}", row.cells.utf8_lossy()])
}

fn tree_lines(state: Workspace) -> List<Text> {
  species = state.alignment.species()
  state.alignment.candidates.map(
    each => "TREE {each.name} {each.score} {each.tree.newick(species)}"
  )
}

fn note_lines(row: Row, from: Size, to: Size) -> List<Text> {
  require from <= to <= row.cells.size

  row.notes_in(from, to).map(placed => {
    note = placed.note
    "NOTE {note.id} {row.name}:{note.letter + 1} {placed.column + 1} {note.text}"
  })
}

// Gives each tree's score, its change since `before`, and how far it's behind the best tree.
fn score_lines(candidates: [Candidate], before: [Candidate]) -> List<Text> {
  best = candidates.map(each => each.score).min() else return []
  candidates.map(now => {
    earlier = before.first_where(each => each.name == now.name and each.tree == now.tree)
    change = if earlier is some(was) { now.score - was.score } else { 0 }
    sign = if change > 0 { "+" } else { "" }
    "SCORE {now.name} {now.score} {sign}{change} {now.score - best}"
  })
}
