// Runs commands and lookups for the engine, and words their replies.
import ./alignment { Candidate }
import ./names { Name }
import ./protocol { Listing, Region, Submission }
import ./refusal { Goodbye, Refusal }
import ./rows { Row }
import ./trees
import ./workspace { Workspace }

// What a client was last shown of a region.
pub data Viewer {
  region: Region,
  revision: Int,
  row_names: List<Name>,
  candidates: List<Candidate>,
}

// Anything that reads the workspace and changes nothing.
pub type Lookup = list(Listing) | view(Region) | refresh(Viewer) | revision

// A lookup, and how many bytes of reply its client has room for.
pub data LookupWithRoom { lookup: Lookup, room: Size }

// The text to send, and for a view, what the viewer will then have seen.
pub data Report { text: Text, viewer: Viewer? = none }

pub fn execute(edit state: Workspace, submission: Submission) -> Text {
  before = state.alignment.candidates
  state.submit(submission)
  message("OK", state.revision, score_lines(state.alignment.candidates, before))
}

// Returns none if the reply needs more room than its client has.
pub fn look_up_within_room(state: Workspace, asked: LookupWithRoom) -> Report? {
  claim if result is some(sent) { sent.text.size <= asked.room }

  report = look_up(state, asked.lookup)
  if report.text.size <= asked.room { report } else { none }
}

pub fn look_up(state: Workspace, lookup: Lookup) -> Report {
  match lookup {
    :list(listing) => Report { text: list(state, listing) }
    :view(region) => show(state, "OK", region, [])
    :refresh(viewer) if viewer.revision == state.revision => Report { text: "", viewer }
    :refresh(viewer) => show(state, "FRAME", viewer.region, viewer.comparable_candidates(state))
    :revision => Report { text: message("OK", state.revision, []) }
  }
}

// Returns the trees that were seen and are still the same. A tree's leaves are the positions of
// rows, which change when one is dropped, so they're compared by name.
fn Viewer.comparable_candidates(self, state: Workspace) -> List<Candidate> {
  names = state.alignment.row_names()
  @candidates.filter(
    seen => state.alignment.candidates.any(
      now => now.name == seen.name and now.tree.is_same_as(names, seen.tree.value, @row_names)
    )
  )
}

fn show(state: Workspace, kind: Str, region: Region, before: [Candidate]) -> Report {
  candidates = state.alignment.candidates
  lines = region_lines(state, region) + score_lines(candidates, before)
  Report {
    text: message(kind, state.revision, lines),
    viewer: Viewer {
      region,
      revision: state.revision,
      row_names: state.alignment.row_names(),
      candidates,
    },
  }
}

fn list(state: Workspace, listing: Listing) -> Text {
  match listing {
    :export => message("OK", state.revision, fasta_lines(state))
    :trees => message("OK", state.revision, tree_lines(state))
    :notes => {
      lines = state.alignment.rows.flat_map(row => note_lines(row.value, 0, row.cells.size))
      message("OK", state.revision, lines)
    }
    :fits(name) => message("OK", state.revision, fit_lines(state, name)) catch e { refusal_line(e) }
  }
}

pub fn refusal_line(reason: Refusal) -> Text { "ERR {reason.name}\n" }

pub fn goodbye_line(reason: Goodbye) -> Text { "ERR {reason.name}\n" }

// The first line says how many more there are.
fn message(kind: Str, revision: Int, lines: [Text]) -> Text {
  var text = "{kind} {revision} {lines.size}\n"
  for line in lines { text.add("{line}\n") }
  text
}

fn fasta_lines(state: Workspace) -> List<Text> {
  state.alignment.rows.flat_map(row => [">{row.name}", row.cells.utf8_lossy()])
}

fn tree_lines(state: Workspace) -> List<Text> {
  names = state.alignment.row_names()
  state.alignment.candidates.map(each => "TREE {each.name} {each.score} {each.tree.newick(names)}")
}

fn fit_lines(state: Workspace, name: Name) -> List<Text> {
  fits = state.alignment.best_fits(name)
  names = state.alignment.row_names()
  List.filled_by(fits.size, i => {
    (now, fit) = (state.alignment.candidates[i], fits[i])
    proof trees.branch_is_within(now.tree.value, fit.branch, names.size)
    branch = now.tree.branch_at(fit.branch).branch_text(names)
    "FIT {now.name} {fit.score} {signed(fit.score - now.score)} {fit.ties} {branch}"
  })
}

// Each row comes with the number of its first letter in the region, for a client to anchor to.
fn region_lines(state: Workspace, region: Region) -> List<Text> {
  alignment = state.alignment
  var lines: List<Text> = ["SIZE {alignment.rows.size} {alignment.width}"]
  from = region.first_column
  to = min(from + region.width, alignment.width)
  if from >= to { return lines }

  for index in region.first_row..min(region.first_row + region.height, alignment.rows.size) {
    row = alignment.rows[index]
    lines.push("ROW {row.name} {row.letters_before(from) + 1} {row.cells[from..to].utf8_lossy()}")
    if alignment.is_aside[index] { lines.push("ASIDE {row.name}") }
    lines.append(note_lines(row.value, from, to))
  }

  lines
}

fn note_lines(row: Row, from: Size, to: Size) -> List<Text> {
  require from <= to <= row.cells.size

  row.notes_in(from, to).map(placed => {
    note = placed.note
    "NOTE {note.id} {row.name}:{note.letter + 1} {placed.column + 1} {note.text}"
  })
}

// Gives each tree's score, its change since `before`, and how far it's behind the best tree.
fn score_lines(candidates: [Candidate], before: [Candidate]) -> List<Text> {
  best = candidates.map(each => each.score).min() else return []
  candidates.map(now => {
    earlier = before.first_where(each => each.name == now.name)
    change = if earlier is some(was) { now.score - was.score } else { 0 }
    "SCORE {now.name} {now.score} {signed(change)} {now.score - best}"
  })
}

fn signed(change: Int) -> Text {
  if change > 0 { "+{change}" } else { "{change}" }
}
