// Compares the server's replies with those of a plain model. The model keeps each note inside its
// letter's cell, moves letters one at a time, and scores a tree by trying every state at its forks.
import sim
import ./helpers { accept, send }

data Cell { letter: u8, notes: List<Int> = [] }

type Model { grid: List<List<Cell?>>, revision: Int }

// Each tree is ((w,x),(y,z)), and these are all three ways to pair four rows.
const pairings = [[0, 1, 2, 3], [0, 2, 1, 3], [0, 3, 1, 2]]

fn Model.width(self) -> Int { @grid[0].size }

fn Model.columns(self, row: Int) -> List<Int> {
  List.filled_by(@width(), i => i).filter(i => @grid[row][i] is not none)
}

// Letters count from 1. Each edit returns the word that refuses it, or none.
fn Model.slide(edit self, blocks: [(Int, Int, Int)], target: Int) -> Text? {
  lead = @columns(blocks[0].0).get(blocks[0].1 - 1) else return "missing"
  step = (target - lead).sign()
  var after = copy self
  for (row, first, last) in blocks {
    columns = @columns(row)
    if last > columns.size { return "missing" }
    if columns[first - 1] + target - lead < 0 or columns[last - 1] + target - lead >= @width() {
      return "edge"
    }

    for _ in 0..(target - lead).abs() {
      moving = after.columns(row)[first - 1..last]
      for from in if step > 0 { moving.reversed() } else { copy moving } {
        if after.grid[row][from + step] is not none { return "blocked" }
        after.grid[row].swap(from, from + step)
      }
    }
  }

  @grid = after.grid
  none
}

fn Model.insert(edit self, at: Int, count: Int) -> Text? {
  if at < 0 or at > @width() { return "edge" }
  for edit row in @grid {
    for _ in 0..count { row.insert(at, none) }
  }

  none
}

fn Model.delete(edit self, at: Int, count: Int) -> Text? {
  if at < 0 or at + count > @width() { return "edge" }
  if @grid.any(row => row[at..at + count].any(cell => cell is not none)) { return "blocked" }
  for edit row in @grid { row.remove_range(at, at + count) }
  none
}

fn Model.annotate(edit self, row: Int, column: Int) -> Text? {
  if edit @grid[row][column] is some(cell) { cell.notes.push(@revision + 1) }
  none
}

fn differs(cell: Cell?, state: u8) -> Int {
  letter = cell?.letter else '-'
  if letter == state or (letter == 'R' and state is 'A' | 'G') { 0 } else { 1 }
}

fn Model.score(self, pairing: [Int; 4]) -> Int {
  var total = 0
  for column in 0..@width() {
    var fewest = 99
    for left in "ACGT-".bytes {
      for right in "ACGT-".bytes {
        var mutations = if left == right { 0 } else { 1 }
        for i, row in pairing {
          mutations += differs(@grid[row][column], if i < 2 { left } else { right })
        }

        fewest = min(fewest, mutations)
      }
    }

    total += fewest
  }

  total
}

fn Model.view(self, from: Int, to: Int) -> Text {
  var lines: List<Text> = ["SIZE 4 {@width()}"]
  for row, cells in @grid {
    var text = "", notes = List<(Int, Text)>()
    for column in from..to { text.add("{Char(cells[column]?.letter else '-')}") }
    for i, column in @columns(row) {
      if not from <= column < to { continue }
      for id in cells[column]?.notes else [] {
        notes.push((id, "NOTE {id} r{row}:{i + 1} {column + 1} x"))
      }
    }

    lines.push("ROW r{row} {@columns(row).count(column => column < from) + 1} {text}")
    for (_, line) in notes.sorted() { lines.push(line) }
  }

  scores = pairings.map(pairing => @score(pairing))
  for i, score in scores {
    lines.push("SCORE t{i} {score} 0 {score - (scores.min() else 0)}")
  }

  "OK {@revision} {lines.size}\n{lines.join("\n")}\n"
}

fn random_start(edit state: Workspace) -> Model {
  var grid = List<List<Cell?>>()
  for row in 0..4 {
    text = List
      .filled_by(9, i => if i == 4 {
        "A"
      } else {
        Text(sim.one_of(["A", "C", "G", "T", "R", "-", "-", "-", "-"]))
      })
      .join("")
    accept(edit state, "ROW r{row} {text}")
    grid.push(text.bytes.map(letter => if letter == '-' { none } else { some(Cell { letter }) }))
  }

  for i, p in pairings {
    accept(edit state, "TREE t{i} ((r{p[0]},r{p[1]}),(r{p[2]},r{p[3]}))")
  }

  Model { grid, revision: 7 }
}

fn random_block(model: Model, row: Int) -> (Int, Int, Int) {
  first = 1 + Sim.below(model.columns(row).size)
  (row, first, first + Sim.below(2))
}

// Makes one random edit in the model. Returns its line, and the word that refuses it, if any.
fn random_edit(edit model: Model) -> (Text, Text?) {
  row = Sim.below(4)
  letter = Sim.below(model.columns(row).size)
  (offset, count) = (Sim.below(5) - 2, 1 + Sim.below(2))
  anchor = "r{row}:{letter + 1}{if offset < 0 { "" } else { "+" }}{offset}"
  column = model.columns(row)[letter]
  match Sim.below(8) {
    0 => ("INSERT {anchor} {count}", model.insert(column + offset, count))
    1 | 2 => ("DELETE {anchor} {count}", model.delete(column + offset, count))
    3 => ("NOTE r{row}:{letter + 1} x", model.annotate(row, column))
    else => {
      first_row = Sim.below(4)
      blocks = List.filled_by(count, i => random_block(model, (first_row + i) % 4))
      words = blocks.map(block => "r{block.0}:{block.1}..{block.2}")
      ("SLIDE {words.join(",")} {anchor}", model.slide(blocks, column + offset))
    }
  }
}

fn reloaded(state: Workspace) -> Workspace {
  var loaded = Workspace()
  state.each_row(saved => loaded.restore(saved))
  loaded
}

test "random edits agree with the model, and a snapshot holds all of the result" {
  simulate(() => {
    var state = Workspace()
    var model = random_start(edit state)
    for _ in 0..40 {
      (line, refusal) = random_edit(edit model)
      if refusal is some(word) {
        expect send(edit state, line) == "ERR {word}\n"
      } else {
        accept(edit state, line)
        model.revision += 1
      }

      from = Sim.below(model.width())
      expect send(edit state, "VIEW 1 1000") == model.view(0, model.width())
      expect send(edit state, "VIEW {from + 1} 3") == model.view(from, min(from + 3, model.width()))
    }

    expect reloaded(state) == state
  })
}

test "a snapshot keeps retired names, and the columns that a dropped row left empty" {
  state = helpers.state_after(["ROW a ACGT", "ROW b AC", "DROP ROW a", "TREE t b;"])
  expect reloaded(state) == state
}

test "only so many names can be retired" {
  var state = Workspace {
    retired_names: Set.of(List.filled_by(max_retired_names - 1, i => Name("r{i}"))),
  }

  for line in ["ROW a A", "ROW b A", "DROP ROW a"] { accept(edit state, line) }
  expect send(edit state, "DROP ROW b") == "ERR full\n"
}
