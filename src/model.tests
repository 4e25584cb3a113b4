// A plain model of the server, which says what the reply to each request should be. It shares no
// code with the server. It keeps each note inside its letter's cell, moves letters one at a time,
// puts names at a tree's tips, and scores a tree by trying every state at each fork.
//
// dice.tests makes up the requests.

data Note { id: Int, text: Text }
data Cell { letter: u8, notes: List<Note> = [] }
pub data Species { id: Int, name: Text, cells: List<Cell?>, is_aside: Bool = false }
pub type Clade = tip(Text) | fork(Clade, Clade)
pub data NamedTree { name: Text, clade: Clade }

// What an accepted edit did, found by comparing the rows before and after it.
data Event { changed_columns: Bool, moved_rows: List<Int>, added_trees: List<Text> }

// Something that bears on whether a row can go back. Rows are given by their IDs.
type TreeEvent =
  | tree_added
  | set_aside(row: Int, trees_before: List<NamedTree>)
  | went_back(row: Int)
  | joined_or_left

pub type Model {
  pub readonly rows: List<Species> = [],
  pub readonly trees: List<NamedTree> = [],
  pub readonly owners: Map<Text, Int> = Map(),  // every name ever given, and its row's ID
  pub readonly revision: Int = 0,
  history: List<Event> = [],
  tree_history: List<TreeEvent> = [],
  new_names: Int,  // how many renames have given a row a name that it never had
}

pub fn Model.new(new_names: Int = 0) -> Model { Model { new_names } }

pub fn Model.width(self) -> Int { @rows.first()?.cells.size else 0 }

pub fn Model.find(self, name: Str) -> Size? { @rows.find_where(row => row.name == name) }

pub fn Model.names_where(self, is_aside: Bool) -> List<Text> {
  @rows.filter(row => row.is_aside == is_aside).map(row => row.name)
}

pub fn Species.columns(self) -> List<Int> {
  List.filled_by(@cells.size, i => i).filter(i => @cells[i] is not none)
}

fn Species.is_unread(self, column: Int) -> Bool {
  @cells[..column + 1].all(cell => cell is none) or @cells[column..].all(cell => cell is none)
}

// ## Edits
// Letters count from 1.

pub data Anchor { row: Text, letter: Int, offset: Int = 0 }
pub data Block { row: Text, first: Int, last: Int }

pub type Edit =
  | add_row(name: Text, cells: Text)
  | drop_row(name: Text)
  | rename_row(name: Text, new_name: Text)
  | slide(blocks: List<Block>, anchor: Anchor, seen: Int?)
  | insert(anchor: Anchor, count: Int, seen: Int?)
  | delete(anchor: Anchor, count: Int, seen: Int?)
  | add_note(row: Text, letter: Int, text: Text)
  | drop_note(id: Int)
  | add_tree(name: Text, clade: Clade)
  | drop_tree(name: Text, seen: Int?)
  | set_aside(name: Text)
  | place(name: Text, beside: List<Text>)
  | place_back(name: Text)

// Makes an edit if the rules allow it, and returns the reply.
pub fn Model.answer(edit self, change: Edit) -> Text {
  before = copy self
  if @carry_out(change) is some(refusal) { return "ERR {refusal}\n" }

  @revision += 1
  moved = @rows.filter(
    row => not before.rows.any(was => was.id == row.id and was.columns() == row.columns())
  )
  @history.push(Event {
    changed_columns: change is :insert(_, _, _) | :delete(_, _, _),
    moved_rows: moved.map(row => row.id),
    added_trees: @trees
      .map(tree => tree.name)
      .filter(name => before.trees.all(was => was.name != name)),
  })

  @message("OK", @score_lines(before, is_edit: true))
}

pub fn Model.would_accept(self, change: Edit) -> Bool {
  var trial = copy self
  trial.carry_out(change) is none
}

// Like each of the edits below, this returns the word that refuses it, or none.
fn Model.carry_out(edit self, change: Edit) -> Text? {
  match change {
    :add_row(name, cells) => @add_row(name, cells)
    :drop_row(name) => @drop_row(name)
    :rename_row(name, new_name) => @rename_row(name, new_name)
    :slide(blocks, anchor, seen) =>
      @check_seen(seen, blocks.map(block => block.row) + [anchor.row]) else @slide(blocks, anchor)
    :insert(anchor, count, seen) => @check_seen(seen, [anchor.row]) else @insert(anchor, count)
    :delete(anchor, count, seen) => @check_seen(seen, [anchor.row]) else @delete(anchor, count)
    :add_note(row, letter, text) => @add_note(row, letter, text)
    :drop_note(id) => @drop_note(id)
    :add_tree(name, clade) => @add_tree(name, clade)
    :drop_tree(name, seen) => @drop_tree(name, seen)
    :set_aside(name) => @set_aside(name)
    :place(name, beside) => @place(name, beside)
    :place_back(name) => @place_back(name)
  }
}

pub fn Model.column(self, anchor: Anchor) -> Int? {
  columns = @rows[try @find(anchor.row)].columns()
  (try columns.get(anchor.letter - 1)) + anchor.offset
}

fn Model.check_seen(self, seen: Int?, names: [Text]) -> Text? {
  revision = try seen
  if not 1 <= revision <= @revision { return "bad" }
  ids = names.filter_map(name => @owners.get(name))
  for event in @history[revision..] {
    if event.changed_columns or ids.any(id => event.moved_rows.has(id)) { return "stale" }
  }

  none
}

fn Model.add_row(edit self, name: Str, text: Str) -> Text? {
  if @owners.has(name) { return "exists" }

  id = @revision + 1
  @owners[name] = id
  width = max(@width(), text.size)
  cells = text.bytes.map(letter => if letter == '-' { none } else { some(Cell { letter }) })
  @rows.push(Species { id, name, cells, is_aside: not @trees.is_empty() })
  for edit row in @rows { row.cells.grow_to(width, none) }
  none
}

fn Model.drop_row(edit self, name: Str) -> Text? {
  index = @find(name) else return "missing"
  if @leave_trees(name) is some(refusal) { return refusal }
  if not @rows.remove(index).is_aside { @tree_history.push(:joined_or_left) }
  none
}

fn Model.rename_row(edit self, name: Str, new_name: Str) -> Text? {
  index = @find(name) else return "missing"
  if @find(new_name) is not none { return "exists" }
  if @owners.get(new_name) is some(owner) and owner != @rows[index].id { return "exists" }
  if not @owners.has(new_name) {
    if @new_names >= 100_000 { return "full" }
    @new_names += 1
  }

  @owners[new_name] = @rows[index].id
  @rows[index].name = new_name
  for edit tree in @trees { tree.clade = tree.clade.renamed(name, new_name) }
  none
}

fn Model.slide(edit self, blocks: [Block], anchor: Anchor) -> Text? {
  lead = @column(Anchor { row: blocks[0].row, letter: blocks[0].first }) else return "missing"
  distance = (@column(anchor) else return "missing") - lead
  var after = copy @rows
  for block in blocks {
    edit row = after[@find(block.row) else return "missing"]
    columns = row.columns()
    if (columns.get(block.first - 1) else return "missing") != lead { return "apart" }
    if block.last > columns.size { return "missing" }
    if columns[block.first - 1] + distance < 0 or columns[block.last - 1] + distance >= @width() {
      return "edge"
    }

    step = distance.sign()
    for _ in 0..distance.abs() {
      moving = row.columns()[block.first - 1..block.last]
      for from in if step > 0 { moving.reversed() } else { copy moving } {
        if row.cells[from + step] is not none { return "blocked" }
        row.cells.swap(from, from + step)
      }
    }
  }

  @rows = after
  none
}

fn Model.insert(edit self, anchor: Anchor, count: Int) -> Text? {
  at = @column(anchor) else return "missing"
  if at < 0 or at > @width() { return "edge" }
  for edit row in @rows {
    for _ in 0..count { row.cells.insert(at, none) }
  }

  none
}

fn Model.delete(edit self, anchor: Anchor, count: Int) -> Text? {
  at = @column(anchor) else return "missing"
  if at < 0 or at + count > @width() { return "edge" }
  if @rows.any(row => row.cells[at..at + count].any(cell => cell is not none)) { return "blocked" }
  for edit row in @rows { row.cells.remove_range(at, at + count) }
  none
}

fn Model.add_note(edit self, name: Str, letter: Int, text: Str) -> Text? {
  edit row = @rows[@find(name) else return "missing"]
  column = row.columns().get(letter - 1) else return "missing"
  if edit row.cells[column] is some(cell) { cell.notes.push(Note { id: @revision + 1, text }) }
  none
}

fn Model.drop_note(edit self, id: Int) -> Text? {
  if not @note_ids().has(id) { return "missing" }
  for edit row in @rows {
    for edit slot in row.cells {
      if edit slot is some(cell) { cell.notes.retain(note => note.id != id) }
    }
  }

  none
}

pub fn Model.note_ids(self) -> List<Int> {
  @rows.flat_map(row => row.cells.flat_map(cell => cell?.notes else [])).map(note => note.id)
}

fn Model.add_tree(edit self, name: Str, clade: Clade) -> Text? {
  if @trees.any(tree => tree.name == name) { return "exists" }
  if clade.tips().sorted() != @names_where(is_aside: false).sorted() { return "species" }
  @trees.push(NamedTree { name, clade })
  @tree_history.push(:tree_added)
  none
}

fn Model.drop_tree(edit self, name: Str, seen: Int?) -> Text? {
  if seen is some(revision) and not 1 <= revision <= @revision { return "bad" }
  if not @trees.any(tree => tree.name == name) { return "missing" }
  if seen is some(revision) and @history[revision..].any(event => event.added_trees.has(name)) {
    return "stale"
  }

  @trees.retain(tree => tree.name != name)
  none
}

fn Model.leave_trees(edit self, name: Str) -> Text? {
  if not @trees.is_empty() and @names_where(is_aside: false) == [name] { return "trees" }
  for edit tree in @trees {
    tree.clade = tree.clade.without(name) else panic("another is left")
  }

  none
}

fn Model.set_aside(edit self, name: Str) -> Text? {
  index = @find(name) else return "missing"
  if @rows[index].is_aside { return "aside" }
  trees_before = copy @trees
  if @leave_trees(name) is some(refusal) { return refusal }
  @rows[index].is_aside = true
  @tree_history.push(:set_aside(@rows[index].id, trees_before))
  none
}

fn Model.place(edit self, name: Str, beside: [Text]) -> Text? {
  index = @find(name) else return "missing"
  if beside.any(other => @find(other) is none) { return "missing" }
  if not @rows[index].is_aside { return "placed" }
  if beside.any(other => @names_where(is_aside: true).has(other)) { return "aside" }

  @trees = @trees.map(tree => {
    holders = tree.clade.branches().filter(each => beside.all(other => each.tips().has(other)))
    smallest = holders.min_by(each => each.tips().size) else panic("the whole tree holds them")
    branch = if beside.is_empty() { @fit(tree.clade, name).branch } else { smallest }
    NamedTree { ..tree, clade: tree.clade.joined(branch, name) }
  })

  @rows[index].is_aside = false
  @tree_history.push(:joined_or_left)
  none
}

// Brings back whole copies of the trees from before the row's latest ASIDE.
fn Model.place_back(edit self, name: Str) -> Text? {
  if @trees.is_empty() { return @place(name, []) }
  index = @find(name) else return "missing"
  if not @rows[index].is_aside { return "placed" }

  id = @rows[index].id
  at = @tree_history.find_last_where(event => event is :set_aside(row, _) and row == id)
    else return "back"
  if prevents_going_back(@tree_history[at + 1..]) { return "back" }

  :set_aside(_, trees_before) = @tree_history[at] else panic("that's what was found")
  remaining = trees_before.filter(was => @trees.any(tree => tree.name == was.name))
  @trees = remaining.map(was => NamedTree { ..was, clade: @with_present_names(was.clade) })
  @rows[index].is_aside = false
  @tree_history.push(:went_back(id))
  none
}

fn prevents_going_back(since: [TreeEvent]) -> Bool {
  for i, event in since {
    if event is :tree_added | :joined_or_left { return true }
    if event is :set_aside(row, _) and not since[i..].has(:went_back(row)) { return true }
  }

  false
}

fn Model.with_present_names(self, clade: Clade) -> Clade {
  match clade {
    :tip(name) =>
      :tip(@rows.first_where(row => row.id == @owners[name])?.name else panic("it's gone"))
    :fork(left, right) => :fork(@with_present_names(left), @with_present_names(right))
  }
}

// ## Trees

fn Clade.tips(self) -> List<Text> {
  match self {
    :tip(name) => [name]
    :fork(left, right) => left.tips() + right.tips()
  }
}

pub fn Clade.newick(self) -> Text {
  match self {
    :tip(name) => name
    :fork(left, right) => "({left.newick()},{right.newick()})"
  }
}

fn Clade.without(self, name: Str) -> Clade? {
  :fork(left, right) = self else return if @newick() == name { none } else { self }
  Clade.fork(left.without(name) else return right, right.without(name) else return left)
}

fn Clade.renamed(self, name: Str, new_name: Str) -> Clade {
  :fork(left, right) = self else return if @newick() == name { :tip(new_name) } else { self }
  :fork(left.renamed(name, new_name), right.renamed(name, new_name))
}

fn Clade.branches(self) -> List<Clade> {
  :fork(left, right) = self else return [self]
  [self] + right.branches() + left.branches()
}

fn Clade.joined(self, branch: Clade, name: Str) -> Clade {
  if self == branch { return :fork(self, :tip(name)) }
  :fork(left, right) = self else return self
  :fork(left.joined(branch, name), right.joined(branch, name))
}

// Where a branch's text ends. A name may be the start of another, so this looks at what follows.
fn Clade.end_of(self, branch: Clade) -> Int {
  text = branch.newick()
  starts = [",", ")", ";"].filter_map(next => "{@newick()};".find_bytes(text + next))
  text.size + (starts.first() else panic("it's a branch"))
}

data Fit { branch: Clade, score: Int, ties: Int }

// Joins the row at each branch in turn, and counts the whole tree again.
fn Model.fit(self, clade: Clade, name: Str) -> Fit {
  tries = clade.branches().map(branch => (branch, @score(clade.joined(branch, name))))
  (branch, score) = tries.min_by(it => (it.1, clade.end_of(it.0))) else panic("there's a branch")

  var unrooted = List<Clade>()
  for (each, its_score) in tries {
    is_half = clade is :fork(left, right) and (each == left or each == right)
    if its_score == score {
      unrooted.push_unique(if is_half { clade } else { each })
    }
  }

  Fit { branch, score, ties: unrooted.size }
}

const states = "ACGT-"
const impossible = 99

// Returns the fewest mutations in the clade, for each state that its root could have.
fn Model.costs(self, clade: Clade, column: Int) -> List<Int> {
  match clade {
    :tip(name) => {
      row = @rows[@find(name) else panic("a tip is a row")]
      if row.is_unread(column) { return List.filled(states.size, 0) }

      letter = row.cells[column]?.letter else '-'
      states.bytes.map(state => if letter == state or (letter == 'R' and state is 'A' | 'G') {
        0
      } else {
        impossible
      })
    }
    :fork(left, right) => {
      (x, y) = (@costs(left, column), @costs(right, column))
      List.filled_by(states.size, state => cheapest_branch(x, state) + cheapest_branch(y, state))
    }
  }
}

fn cheapest_branch(costs: [Int], parent: Int) -> Int {
  var fewest = impossible
  for state, cost in costs {
    fewest = min(fewest, if state == parent { cost } else { cost + 1 })
  }

  fewest
}

fn Model.score(self, clade: Clade) -> Int {
  List.filled_by(@width(), column => @costs(clade, column).min() else impossible).sum()
}

// ## Replies

// Everything in it counts from 1, as in a request.
pub data Window { column: Int, width: Int, row: Int = 1, height: Int? = none }

pub fn Window.request(self) -> Text {
  if @height is some(height) {
    "VIEW {@column} {@width} {@row} {height}"
  } else {
    "VIEW {@column} {@width}"
  }
}

pub data Exchange { request: Text, reply: Text }

fn Model.message(self, kind: Str, lines: [Text]) -> Text {
  "{kind} {@revision} {lines.size}\n" + lines.map(line => "{line}\n").join("")
}

fn Species.text(self) -> Text { @cells.map(cell => cell?.letter else '-').utf8_lossy() }

fn Species.note_lines(self, from: Int, to: Int) -> List<Text> {
  var notes = List<(Int, Text)>()
  for i, column in @columns() {
    if not from <= column < to { continue }
    for note in @cells[column]?.notes else [] {
      notes.push((note.id, "NOTE {note.id} {@name}:{i + 1} {column + 1} {note.text}"))
    }
  }

  notes.sorted().map(note => note.1)
}

fn signed(change: Int) -> Text {
  if change > 0 { "+{change}" } else { "{change}" }
}

// An edit's reply compares a tree with what it was before, even if a row has joined or left it.
fn Model.score_lines(self, earlier: Model, is_edit: Bool = false) -> List<Text> {
  scores = @trees.map(tree => @score(tree.clade))
  List.filled_by(scores.size, i => {
    was = earlier.trees.first_where(
      tree => tree == @trees[i] or (is_edit and tree.name == @trees[i].name)
    )
    change = if was is some(tree) { scores[i] - earlier.score(tree.clade) } else { 0 }
    "SCORE {@trees[i].name} {scores[i]} {signed(change)} {scores[i] - (scores.min() else 0)}"
  })
}

fn Model.window_lines(self, window: Window) -> List<Text> {
  var lines: List<Text> = ["SIZE {@rows.size} {@width()}"]
  (from, to) = (window.column - 1, min(window.column - 1 + window.width, @width()))
  for i, row in @rows {
    if from >= to or not 0 <= i + 1 - window.row < (window.height else @rows.size) { continue }
    number = row.columns().count(column => column < from) + 1
    lines.push("ROW {row.name} {number} {row.text()[from..to]}")
    if row.is_aside { lines.push("ASIDE {row.name}") }
    lines.append(row.note_lines(from, to))
  }

  lines
}

pub fn Model.view(self, window: Window) -> Exchange {
  reply = @message("OK", @window_lines(window) + @score_lines(self))
  Exchange { request: window.request(), reply }
}

// Returns what a viewer is sent now, if the last thing that it was shown was `seen`.
pub fn Model.frame(self, window: Window, seen: Model) -> Text {
  if seen.revision == @revision { return "" }
  @message("FRAME", @window_lines(window) + @score_lines(seen))
}

pub fn Model.unview(self) -> Exchange { Exchange { request: "UNVIEW", reply: @message("OK", []) } }

pub fn Model.fits(self, name: Str) -> Text {
  index = @find(name) else return "ERR missing\n"
  if not @rows[index].is_aside { return "ERR placed\n" }
  @message("OK", @trees.map(tree => {
    Fit { branch, score, ties } = @fit(tree.clade, name)
    "FIT {tree.name} {score} {signed(score - @score(tree.clade))} {ties} {branch.newick()}"
  }))
}

// Returns queries that between them show everything.
pub fn Model.listings(self) -> List<Exchange> {
  fasta = @rows.flat_map(row => [">{row.name}", row.text()])
  trees = @trees.map(tree => "TREE {tree.name} {@score(tree.clade)} {tree.clade.newick()};")
  notes = @rows.flat_map(row => row.note_lines(0, @width()))
  [
    Exchange { request: "EXPORT", reply: @message("OK", fasta) },
    Exchange { request: "TREES", reply: @message("OK", trees) },
    Exchange { request: "NOTES", reply: @message("OK", notes) },
    @view(Window { column: 1, width: 1000 }),
    @unview(),
  ]
}
