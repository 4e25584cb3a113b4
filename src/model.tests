// A plain model of the server, which makes up requests and says what their replies should be. It
// shares no code with the server. It keeps each note inside its letter's cell, moves letters one at
// a time, puts names at a tree's tips, and scores a tree by trying every state at each fork.
import random

data Note { id: Int, text: Text }
data Cell { letter: u8, notes: List<Note> = [] }
data Species { id: Int, name: Text, cells: List<Cell?>, is_aside: Bool = false }
type Clade = tip(Text) | fork(Clade, Clade)
data NamedTree { name: Text, clade: Clade }

// What an accepted edit did, found by comparing the rows before and after it.
data Event { changed_columns: Bool, moved_rows: List<Int>, added_trees: List<Text> }

// Something that bears on whether a row can go back. Rows are given by their IDs.
type TreeEvent =
  | tree_added
  | set_aside(row: Int, trees_before: List<NamedTree>)
  | went_back(row: Int)
  | joined_or_left

pub type Model {
  rows: List<Species> = [],
  trees: List<NamedTree> = [],
  owners: Map<Text, Int> = Map(),  // every name that has been given, and the ID of its row
  revision: Int = 0,
  history: List<Event> = [],
  tree_history: List<TreeEvent> = [],
  new_names: Int,  // how many renames have given a row a name that it never had
  rng: random.Rng,
}

pub fn Model.new(seed: u64, new_names: Int = 0) -> Model {
  Model { new_names, rng: random.new(seed) }
}

fn Model.width(self) -> Int { @rows.first()?.cells.size else 0 }

fn Model.find(self, name: Str) -> Size? { @rows.find_where(row => row.name == name) }

fn Model.names_where(self, is_aside: Bool) -> List<Text> {
  @rows.filter(row => row.is_aside == is_aside).map(row => row.name)
}

fn Species.columns(self) -> List<Int> {
  List.filled_by(@cells.size, i => i).filter(i => @cells[i] is not none)
}

fn Species.is_unread(self, column: Int) -> Bool {
  @cells[..column + 1].all(cell => cell is none) or @cells[column..].all(cell => cell is none)
}

// ## Edits
// Letters count from 1.

data Anchor { row: Text, letter: Int, offset: Int = 0 }
data Block { row: Text, first: Int, last: Int }

type Edit =
  | add_row(name: Text, cells: Text)
  | drop_row(name: Text)
  | rename_row(name: Text, new_name: Text)
  | slide(blocks: List<Block>, anchor: Anchor, seen: Int?)
  | insert(anchor: Anchor, count: Int, seen: Int?)
  | delete(anchor: Anchor, count: Int, seen: Int?)
  | add_note(row: Text, letter: Int, text: Text)
  | drop_note(id: Int)
  | add_tree(name: Text, clade: Clade)
  | drop_tree(name: Text, seen: Int?)
  | set_aside(name: Text)
  | place(name: Text, beside: List<Text>)
  | place_back(name: Text)

// Makes an edit if the rules allow it, and returns the reply.
fn Model.answer(edit self, change: Edit) -> Text {
  before = copy self
  if @carry_out(change) is some(refusal) { return "ERR {refusal}\n" }

  @revision += 1
  moved = @rows.filter(
    row => not before.rows.any(was => was.id == row.id and was.columns() == row.columns())
  )
  @history.push(Event {
    changed_columns: change is :insert(_, _, _) | :delete(_, _, _),
    moved_rows: moved.map(row => row.id),
    added_trees: @trees
      .map(tree => tree.name)
      .filter(name => before.trees.all(was => was.name != name)),
  })

  @message("OK", @score_lines(before, is_edit: true))
}

fn Model.would_accept(self, change: Edit) -> Bool {
  var trial = copy self
  trial.carry_out(change) is none
}

// Like each of the edits below, this returns the word that refuses it, or none.
fn Model.carry_out(edit self, change: Edit) -> Text? {
  match change {
    :add_row(name, cells) => @add_row(name, cells)
    :drop_row(name) => @drop_row(name)
    :rename_row(name, new_name) => @rename_row(name, new_name)
    :slide(blocks, anchor, seen) =>
      @check_seen(seen, blocks.map(block => block.row) + [anchor.row]) else @slide(blocks, anchor)
    :insert(anchor, count, seen) => @check_seen(seen, [anchor.row]) else @insert(anchor, count)
    :delete(anchor, count, seen) => @check_seen(seen, [anchor.row]) else @delete(anchor, count)
    :add_note(row, letter, text) => @add_note(row, letter, text)
    :drop_note(id) => @drop_note(id)
    :add_tree(name, clade) => @add_tree(name, clade)
    :drop_tree(name, seen) => @drop_tree(name, seen)
    :set_aside(name) => @set_aside(name)
    :place(name, beside) => @place(name, beside)
    :place_back(name) => @place_back(name)
  }
}

fn Model.column(self, anchor: Anchor) -> Int? {
  columns = @rows[try @find(anchor.row)].columns()
  (try columns.get(anchor.letter - 1)) + anchor.offset
}

fn Model.check_seen(self, seen: Int?, names: [Text]) -> Text? {
  revision = try seen
  if not 1 <= revision <= @revision { return "bad" }
  ids = names.filter_map(name => @owners.get(name))
  for event in @history[revision..] {
    if event.changed_columns or ids.any(id => event.moved_rows.has(id)) { return "stale" }
  }

  none
}

fn Model.add_row(edit self, name: Str, text: Str) -> Text? {
  if @owners.has(name) { return "exists" }

  id = @revision + 1
  @owners[name] = id
  width = max(@width(), text.size)
  cells = text.bytes.map(letter => if letter == '-' { none } else { some(Cell { letter }) })
  @rows.push(Species { id, name, cells, is_aside: not @trees.is_empty() })
  for edit row in @rows { row.cells.grow_to(width, none) }
  none
}

fn Model.drop_row(edit self, name: Str) -> Text? {
  index = @find(name) else return "missing"
  if @leave_trees(name) is some(refusal) { return refusal }
  if not @rows.remove(index).is_aside { @tree_history.push(:joined_or_left) }
  none
}

fn Model.rename_row(edit self, name: Str, new_name: Str) -> Text? {
  index = @find(name) else return "missing"
  if @find(new_name) is not none { return "exists" }
  if @owners.get(new_name) is some(owner) and owner != @rows[index].id { return "exists" }
  if not @owners.has(new_name) {
    if @new_names >= 100_000 { return "full" }
    @new_names += 1
  }

  @owners[new_name] = @rows[index].id
  @rows[index].name = new_name
  for edit tree in @trees { tree.clade = tree.clade.renamed(name, new_name) }
  none
}

fn Model.slide(edit self, blocks: [Block], anchor: Anchor) -> Text? {
  lead = @column(Anchor { row: blocks[0].row, letter: blocks[0].first }) else return "missing"
  distance = (@column(anchor) else return "missing") - lead
  var after = copy @rows
  for block in blocks {
    edit row = after[@find(block.row) else return "missing"]
    columns = row.columns()
    if (columns.get(block.first - 1) else return "missing") != lead { return "apart" }
    if block.last > columns.size { return "missing" }
    if columns[block.first - 1] + distance < 0 or columns[block.last - 1] + distance >= @width() {
      return "edge"
    }

    step = distance.sign()
    for _ in 0..distance.abs() {
      moving = row.columns()[block.first - 1..block.last]
      for from in if step > 0 { moving.reversed() } else { copy moving } {
        if row.cells[from + step] is not none { return "blocked" }
        row.cells.swap(from, from + step)
      }
    }
  }

  @rows = after
  none
}

fn Model.insert(edit self, anchor: Anchor, count: Int) -> Text? {
  at = @column(anchor) else return "missing"
  if at < 0 or at > @width() { return "edge" }
  for edit row in @rows {
    for _ in 0..count { row.cells.insert(at, none) }
  }

  none
}

fn Model.delete(edit self, anchor: Anchor, count: Int) -> Text? {
  at = @column(anchor) else return "missing"
  if at < 0 or at + count > @width() { return "edge" }
  if @rows.any(row => row.cells[at..at + count].any(cell => cell is not none)) { return "blocked" }
  for edit row in @rows { row.cells.remove_range(at, at + count) }
  none
}

fn Model.add_note(edit self, name: Str, letter: Int, text: Str) -> Text? {
  edit row = @rows[@find(name) else return "missing"]
  column = row.columns().get(letter - 1) else return "missing"
  if edit row.cells[column] is some(cell) { cell.notes.push(Note { id: @revision + 1, text }) }
  none
}

fn Model.drop_note(edit self, id: Int) -> Text? {
  if not @note_ids().has(id) { return "missing" }
  for edit row in @rows {
    for edit slot in row.cells {
      if edit slot is some(cell) { cell.notes.retain(note => note.id != id) }
    }
  }

  none
}

fn Model.note_ids(self) -> List<Int> {
  @rows.flat_map(row => row.cells.flat_map(cell => cell?.notes else [])).map(note => note.id)
}

fn Model.add_tree(edit self, name: Str, clade: Clade) -> Text? {
  if @trees.any(tree => tree.name == name) { return "exists" }
  if clade.tips().sorted() != @names_where(is_aside: false).sorted() { return "species" }
  @trees.push(NamedTree { name, clade })
  @tree_history.push(:tree_added)
  none
}

fn Model.drop_tree(edit self, name: Str, seen: Int?) -> Text? {
  if seen is some(revision) and not 1 <= revision <= @revision { return "bad" }
  if not @trees.any(tree => tree.name == name) { return "missing" }
  if seen is some(revision) and @history[revision..].any(event => event.added_trees.has(name)) {
    return "stale"
  }

  @trees.retain(tree => tree.name != name)
  none
}

fn Model.leave_trees(edit self, name: Str) -> Text? {
  if not @trees.is_empty() and @names_where(is_aside: false) == [name] { return "trees" }
  for edit tree in @trees {
    tree.clade = tree.clade.without(name) else panic("another is left")
  }

  none
}

fn Model.set_aside(edit self, name: Str) -> Text? {
  index = @find(name) else return "missing"
  if @rows[index].is_aside { return "aside" }
  trees_before = copy @trees
  if @leave_trees(name) is some(refusal) { return refusal }
  @rows[index].is_aside = true
  @tree_history.push(:set_aside(@rows[index].id, trees_before))
  none
}

fn Model.place(edit self, name: Str, beside: [Text]) -> Text? {
  index = @find(name) else return "missing"
  if beside.any(other => @find(other) is none) { return "missing" }
  if not @rows[index].is_aside { return "placed" }
  if beside.any(other => @names_where(is_aside: true).has(other)) { return "aside" }

  @trees = @trees.map(tree => {
    holders = tree.clade.branches().filter(each => beside.all(other => each.tips().has(other)))
    smallest = holders.min_by(each => each.tips().size) else panic("the whole tree holds them")
    branch = if beside.is_empty() { @fit(tree.clade, name).branch } else { smallest }
    NamedTree { ..tree, clade: tree.clade.joined(branch, name) }
  })

  @rows[index].is_aside = false
  @tree_history.push(:joined_or_left)
  none
}

// Brings back whole copies of the trees from before the row's latest ASIDE.
fn Model.place_back(edit self, name: Str) -> Text? {
  if @trees.is_empty() { return @place(name, []) }
  index = @find(name) else return "missing"
  if not @rows[index].is_aside { return "placed" }

  id = @rows[index].id
  at = @tree_history.find_last_where(event => event is :set_aside(row, _) and row == id)
    else return "back"
  if prevents_going_back(@tree_history[at + 1..]) { return "back" }

  :set_aside(_, trees_before) = @tree_history[at] else panic("that's what was found")
  remaining = trees_before.filter(was => @trees.any(tree => tree.name == was.name))
  @trees = remaining.map(was => NamedTree { ..was, clade: @with_present_names(was.clade) })
  @rows[index].is_aside = false
  @tree_history.push(:went_back(id))
  none
}

fn prevents_going_back(since: [TreeEvent]) -> Bool {
  for i, event in since {
    if event is :tree_added | :joined_or_left { return true }
    if event is :set_aside(row, _) and not since[i..].has(:went_back(row)) { return true }
  }

  false
}

fn Model.with_present_names(self, clade: Clade) -> Clade {
  match clade {
    :tip(name) =>
      :tip(@rows.first_where(row => row.id == @owners[name])?.name else panic("it's gone"))
    :fork(left, right) => :fork(@with_present_names(left), @with_present_names(right))
  }
}

// ## Trees

fn Clade.tips(self) -> List<Text> {
  match self {
    :tip(name) => [name]
    :fork(left, right) => left.tips() + right.tips()
  }
}

fn Clade.newick(self) -> Text {
  match self {
    :tip(name) => name
    :fork(left, right) => "({left.newick()},{right.newick()})"
  }
}

fn Clade.without(self, name: Str) -> Clade? {
  :fork(left, right) = self else return if @newick() == name { none } else { self }
  Clade.fork(left.without(name) else return right, right.without(name) else return left)
}

fn Clade.renamed(self, name: Str, new_name: Str) -> Clade {
  :fork(left, right) = self else return if @newick() == name { :tip(new_name) } else { self }
  :fork(left.renamed(name, new_name), right.renamed(name, new_name))
}

fn Clade.branches(self) -> List<Clade> {
  :fork(left, right) = self else return [self]
  [self] + right.branches() + left.branches()
}

fn Clade.joined(self, branch: Clade, name: Str) -> Clade {
  if self == branch { return :fork(self, :tip(name)) }
  :fork(left, right) = self else return self
  :fork(left.joined(branch, name), right.joined(branch, name))
}

// Where a branch's text ends. A name may be the start of another, so this looks at what follows.
fn Clade.end_of(self, branch: Clade) -> Int {
  text = branch.newick()
  starts = [",", ")", ";"].filter_map(next => "{@newick()};".find_bytes(text + next))
  text.size + (starts.first() else panic("it's a branch"))
}

data Fit { branch: Clade, score: Int, ties: Int }

// Joins the row at each branch in turn, and counts the whole tree again.
fn Model.fit(self, clade: Clade, name: Str) -> Fit {
  tries = clade.branches().map(branch => (branch, @score(clade.joined(branch, name))))
  (branch, score) = tries.min_by(it => (it.1, clade.end_of(it.0))) else panic("there's a branch")

  var unrooted = List<Clade>()
  for (each, its_score) in tries {
    is_half = clade is :fork(left, right) and (each == left or each == right)
    if its_score == score {
      unrooted.push_unique(if is_half { clade } else { each })
    }
  }

  Fit { branch, score, ties: unrooted.size }
}

const states = "ACGT-"
const impossible = 99

// Returns the fewest mutations in the clade, for each state that its root could have.
fn Model.costs(self, clade: Clade, column: Int) -> List<Int> {
  match clade {
    :tip(name) => {
      row = @rows[@find(name) else panic("a tip is a row")]
      if row.is_unread(column) { return List.filled(states.size, 0) }

      letter = row.cells[column]?.letter else '-'
      states.bytes.map(state => if letter == state or (letter == 'R' and state is 'A' | 'G') {
        0
      } else {
        impossible
      })
    }
    :fork(left, right) => {
      (x, y) = (@costs(left, column), @costs(right, column))
      List.filled_by(states.size, state => cheapest_branch(x, state) + cheapest_branch(y, state))
    }
  }
}

fn cheapest_branch(costs: [Int], parent: Int) -> Int {
  var fewest = impossible
  for state, cost in costs {
    fewest = min(fewest, if state == parent { cost } else { cost + 1 })
  }

  fewest
}

fn Model.score(self, clade: Clade) -> Int {
  List.filled_by(@width(), column => @costs(clade, column).min() else impossible).sum()
}

// ## Replies

// Everything in it counts from 1, as in a request.
pub data Window { column: Int, width: Int, row: Int = 1, height: Int? = none }

pub fn Window.request(self) -> Text {
  if @height is some(height) {
    "VIEW {@column} {@width} {@row} {height}"
  } else {
    "VIEW {@column} {@width}"
  }
}

pub data Exchange { request: Text, reply: Text }

fn Model.message(self, kind: Str, lines: [Text]) -> Text {
  "{kind} {@revision} {lines.size}\n" + lines.map(line => "{line}\n").join("")
}

fn Species.text(self) -> Text { @cells.map(cell => cell?.letter else '-').utf8_lossy() }

fn Species.note_lines(self, from: Int, to: Int) -> List<Text> {
  var notes = List<(Int, Text)>()
  for i, column in @columns() {
    if not from <= column < to { continue }
    for note in @cells[column]?.notes else [] {
      notes.push((note.id, "NOTE {note.id} {@name}:{i + 1} {column + 1} {note.text}"))
    }
  }

  notes.sorted().map(note => note.1)
}

fn signed(change: Int) -> Text {
  if change > 0 { "+{change}" } else { "{change}" }
}

// An edit's reply compares a tree with what it was before, even if a row has joined or left it.
fn Model.score_lines(self, earlier: Model, is_edit: Bool = false) -> List<Text> {
  scores = @trees.map(tree => @score(tree.clade))
  List.filled_by(scores.size, i => {
    was = earlier.trees.first_where(
      tree => tree == @trees[i] or (is_edit and tree.name == @trees[i].name)
    )
    change = if was is some(tree) { scores[i] - earlier.score(tree.clade) } else { 0 }
    "SCORE {@trees[i].name} {scores[i]} {signed(change)} {scores[i] - (scores.min() else 0)}"
  })
}

fn Model.window_lines(self, window: Window) -> List<Text> {
  var lines: List<Text> = ["SIZE {@rows.size} {@width()}"]
  (from, to) = (window.column - 1, min(window.column - 1 + window.width, @width()))
  for i, row in @rows {
    if from >= to or not 0 <= i + 1 - window.row < (window.height else @rows.size) { continue }
    number = row.columns().count(column => column < from) + 1
    lines.push("ROW {row.name} {number} {row.text()[from..to]}")
    if row.is_aside { lines.push("ASIDE {row.name}") }
    lines.append(row.note_lines(from, to))
  }

  lines
}

pub fn Model.view(self, window: Window) -> Exchange {
  reply = @message("OK", @window_lines(window) + @score_lines(self))
  Exchange { request: window.request(), reply }
}

// Returns what a viewer is sent now, if the last thing that it was shown was `seen`.
pub fn Model.frame(self, window: Window, seen: Model) -> Text {
  if seen.revision == @revision { return "" }
  @message("FRAME", @window_lines(window) + @score_lines(seen))
}

pub fn Model.unview(self) -> Exchange { Exchange { request: "UNVIEW", reply: @message("OK", []) } }

fn Model.fits(self, name: Str) -> Text {
  index = @find(name) else return "ERR missing\n"
  if not @rows[index].is_aside { return "ERR placed\n" }
  @message("OK", @trees.map(tree => {
    Fit { branch, score, ties } = @fit(tree.clade, name)
    "FIT {tree.name} {score} {signed(score - @score(tree.clade))} {ties} {branch.newick()}"
  }))
}

// Returns queries that between them show everything.
pub fn Model.listings(self) -> List<Exchange> {
  fasta = @rows.flat_map(row => [">{row.name}", row.text()])
  trees = @trees.map(tree => "TREE {tree.name} {@score(tree.clade)} {tree.clade.newick()};")
  notes = @rows.flat_map(row => row.note_lines(0, @width()))
  [
    Exchange { request: "EXPORT", reply: @message("OK", fasta) },
    Exchange { request: "TREES", reply: @message("OK", trees) },
    Exchange { request: "NOTES", reply: @message("OK", notes) },
    @view(Window { column: 1, width: 1000 }),
    @unview(),
  ]
}

// ## Random requests

pub type Kind =
  | add_row
  | drop_row
  | slide
  | slide_together
  | insert
  | delete
  | add_tree
  | drop_tree
  | add_note
  | drop_note
  | set_aside
  | place
  | place_beside
  | place_back
  | rename_row
  | rename_back

fn one_of<T: Copy>(edit rng: random.Rng, items: [T]) -> T { items[rng.below(items.size)] }

// Returns the kinds of edit to try in turn, beginning with four rows and three trees.
pub fn Model.random_plan(edit self, rounds: Int) -> List<Kind> {
  var plan = List.filled(4, Kind.add_row) + List.filled(3, Kind.add_tree)
  for _ in 0..rounds {
    match @rng.below(24) {
      0 => plan.push(:insert)
      1..=2 => plan.push(:delete)
      3..=4 => plan.push(:add_note)
      5..=9 => plan.push(one_of(edit @rng, Kind.all))
      10 => {
        // Rows come and go differently once the trees have gone.
        plan.grow_by(5, :drop_tree)
        for _ in 0..2 { plan.push(one_of(edit @rng, [Kind.add_row, :drop_row])) }
        plan.grow_by(3, :add_tree)
      }
      11..=12 => plan.push(:slide_together)
      16 => plan.push(one_of(edit @rng, [Kind.add_row, :add_row, :drop_row, :set_aside]))
      17 => {
        plan.push(one_of(edit @rng, [Kind.add_row, :set_aside]))
        plan.push(one_of(edit @rng, [Kind.place, :place_beside]))
      }
      18 if @rng.below(3) == 0 => {
        // This often leaves the trees with one species, and then grows them back.
        plan.grow_by(8, :set_aside)
        plan.push(:drop_row)
        plan.push(:add_row)
        plan.grow_by(5, :place)
      }
      19..=21 => {
        plan.push(one_of(edit @rng, [Kind.rename_row, :rename_back]))
        plan.push(one_of(edit @rng, [Kind.slide, :slide_together, :insert, :delete]))
      }
      22..=23 => {
        // Some rows leave, anything at all happens, and they try to come back.
        leavers = 1 + @rng.below(3)
        plan.grow_by(leavers, :set_aside)
        plan.push(if @rng.below(3) == 0 { :drop_row } else { one_of(edit @rng, Kind.all) })
        plan.grow_by(leavers + 1, :place_back)
      }
      else => plan.push(:slide)
    }
  }

  plan
}

pub fn Model.random_window(edit self) -> Window {
  window = Window { column: 1 + @rng.below(@width() + 1), width: 1 + @rng.below(8) }
  if @rng.below(2) == 0 { return window }
  Window { ..window, row: 1 + @rng.below(@rows.size + 1), height: 1 + @rng.below(3) }
}

// Now and then, a request is made without regard to whether it can be accepted.
fn Model.is_careless(edit self) -> Bool { @rng.below(12) == 11 }

fn Model.unused_name(self) -> Text { "r{@owners.size}" }

// It may be a row's, or have been one's, or be unused.
fn Model.random_name(edit self) -> Text { "r{@rng.below(@owners.size + 1)}" }

fn Model.random_row(edit self) -> Text {
  if @rows.is_empty() or @is_careless() { return @random_name() }
  @rows[@rng.below(@rows.size)].name
}

fn Model.random_aside_row(edit self) -> Text {
  names = @names_where(is_aside: true)
  if names.is_empty() or @is_careless() { @random_row() } else { one_of(edit @rng, names) }
}

pub fn Model.random_fits(edit self) -> Exchange {
  name = @random_aside_row()
  Exchange { request: "FITS {name}", reply: @fits(name) }
}

fn Model.random_letter(edit self, name: Str) -> Int {
  count = @rows[@find(name) else return 1].columns().size
  1 + @rng.below(if @is_careless() { count + 1 } else { count })
}

fn Model.letter_in(self, name: Str, column: Int?) -> Int? {
  1 + (try @rows[try @find(name)].columns().find(try column))
}

fn Model.random_blocks(edit self, most: Int) -> List<Block> {
  var names = List<Text>()
  for _ in 0..most { names.push_unique(@random_row()) }

  // Where it can, each block starts in the same column as the first.
  lead = @column(Anchor { row: names[0], letter: @random_letter(names[0]) })
  names.map(row => {
    first = @letter_in(row, lead) else @random_letter(row)
    Block { row, first, last: first + one_of(edit @rng, [0, 0, 1, 2]) }
  })
}

fn Model.random_seen(edit self) -> Int? {
  long_ago = @rng.below(@revision + 1)
  if @is_careless() { return one_of(edit @rng, [0, long_ago, @revision + 1]) }
  if @rng.below(2) == 0 { none } else { @revision - one_of(edit @rng, [0, 0, 1, 1, 2, 3, 5]) }
}

fn Model.random_cells(edit self) -> Text {
  var cells = List.filled_by(7 + @rng.below(5), _ => one_of(edit @rng, "ACGTR----".bytes))
  cells[4] = 'A'  // A row needs a letter.
  cells.utf8_lossy()
}

fn Model.random_clade(edit self) -> Clade {
  var clades = @names_where(is_aside: false).map(name => Clade.tip(name))
  if @is_careless() { _ = clades.pop() }
  if clades.is_empty() or @is_careless() { clades.push(:tip(@random_row())) }
  while clades.size > 1 {
    left = clades.remove(@rng.below(clades.size))
    right = clades.remove(@rng.below(clades.size))
    clades.push(:fork(left, right))
  }

  clades[0]
}

// Pairs each row's name with each of its former ones.
fn Model.ways_to_rename_back(self) -> List<(Text, Text)> {
  var ways = List<(Text, Text)>()
  for row in @rows {
    for name, owner in @owners {
      if owner == row.id and name != row.name { ways.push((row.name, name)) }
    }
  }

  ways
}

fn Model.random_anchor(edit self) -> Anchor {
  row = @random_row()
  Anchor { row, letter: @random_letter(row), offset: @rng.below(5) - 2 }
}

// There are few of these, so that they're often used again.
fn Model.random_tree_name(edit self) -> Text { "t{@rng.below(5)}" }

fn Model.random_tree(edit self) -> Text {
  if @trees.is_empty() or @is_careless() { return @random_tree_name() }
  one_of(edit @rng, @trees).name
}

fn Model.random_note(edit self) -> Int {
  ids = @note_ids()
  if ids.is_empty() or @is_careless() { return 1 + @rng.below(@revision + 1) }
  one_of(edit @rng, ids)
}

fn Model.draw_edit(edit self, kind: Kind) -> Edit {
  row = @random_row()
  match kind {
    :add_row => :add_row(if @is_careless() { row } else { @unused_name() }, @random_cells())
    :drop_row => :drop_row(row)
    :slide => :slide(@random_blocks(1), @random_anchor(), @random_seen())
    :slide_together => :slide(@random_blocks(3), @random_anchor(), @random_seen())
    :insert => :insert(@random_anchor(), 1 + @rng.below(2), @random_seen())
    :delete => :delete(@random_anchor(), 1 + @rng.below(2), @random_seen())
    :add_tree => :add_tree(@random_tree_name(), @random_clade())
    :drop_tree => :drop_tree(@random_tree(), @random_seen())
    :add_note => :add_note(row, @random_letter(row), "note {@revision + 1}")
    :drop_note => :drop_note(@random_note())
    :set_aside => :set_aside(row)
    :place => :place(@random_aside_row(), [])
    :place_beside =>
      :place(@random_aside_row(), List.filled_by(1 + @rng.below(3), _ => @random_row()))
    :place_back => :place_back(@random_aside_row())
    :rename_row =>
      :rename_row(row, if @rng.below(4) == 0 { @random_name() } else { @unused_name() })
    :rename_back => {
      ways = @ways_to_rename_back()
      (name, former) = if ways.is_empty() { (row, row) } else { one_of(edit @rng, ways) }
      :rename_row(name, former)
    }
  }
}

// Makes one random edit of this kind in the model.
pub fn Model.random_edit(edit self, kind: Kind) -> Exchange {
  var change = @draw_edit(kind)

  // Most random edits of these kinds are refused, so half the time this looks for one that isn't.
  if kind is :slide | :slide_together | :delete | :place_back and @rng.below(2) == 0 {
    for _ in 0..40 {
      if @would_accept(change) { break }
      change = @draw_edit(kind)
    }
  }

  Exchange { request: request_for(change), reply: @answer(change) }
}

fn request_for(change: Edit) -> Text {
  match change {
    :add_row(name, cells) => "ROW {name} {cells}"
    :drop_row(name) => "DROP ROW {name}"
    :rename_row(name, new_name) => "RENAME ROW {name} {new_name}"
    :slide(blocks, anchor, seen) => {
      words = blocks.map(block => "{block.row}:{block.first}..{block.last}")
      "SLIDE {words.join(",")} {anchor_text(anchor)}{seen_text(seen)}"
    }
    :insert(anchor, count, seen) => "INSERT {anchor_text(anchor)} {count}{seen_text(seen)}"
    :delete(anchor, count, seen) => "DELETE {anchor_text(anchor)} {count}{seen_text(seen)}"
    :add_note(row, letter, text) => "NOTE {row}:{letter} {text}"
    :drop_note(id) => "DROP NOTE {id}"
    :add_tree(name, clade) => "TREE {name} {clade.newick()}"
    :drop_tree(name, seen) => "DROP TREE {name}{seen_text(seen)}"
    :set_aside(name) => "ASIDE {name}"
    :place(name, []) => "PLACE {name}"
    :place(name, beside) => "PLACE {name} BESIDE {beside.join(",")}"
    :place_back(name) => "PLACE {name} BACK"
  }
}

fn anchor_text(anchor: Anchor) -> Text {
  "{anchor.row}:{anchor.letter}{if anchor.offset < 0 { "" } else { "+" }}{anchor.offset}"
}

fn seen_text(seen: Int?) -> Text {
  if seen is some(revision) { " SEEN {revision}" } else { "" }
}

test "a few runs have every kind of edit accepted, and refused for each reason" {
  var outcomes = Set<Text>()
  for seed in 0..40 {
    var model = Model(u64(seed))
    for kind in model.random_plan(60) {
      Exchange { request, reply } = model.random_edit(kind)
      if kind == :slide_together and not request.has(',') { continue }  // It only drew one row.
      outcomes.add("{kind.name} {reply.trim().strip_prefix("ERR ") else "ok"}")
    }
  }

  for (kind, words) in [
    ("add_row", "ok exists"),
    ("drop_row", "ok missing trees"),
    ("slide", "ok bad stale missing edge blocked"),
    ("slide_together", "ok bad stale missing edge blocked apart"),
    ("insert", "ok bad stale missing edge"),
    ("delete", "ok bad stale missing edge blocked"),
    ("add_tree", "ok exists species"),
    ("drop_tree", "ok bad stale missing"),
    ("add_note", "ok missing"),
    ("drop_note", "ok missing"),
    ("set_aside", "ok missing aside trees"),
    ("place", "ok missing placed"),
    ("place_beside", "ok missing placed aside"),
    ("place_back", "ok missing placed back"),
    ("rename_row", "ok missing exists"),
    ("rename_back", "ok"),
  ] {
    for word in words.words() { expect outcomes.has("{kind} {word}") }
  }
}
