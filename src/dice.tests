// Makes up random requests, and has the model in model.tests say what their replies should be.
import random
import ./model { Anchor, Block, Clade, Edit, Exchange, Model, Window }

pub type Dice { rng: random.Rng }

pub fn Dice.new(seed: u64) -> Dice { Dice { rng: random.new(seed) } }

fn Dice.one_of<T: Copy>(edit self, items: [T]) -> T { items[@rng.below(items.size)] }

// ## Plans

pub type Kind =
  | add_row
  | drop_row
  | slide
  | slide_together
  | insert
  | delete
  | add_tree
  | drop_tree
  | add_note
  | drop_note
  | set_aside
  | place
  | place_beside
  | place_back
  | rename_row
  | rename_back

// A plan is a run of episodes. Each is drawn in proportion to its weight.
table Episode       | weight: Size {
  any_edit          | 15
  slide             | 11
  slide_together    | 6
  insert            | 3
  delete            | 6
  add_note          | 6
  rename_and_move   | 9
  come_or_go        | 3
  join              | 3
  leave_and_go_back | 6
  replace_trees     | 3
  shrink_and_regrow | 1
}

// Returns the kinds of edit to try in turn, beginning with four rows and three trees.
pub fn Dice.draw_plan(edit self, episodes: Int) -> List<Kind> {
  choices = Episode.all.flat_map(episode => List.filled(episode.weight, episode))
  var plan = List.filled(4, Kind.add_row) + List.filled(3, Kind.add_tree)
  for _ in 0..episodes {
    episode = @one_of(choices)
    plan.append(@draw_kinds(episode))
  }

  plan
}

fn Dice.draw_kinds(edit self, episode: Episode) -> List<Kind> {
  match episode {
    :any_edit => [@one_of(Kind.all)]
    :slide => [:slide]
    :slide_together => [:slide_together]
    :insert => [:insert]
    :delete => [:delete]
    :add_note => [:add_note]
    :rename_and_move => [
      @one_of([Kind.rename_row, :rename_back]),
      @one_of([Kind.slide, :slide_together, :insert, :delete]),
    ]
    :come_or_go => [@one_of([Kind.add_row, :add_row, :drop_row, :set_aside])]
    :join => [@one_of([Kind.add_row, :set_aside]), @one_of([Kind.place, :place_beside])]

    // Some rows leave, anything at all happens, and they try to come back.
    :leave_and_go_back => {
      leavers = 1 + @rng.below(3)
      between = if @rng.below(3) == 0 { Kind.drop_row } else { @one_of(Kind.all) }
      List.filled(leavers, Kind.set_aside) + [between] + List.filled(leavers + 1, Kind.place_back)
    }

    // Rows come and go differently once the trees have gone.
    :replace_trees => List.filled(5, Kind.drop_tree)
      + List.filled_by(2, _ => @one_of([Kind.add_row, :drop_row]))
      + List.filled(3, Kind.add_tree)

    // This often leaves the trees with one species, and then grows them back.
    :shrink_and_regrow =>
      List.filled(8, Kind.set_aside) + [Kind.drop_row, :add_row] + List.filled(5, Kind.place)
  }
}

// ## Arguments

pub fn Dice.draw_window(edit self, model: Model) -> Window {
  window = Window { column: 1 + @rng.below(model.width() + 1), width: 1 + @rng.below(8) }
  if @rng.below(2) == 0 { return window }
  Window { ..window, row: 1 + @rng.below(model.rows.size + 1), height: 1 + @rng.below(3) }
}

// Now and then, a request is made without regard to whether it can be accepted.
fn Dice.is_careless(edit self) -> Bool { @rng.below(12) == 11 }

fn unused_name(model: Model) -> Text { "r{model.owners.size}" }

// It may be a row's, or have been one's, or be unused.
fn Dice.draw_name(edit self, model: Model) -> Text { "r{@rng.below(model.owners.size + 1)}" }

fn Dice.draw_row(edit self, model: Model) -> Text {
  if model.rows.is_empty() or @is_careless() { return @draw_name(model) }
  model.rows[@rng.below(model.rows.size)].name
}

fn Dice.draw_aside_row(edit self, model: Model) -> Text {
  names = model.names_where(is_aside: true)
  if names.is_empty() or @is_careless() { @draw_row(model) } else { @one_of(names) }
}

pub fn Dice.draw_fits(edit self, model: Model) -> Exchange {
  name = @draw_aside_row(model)
  Exchange { request: "FITS {name}", reply: model.fits(name) }
}

fn Dice.draw_letter(edit self, model: Model, name: Str) -> Int {
  count = model.rows[model.find(name) else return 1].columns().size
  1 + @rng.below(if @is_careless() { count + 1 } else { count })
}

fn letter_in(model: Model, name: Str, column: Int?) -> Int? {
  1 + (try model.rows[try model.find(name)].columns().find(try column))
}

fn Dice.draw_blocks(edit self, model: Model, most: Int) -> List<Block> {
  var names = List<Text>()
  for _ in 0..most { names.push_unique(@draw_row(model)) }

  // Where it can, each block starts in the same column as the first.
  lead = model.column(Anchor { row: names[0], letter: @draw_letter(model, names[0]) })
  names.map(row => {
    first = letter_in(model, row, lead) else @draw_letter(model, row)
    Block { row, first, last: first + @one_of([0, 0, 1, 2]) }
  })
}

fn Dice.draw_seen(edit self, model: Model) -> Int? {
  long_ago = @rng.below(model.revision + 1)
  if @is_careless() { return @one_of([0, long_ago, model.revision + 1]) }
  if @rng.below(2) == 0 { none } else { model.revision - @one_of([0, 0, 1, 1, 2, 3, 5]) }
}

fn Dice.draw_cells(edit self) -> Text {
  var cells = List.filled_by(7 + @rng.below(5), _ => @one_of("ACGTR----".bytes))
  cells[4] = 'A'  // A row needs a letter.
  cells.utf8_lossy()
}

fn Dice.draw_clade(edit self, model: Model) -> Clade {
  var clades = model.names_where(is_aside: false).map(name => Clade.tip(name))
  if @is_careless() { _ = clades.pop() }
  if clades.is_empty() or @is_careless() { clades.push(:tip(@draw_row(model))) }
  while clades.size > 1 {
    left = clades.remove(@rng.below(clades.size))
    right = clades.remove(@rng.below(clades.size))
    clades.push(:fork(left, right))
  }

  clades[0]
}

// Pairs each row's name with each of its former ones.
fn ways_to_rename_back(model: Model) -> List<(Text, Text)> {
  var ways = List<(Text, Text)>()
  for row in model.rows {
    for name, owner in model.owners {
      if owner == row.id and name != row.name { ways.push((row.name, name)) }
    }
  }

  ways
}

fn Dice.draw_anchor(edit self, model: Model) -> Anchor {
  row = @draw_row(model)
  Anchor { row, letter: @draw_letter(model, row), offset: @rng.below(5) - 2 }
}

// There are few of these, so that they're often used again.
fn Dice.draw_tree_name(edit self) -> Text { "t{@rng.below(5)}" }

fn Dice.draw_tree(edit self, model: Model) -> Text {
  if model.trees.is_empty() or @is_careless() { return @draw_tree_name() }
  @one_of(model.trees).name
}

fn Dice.draw_note(edit self, model: Model) -> Int {
  ids = model.note_ids()
  if ids.is_empty() or @is_careless() { return 1 + @rng.below(model.revision + 1) }
  @one_of(ids)
}

// ## Edits

fn Dice.draw_edit(edit self, model: Model, kind: Kind) -> Edit {
  row = @draw_row(model)
  match kind {
    :add_row => :add_row(if @is_careless() { row } else { unused_name(model) }, @draw_cells())
    :drop_row => :drop_row(row)
    :slide => :slide(@draw_blocks(model, 1), @draw_anchor(model), @draw_seen(model))
    :slide_together => :slide(@draw_blocks(model, 3), @draw_anchor(model), @draw_seen(model))
    :insert => :insert(@draw_anchor(model), 1 + @rng.below(2), @draw_seen(model))
    :delete => :delete(@draw_anchor(model), 1 + @rng.below(2), @draw_seen(model))
    :add_tree => :add_tree(@draw_tree_name(), @draw_clade(model))
    :drop_tree => :drop_tree(@draw_tree(model), @draw_seen(model))
    :add_note => :add_note(row, @draw_letter(model, row), "note {model.revision + 1}")
    :drop_note => :drop_note(@draw_note(model))
    :set_aside => :set_aside(row)
    :place => :place(@draw_aside_row(model), [])
    :place_beside =>
      :place(@draw_aside_row(model), List.filled_by(1 + @rng.below(3), _ => @draw_row(model)))
    :place_back => :place_back(@draw_aside_row(model))
    :rename_row =>
      :rename_row(row, if @rng.below(4) == 0 { @draw_name(model) } else { unused_name(model) })
    :rename_back => {
      ways = ways_to_rename_back(model)
      (name, former) = if ways.is_empty() { (row, row) } else { @one_of(ways) }
      :rename_row(name, former)
    }
  }
}

// Makes one random edit of this kind in the model.
pub fn Dice.make_edit(edit self, edit model: Model, kind: Kind) -> Exchange {
  var change = @draw_edit(model, kind)

  // Most random edits of these kinds are refused, so half the time this looks for one that isn't.
  if kind is :slide | :slide_together | :delete | :place_back and @rng.below(2) == 0 {
    for _ in 0..40 {
      if model.would_accept(change) { break }
      change = @draw_edit(model, kind)
    }
  }

  Exchange { request: request_for(change), reply: model.answer(change) }
}

fn request_for(change: Edit) -> Text {
  match change {
    :add_row(name, cells) => "ROW {name} {cells}"
    :drop_row(name) => "DROP ROW {name}"
    :rename_row(name, new_name) => "RENAME ROW {name} {new_name}"
    :slide(blocks, anchor, seen) => {
      words = blocks.map(block => "{block.row}:{block.first}..{block.last}")
      "SLIDE {words.join(",")} {anchor_text(anchor)}{seen_text(seen)}"
    }
    :insert(anchor, count, seen) => "INSERT {anchor_text(anchor)} {count}{seen_text(seen)}"
    :delete(anchor, count, seen) => "DELETE {anchor_text(anchor)} {count}{seen_text(seen)}"
    :add_note(row, letter, text) => "NOTE {row}:{letter} {text}"
    :drop_note(id) => "DROP NOTE {id}"
    :add_tree(name, clade) => "TREE {name} {clade.newick()}"
    :drop_tree(name, seen) => "DROP TREE {name}{seen_text(seen)}"
    :set_aside(name) => "ASIDE {name}"
    :place(name, []) => "PLACE {name}"
    :place(name, beside) => "PLACE {name} BESIDE {beside.join(",")}"
    :place_back(name) => "PLACE {name} BACK"
  }
}

fn anchor_text(anchor: Anchor) -> Text {
  "{anchor.row}:{anchor.letter}{if anchor.offset < 0 { "" } else { "+" }}{anchor.offset}"
}

fn seen_text(seen: Int?) -> Text {
  if seen is some(revision) { " SEEN {revision}" } else { "" }
}

test "a few runs have every kind of edit accepted, and refused for each reason" {
  var outcomes = Set<Text>()
  for seed in 0..40 {
    var model = Model(), dice = Dice(u64(seed))
    for kind in dice.draw_plan(60) {
      Exchange { request, reply } = dice.make_edit(edit model, kind)
      if kind == :slide_together and not request.has(',') { continue }  // It only drew one row.
      outcomes.add("{kind.name} {reply.trim().strip_prefix("ERR ") else "ok"}")
    }
  }

  for (kind, words) in [
    ("add_row", "ok exists"),
    ("drop_row", "ok missing trees"),
    ("slide", "ok bad stale missing edge blocked"),
    ("slide_together", "ok bad stale missing edge blocked apart"),
    ("insert", "ok bad stale missing edge"),
    ("delete", "ok bad stale missing edge blocked"),
    ("add_tree", "ok exists species"),
    ("drop_tree", "ok bad stale missing"),
    ("add_note", "ok missing"),
    ("drop_note", "ok missing"),
    ("set_aside", "ok missing aside trees"),
    ("place", "ok missing placed"),
    ("place_beside", "ok missing placed aside"),
    ("place_back", "ok missing placed back"),
    ("rename_row", "ok missing exists"),
    ("rename_back", "ok"),
  ] {
    for word in words.words() { expect outcomes.has("{kind} {word}") }
  }
}
