import sim
import tasks
import ./helpers { accept, send }
import ./model { Model, Window }

fn reloaded(state: Workspace) -> Workspace {
  var loaded = Workspace()
  state.each_row(saved => loaded.restore(saved))
  loaded
}

test "random edits agree with the model, and a snapshot holds all of the result" (seed: u64) {
  var state = Workspace(), plain = Model(seed)
  for kind in plain.random_plan(60) {
    change = plain.random_edit(kind)
    expect send(edit state, change.request) == change.reply

    windows = [Window { column: 1, width: 1000 }, plain.random_window()]
    for query in windows.map(window => plain.view(window)) + plain.listings() {
      expect send(edit state, query.request) == query.reply
    }

    expect reloaded(state) == state
  }
}

test "a snapshot keeps retired names, and the columns that a dropped row left empty" {
  state = helpers.state_after(["ROW a ACGT", "ROW b AC", "DROP ROW a", "TREE t b;"])
  expect reloaded(state) == state
}

test "loading stops at a row, a note or a tree that doesn't fit with the rest" {
  misfit = each(
    Saved.row("a", ['C']),
    :note("a", Note { id: NoteId(2), letter: 1, text: "past the end" }),
    :tree("t", "(a,b);"),
  )
  sim.allow_panics(1)
  expect tasks.isolated(() => {
    var state = helpers.state_after(["ROW a A"])
    state.restore(misfit)
  }) fails tasks.StopReport { .. }
}

test "only so many names can be retired" {
  var state = Workspace { retired_names: Set.of(List.filled_by(99_999, i => Name("r{i}"))) }

  for line in ["ROW a A", "ROW b A", "DROP ROW a"] { accept(edit state, line) }
  expect send(edit state, "DROP ROW b") == "ERR full\n"
}
