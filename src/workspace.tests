import sim
import tasks
import ./dice { Dice }
import ./helpers { accept, accept_all, grid, send, state_after }
import ./model { Model }

fn reloaded(state: Workspace) -> Workspace {
  var loaded = Workspace()
  state.each_row(saved => loaded.restore(saved))
  loaded
}

test "random edits agree with the model, and a snapshot holds all of the result" (seed: u64) {
  var state = Workspace(), plain = Model(), dice = Dice(seed)
  for kind in dice.draw_plan(60) {
    change = dice.make_edit(edit plain, kind)
    expect send(edit state, change.request) == change.reply

    window = dice.draw_window(plain)
    fits = dice.draw_fits(plain)
    for query in [plain.view(window), fits] + plain.listings() {
      expect send(edit state, query.request) == query.reply
    }

    expect reloaded(state) == state
  }
}

test "a snapshot keeps dropped names, and the columns that a dropped row left empty" {
  state = state_after(["ROW a ACGT", "ROW b AC", "DROP ROW a", "TREE t b;"])
  expect reloaded(state) == state
}

test "loading stops at a row, a note or a tree that doesn't fit with the rest" {
  misfit = each(
    Saved.row("a", ['C']),
    :note("a", Note { id: NoteId(2), letter: 1, text: "past the end" }),
    :tree("t", "(a,b);"),
    :aside("b"),
    :first_name("a", "b"),
    :departure("a", Map()),
    :tree_added("t", 1),
  )
  sim.allow_panics(1)
  expect tasks.isolated(() => {
    var state = state_after(["ROW a A"])
    state.restore(misfit)
  }) fails tasks.StopReport { .. }
}

test "loading stops at two rows whose names belong to one" {
  sim.allow_panics(1)
  expect tasks.isolated(() => {
    var state = state_after(["ROW a A", "RENAME ROW a b"])
    state.restore(:row("a", ['C']))
  }) fails tasks.StopReport { .. }
}

fn with_room_for_one_drop() -> Workspace {
  var state = Workspace()
  for i in 0..99_999 { state.restore(:retired_name("r{i}")) }
  state
}

test "only so many rows can be dropped" {
  var state = with_room_for_one_drop()
  accept_all(edit state, ["ROW a A", "ROW b A", "DROP ROW a"])
  expect send(edit state, "DROP ROW b") == "ERR full\n"
  expect send(edit state, "DROP ROW z") == "ERR missing\n"

  accept(edit state, "TREE t b;")
  expect send(edit state, "DROP ROW b") == "ERR trees\n"
}

// ## Edits that say what their sender saw

test "a block, an offset and a count are all stale once columns have come or gone" {
  var state = state_after(["ROW a AC----", "ROW b TTACGT", "INSERT a:2 1"])
  for (line, reply) in [
    ("SLIDE a:1..2 b:3 SEEN 2", "ERR stale"),
    ("INSERT b:1+2 1 SEEN 2", "ERR stale"),
    ("DELETE b:1 1 SEEN 2", "ERR stale"),
    ("DELETE b:1 1 SEEN 3", "ERR blocked"),
    ("DELETE a:1+1 1 SEEN 3", "OK 4 0"),
    ("SLIDE a:1..2 b:3 SEEN 2", "ERR stale"),
    ("SLIDE a:1..2 b:3 SEEN 3", "ERR stale"),
    ("SLIDE a:1..2 b:3 SEEN 4", "OK 5 0"),
  ] {
    expect send(edit state, line) == "{reply}\n"
  }

  expect grid(state) == "--AC-- TTACGT"
}

test "a slide makes any edit that names one of its rows stale, even once it's reversed" {
  var state = state_after(["ROW a A-", "ROW b C-", "ROW c G-", "ROW d T-"])
  accept_all(edit state, ["SLIDE c:1,d:1 a:1+1", "SLIDE c:1,d:1 a:1"])
  for line in ["SLIDE a:1,d:1 b:1+1", "SLIDE a:1 d:1+1", "INSERT d:1 1", "DELETE d:1+1 1"] {
    expect send(edit state, "{line} SEEN 4") == "ERR stale\n"
  }

  accept(edit state, "SLIDE a:1,b:1 b:1+1 SEEN 4")
}

test "adding a longer row, or dropping one, doesn't make an edit of the others stale" {
  var state = state_after(["ROW a A-", "ROW b CC", "ROW c GGGG", "DROP ROW b"])
  accept(edit state, "SLIDE a:1 a:1+1 SEEN 1")
  expect grid(state) == "-A-- GGGG"
}

test "a row that has been dropped is stale if it moved first, and otherwise missing" {
  var state = state_after(["ROW a A-", "ROW b CC", "SLIDE a:1 b:2", "DROP ROW a"])
  if each(false, true) { state = reloaded(state) }
  expect send(edit state, "INSERT a:1 1 SEEN 2") == "ERR stale\n"
  expect send(edit state, "INSERT a:1 1 SEEN 3") == "ERR missing\n"
}

test "only a malformed request is refused for something else before it's stale" {
  var state = state_after(["ROW a AC", "ROW b GT", "INSERT a:1 1"])
  for (line, refusal) in [
    ("SLIDE z:1 b:1", "missing"),
    ("SLIDE a:2 b:2+1", "edge"),
    ("SLIDE a:1 b:2", "blocked"),
    ("SLIDE a:1,b:2 b:1", "apart"),
    ("INSERT a:1 32768", "full"),
  ] {
    expect send(edit state, "{line} SEEN 2") == "ERR stale\n"
    expect send(edit state, "{line} SEEN 3") == "ERR {refusal}\n"
    expect send(edit state, "{line} SEEN 4") == "ERR bad\n"
    expect send(edit state, "{line} SEEN 2 2") == "ERR args\n"
  }

  expect send(edit state, "SLIDE a:0 b:1 SEEN 2") == "ERR bad\n"
}

test "in a snapshot that doesn't say what changed when, every earlier revision is stale" {
  var state = Workspace()
  for saved in [
    Saved.revision(5),
    :retired_name("gone"),
    :row("a", copy "AC----".bytes),
    :row("b", copy "TTACGT".bytes),
    :tree("t", "(a,b);"),
  ] {
    state.restore(saved)
  }

  expect state.alignment.is_aside == [false, false]
  expect send(edit state, "NOTE a:1 upgraded") == "OK 6 1\nSCORE t 2 0 0\n"
  if each(false, true) { state = reloaded(state) }
  expect send(edit state, "SLIDE a:1..2 b:3 SEEN 4") == "ERR stale\n"
  expect send(edit state, "INSERT gone:1 1 SEEN 4") == "ERR stale\n"
  expect send(edit state, "INSERT gone:1 1 SEEN 5") == "ERR missing\n"
  expect send(edit state, "SLIDE a:1..2 b:3 SEEN 5") == "OK 7 1\nSCORE t 0 -2 0\n"
  expect send(edit state, "DROP TREE t SEEN 4") == "ERR stale\n"
  expect send(edit state, "DROP TREE t SEEN 5") == "OK 8 0\n"
}

// ## Going back

test "dropping a row that's aside only strands the rows that left before it" {
  var state = state_after(["ROW a A", "ROW b C", "ROW c G", "ROW d T", "ROW e A"])
  accept_all(edit state, [
    "TREE t ((e,(a,d)),(c,b))",
    "ASIDE c",
    "ASIDE a",
    "ASIDE e",
    "DROP ROW a",
  ])

  accept_all(edit state, ["ROW late A", "DROP ROW late", "RENAME ROW e E"])
  if each(false, true) { state = reloaded(state) }
  accept(edit state, "PLACE E BACK")
  expect send(edit state, "TREES") == "OK 14 1\nTREE t 2 ((E,d),b);\n"
  expect send(edit state, "PLACE c BACK") == "ERR back\n"
}

test "a row that joins prevents going back, even if it leaves again" {
  var state = state_after(["ROW a A", "ROW b C", "TREE t (a,b)", "ROW c G", "ASIDE a"])
  accept_all(edit state, ["PLACE c", "ASIDE c"])
  expect send(edit state, "PLACE a BACK") == "ERR back\n"
  accept(edit state, "PLACE c BACK")
  expect send(edit state, "PLACE a BACK") == "ERR back\n"
}

test "in a snapshot that doesn't say where a row was, it was never set aside" {
  var state = Workspace()
  for saved in [
    Saved.revision(4),
    :row("a", ['A']),
    :aside("a"),
    :row("b", ['C']),
    :tree("t", "b;"),
  ] {
    state.restore(saved)
  }

  expect send(edit state, "PLACE a BACK") == "ERR back\n"
}

// ## Renaming

test "a renamed row keeps its position, cells, notes and branches, and loses its old name" {
  var state = state_after(["ROW a A-C", "ROW b AGT", "TREE a (b,a)", "NOTE a:2 a is odd"])
  expect send(edit state, "RENAME ROW a A") == "OK 5 1\nSCORE a 2 0 0\n"
  if each(false, true) { state = reloaded(state) }
  expect send(edit state, "EXPORT") == "OK 5 4\n>A\nA-C\n>b\nAGT\n"
  expect send(edit state, "TREES") == "OK 5 1\nTREE a 2 (b,A);\n"
  expect send(edit state, "NOTES") == "OK 5 1\nNOTE 4 A:2 3 a is odd\n"

  expect send(edit state, "TREE t (a,b)") == "ERR species\n"
  for line in ["SLIDE a:2 b:2", "NOTE a:1 x", "FITS a", "DROP ROW a", "RENAME ROW a A"] {
    expect send(edit state, line) == "ERR missing\n"
  }
}

test "no row can have a name that was another's, even once that row is dropped" {
  var state = state_after(["ROW a A", "ROW x C", "ROW gone G", "DROP ROW gone"])
  accept_all(edit state, ["RENAME ROW a b", "RENAME ROW b c", "RENAME ROW x y"])
  if each(false, true) { accept(edit state, "DROP ROW c") }
  if each(false, true) { state = reloaded(state) }

  before = copy state
  for name in ["a", "b", "c", "gone"] {
    expect send(edit state, "ROW {name} T") == "ERR exists\n"
    expect send(edit state, "RENAME ROW y {name}") == "ERR exists\n"
    expect send(edit state, "RENAME ROW z {name}") == "ERR missing\n"
  }

  expect state == before
}

test "a row can take back any name that it had, but not the one that it has" {
  var state = state_after(["ROW a A", "RENAME ROW a b", "RENAME ROW b c"])
  if each(false, true) { state = reloaded(state) }
  expect send(edit state, "RENAME ROW c c") == "ERR exists\n"
  accept_all(edit state, ["RENAME ROW c a", "RENAME ROW a c", "RENAME ROW c b"])
  expect send(edit state, "EXPORT") == "OK 6 2\n>b\nA\n"
}

test "a rename makes nothing stale, and what was stale stays so under either name" {
  var state = state_after(["ROW a A--", "ROW b CCC", "SLIDE a:1 b:2", "RENAME ROW a x"])
  if each(false, true) { state = reloaded(state) }
  for line in ["SLIDE x:1 b:3", "SLIDE b:1 x:1-1", "INSERT x:1 1", "DELETE x:1 1", "INSERT a:1 1"] {
    expect send(edit state, "{line} SEEN 2") == "ERR stale\n"
  }

  expect send(edit state, "SLIDE a:1 b:3 SEEN 3") == "ERR missing\n"
  expect send(edit state, "SLIDE x:1 b:3 SEEN 3") == "OK 5 0\n"

  // It moved while it had another name.
  accept(edit state, "RENAME ROW x a")
  expect send(edit state, "INSERT a:1 1 SEEN 4") == "ERR stale\n"
  expect send(edit state, "INSERT a:1 1 SEEN 5") == "OK 7 0\n"
}

test "renames don't count toward the limit on dropped rows, and aren't held to it" {
  var state = with_room_for_one_drop()
  accept_all(edit state, ["ROW a A", "ROW b A", "RENAME ROW a x", "DROP ROW x", "RENAME ROW b y"])

  expect send(edit state, "DROP ROW y") == "ERR full\n"
}

test "only so many renames can give a row a new name, but it can still take back a former one" {
  set_time_limit(120s)
  var state = state_after(["ROW a AC--", "ROW b AC--", "RENAME ROW a n1"])
  for i in 1..100_000 { accept(edit state, "RENAME ROW n{i} n{i + 1}") }
  for _ in 0..2 {
    for (names, refusal) in [
      ("n100000 x", "full"),
      ("b x", "full"),
      ("b n1", "exists"),
      ("b b", "exists"),
      ("n100000 b", "exists"),
      ("z x", "missing"),
    ] {
      expect send(edit state, "RENAME ROW {names}") == "ERR {refusal}\n"
    }

    state = reloaded(state)
  }

  expect send(edit state, "RENAME ROW n100000 a") == "OK 100003 0\n"
  accept_all(edit state, ["ROW x AC", "DROP ROW a"])
  expect send(edit state, "RENAME ROW b y") == "ERR full\n"
}

test "random edits agree with the model, from a snapshot that's near or over the limit on renames" {
  set_time_limit(120s)
  new_names = each(99_998, 100_005)
  var start = Workspace()
  for i in 0..new_names { start.restore(:first_name("n{i}", "dropped")) }
  for seed in 0..10 {
    var state = copy start, plain = Model(new_names), dice = Dice(u64(seed))
    for kind in dice.draw_plan(100) {
      change = dice.make_edit(edit plain, kind)
      expect send(edit state, change.request) == change.reply
    }
  }
}
