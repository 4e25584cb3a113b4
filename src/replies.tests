import ./dice { Dice }
import ./helpers { accept, accept_all, send, state_after }
import ./model { Model, Window }

test "a view has the cells and notes inside its region, and every score" {
  var state = state_after([
    "ROW a AC-GT",
    "ROW b -CCGT",
    "ROW c A---T",
    "NOTE a:1 left",
    "NOTE a:3 inside",
    "NOTE a:4 right",
    "TREE t (a,b,c)",
  ])
  expect send(edit state, "VIEW 2 3")
    == "OK 7 6\nSIZE 3 5\nROW a 2 C-G\nNOTE 5 a:3 4 inside\nROW b 1 CCG\nROW c 2 ---\nSCORE t 3 0 0\n"
  expect send(edit state, "VIEW 4 1000 2 1") == "OK 7 3\nSIZE 3 5\nROW b 3 GT\nSCORE t 3 0 0\n"
  for line in ["VIEW 6 1", "VIEW 1 5 4 1"] {
    expect send(edit state, line) == "OK 7 2\nSIZE 3 5\nSCORE t 3 0 0\n"
  }

  for line in ["VIEW 0 1", "VIEW 1 0", "VIEW 1 1001", "VIEW 1 1 0 1", "VIEW 1 1 1 257"] {
    expect send(edit state, line) == "ERR bad\n"
  }
}

test "a frame gives each score's change since that viewer's last frame" {
  var state = state_after(["ROW a GAC--T", "ROW b GAC--T", "TREE t (a,b)"])
  region = Region { first_column: 0, width: 6, first_row: 0, height: 1 }
  viewer = look_up(state, :view(region)).viewer else panic("a view has a viewer")
  accept_all(edit state, ["SLIDE a:3 a:3+2", "SLIDE a:2 a:2+2"])
  expect look_up(state, :refresh(viewer)).text
    == "FRAME 5 3\nSIZE 2 6\nROW a 1 G--ACT\nSCORE t 4 +4 0\n"
}

// Returns the scores that are sent to a viewer who has fallen behind by all of these edits.
fn scores_after_skipping(edits: [Str]) -> List<Text> {
  var state =
    state_after(["ROW a AA-", "ROW b AA-", "ROW c CC-", "ROW d CC-", "TREE t (a,b,(c,d))"])
  region = Region { first_column: 0, width: 3, first_row: 0, height: 1 }
  first = look_up(state, :view(region))
  expect first.text.ends_with("SCORE t 2 0 0\n")

  accept_all(edit state, edits)
  frame = look_up(state, :refresh(first.viewer else panic("a view has a viewer"))).text
  frame.lines().filter_map(line => Text(try line.strip_prefix("SCORE ")))
}

test "a frame doesn't compare a tree with another that had its name" {
  expect scores_after_skipping(["DROP TREE t", "TREE t (a,c,(b,d))"]) == ["t 4 0 0"]
}

test "a frame doesn't compare a tree with one of the same name and shape, but other species" {
  edits = ["DROP TREE t", "DROP ROW d", "ROW e GGG", "TREE t (a,b,(c,e))"]
  expect scores_after_skipping(edits) == ["t 4 0 0"]
}

test "a frame compares a tree that was put back as it was, but not its copy under a new name" {
  edits = ["DROP TREE t", "SLIDE a:2 a:2+1", "TREE u (a,b,(c,d))", "TREE t (a,b,(c,d))"]
  expect scores_after_skipping(edits) == ["u 3 0 0", "t 3 +1 0"]
}

test "a frame compares a tree whatever rows have come and gone aside, even from above its own" {
  var state = state_after(["ROW x TTTT", "ROW a AC--", "ROW b ACGT"])
  expect send(edit state, "ASIDE x") == "OK 4 0\n"
  expect send(edit state, "TREE t (a,b);") == "OK 5 1\nSCORE t 0 0 0\n"

  region = Region { first_column: 0, width: 6, first_row: 0, height: 256 }
  var viewer = look_up(state, :view(region)).viewer else panic("a view has a viewer"), total = 0
  for i, line in ["SLIDE a:2 b:3", "DROP ROW x", "ROW y ACGTAA"] {
    accept(edit state, line)
    if i < 2 and each(true, false) { continue }  // The viewer skips this frame.

    frame = look_up(state, :refresh(viewer))
    viewer = frame.viewer else panic("a frame has a viewer")
    total += frame.text.words().list().last_items(2)[0].to_int() else panic("that's the change")
  }

  expect (state.revision, state.alignment.candidates[0].score, total) == (8, 2, 2)
  expect send(edit state, "DELETE b:4+1 2") == "ERR blocked\n"
}

test "a frame doesn't compare a tree that a row has left" {
  expect scores_after_skipping([each("ASIDE a", "DROP ROW a"), "SLIDE b:2 b:2+1"]) == ["t 2 0 0"]
  expect scores_after_skipping(["DROP ROW a", "ASIDE b"]) == ["t 0 0 0"]
}

test "a frame compares a tree that a row has joined only if it has left again" {
  expect scores_after_skipping(["ROW e GG", "PLACE e"]) == ["t 4 0 0"]
  expect scores_after_skipping(["ROW e GG", "PLACE e", "SLIDE a:2 a:2+1", "ASIDE e"])
    == ["t 3 +1 0"]
}

test "a frame compares a tree only if its species have the names that were seen" {
  slide = "SLIDE a:2 a:2+1"
  expect scores_after_skipping([slide, "RENAME ROW a x"]) == ["t 3 0 0"]
  expect scores_after_skipping([slide, "RENAME ROW a x", "RENAME ROW x a"]) == ["t 3 +1 0"]
  expect scores_after_skipping([slide, "ROW e GG", "RENAME ROW e x"]) == ["t 3 +1 0"]
}

test "frames agree with the model, however many edits a viewer skips" (seed: u64) {
  var state = Workspace()
  var plain = Model()
  var dice = Dice(seed)
  var shown = List<(Viewer, Window, Model)>()
  for kind in dice.draw_plan(20) {
    change = dice.make_edit(edit plain, kind)
    expect send(edit state, change.request) == change.reply

    window = dice.draw_window(plain)
    :view(region) = protocol.parse(window.request()) else panic("that was a view")
    viewer = look_up(state, :view(region)).viewer else panic("a view has a viewer")
    shown.push((viewer, window, plain))
  }

  for (viewer, window, seen) in shown {
    expect look_up(state, :refresh(viewer)).text == plain.frame(window, seen)
  }
}
