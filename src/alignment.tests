import ./helpers { accept, accept_all, four_specimens, grid, send, state_after, with_late_specimen }

test "a block slides either way, and keeps the gaps inside it" {
  var state = state_after(["ROW a AC-G--T", "ROW b ACGTACG"])
  accept(edit state, "SLIDE a:2..3 b:4")
  expect grid(state) == "A--C-GT ACGTACG"
  accept(edit state, "SLIDE a:2 a:2-2")
  expect grid(state) == "AC---GT ACGTACG"
  accept(edit state, "SLIDE a:3..4 b:1+2")
  expect grid(state) == "ACGT--- ACGTACG"
}

test "blocks in several rows slide together, or not at all" {
  var state = state_after(["ROW a AC--", "ROW b G-T-"])
  expect send(edit state, "SLIDE a:1..2,b:1 a:1+2") == "ERR blocked\n"
  expect grid(state) == "AC-- G-T-"
  accept(edit state, "SLIDE a:1..2,b:1 a:1+1")
  expect grid(state) == "-AC- -GT-"
}

test "a slide goes to the letter that it names, even if that has moved since" {
  var state = state_after(["ROW a G----", "ROW b --G--"])
  accept_all(edit state, ["SLIDE b:1 b:1+2", "SLIDE a:1 b:1"])
  expect grid(state) == "----G ----G"
}

test "when two people make the same correction, it's made once" {
  var state = state_after(["ROW a GT----", "ROW b -GT---"])
  for _ in 0..2 { accept(edit state, "SLIDE a:1..2 b:1") }
  expect grid(state) == "-GT--- -GT---"
}

test "columns of gaps are inserted and deleted beside a letter, wherever it is by then" {
  var state = state_after(["ROW a AC-G", "ROW b ACTG"])
  accept(edit state, "INSERT a:1 2")
  expect grid(state) == "--AC-G --ACTG"
  accept(edit state, "INSERT b:3 1")
  expect grid(state) == "--AC--G --AC-TG"
  accept(edit state, "INSERT a:3+1 1")
  expect grid(state) == "--AC--G- --AC-TG-"
  accept_all(edit state, ["DELETE a:1-2 2", "DELETE b:4+1 1"])
  expect grid(state) == "AC--G AC-TG"
}

// The claims and the other tests name these limits, so only this holds them to README.md's numbers.
expect (max_rows, max_columns, max_trees, max_notes) == (256, 32_768, 32, 10_000)

test "the alignment can grow to its limits, and no further" {
  var state = state_after(["ROW a A", "INSERT a:1 {max_columns - 1}"])
  expect send(edit state, "INSERT a:1 1") == "ERR full\n"
  accept_all(edit state, ["SLIDE a:1 a:1-{max_columns - 1}", "DELETE a:1+1 {max_columns - 1}"])
  expect grid(state) == "A"

  for i in 1..max_rows { accept(edit state, "ROW r{i} A") }
  expect send(edit state, "ROW last A") == "ERR full\n"
}

test "a name of up to 64 characters works wherever a name can go" {
  name = each("1", "L.catta_2-b", "a..b", "n".repeat(64))
  var state = state_after([
    "ROW {name} A-",
    "TREE {name} {name}:0.5;",
    "NOTE {name}:1 x",
    "SLIDE {name}:1..1 {name}:1+1",
  ])
  expect grid(state) == "-A"
  expect send(edit state, "TREES") == "OK 4 1\nTREE {name} 0 {name};\n"
  expect send(edit state, "TREE {"n".repeat(65)} {name};") == "ERR bad\n"
}

test "a row can hold every IUPAC letter, and keeps its case" {
  cells = "ACGTURYSWKMBDHVN-acgturyswkmbdhvn"
  expect grid(state_after(["ROW a {cells}"])) == cells
}

test "a refused edit is told why, and changes nothing" {
  var state = state_after(["ROW a A-CG-", "ROW b ACGTA"])
  before = copy state
  for (line, refusal) in [
    ("", "unknown"),
    ("ROW c", "args"),
    ("ROW c ACXT", "bad"),
    ("ROW c AC?T", "bad"),
    ("ROW c ---", "bad"),
    ("ROW c:1 A", "bad"),
    ("ROW c {"A".repeat(max_columns + 1)}", "full"),
    ("SLIDE a:1", "args"),
    ("SLIDE a b:1", "bad"),
    ("SLIDE a:0 b:1", "bad"),
    ("SLIDE a:2..1 b:1", "bad"),
    ("SLIDE a:1,a:2 b:1", "bad"),
    ("SLIDE a:1, b:1", "bad"),
    ("SLIDE a:1 b:1+", "bad"),
    ("SLIDE a:1 b:1+-1", "bad"),
    ("SLIDE a:1 b:1+99999999999999999999", "bad"),
    ("SLIDE a:1 b:1+{max_columns + 1}", "bad"),
    ("SLIDE c:1 b:1", "missing"),
    ("SLIDE a:1..4 b:1", "missing"),
    ("SLIDE a:1 b:6", "missing"),
    ("SLIDE a:1 b:1-1", "edge"),
    ("SLIDE a:2..3 b:5", "edge"),
    ("SLIDE a:1,b:2 a:1", "apart"),
    ("SLIDE a:1 b:3", "blocked"),
    ("SLIDE a:1 b:5", "blocked"),
    ("SLIDE a:3 b:2", "blocked"),
    ("INSERT a:1 0", "bad"),
    ("INSERT a:1 {max_columns + 1}", "bad"),
    ("INSERT a:1-1 1", "edge"),
    ("INSERT b:5+2 1", "edge"),
    ("DELETE a:1-1 1", "edge"),
    ("DELETE b:5 2", "edge"),
    ("DELETE a:1+1 1", "blocked"),
    ("TREE t", "args"),
    ("TREE t (a,b", "newick"),
    ("TREE t (a,c);", "species"),
    ("DROP TREE t", "missing"),
  ] {
    expect send(edit state, line) == "ERR {refusal}\n"
    expect state == before
  }
}

test "an edit's reply says how it changed the support for each tree" {
  var state = state_after(["ROW a AC-T", "ROW b A-CT", "ROW c GC-T", "ROW d G-CT"])
  expect send(edit state, "TREE ab ((a,b),(c,d));") == "OK 5 1\nSCORE ab 5 0 0\n"
  expect send(edit state, "TREE  ac  ((a, c), (b, d));")
    == "OK 6 2\nSCORE ab 5 0 1\nSCORE ac 4 0 0\n"
  expect send(edit state, "SLIDE b:2,d:2 a:2") == "OK 7 2\nSCORE ab 1 -4 0\nSCORE ac 2 -2 1\n"
  expect send(edit state, "INSERT a:2 3") == "OK 8 2\nSCORE ab 1 0 0\nSCORE ac 2 0 1\n"
  expect send(edit state, "SLIDE a:2 a:1+1") == "OK 9 2\nSCORE ab 3 +2 0\nSCORE ac 4 +2 1\n"
  expect send(edit state, "DROP TREE ab") == "OK 10 1\nSCORE ac 4 0 0\n"
  expect send(edit state, "TREES") == "OK 10 1\nTREE ac 4 ((a,c),(b,d));\n"
}

test "trees have different names and a limit" {
  var state = state_after(["ROW a A", "ROW b C", "TREE t0 (a,b)"])
  expect send(edit state, "TREE t0 (b,a)") == "ERR exists\n"
  for i in 1..max_trees { accept(edit state, "TREE t{i} (a,b)") }
  expect send(edit state, "TREE last (a,b)") == "ERR full\n"
}

test "refusals keep their order at the limits" {
  var state = state_after(["ROW a A"])
  for i in 1..=32 { accept(edit state, "TREE t{i} a;") }
  expect send(edit state, "TREE t1 (") == "ERR exists\n"
  expect send(edit state, "TREE x (") == "ERR full\n"
  expect send(edit state, "TREE x z;") == "ERR full\n"

  accept_all(edit state, ["ROW b A", "RENAME ROW b c"])
  for i in 0..254 { accept(edit state, "ROW r{i} A") }
  expect send(edit state, "ROW a X") == "ERR bad\n"
  expect send(edit state, "ROW a A") == "ERR exists\n"
  expect send(edit state, "ROW b A") == "ERR exists\n"
  expect send(edit state, "ROW x A") == "ERR full\n"
}

test "a dropped row takes its notes with it, and its name can't be used again" {
  var state = state_after(["ROW a ACGT", "ROW b AC", "NOTE a:1 x", "TREE t (a,b)", "DROP ROW a"])
  expect grid(state) == "AC--"
  expect send(edit state, "NOTES") == "OK 5 0\n"
  expect send(edit state, "DROP ROW a") == "ERR missing\n"
  expect send(edit state, "ROW a TTTT") == "ERR exists\n"
}

test "the columns go with the last row" {
  expect grid(state_after(["ROW a ACGT", "ROW b AC", "DROP ROW a", "DROP ROW b", "ROW c G"])) == "G"
}

// ## Joining and leaving

test "lining up a late specimen changes no score, but changes where it fits" {
  var state = state_after(four_specimens)
  expect send(edit state, "ROW e GGGTC") == "OK 7 2\nSCORE ab 8 0 0\nSCORE ac 10 0 2\n"
  accept(edit state, "NOTE e:1 late")
  expect send(edit state, "VIEW 1 6 4 2").lines() == [
    "OK 8 7",
    "SIZE 5 6",
    "ROW d 1 GGGGTT",
    "ROW e 1 GGGTC-",
    "ASIDE e",
    "NOTE 8 e:1 1 late",
    "SCORE ab 8 0 0",
    "SCORE ac 10 0 2",
  ]
  expect send(edit state, "FITS e") == "OK 8 2\nFIT ab 9 +1 3 (a,b)\nFIT ac 11 +1 3 a\n"
  expect send(edit state, "SLIDE e:1..5 d:2") == "OK 9 2\nSCORE ab 8 0 0\nSCORE ac 10 0 2\n"
  expect send(edit state, "FITS e") == "OK 9 2\nFIT ab 8 0 3 (a,b)\nFIT ac 10 0 1 (a,c)\n"
  expect send(edit state, "EXPORT").ends_with(">e\n-GGGTC\n")
}

test "a specimen joins each tree where it fits best, and leaves them as they were" {
  var state = state_after(with_late_specimen)
  expect send(edit state, "PLACE e") == "OK 10 2\nSCORE ab 8 0 0\nSCORE ac 10 0 2\n"
  expect not send(edit state, "VIEW 1 6 4 2").contains("ASIDE")
  expect send(edit state, "TREES")
    == "OK 10 2\nTREE ab 8 (((a,b),e),(c,d));\nTREE ac 10 (((a,c),e),(b,d));\n"

  expect send(edit state, "SLIDE e:1 d:1 SEEN 9") == "OK 11 2\nSCORE ab 9 +1 0\nSCORE ac 11 +1 2\n"
  expect send(edit state, "ASIDE e") == "OK 12 2\nSCORE ab 8 -1 0\nSCORE ac 10 -1 2\n"
  expect send(edit state, "TREES")
    == "OK 12 2\nTREE ab 8 ((a,b),(c,d));\nTREE ac 10 ((a,c),(b,d));\n"
  expect send(edit state, "NOTES") == "OK 12 1\nNOTE 8 e:1 1 late\n"
  accept(edit state, "SLIDE e:1 d:2 SEEN 11")
}

test "a specimen can join at the smallest branch that holds some species" {
  var state = state_after(with_late_specimen)
  accept(edit state, "PLACE e BESIDE {each("a,b", "b,a,a", "a,".repeat(30_000) + "b")}")
  expect send(edit state, "TREES")
    == "OK 10 2\nTREE ab 8 (((a,b),e),(c,d));\nTREE ac 10 (((a,c),(b,d)),e);\n"

  expect send(edit state, "DROP ROW a") == "OK 11 2\nSCORE ab 7 -1 1\nSCORE ac 6 -4 0\n"
  expect send(edit state, "TREES")
    == "OK 11 2\nTREE ab 7 ((b,e),(c,d));\nTREE ac 6 ((c,(b,d)),e);\n"
  expect send(edit state, "ROW a AAAA") == "ERR exists\n"
}

test "a refused join or leave is told why, and changes nothing" {
  var state = state_after(with_late_specimen)
  before = copy state
  for (line, refusal) in [
    ("PLACE", "args"),
    ("PLACE e BESIDE", "args"),
    ("PLACE e BESIDE a b", "args"),
    ("PLACE e SEEN 9", "args"),
    ("PLACE e BESIDE a SEEN 9", "args"),
    ("ASIDE a SEEN 9", "args"),
    ("FITS e BESIDE a", "args"),
    ("PLACE e BESIDE a,,b", "bad"),
    ("PLACE z BESIDE a,", "bad"),
    ("FITS e:1", "bad"),
    ("PLACE a BESIDE z", "missing"),
    ("PLACE e BESIDE e,z", "missing"),
    ("FITS z", "missing"),
    ("ASIDE z", "missing"),
    ("DROP ROW z", "missing"),
    ("PLACE a", "placed"),
    ("PLACE a BESIDE e", "placed"),
    ("FITS a", "placed"),
    ("ASIDE e", "aside"),
    ("PLACE e BESIDE e", "aside"),
    ("TREE x ((a,b),(c,(d,e)));", "species"),
  ] {
    expect send(edit state, line) == "ERR {refusal}\n"
    expect state == before
  }
}

test "a tree can shrink to one species, and with no trees a row only changes sides" {
  var state = state_after(["ROW x TTTT", "ROW a AC--", "ROW b ACGT", "ASIDE x", "TREE t (a,b);"])
  accept_all(edit state, ["SLIDE a:2 b:3", "DROP ROW x", "ROW y ACGTAA"])
  for (line, reply) in [
    ("ASIDE a", "OK 9 1\nSCORE t 0 -2 0"),
    ("TREES", "OK 9 1\nTREE t 0 b;"),
    ("ASIDE b", "ERR trees"),
    ("DROP ROW b", "ERR trees"),
    ("FITS a", "OK 9 1\nFIT t 2 +2 1 b"),
    ("DROP TREE t", "OK 10 0"),
    ("FITS a", "OK 10 0"),
    ("ROW z AC", "OK 11 0"),
    ("PLACE a", "OK 12 0"),
  ] {
    expect send(edit state, line) == "{reply}\n"
  }

  expect send(edit state, "VIEW 1 1").lines().filter(line => line.starts_with("ASIDE "))
    == ["ASIDE y"]
}

test "a row that's set aside leaves every tree, and keeps its cells and notes" {
  var state = state_after(["ROW a AAC", "ROW b AAT", "ROW c GGC", "NOTE c:1 odd"])
  accept_all(edit state, ["TREE t ((a,b),c);", "TREE u (a,(c,b));"])
  expect send(edit state, "ASIDE c") == "OK 7 2\nSCORE t 1 -2 0\nSCORE u 1 -2 0\n"
  expect send(edit state, "TREES") == "OK 7 2\nTREE t 1 (a,b);\nTREE u 1 (a,b);\n"
  expect send(edit state, "VIEW 1 3 3 1").lines()[2..5]
    == ["ROW c 1 GGC", "ASIDE c", "NOTE 4 c:1 1 odd"]

  expect send(edit state, "ASIDE c") == "ERR aside\n"
  expect send(edit state, "TREE v ((a,b),c);") == "ERR species\n"
  expect send(edit state, "TREE v (a,c);") == "ERR species\n"
  accept(edit state, "TREE v (b,a);")
}

test "a row starts aside only if there are trees, and stays so when they're dropped" {
  var state = state_after(["ROW a AC", "ROW b AG", "TREE t (a,b);"])
  expect send(edit state, "ROW c TTTT") == "OK 4 1\nSCORE t 1 0 0\n"
  accept_all(edit state, ["DROP TREE t", "ROW d A"])
  expect state.alignment.is_aside == [false, false, true, false]
  expect grid(state) == "AC-- AG-- TTTT A---"
}

test "a dropped row leaves every tree, and the rows after it keep their places" {
  var state = state_after(["ROW a A", "ROW b C", "ROW c G", "TREE t (c,(a,b));", "ROW d T"])
  expect send(edit state, "DROP ROW a") == "OK 6 1\nSCORE t 1 -1 0\n"
  expect send(edit state, "TREES") == "OK 6 1\nTREE t 1 (c,b);\n"
  expect state.alignment.is_aside == [false, false, true]

  accept(edit state, "DROP ROW c")
  expect send(edit state, "DROP ROW b") == "ERR trees\n"
  accept(edit state, "DROP ROW d")
}

test "the last species can only be set aside if there are no trees" {
  var state = state_after(["ROW a A", "TREE t a;"])
  expect send(edit state, "ASIDE a") == "ERR trees\n"
  accept_all(edit state, ["DROP TREE t", "ASIDE a"])
  expect send(edit state, "TREE t a;") == "ERR species\n"
}

// ## Unread ends

test "partial sequences don't seem related just for being short" {
  ending = each("", "--------", "NNNNNNNN")
  var state = state_after([
    "ROW a AAAACCCCCCCC",
    "ROW b AAAA{ending}",
    "ROW c GGGGCCCCCCCC",
    "ROW d GGGG{ending}",
    "TREE ab ((a,b),(c,d));",
  ])
  expect send(edit state, "TREE bd ((a,c),(b,d));") == "OK 6 2\nSCORE ab 4 0 0\nSCORE bd 8 0 4\n"
  expect send(edit state, "EXPORT").contains(">b\nAAAA{ending.pad_end(8, '-')}\n")
}

test "a slide turns unread cells into gaps that count, and back" {
  var state = state_after(["ROW a AAAAAA", "ROW b --AA--"])
  for (line, score) in [
    ("TREE t (a,b);", "0 0"),
    ("SLIDE b:1 a:1", "2 +2"),
    ("SLIDE b:2 a:6", "4 +2"),
    ("INSERT a:3 2", "4 0"),
    ("SLIDE b:1 a:5", "0 -4"),
  ] {
    expect send(edit state, line).lines()[1..] == ["SCORE t {score} 0"]
  }

  expect grid(state) == "AA--AAAA ------AA"
}

test "an unread cell matches a gap, and an N doesn't" {
  var state = state_after(["ROW a A-A", "ROW b A--", "ROW c ANA"])
  expect send(edit state, "TREE t (a,b,c);") == "OK 4 1\nSCORE t 1 0 0\n"

  accept_all(edit state, ["DROP TREE t", "DROP ROW c"])
  expect send(edit state, "TREE t (a,b);") == "OK 7 1\nSCORE t 0 0 0\n"
}

// ## Where anchoring stops without SEEN
// Where these have several edits, the later ones come from someone who hasn't seen the first.

fn grid_after(edits: [Str]) -> Text {
  var state = state_after(["ROW a AG---", "ROW b AG---", "ROW c ACCGT"])
  accept_all(edit state, edits)
  grid(state)
}

test "a slide is refused if someone has moved its blocks apart since" {
  var state = state_after(["ROW a AG---", "ROW b AG---", "ROW c ACCGT"])
  accept(edit state, each("SLIDE a:2 c:3", "SLIDE a:2 c:4", "SLIDE b:2 c:3"))
  before = copy state
  expect send(edit state, "SLIDE a:2,b:2 c:4") == "ERR apart\n"
  expect state == before
}

test "blocks that start in different columns take a slide each, since an insert could part them" {
  var state = state_after(["ROW a G-----", "ROW b --T---", "ROW c AGCTAA"])
  expect send(edit state, "SLIDE a:1,b:1 c:2") == "ERR apart\n"
  accept_all(edit state, ["INSERT c:2 1", "SLIDE a:1 c:2", "SLIDE b:1 c:4"])
  expect grid(state) == "--G---- ----T-- A-GCTAA"
}

test "a slide's blocks all land if they have only moved together since" {
  expect grid_after(["SLIDE a:2,b:2 c:4"]) == "A--G- A--G- ACCGT"
  expect grid_after(["SLIDE a:2,b:2 c:3", "SLIDE a:2,b:2 c:4"]) == "A--G- A--G- ACCGT"
  expect grid_after(["INSERT c:2 1", "SLIDE a:2,b:2 c:4"]) == "A---G- A---G- A-CCGT"
}

test "a slide for each row lands them all, whichever has moved since" {
  unseen = each("SLIDE a:2 c:3", "SLIDE b:2 c:3")
  expect grid_after([unseen, "SLIDE a:2 c:4", "SLIDE b:2 c:4"]) == "A--G- A--G- ACCGT"
}

test "an offset counts columns that have been inserted since" {
  expect grid_after(["INSERT c:2 1", "SLIDE a:2 c:1+3"]) == "A--G-- A-G--- A-CCGT"
}

test "a block takes along the gaps that have been put inside it since" {
  expect grid_after(["SLIDE a:2 c:3", "SLIDE a:1..2 c:3"]) == "--A-G AG--- ACCGT"
}
