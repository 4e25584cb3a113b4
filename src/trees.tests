const abcd: List<Name> = ["a", "b", "c", "d"]
const none_aside = [false; 4]

fn rewritten(newick: Str) -> Text { parse(newick, abcd, none_aside).newick(abcd) }

expect rewritten("((a,b),(c,d));") == "((a,b),(c,d));"
expect rewritten(" ( d, (c, (b,a)) ) ") == "(d,(c,(b,a)));"
expect rewritten("[&U] (a:0.1,b:2e-3,(c:1,d:1)87.5/100:0.25);") == "((a,b),(c,d));"
expect parse("a;", ["a"], [false]) == :leaf(0)

test "a tree has to name every species once" {
  newick = each("(a,(b,c));", "((a,b),(c,c));", "((a,b),(c,e));", "((a,b),(c,d),a);")
  expect parse(newick, abcd, none_aside) fails Refusal.species
  expect parse("a;", [], []) fails Refusal.species
}

test "a tree has to be well formed, with two branches at each fork" {
  newick = each(
    "",
    "(a,b,c,d);",
    "(a,(b,c,d));",
    "((a),(b,(c,d)));",
    "((a,b),(c,d);",
    "((a,b),(c,d));x",
    "((a,b),(c,d:));",
    "((a,b),(c,d))[",
    "(".repeat(60_000),
  )
  expect parse(newick, abcd, none_aside) fails Refusal.newick
}

test "the deepest tree is read and written" {
  species: List<Name> = List.filled_by(max_rows, i => "r{i}")
  var newick = "r0"
  for i in 1..max_rows { newick = "({newick},r{i})" }
  expect parse(newick, species, [false; max_rows]).newick(species) == "{newick};"
}

test "a row leaves by having its fork replaced with that fork's other branch" {
  tree = parse("(a,((b,c),d));", abcd, none_aside)
  for row, rest in ["((b,c),d);", "(a,(c,d));", "(a,(b,d));", "(a,(b,c));"] {
    expect tree.without(row).newick(abcd) == rest
  }
}
