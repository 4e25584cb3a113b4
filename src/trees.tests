const abcd: List<Name> = ["a", "b", "c", "d"]

fn rewritten(newick: Str) -> Text { parse(newick, abcd).newick(abcd) }

expect rewritten("((a,b),(c,d));") == "((a,b),(c,d));"
expect rewritten(" ( d, (c, (b,a)) ) ") == "(d,(c,(b,a)));"
expect rewritten("[&U] (a:0.1,b:2e-3,(c:1,d:1)87.5/100:0.25);") == "((a,b),(c,d));"
expect parse("a;", ["a"]) == :leaf(0)

test "a tree has to name every species once" {
  newick = each("(a,(b,c));", "((a,b),(c,c));", "((a,b),(c,e));", "((a,b),(c,d),a);")
  expect parse(newick, abcd) fails Refusal.species
  expect parse("a;", []) fails Refusal.species
}

test "a tree has to be well formed, with two branches at each fork" {
  newick = each(
    "",
    "(a,b,c,d);",
    "(a,(b,c,d));",
    "((a),(b,(c,d)));",
    "((a,b),(c,d);",
    "((a,b),(c,d));x",
    "((a,b),(c,d:));",
    "((a,b),(c,d))[",
    "(".repeat(60_000),
  )
  expect parse(newick, abcd) fails Refusal.newick
}

test "the deepest tree is read and written" {
  species: List<Name> = List.filled_by(max_rows, i => "r{i}")
  var newick = "r0"
  for i in 1..max_rows { newick = "({newick},r{i})" }
  expect parse(newick, species).newick(species) == "{newick};"
}
