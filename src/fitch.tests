import random
import ./names { Name }

const abcd: List<Name> = ["a", "b", "c", "d"]

fn count_of(newick: Str, cells: [Str]) -> Int {
  table_rows = List.filled_by(4, i => Frozen.of(Row(abcd[i], cells[i].bytes)))
  count(trees.parse(newick, abcd, [false; 4]), table_rows, 0, cells[0].size)
}

// The column is put between letters, so that none of it is unread.
fn count_column(column: Str) -> Int {
  cells = List.filled_by(4, i => "A{column[i..i + 1]}A")
  count_of("((a,b),(c,d))", cells.map(row => row[..]))
}

expect count_column("AAAA") == 0
expect count_column("AAGG") == 1
expect count_column("AGAG") == 2
expect count_column("ACGT") == 3
expect count_column("TtUu") == 0
expect count_column("RAGR") == 1
expect count_column("NYSC") == 0

// A gap is a state of its own, which no letter matches.
expect count_column("----") == 0
expect count_column("AA--") == 1
expect count_column("N---") == 1

test "the tree that groups similar rows needs the fewest mutations, wherever its root is" {
  cells = ["AACT", "AACT", "GT-T", "GT-A"]
  expect count_of(each("((a,b),(c,d))", "(a,(b,(c,d)))", "(d,c,(b,a))"), cells) == 4
  expect count_of("((a,c),(b,d))", cells) == 7
}

// ## Where a row fits

fn random_tree(edit rng: random.Rng, species: Size) -> Tree {
  var branches = List.filled_by(species, row => Tree.leaf(row))
  while branches.size > 1 {
    left = branches.remove(rng.below(branches.size))
    right = branches.remove(rng.below(branches.size))
    branches.push(:fork(left, right))
  }

  branches[0]
}

fn every_joining(tree: Tree, row: Size) -> List<Tree> {
  here = Tree.fork(tree, :leaf(row))
  :fork(left, right) = tree else return [here]
  on_left = every_joining(left, row).map(half => Tree.fork(half, right))
  on_left + every_joining(right, row).map(half => Tree.fork(left, half)) + [here]
}

test "each branch's cost agrees with a new count, even over several passes" (seed: u64) {
  var rng = random.new(seed)
  species = 1 + rng.below(12)
  width = [1, 9, columns_per_pass, columns_per_pass + 1, 2 * columns_per_pass + 9][rng.below(5)]
  all = List.filled_by(species + 1, i => {
    cells = List.filled_by(width, _ => "AACCGTRYKBN---".bytes[rng.below(14)])
    Frozen.of(Row(Name("r{i}"), cells))
  })

  tree = random_tree(edit rng, species)
  expect joining_costs(tree, all, species, width) == every_joining(tree, species)
    .map(joined => count(joined, all, 0, width) - count(tree, all, 0, width))
}
