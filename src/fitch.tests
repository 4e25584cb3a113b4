import ./names { Name }

const abcd: List<Name> = ["a", "b", "c", "d"]

fn count_of(newick: Str, cells: [Str]) -> Int {
  table_rows = List.filled_by(4, i => Frozen.of(Row(abcd[i], cells[i].bytes)))
  count(trees.parse(newick, abcd, [false; 4]), table_rows, 0, cells[0].size)
}

// The column is put between letters, so that none of it is unread.
fn count_column(column: Str) -> Int {
  cells = List.filled_by(4, i => "A{column[i..i + 1]}A")
  count_of("((a,b),(c,d))", cells.map(row => row[..]))
}

expect count_column("AAAA") == 0
expect count_column("AAGG") == 1
expect count_column("AGAG") == 2
expect count_column("ACGT") == 3
expect count_column("TtUu") == 0
expect count_column("RAGR") == 1
expect count_column("NYSC") == 0

// A gap is a state of its own, which no letter matches.
expect count_column("----") == 0
expect count_column("AA--") == 1
expect count_column("N---") == 1

test "the tree that groups similar rows needs the fewest mutations, wherever its root is" {
  cells = ["AACT", "AACT", "GT-T", "GT-A"]
  expect count_of(each("((a,b),(c,d))", "(a,(b,(c,d)))", "(d,c,(b,a))"), cells) == 4
  expect count_of("((a,c),(b,d))", cells) == 7
}
