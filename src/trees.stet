// Family trees, and the Newick format that they're written in.
part proofs/trees

import bytes { Bytes }
import scan
import ./alignment { max_rows }
import ./names { Name, name_characters }
import ./refusal { Refusal }

// A leaf holds the position of its species' row.
pub type Tree = leaf(Size) | fork(Tree, Tree)

pub spec fn leaves_of(tree: Tree) -> [Int] {
  claim result.size >= 1

  match tree {
    :leaf(row) => [row]
    :fork(left, right) => leaves_of(left) + leaves_of(right)
  }
}

// Whether the tree names each row that isn't aside exactly once, and nothing else.
pub spec fn has_right_species(tree: Tree, is_aside: [Bool]) -> Bool {
  is_within(tree, is_aside.size)
    and leaves_of(tree).size + is_aside.count(it => it) == is_aside.size
    and every row in 0..is_aside.size {
      leaves_of(tree).count_of(row) == if is_aside[row] { 0 } else { 1 }
    }
}

// Whether its leaves are all rows, and don't outnumber them. This holds of a tree's branches too.
pub spec fn is_within(tree: Tree, row_count: Int) -> Bool {
  leaves_of(tree).size <= row_count and every row in leaves_of(tree) { 0 <= row < row_count }
}

// Reads a tree such as "((a,b),c);", which has to name just the rows that aren't aside, once each.
// Branch lengths, labels on forks and comments are ignored.
//
// Fitch's method is only exact if every fork has two branches. But programs write an unrooted tree
// with three at the top, so that's allowed. Where the root goes makes no difference to a score.
pub fn parse(newick: Str, species: [Name], is_aside: [Bool]) -> Tree {
  require is_aside.size == species.size
  claim if succeeds { has_right_species(result, is_aside) }

  var input = scan.new(newick, scan.Comments { open: "[", close: "]" })
  var is_named = copy is_aside  // A row that's aside is refused, as if it were named twice.
  tree = parse_subtree(edit input, species, edit is_named, is_root: true) catch TooDeep(_) {
    fail Refusal.newick
  }

  _ = input.eat_token(";")
  if input.skip_to_token() is not none { fail Refusal.newick }
  if is_named.count(it => it) < species.size { fail Refusal.species }
  tree
}

fn parse_subtree(
  edit input: scan.Scanner,
  species: [Name],
  edit is_named: List<Bool>,
  is_root: Bool = false,
) -> Tree {
  max_depth max_rows
  require is_named.size == species.size
  claim is_named.size == species.size
  claim if succeeds {
    every row in leaves_of(result) { 0 <= row < species.size }
  }

  claim if succeeds {
    is_named.count(it => it) == (old is_named).count(it => it) + leaves_of(result).size
  }

  // Each row that this call marks is a leaf once, and no other row is a leaf.
  claim if succeeds {
    every row, was_named in old is_named {
      leaves_of(result).count_of(row) + (if was_named { 1 } else { 0 })
        == if is_named[row] { 1 } else { 0 }
    }
  }

  if not input.eat_token("(") { return :leaf(parse_leaf(edit input, species, edit is_named)) }

  left = parse_subtree(edit input, species, edit is_named)
  if not input.eat_token(",") { fail Refusal.newick }
  var tree = Tree.fork(left, parse_subtree(edit input, species, edit is_named))
  if is_root and input.eat_token(",") {
    tree = :fork(tree, parse_subtree(edit input, species, edit is_named))
  }

  if not input.eat_token(")") { fail Refusal.newick }
  _ = input.eat_word(label_characters)
  skip_branch_length(edit input)
  tree
}

// A fork's label is usually its support, such as "0.98" or "87.5/100".
const label_characters = ascii_set_where(c => name_characters.has(c) or c == '/')
const number_characters = ascii_set("0123456789.eE+-")

fn parse_leaf(edit input: scan.Scanner, species: [Name], edit is_named: List<Bool>) -> Size {
  require is_named.size == species.size

  name = input.eat_word(name_characters)
  if name.is_empty() { fail Refusal.newick }
  row = species.find_where(each => each == name) else fail Refusal.species
  if is_named[row] { fail Refusal.species }
  is_named[row] = true
  skip_branch_length(edit input)
  row
}

fn skip_branch_length(edit input: scan.Scanner) {
  if input.eat_token(":") and input.eat_word(number_characters).to_float() is none {
    fail Refusal.newick
  }
}

pub fn Tree.newick(self, species: [Name]) -> Text {
  proved require is_within(self, species.size)

  @branch_text(species) + ";"
}

pub fn Tree.branch_text(self, species: [Name]) -> Text {
  proved require is_within(self, species.size)

  var text = ""
  @write_to(edit text, species)
  text
}

fn Tree.write_to(self, edit text: Text, species: [Name]) {
  proved require is_within(self, species.size)

  match self {
    :leaf(row) => text.add(species[row])
    :fork(left, right) => {
      text.add("(")
      left.write_to(edit text, species)
      text.add(",")
      right.write_to(edit text, species)
      text.add(")")
    }
  }
}

// Whether two trees have the same branches and species, when each is read against its own list.
pub fn Tree.is_same_as(self, names: [Name], other: Tree, other_names: [Name]) -> Bool {
  match (self, other) {
    (:leaf(row), :leaf(other_row)) => names.get(row) == other_names.get(other_row)
    (:fork(left, right), :fork(other_left, other_right)) => left.is_same_as(
      names, other_left, other_names,
    ) and right.is_same_as(names, other_right, other_names)
    else => false
  }
}

// ## Branches

// A species or a bracketed group. They're numbered from 0 in the order in which their text ends,
// so a fork comes just after all that's inside it, and the whole tree comes last.
pub type Branch = Size

pub spec fn branch_count(tree: Tree) -> Int { 2 * leaves_of(tree).size - 1 }

pub fn Tree.count_branches(self) -> Size {
  proved require leaves_of(self).size <= max_rows
  claim result == branch_count(self)

  :fork(left, right) = self else return 1
  left.count_branches() + right.count_branches() + 1
}

pub spec fn branch_of(tree: Tree, branch: Int) -> Tree {
  :fork(left, right) = tree else return tree
  if branch < branch_count(left) { return branch_of(left, branch) }
  if branch < branch_count(tree) - 1 { branch_of(right, branch - branch_count(left)) } else { tree }
}

pub fn Tree.branch_at(self, branch: Branch) -> Tree {
  proved require leaves_of(self).size <= max_rows
  claim result == branch_of(self, branch)

  :fork(left, right) = self else return self
  on_left = left.count_branches()
  if branch < on_left { return left.branch_at(branch) }
  if branch < on_left + right.count_branches() { right.branch_at(branch - on_left) } else { self }
}

// Returns the smallest branch that holds all of these rows, which have to be among the leaves.
pub fn Tree.smallest_branch_with(self, wanted: Set<Size>) -> Branch {
  proved require leaves_of(self).size <= max_rows
  claim result < branch_count(self)

  :fork(left, right) = self else return 0
  if not right.has_any(wanted) { return left.smallest_branch_with(wanted) }
  if not left.has_any(wanted) {
    return left.count_branches() + right.smallest_branch_with(wanted)
  }

  @count_branches() - 1
}

fn Tree.has_any(self, wanted: Set<Size>) -> Bool {
  match self {
    :leaf(row) => wanted.has(row)
    :fork(left, right) => left.has_any(wanted) or right.has_any(wanted)
  }
}

// ## Joining and leaving

// The tree with that branch, X, replaced by (X,row).
pub spec fn joined(tree: Tree, branch: Int, row: Size) -> Tree {
  :fork(left, right) = tree else return :fork(tree, :leaf(row))
  if branch < branch_count(left) { return :fork(joined(left, branch, row), right) }
  if branch >= branch_count(tree) - 1 { return :fork(tree, :leaf(row)) }
  :fork(left, joined(right, branch - branch_count(left), row))
}

pub fn Tree.with_row_at(self, branch: Branch, row: Size) -> Tree {
  proved require leaves_of(self).size <= max_rows
  claim result == joined(self, branch, row)

  :fork(left, right) = self else return :fork(self, :leaf(row))
  on_left = left.count_branches()
  if branch < on_left { return :fork(left.with_row_at(branch, row), right) }
  if branch >= on_left + right.count_branches() { return :fork(self, :leaf(row)) }
  :fork(left, right.with_row_at(branch - on_left, row))
}

// The tree with this row's fork replaced by that fork's other branch.
pub spec fn pruned(tree: Tree, row: Size) -> Tree {
  :fork(left, right) = tree else return tree
  if left == :leaf(row) { return right }
  if right == :leaf(row) { return left }
  :fork(pruned(left, row), pruned(right, row))
}

pub fn Tree.without(self, row: Size) -> Tree {
  claim result == pruned(self, row)

  match self {
    :leaf(_) => self
    :fork(:leaf(gone), other) if gone == row => other
    :fork(other, :leaf(gone)) if gone == row => other
    :fork(left, right) => :fork(left.without(row), right.without(row))
  }
}

// The same tree, once a row has gone from the list that its leaves point into.
pub spec fn renumbered(tree: Tree, dropped: Size) -> Tree {
  match tree {
    :leaf(row) => :leaf(if row > dropped { row - 1 } else { row })
    :fork(left, right) => :fork(renumbered(left, dropped), renumbered(right, dropped))
  }
}

pub fn Tree.after_dropping(self, dropped: Size) -> Tree {
  claim result == renumbered(self, dropped)

  match self {
    :leaf(row) => :leaf(if row > dropped { row - 1 } else { row })
    :fork(left, right) => :fork(left.after_dropping(dropped), right.after_dropping(dropped))
  }
}

// ## Going back

// A path is the side to take at each fork, from the root down to a leaf.
pub type Side = left | right

pub Side is Bytes

pub fn Tree.path_to(self, row: Size) -> List<Side>? {
  claim (result is not none) == leaves_of(self).has(row)

  // The path is all that it takes to undo the row's leaving.
  claim if result is some(path) and leaves_of(self).count_of(row) == 1 {
    if self == :leaf(row) {
      path.is_empty()
    } else {
      not path.is_empty() and rejoined(pruned(self, row), path, row) == self
    }
  }

  :fork(left, right) = self else return if self == :leaf(row) { some([]) } else { none }
  if left.path_to(row) is some(rest) {
    proof if not leaves_of(right).has(row) { stranger_leaves_no_trace(right, row) }
    return [Side.left] + rest
  }

  [Side.right] + (try right.path_to(row))
}

// The tree with a new fork, so that the path leads to the row.
pub spec fn rejoined(tree: Tree, path: [Side], row: Size) -> Tree {
  goes_left = path.first() is some(:left)
  if tree is :fork(left, right) and path.size > 1 {
    if goes_left { return :fork(rejoined(left, path[1..], row), right) }
    return :fork(left, rejoined(right, path[1..], row))
  }

  if goes_left { :fork(:leaf(row), tree) } else { :fork(tree, :leaf(row)) }
}

pub fn Tree.with_row_back(self, path: [Side], row: Size) -> Tree {
  claim result == rejoined(self, path, row)

  match (self, path) {
    (:fork(left, right), [:left, _, ..]) => :fork(left.with_row_back(path[1..], row), right)
    (:fork(left, right), [:right, _, ..]) => :fork(left, right.with_row_back(path[1..], row))
    (_, [:left, ..]) => :fork(:leaf(row), self)
    else => :fork(self, :leaf(row))
  }
}
