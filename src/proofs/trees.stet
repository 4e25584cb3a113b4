// What joining and leaving do to a tree's species, and to how they're related.
part of trees

// Whether some branch holds `a` and `b` but not `c`. That's all that a tree says of its species.
pub spec fn are_closer(tree: Tree, a: Int, b: Int, c: Int) -> Bool {
  :fork(left, right) = tree else return a == b and leaves_of(tree).has(a) and a != c
  (leaves_of(tree).has(a) and leaves_of(tree).has(b) and not leaves_of(tree).has(c))
    or are_closer(left, a, b, c)
    or are_closer(right, a, b, c)
}

pub proof fn joining_keeps_relations(tree: Tree, branch: Int, row: Size, a: Int, b: Int, c: Int) {
  require a != row, b != row, c != row
  claim are_closer(joined(tree, branch, row), a, b, c) == are_closer(tree, a, b, c)

  joining_adds_one_leaf(tree, branch, row)
  if tree is :fork(left, right) {
    joining_keeps_relations(left, branch, row, a, b, c)
    joining_keeps_relations(right, branch - branch_count(left), row, a, b, c)
  }
}

pub proof fn leaving_keeps_relations(tree: Tree, row: Size, a: Int, b: Int, c: Int) {
  require a != row, b != row, c != row
  claim are_closer(pruned(tree, row), a, b, c) == are_closer(tree, a, b, c)

  leaving_keeps_other_leaves(tree, row)
  if tree is :fork(left, right) {
    leaving_keeps_relations(left, row, a, b, c)
    leaving_keeps_relations(right, row, a, b, c)
  }
}

// Dropping a row from the list moves the later ones up, and they're related as they were.
pub proof fn renumbering_keeps_relations(tree: Tree, dropped: Size, a: Size, b: Size, c: Size) {
  require not leaves_of(tree).has(dropped)
  claim are_closer(renumbered(tree, dropped), a, b, c)
    == are_closer(tree, was_at(a, dropped), was_at(b, dropped), was_at(c, dropped))

  renumbering_moves_leaves(tree, dropped)
  if tree is :fork(left, right) {
    renumbering_keeps_relations(left, dropped, a, b, c)
    renumbering_keeps_relations(right, dropped, a, b, c)
  }
}

pub spec fn was_at(row: Int, dropped: Int) -> Int {
  if row >= dropped { row + 1 } else { row }
}

// Whether `after` is `before` with the row beside any one of its branches.
pub spec fn is_joining(before: Tree, after: Tree, row: Size) -> Bool {
  if after == :fork(before, :leaf(row)) { return true }
  (:fork(left, right), :fork(new_left, new_right)) = (before, after) else return false
  (is_joining(left, new_left, row) and new_right == right)
    or (new_left == left and is_joining(right, new_right, row))
}

// The numbering leaves no branch out, so a claim about every number covers every way to join.
pub proof fn every_branch_has_a_number(before: Tree, after: Tree, row: Size) {
  require is_joining(before, after, row)
  claim any branch in 0..branch_count(before) { joined(before, branch, row) == after }
}

pub proof fn leaving_undoes_joining(tree: Tree, branch: Int, row: Size) {
  require not leaves_of(tree).has(row)
  claim pruned(joined(tree, branch, row), row) == tree

  if tree is :fork(left, right) {
    leaving_undoes_joining(left, branch, row)
    leaving_undoes_joining(right, branch - branch_count(left), row)
    stranger_leaves_no_trace(left, row)
    stranger_leaves_no_trace(right, row)
  }
}

pub proof fn stranger_leaves_no_trace(tree: Tree, row: Size) {
  require not leaves_of(tree).has(row)
  claim pruned(tree, row) == tree
}

// ## Lemmas

pub proof fn joining_adds_one_leaf(tree: Tree, branch: Int, row: Size) {
  spec after = leaves_of(joined(tree, branch, row))
  claim after.size == leaves_of(tree).size + 1
  claim every other: Int {
    after.count_of(other) == leaves_of(tree).count_of(other) + (if other == row { 1 } else { 0 })
  }

  claim every other: Int {
    after.has(other) == (other == row or leaves_of(tree).has(other))
  }

  if tree is :fork(left, right) {
    joining_adds_one_leaf(left, branch, row)
    joining_adds_one_leaf(right, branch - branch_count(left), row)
  }
}

proof fn leaving_keeps_other_leaves(tree: Tree, row: Size) {
  spec after = leaves_of(pruned(tree, row))
  claim every other: Int {
    other == row or after.count_of(other) == leaves_of(tree).count_of(other)
  }

  claim every other: Int {
    other == row or after.has(other) == leaves_of(tree).has(other)
  }

  if tree is :fork(left, right) {
    leaving_keeps_other_leaves(left, row)
    leaving_keeps_other_leaves(right, row)
  }
}

proof fn leaving_takes_one_leaf(tree: Tree, row: Size) {
  require leaves_of(tree).count_of(row) == 1, tree != :leaf(row)
  claim leaves_of(pruned(tree, row)).size == leaves_of(tree).size - 1
  claim leaves_of(pruned(tree, row)).count_of(row) == 0

  if tree is :fork(left, right) and left != :leaf(row) and right != :leaf(row) {
    if leaves_of(left).has(row) {
      leaving_takes_one_leaf(left, row)
      stranger_leaves_no_trace(right, row)
    } else {
      leaving_takes_one_leaf(right, row)
      stranger_leaves_no_trace(left, row)
    }
  }
}

pub proof fn joining_keeps_right_species(tree: Tree, is_aside: [Bool], branch: Int, row: Size) {
  require has_right_species(tree, is_aside), row < is_aside.size, is_aside[row]
  claim has_right_species(joined(tree, branch, row), is_aside.with_item_at(row, false))

  joining_adds_one_leaf(tree, branch, row)
}

proof fn rejoining_adds_one_leaf(tree: Tree, path: [Side], row: Size) {
  spec after = leaves_of(rejoined(tree, path, row))
  claim after.size == leaves_of(tree).size + 1
  claim every other: Int {
    after.count_of(other) == leaves_of(tree).count_of(other) + (if other == row { 1 } else { 0 })
  }

  claim every other: Int {
    after.has(other) == (other == row or leaves_of(tree).has(other))
  }

  if tree is :fork(left, right) and path.size > 1 {
    rejoining_adds_one_leaf(left, path[1..], row)
    rejoining_adds_one_leaf(right, path[1..], row)
  }
}

pub proof fn rejoining_keeps_right_species(tree: Tree, is_aside: [Bool], path: [Side], row: Size) {
  require has_right_species(tree, is_aside), row < is_aside.size, is_aside[row]
  claim has_right_species(rejoined(tree, path, row), is_aside.with_item_at(row, false))

  rejoining_adds_one_leaf(tree, path, row)
}

pub proof fn renumbering_keeps_paths(
  tree: Tree,
  path: [Side],
  row: Size,
  was: Size,
  dropped: Size,
) {
  require was == was_at(row, dropped)
  claim rejoined(renumbered(tree, dropped), path, row)
    == renumbered(rejoined(tree, path, was), dropped)

  if tree is :fork(left, right) and path.size > 1 {
    renumbering_keeps_paths(left, path[1..], row, was, dropped)
    renumbering_keeps_paths(right, path[1..], row, was, dropped)
  }
}

pub proof fn leaving_keeps_right_species(tree: Tree, is_aside: [Bool], row: Size) {
  require has_right_species(tree, is_aside), row < is_aside.size, tree != :leaf(row)
  claim has_right_species(pruned(tree, row), is_aside.with_item_at(row, true))

  leaving_keeps_other_leaves(tree, row)
  if is_aside[row] {
    stranger_leaves_no_trace(tree, row)
  } else {
    leaving_takes_one_leaf(tree, row)
  }
}

proof fn renumbering_moves_leaves(tree: Tree, dropped: Size) {
  require not leaves_of(tree).has(dropped)

  spec after = leaves_of(renumbered(tree, dropped))
  claim after == leaves_of(tree).map(row => if row > dropped { row - 1 } else { row })
  claim every row: Size {
    after.count_of(row) == leaves_of(tree).count_of(was_at(row, dropped))
  }

  if tree is :fork(left, right) {
    renumbering_moves_leaves(left, dropped)
    renumbering_moves_leaves(right, dropped)
  }
}

pub proof fn dropping_keeps_right_species(tree: Tree, is_aside: [Bool], row: Size) {
  require has_right_species(tree, is_aside), row < is_aside.size <= max_rows, tree != :leaf(row)
  claim has_right_species(renumbered(pruned(tree, row), row), is_aside.without(row))

  leaving_keeps_right_species(tree, is_aside, row)
  renumbering_moves_leaves(pruned(tree, row), row)
}

pub proof fn branch_is_within(tree: Tree, branch: Int, row_count: Int) {
  require is_within(tree, row_count)
  claim is_within(branch_of(tree, branch), row_count)

  if tree is :fork(left, right) {
    branch_is_within(left, branch, row_count)
    branch_is_within(right, branch - branch_count(left), row_count)
  }
}
