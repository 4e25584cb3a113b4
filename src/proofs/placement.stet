// Why two passes find what a new count would, with the row at each branch in turn.
part of fitch

spec fn combined(x: States, y: States) -> States {
  if (x & y) == 0 { x | y } else { x & y }
}

spec fn clash(x: States, y: States) -> Int { one_if((x & y) == 0) }

// What a branch costs in one column, along with the fork that ties it to all that's outside it.
spec fn column_score_beside(tree: Tree, column: [u8], outside: States) -> Int {
  column_score(tree, column) + clash(best_states(tree, column), outside)
}

// The same, for the first `size` columns from `from` on.
spec fn score_beside(
  tree: Tree,
  rows: [Frozen<Row>],
  from: Int,
  outside: [States],
  size: Int,
) -> Int {
  decreases size

  if size <= 0 { return 0 }
  score_beside(tree, rows, from, outside, size - 1)
    + column_score_beside(tree, column_of(rows, from + size - 1), outside.get(size - 1) else 0)
}

spec fn are_best_states(states: [States], tree: Tree, rows: [Frozen<Row>], from: Int) -> Bool {
  every i, each in states { each == best_states(tree, column_of(rows, from + i)) }
}

spec fn states_at_root(labels: Labeled) -> [States] {
  match labels {
    :leaf(states) | :fork(states, _, _) => states
  }
}

spec fn has_width(labels: Labeled, width: Int) -> Bool {
  match labels {
    :leaf(states) => states.size == width
    :fork(states, x, y) => states.size == width and has_width(x, width) and has_width(y, width)
  }
}

spec fn is_labeling(labels: Labeled, tree: Tree, rows: [Frozen<Row>], from: Int) -> Bool {
  are_best_states(states_at_root(labels), tree, rows, from) and match (labels, tree) {
    (:leaf(_), :leaf(_)) => true
    (:fork(_, x, y), :fork(left, right)) =>
      is_labeling(x, left, rows, from) and is_labeling(y, right, rows, from)
    else => false
  }
}

spec fn all_combined(x: [States], y: [States]) -> [States] {
  claim result.size == x.size
  claim every i, each in result { each == combined(x[i], y.get(i) else 0) }

  range_list(0, x.size).map(i => combined(x.get(i) else 0, y.get(i) else 0))
}

spec fn costs_of(labels: Labeled, outside: [States], newcomer: [States]) -> [Int] {
  own = clashes(all_combined(states_at_root(labels), outside), newcomer, outside.size)
  :fork(_, x, y) = labels else return [own]
  costs_of(x, all_combined(states_at_root(y), outside), newcomer)
    + costs_of(y, all_combined(states_at_root(x), outside), newcomer)
    + [own]
}

spec fn are_joining_costs(
  costs: [Int],
  tree: Tree,
  rows: [Frozen<Row>],
  row: Size,
  width: Int,
) -> Bool {
  costs.size == trees.branch_count(tree) and every branch, cost in costs {
    0 <= cost <= width
      and score(trees.joined(tree, branch, row), rows, 0, width)
        == score(tree, rows, 0, width) + cost
  }
}

// Three branches that meet cost the same, whichever two of them are taken first.
proof fn any_two_go_first(x: States, y: States, z: States) {
  claim clash(x, y) + clash(combined(x, y), z) == clash(y, z) + clash(x, combined(y, z))
  claim clash(x, y) + clash(combined(x, y), z) == clash(x, z) + clash(y, combined(x, z))
}

// Whether `inner` is what's outside one half of a fork, given its other half.
spec fn is_seen_from_half(
  inner: [States],
  outside: [States],
  other: Tree,
  rows: [Frozen<Row>],
  from: Int,
) -> Bool {
  inner.size == outside.size and every i, each in inner {
    each == combined(best_states(other, column_of(rows, from + i)), outside[i])
  }
}

// Changing one half of a fork costs the fork as much as it costs that half.
proof fn half_decides_change(
  half: Tree,
  changed: Tree,
  other: Tree,
  rows: [Frozen<Row>],
  from: Int,
  outside: [States],
  inner: [States],
  size: Int,
) {
  require is_seen_from_half(inner, outside, other, rows, from), size <= outside.size
  decreases size

  spec change =
    score_beside(changed, rows, from, inner, size) - score_beside(half, rows, from, inner, size)
  claim score_beside(:fork(changed, other), rows, from, outside, size)
    == score_beside(:fork(half, other), rows, from, outside, size) + change
  claim score_beside(:fork(other, changed), rows, from, outside, size)
    == score_beside(:fork(other, half), rows, from, outside, size) + change

  if size <= 0 { return }
  half_decides_change(half, changed, other, rows, from, outside, inner, size - 1)
  fork_seen_from_half(half, other, column_of(rows, from + size - 1), outside[size - 1])
  fork_seen_from_half(changed, other, column_of(rows, from + size - 1), outside[size - 1])
}

proof fn fork_seen_from_half(half: Tree, other: Tree, column: [u8], outside: States) {
  spec total = column_score_beside(other, column, outside)
    + column_score_beside(half, column, combined(best_states(other, column), outside))
  claim column_score_beside(:fork(half, other), column, outside) == total
  claim column_score_beside(:fork(other, half), column, outside) == total

  any_two_go_first(best_states(half, column), best_states(other, column), outside)
}

spec fn clashes(x: [States], y: [States], size: Int) -> Int {
  decreases size
  claim 0 <= result <= max(size, 0)

  if size <= 0 { return 0 }
  clashes(x, y, size - 1) + clash(x.get(size - 1) else 0, y.get(size - 1) else 0)
}

// A row that joins beside a branch costs a mutation wherever it has none of the root's states.
proof fn joining_costs_its_clashes(
  tree: Tree,
  row: Size,
  rows: [Frozen<Row>],
  from: Int,
  outside: [States],
  root: [States],
  newcomer: [States],
  size: Int,
) {
  require is_seen_from_half(root, outside, tree, rows, from), size <= outside.size
  require newcomer.size == outside.size, are_best_states(newcomer, :leaf(row), rows, from)
  decreases size
  claim score_beside(:fork(tree, :leaf(row)), rows, from, outside, size)
    == score_beside(tree, rows, from, outside, size) + clashes(root, newcomer, size)

  if size <= 0 { return }
  joining_costs_its_clashes(tree, row, rows, from, outside, root, newcomer, size - 1)
  fork_seen_from_half(:leaf(row), tree, column_of(rows, from + size - 1), outside[size - 1])
}

// With nothing outside it, a tree is only charged one more for each column.
proof fn score_beside_nothing(
  tree: Tree,
  rows: [Frozen<Row>],
  from: Int,
  outside: [States],
  size: Int,
) {
  require from >= 0, 0 <= size <= outside.size, every each in outside { each == 0 }
  decreases size
  claim score_beside(tree, rows, from, outside, size)
    == score(tree, rows, 0, from + size) - score(tree, rows, 0, from) + size

  if size > 0 { score_beside_nothing(tree, rows, from, outside, size - 1) }
}

proof fn cost_is_right(
  labels: Labeled,
  tree: Tree,
  branch: Int,
  row: Size,
  rows: [Frozen<Row>],
  from: Int,
  outside: [States],
  newcomer: [States],
) {
  require is_labeling(labels, tree, rows, from), has_width(labels, outside.size)
  require newcomer.size == outside.size, are_best_states(newcomer, :leaf(row), rows, from)
  require 0 <= branch < trees.branch_count(tree)

  spec costs = costs_of(labels, outside, newcomer)
  claim costs.size == trees.branch_count(tree) and 0 <= costs[branch] <= outside.size
  claim score_beside(trees.joined(tree, branch, row), rows, from, outside, outside.size)
    == score_beside(tree, rows, from, outside, outside.size) + costs[branch]

  size = outside.size
  each_branch_has_a_cost(labels, tree, rows, from, outside, newcomer)
  if (labels, tree) is (:fork(_, x, y), :fork(left, right))
      and branch < trees.branch_count(tree) - 1 {
    outside_left = all_combined(states_at_root(y), outside)
    outside_right = all_combined(states_at_root(x), outside)
    each_branch_has_a_cost(x, left, rows, from, outside_left, newcomer)
    each_branch_has_a_cost(y, right, rows, from, outside_right, newcomer)
    if branch < trees.branch_count(left) {
      cost_is_right(x, left, branch, row, rows, from, outside_left, newcomer)
      changed = trees.joined(left, branch, row)
      half_decides_change(left, changed, right, rows, from, outside, outside_left, size)
    } else {
      inner = branch - trees.branch_count(left)
      cost_is_right(y, right, inner, row, rows, from, outside_right, newcomer)
      changed = trees.joined(right, inner, row)
      half_decides_change(right, changed, left, rows, from, outside, outside_right, size)
    }
  } else {
    root = all_combined(states_at_root(labels), outside)
    joining_costs_its_clashes(tree, row, rows, from, outside, root, newcomer, size)
  }
}

proof fn each_branch_has_a_cost(
  labels: Labeled,
  tree: Tree,
  rows: [Frozen<Row>],
  from: Int,
  outside: [States],
  newcomer: [States],
) {
  require is_labeling(labels, tree, rows, from)
  claim costs_of(labels, outside, newcomer).size == trees.branch_count(tree)

  if (labels, tree) is (:fork(_, x, y), :fork(left, right)) {
    each_branch_has_a_cost(x, left, rows, from, all_combined(states_at_root(y), outside), newcomer)
    each_branch_has_a_cost(y, right, rows, from, all_combined(states_at_root(x), outside), newcomer)
  }
}

proof fn pass_finds_costs(
  labels: Labeled,
  tree: Tree,
  row: Size,
  rows: [Frozen<Row>],
  from: Int,
  outside: [States],
  newcomer: [States],
) {
  require is_labeling(labels, tree, rows, from), has_width(labels, outside.size)
  require newcomer.size == outside.size, are_best_states(newcomer, :leaf(row), rows, from)
  require from >= 0, every each in outside { each == 0 }

  spec costs = costs_of(labels, outside, newcomer)
  spec to = from + outside.size
  claim costs.size == trees.branch_count(tree)
  claim every branch, cost in costs {
    0 <= cost <= outside.size
      and score(trees.joined(tree, branch, row), rows, 0, to) - score(tree, rows, 0, to)
        == score(trees.joined(tree, branch, row), rows, 0, from) - score(tree, rows, 0, from) + cost
  } by {
    cost_is_right(labels, tree, branch, row, rows, from, outside, newcomer)
    score_beside_nothing(tree, rows, from, outside, outside.size)
    score_beside_nothing(trees.joined(tree, branch, row), rows, from, outside, outside.size)
  }

  each_branch_has_a_cost(labels, tree, rows, from, outside, newcomer)
}
