// Finds the branch of a tree at which one more row costs the fewest mutations.
//
// Counting the whole tree again for each branch would take minutes. But a score doesn't depend on
// where the root is, so think of it as being on that branch. The row then adds a mutation in each
// column where it has none of the root's states, and two passes find those for every branch.
part of fitch

// Where a row fits best, the tree's score with it there, and how many branches are as good.
pub data Fit { branch: Branch, score: Score, ties: Int }

pub spec fn is_best_fit(fit: Fit, tree: Tree, rows: [Frozen<Row>], row: Size, width: Int) -> Bool {
  fit.branch < trees.branch_count(tree)
    and fit.score == score(trees.joined(tree, fit.branch, row), rows, 0, width)
    and every other in 0..trees.branch_count(tree) {
      other_score = score(trees.joined(tree, other, row), rows, 0, width)
      other_score > fit.score or (other_score == fit.score and other >= fit.branch)
    }
}

pub fn best_fit(tree: Tree, now: Score, rows: [Frozen<Row>], row: Size, width: ColumnCount) -> Fit {
  proved require can_count(tree, rows, 0, width) and now == score(tree, rows, 0, width)
  proved require row < rows.size and trees.leaves_of(tree).size < rows.size
  claim is_best_fit(result, tree, rows, row, width)

  costs = joining_costs(tree, rows, row, width)
  branch = costs.find_min_by(cost => cost) else panic("the whole tree is a branch")

  // The whole tree comes last. It always costs the same as its halves, and the three count once.
  least = costs[branch]
  repeats = if tree is :fork(_, _) and costs.last() == least { 2 } else { 0 }
  Fit { branch, score: now + least, ties: costs.count(cost => cost == least) - repeats }
}

// Every branch's states are held at once, which takes about 3 MB for this many columns.
const columns_per_pass = 4096

// Returns how many mutations the row would add at each branch.
fn joining_costs(tree: Tree, rows: [Frozen<Row>], row: Size, width: ColumnCount) -> List<Int> {
  proved require can_count(tree, rows, 0, width) and row < rows.size
  claim are_joining_costs(result, tree, rows, row, width)

  var costs = List.filled(tree.count_branches(), 0), from: ColumnCount = 0
  while from < width {
    invariant from <= width and are_joining_costs(costs, tree, rows, row, from)

    to = min(from + columns_per_pass, width)
    newcomer = leaf_states(rows[row].value, from, to)
    nothing_outside = List.filled(to - from, States(0))
    labels = labeled(tree, rows, from, to)
    more = costs_within(labels, nothing_outside, newcomer)
    proof pass_finds_costs(labels, tree, row, rows, from, nothing_outside, newcomer)
    costs = List.filled_by(costs.size, branch => costs[branch] + more[branch])
    from = to
  }

  costs
}

// A tree whose every branch has its best states, in some range of columns.
type Labeled = leaf(List<States>) | fork(List<States>, Labeled, Labeled)

fn Labeled.states(self) -> [States] {
  match self {
    :leaf(states) | :fork(states, _, _) => states
  }
}

// The first pass, from the leaves up.
fn labeled(tree: Tree, rows: [Frozen<Row>], from: ColumnCount, to: ColumnCount) -> Labeled {
  proved require can_count(tree, rows, from, to)
  claim is_labeling(result, tree, rows, from) and has_width(result, to - from)

  match tree {
    :leaf(row) => :leaf(leaf_states(rows[row].value, from, to))
    :fork(left_tree, right_tree) => {
      left = labeled(left_tree, rows, from, to)
      right = labeled(right_tree, rows, from, to)
      :fork(fork_states(left.states(), right.states()), left, right)
    }
  }
}

// The second pass, from the root down. `outside` has the best states of all the rest of the tree,
// as if that were one branch beside this one.
fn costs_within(branch: Labeled, outside: [States], newcomer: [States]) -> List<Int> {
  proved require has_width(branch, outside.size) and newcomer.size == outside.size
  claim result == costs_of(branch, outside, newcomer)

  own = count_disagreements(fork_states(branch.states(), outside), newcomer)
  :fork(_, left, right) = branch else return [own]
  on_left = costs_within(left, fork_states(right.states(), outside), newcomer)
  on_right = costs_within(right, fork_states(left.states(), outside), newcomer)
  on_left + on_right + [own]
}

fn fork_states(x: [States], y: [States]) -> List<States> {
  proved require x.size == y.size
  claim result == all_combined(x, y)

  List.filled_by(x.size, i => if (x[i] & y[i]) == 0 { x[i] | y[i] } else { x[i] & y[i] })
}

fn count_disagreements(x: [States], y: [States]) -> Int {
  proved require x.size == y.size
  claim result == clashes(x, y, x.size)

  var disagreements = 0
  for i in 0..x.size {
    disagreements += if (x[i] & y[i]) == 0 { 1 } else { 0 }
  }

  disagreements
}
