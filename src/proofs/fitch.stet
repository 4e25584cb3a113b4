// Why a column's score is the fewest mutations that explain it. The terms here come from the
// meaning of parsimony, and use nothing of Fitch's method.
part of fitch

type State = a | c | g | t | absent

// The states that each IUPAC code stands for. An unread cell could be anything.
spec fn can_be(cell: u8, state: State) -> Bool {
  match cell.lower_ascii() {
    'a' => state is :a
    'c' => state is :c
    'g' => state is :g
    't' | 'u' => state is :t
    'r' => state is :a | :g
    'y' => state is :c | :t
    's' => state is :c | :g
    'w' => state is :a | :t
    'k' => state is :g | :t
    'm' => state is :a | :c
    'b' => state is :c | :g | :t
    'd' => state is :a | :g | :t
    'h' => state is :a | :c | :t
    'v' => state is :a | :c | :g
    '-' => state is :absent
    '?' => true
    else => state is not :absent
  }
}

// A history gives a state to every species and every ancestor.
spec type History = species(State) | ancestor(State, History, History)

spec fn root_of(history: History) -> State {
  match history {
    :species(state) | :ancestor(state, _, _) => state
  }
}

// Whether the history has the tree's shape, and ends in what the column shows.
spec fn explains(history: History, tree: Tree, column: [u8]) -> Bool {
  match (history, tree) {
    (:species(state), :leaf(row)) => can_be(column.get(row) else gap, state)
    (:ancestor(_, x, y), :fork(left, right)) =>
      explains(x, left, column) and explains(y, right, column)
    else => false
  }
}

// A branch has a mutation if its two ends have different states.
spec fn mutations_in(history: History) -> Int {
  match history {
    :species(_) => 0
    :ancestor(state, x, y) =>
      mutations_in(x) + mutations_in(y) + one_if(root_of(x) != state) + one_if(root_of(y) != state)
  }
}

spec fn one_if(condition: Bool) -> Int {
  if condition { 1 } else { 0 }
}

// No history explains a column with fewer mutations than its score.
pub proof fn no_history_has_fewer(history: History, tree: Tree, column: [u8]) {
  require explains(history, tree, column)
  claim mutations_in(history) >= column_score(tree, column)

  other_roots_cost_more(history, tree, column)
}

// Some history explains a column with exactly that many.
pub proof fn some_history_has_as_few(tree: Tree, column: [u8]) {
  spec history = best_history(tree, column, :a)
  claim explains(history, tree, column) and mutations_in(history) == column_score(tree, column)

  best_history_is_best(tree, column, :a)
}

// No tree gains support by ignoring a species: if any two of them differ in a column, it costs.
pub proof fn every_difference_counts(
  tree: Tree,
  is_aside: [Bool],
  column: [u8],
  row: Size,
  other: Size,
) {
  require trees.has_right_species(tree, is_aside), is_aside.size == column.size
  require row < column.size, other < column.size, not is_aside[row], not is_aside[other]
  require every state: State {
    not (can_be(column[row], state) and can_be(column[other], state))
  }

  claim column_score(tree, column) >= 1

  best_history_is_best(tree, column, :a)
  state = pick(best_states(tree, column), :a)
  leaves_keep_root_state(tree, column, state, row)
  leaves_keep_root_state(tree, column, state, other)  // So both would have that state.
}

// Unread ends never add a mutation. Whatever bases or gaps were really there, reading them
// couldn't have given a lower score.
pub proof fn unread_ends_add_nothing(tree: Tree, rows: [Frozen<Row>], at: Int, truth: [u8]) {
  require truth.size == rows.size
  require every i, row in rows { is_unread(row.cells, at) or row.cells.get(at) == truth[i] }
  claim score(tree, rows, at, at + 1) <= column_score(tree, truth)

  history = best_history(tree, truth, :a)
  some_history_has_as_few(tree, truth)
  explains_vaguer_column(history, tree, truth, column_of(rows, at))
  no_history_has_fewer(history, tree, column_of(rows, at))
}

// A row that isn't in a tree is no part of its score.
pub proof fn only_species_count(tree: Tree, x: [Frozen<Row>], y: [Frozen<Row>], width: Int) {
  require every row in trees.leaves_of(tree) {
    0 <= row < min(x.size, y.size) and x[row].cells == y[row].cells
  }

  decreases width
  claim score(tree, x, 0, width) == score(tree, y, 0, width)

  if width <= 0 { return }
  only_species_count(tree, x, y, width - 1)
  only_leaves_count(tree, column_of(x, width - 1), column_of(y, width - 1))
}

// A column of gaps needs no mutations on any tree.
pub proof fn gap_column_scores_nothing(tree: Tree, column: [u8]) {
  require every cell in column { cell == gap or cell == unread }
  claim column_score(tree, column) == 0 and has(best_states(tree, column), :absent)
}

// ## Lemmas

spec fn has(states: States, state: State) -> Bool {
  bit = match state {
    :a => a
    :c => c
    :g => g
    :t => t
    :absent => absent
  }

  (states & bit) != 0
}

proof fn states_match_code(cell: u8, state: State) {
  claim has(states_of(cell), state) == can_be(cell, state)
}

proof fn has_distributes(x: States, y: States, state: State) {
  claim has(x & y, state) == (has(x, state) and has(y, state))
  claim has(x | y, state) == (has(x, state) or has(y, state))
}

proof fn only_leaves_count(tree: Tree, x: [u8], y: [u8]) {
  require every row in trees.leaves_of(tree) { x.get(row) == y.get(row) }
  claim best_states(tree, x) == best_states(tree, y)
  claim column_score(tree, x) == column_score(tree, y)

  if tree is :fork(left, right) {
    only_leaves_count(left, x, y)
    only_leaves_count(right, x, y)
  }
}

proof fn explains_vaguer_column(history: History, tree: Tree, column: [u8], vaguer: [u8]) {
  require explains(history, tree, column), vaguer.size == column.size
  require every i, cell in column {
    every state: State { can_be(vaguer[i], state) or not can_be(cell, state) }
  }

  claim explains(history, tree, vaguer)

  if (history, tree) is (:ancestor(_, x, y), :fork(left, right)) {
    explains_vaguer_column(x, left, column, vaguer)
    explains_vaguer_column(y, right, column, vaguer)
  }
}

proof fn other_roots_cost_more(history: History, tree: Tree, column: [u8]) {
  require explains(history, tree, column)
  claim mutations_in(history)
    >= column_score(tree, column) + one_if(not has(best_states(tree, column), root_of(history)))

  match (history, tree) {
    // At a leaf, Fitch's set is just what the letter can stand for.
    (:species(state), :leaf(row)) => states_match_code(column.get(row) else gap, state)
    (:ancestor(state, x, y), :fork(left, right)) => {
      other_roots_cost_more(x, left, column)
      other_roots_cost_more(y, right, column)
      has_distributes(best_states(left, column), best_states(right, column), state)
    }
    else => {}
  }
}

// Keeps the parent's state if it's among these, and otherwise picks one that is.
spec fn pick(states: States, parent: State) -> State {
  claim if 0 < states < 32 { has(states, result) }

  if has(states, parent) { return parent }
  if has(states, :a) { return :a }
  if has(states, :c) { return :c }
  if has(states, :g) { return :g }
  if has(states, :t) { :t } else { :absent }
}

// The second pass of Fitch's method, which goes down from the root.
spec fn best_history(tree: Tree, column: [u8], parent: State) -> History {
  state = pick(best_states(tree, column), parent)
  match tree {
    :leaf(_) => :species(state)
    :fork(left, right) =>
      :ancestor(state, best_history(left, column, state), best_history(right, column, state))
  }
}

proof fn best_history_is_best(tree: Tree, column: [u8], parent: State) {
  spec history = best_history(tree, column, parent)
  claim 0 < best_states(tree, column) < 32
  claim root_of(history) == pick(best_states(tree, column), parent)
  claim explains(history, tree, column) and mutations_in(history) == column_score(tree, column)

  state = pick(best_states(tree, column), parent)
  match tree {
    :leaf(row) => states_match_code(column.get(row) else gap, state)
    :fork(left, right) => {
      best_history_is_best(left, column, state)
      best_history_is_best(right, column, state)
      has_distributes(best_states(left, column), best_states(right, column), state)
    }
  }
}

// Where there's no mutation, every species has the root's state.
proof fn leaves_keep_root_state(tree: Tree, column: [u8], state: State, row: Size) {
  require trees.leaves_of(tree).has(row), row < column.size
  claim if column_score(tree, column) == 0 and has(best_states(tree, column), state) {
    can_be(column[row], state)
  }

  match tree {
    :leaf(_) => states_match_code(column[row], state)
    :fork(left, right) => {
      if trees.leaves_of(left).has(row) {
        leaves_keep_root_state(left, column, state, row)
      } else {
        leaves_keep_root_state(right, column, state, row)
      }
    }
  }
}
