// Counts the fewest mutations that explain some columns on a tree, by Fitch's method.
part placement, proofs/fitch, proofs/placement

import ./alignment { max_rows }
import ./rows { ColumnCount, gap, is_unread, max_columns, Row }
import ./trees { Branch, Tree }

// A set of the states that a species may have in a column. A gap is a fifth state.
type States = u8

const a: States = 1
const c: States = 2
const g: States = 4
const t: States = 8
const absent: States = 16

// Stands in for a gap before a row's first letter or after its last. No row holds one.
pub const unread: u8 = '?'

table states_of(cell: u8) -> States {
  'A' or 'a'               => a
  'C' or 'c'               => c
  'G' or 'g'               => g
  'T' or 't' or 'U' or 'u' => t
  'R' or 'r'               => a | g
  'Y' or 'y'               => c | t
  'S' or 's'               => c | g
  'W' or 'w'               => a | t
  'K' or 'k'               => g | t
  'M' or 'm'               => a | c
  'B' or 'b'               => c | g | t
  'D' or 'd'               => a | g | t
  'H' or 'h'               => a | c | t
  'V' or 'v'               => a | c | g
  '-'                      => absent
  '?'                      => a | c | g | t | absent
  else                     => a | c | g | t  // N is the only other letter that a row can have.
}

// ## The count from scratch, a column at a time

pub spec fn scored_cell(cells: [u8], at: Int) -> u8 {
  if is_unread(cells, at) { unread } else { cells.get(at) else unread }
}

pub spec fn column_of(rows: [Frozen<Row>], at: Int) -> [u8] {
  rows.map(row => scored_cell(row.cells, at))
}

// The states that the tree's root can have, in a history with the fewest mutations.
spec fn best_states(tree: Tree, column: [u8]) -> States {
  match tree {
    :leaf(row) => states_of(column.get(row) else gap)
    :fork(left, right) => {
      (x, y) = (best_states(left, column), best_states(right, column))
      if (x & y) == 0 { x | y } else { x & y }
    }
  }
}

pub spec fn column_score(tree: Tree, column: [u8]) -> Int {
  claim 0 <= result < trees.leaves_of(tree).size

  match tree {
    :leaf(_) => 0
    :fork(left, right) => {
      disagree = (best_states(left, column) & best_states(right, column)) == 0
      column_score(left, column) + column_score(right, column) + if disagree { 1 } else { 0 }
    }
  }
}

pub spec fn score(tree: Tree, rows: [Frozen<Row>], from: Int, to: Int) -> Int {
  decreases to - from
  claim result >= 0
  claim if trees.leaves_of(tree).size <= max_rows and from <= to {
    result <= max_rows * (to - from)
  }

  if to <= from { return 0 }
  score(tree, rows, from, to - 1) + column_score(tree, column_of(rows, to - 1))
}

// ## The count that runs, which takes each fork once for all the columns

pub type Score = Int where 0 <= it <= max_rows * max_columns

pub fn count(tree: Tree, rows: [Frozen<Row>], from: ColumnCount, to: ColumnCount) -> Score {
  proved require can_count(tree, rows, from, to)
  claim result == score(tree, rows, from, to)

  count_subtree(tree, rows, from, to).mutations
}

pub spec fn can_count(tree: Tree, rows: [Frozen<Row>], from: Int, to: Int) -> Bool {
  rows.size <= max_rows
    and trees.is_within(tree, rows.size)
    and from <= to
    and every row in rows { to <= row.cells.size }
}

fn leaf_states(row: Row, from: ColumnCount, to: ColumnCount) -> List<States> {
  proved require from <= to <= row.cells.size
  claim result.size == to - from
  claim every i, states in result { states == states_of(scored_cell(row.cells, from + i)) }

  var states = row.cells[from..to].map(states_of)
  for at in from..min(row.span.start, to) { states[at - from] = states_of(unread) }
  for at in max(from, row.span.end)..to { states[at - from] = states_of(unread) }
  states
}

data Subtree { states: List<States>, mutations: Score }

fn count_subtree(tree: Tree, rows: [Frozen<Row>], from: ColumnCount, to: ColumnCount) -> Subtree {
  proved require can_count(tree, rows, from, to)
  claim result.mutations == score(tree, rows, from, to) and result.states.size == to - from
  claim every i, states in result.states { states == best_states(tree, column_of(rows, from + i)) }

  match tree {
    :leaf(row) => Subtree { states: leaf_states(rows[row].value, from, to), mutations: 0 }
    :fork(left_tree, right_tree) => {
      Subtree { states: left_states, mutations: left_mutations } =
        count_subtree(left_tree, rows, from, to)
      right = count_subtree(right_tree, rows, from, to)
      var states = left_states, disagreements = 0
      for i in 0..states.size {
        invariant score(tree, rows, from, from + i)
          == score(left_tree, rows, from, from + i)
            + score(right_tree, rows, from, from + i)
            + disagreements

        shared = states[i] & right.states[i]
        states[i] = if shared == 0 { states[i] | right.states[i] } else { shared }
        disagreements += if shared == 0 { 1 } else { 0 }
      }

      Subtree { states, mutations: left_mutations + right.mutations + disagreements }
    }
  }
}
