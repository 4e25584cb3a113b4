// Why a row that goes back gives the trees the branches that they had. The proof unwinds the
// departures on record, from the latest to that row's, and shows that no edit changes the outcome.
part of workspace

// Someone sets a row aside, and then there are any edits at all. If the one that next places it is
// a `BACK`, the tree of any given name is as it was, unless it's gone. Rows may be renamed or
// dropped meanwhile, so this follows their positions. Nothing calls this. It's only here for its
// claim.
pub fn back_undoes_aside(
  start: Workspace,
  name: Name,
  later: [Submission],
  tree_name: Name,
) -> ProofOnly<Bool> {
  claim result

  var row = start.alignment.find_row(name) catch _ { return proof_only(true) }
  index = start.alignment.candidates.find_where(each => each.name == tree_name)
    else return proof_only(true)
  var tree = copy start.alignment.candidates[index].tree.value, state = copy start
  state.submit(Submission { command: :set_aside(name) }) catch _ { return proof_only(true) }
  for next in later {
    invariant state.alignment.is_aside.get(row) == true
    invariant can_only_regain(state.alignment, row, tree_name, tree)

    before = copy state
    state.submit(next) catch _ { continue }
    if next.command is :drop_row(other) {
      dropped = before.alignment.find_row(other) catch _ { return proof_only(false) }
      if dropped == row { break }
      moved_to = if row > dropped { row - 1 } else { row }
      proof drop_keeps_way_back(
        before.alignment, state.alignment, dropped, moved_to, row, tree_name, tree,
      )
      (row, tree) = (moved_to, tree.after_dropping(dropped))
    } else if state.alignment.is_aside.get(row) == true {
      proof edit_keeps_way_back(before, state.alignment, next.command, row, tree_name, tree)
    } else {
      return proof_only(
        next.command is not :place_back(_) or every each in state.alignment.candidates {
          each.name != tree_name or each.tree.value == tree
        }
      )
    }
  }

  proof_only(true)
}

// ## Lemmas

// What the tree of that name becomes if rows go back in turn until this one has, or none if it
// can't.
spec fn unwound(tree: Tree, name: Name, departures: [Departure], row: Size) -> Tree? {
  latest = departures.last() else return none
  earlier = latest.undone_in(name, tree)
  if latest.row == row { return earlier }
  unwound(earlier, name, departures[..departures.size - 1], row)
}

// Whether the row's going back, if it still can, would make the tree of that name this one.
spec fn can_only_regain(now: Alignment, row: Size, name: Name, tree: Tree) -> Bool {
  every each in now.candidates {
    if each.name == name and unwound(each.tree.value, name, now.departures, row) is some(regained) {
      regained == tree
    }
  }
}

proof fn edit_keeps_way_back(
  before: Workspace,
  after: Alignment,
  command: Command,
  row: Size,
  name: Name,
  tree: Tree,
) {
  require can_only_regain(before.alignment, row, name, tree), before.allows(command)
  require before.alignment.is_aside.get(row) == true, after.is_aside.get(row) == true
  require command is not :drop_row(_), after.is_aside == aside_after(before.alignment, command)
  require are_trees_edited(before.alignment, after, command)
  require are_departures_edited(before.alignment, after, command)
  claim can_only_regain(after, row, name, tree)
}

proof fn drop_keeps_way_back(
  before: Alignment,
  after: Alignment,
  dropped: Size,
  row: Size,
  was: Size,
  name: Name,
  tree: Tree,
) {
  require can_only_regain(before, was, name, tree), was == trees.was_at(row, dropped)
  require dropped < before.rows.size
  require alignment.is_row_dropped_from(before.candidates, after.candidates, dropped)
  require alignment.are_departures_dropped(before, after.departures, dropped)
  claim can_only_regain(after, row, name, trees.renumbered(tree, dropped))

  if not after.departures.is_empty()
      and before.candidates.find_where(each => each.name == name) is some(i) {
    current = before.candidates[i].tree.value
    trees.stranger_leaves_no_trace(current, dropped)
    renumbering_keeps_unwinding(
      current, name, before.departures, after.departures, row, was, dropped,
    )
  }
}

proof fn renumbering_keeps_unwinding(
  tree: Tree,
  name: Name,
  before: [Departure],
  after: [Departure],
  row: Size,
  was: Size,
  dropped: Size,
) {
  require alignment.are_renumbered(before, after, dropped), was == trees.was_at(row, dropped)
  decreases after.size
  claim if unwound(trees.renumbered(tree, dropped), name, after, row) is some(now) {
    unwound(tree, name, before, was) is some(then) and now == trees.renumbered(then, dropped)
  }

  if after.last() is some(latest) and before.last() is some(original) {
    if original.paths.get(name) is some(path) {
      trees.renumbering_keeps_paths(tree, path, latest.row, original.row, dropped)
    }

    (rest_before, rest_after) = (before[..before.size - 1], after[..after.size - 1])
    earlier = original.undone_in(name, tree)
    renumbering_keeps_unwinding(earlier, name, rest_before, rest_after, row, was, dropped)
  }
}
