// Rows that join the trees, and rows that leave them.
part of alignment

// Returns where a row that's aside would fit best in each tree.
pub fn Alignment.best_fits(self, name: Name) -> List<Fit> {
  claim succeeds == (@find_row(name) returns row and @is_aside[row])
  claim if succeeds {
    result.size == @candidates.size and every i, each in @candidates {
      fitch.is_best_fit(result[i], each.tree.value, @rows, @find_row(name), @width)
    }
  }

  row = @find_row(name)
  if not @is_aside[row] { fail Refusal.placed }
  @candidates.map(each => fitch.best_fit(each.tree.value, each.score, @rows, row, @width))
}

pub spec fn Alignment.can_place(self, name: Name, beside: [Name]) -> Bool {
  @find_row(name) returns row and @is_aside[row] and every other in beside {
    @find_row(other) returns neighbor and not @is_aside[neighbor]
  }
}

// Whether each tree has gained the row at one of its branches, and is otherwise the same.
pub spec fn are_trees_joined(before: [Candidate], after: [Candidate], row: Size) -> Bool {
  after.size == before.size and every i, was in before {
    after[i].name == was.name and any branch in 0..trees.branch_count(was.tree.value) {
      after[i].tree.value == trees.joined(was.tree.value, branch, row)
    }
  }
}

// Whether the row joined each tree at the branch that `best_fits` foretold, and with its score.
pub spec fn is_placed_as_foretold(before: Alignment, after: Alignment, name: Name) -> Bool {
  before.find_row(name) returns row
    and before.best_fits(name) returns fits
    and after.candidates.size == before.candidates.size
    and every i, was in before.candidates {
      after.candidates[i].tree.value == trees.joined(was.tree.value, fits[i].branch, row)
        and after.candidates[i].score == fits[i].score
    }
}

// Joins a row to every tree, at the smallest branch that holds the species in `beside`. If there
// are none, it goes where it fits best.
pub fn Alignment.place(edit self, name: Name, beside: [Name]) {
  claim if fails { identical(self, old self) }
  claim succeeds == (old self).can_place(name, beside)
  claim identical(@rows, old @rows) and @width == old @width
  claim if succeeds {
    @is_aside == (old @is_aside).with_item_at((old self).find_row(name), false)
      and are_trees_joined(old @candidates, @candidates, (old self).find_row(name))
  }

  claim if succeeds and beside.is_empty() { is_placed_as_foretold(old self, self, name) }

  row = @find_row(name)
  neighbors = Set.of(beside.map(other => @find_row(other)))
  if not @is_aside[row] { fail Refusal.placed }
  if neighbors.any(neighbor => @is_aside[neighbor]) { fail Refusal.aside }

  branches = if beside.is_empty() {
    @best_fits(name).map(fit => fit.branch)
  } else {
    @candidates.map(each => each.tree.smallest_branch_with(neighbors))
  }

  @candidates = List.filled_by(branches.size, i => {
    was = @candidates[i]
    proof trees.joining_keeps_right_species(was.tree.value, @is_aside, branches[i], row)
    scored(was.name, was.tree.with_row_at(branches[i], row), @rows, @width)
  })

  @is_aside[row] = false
  update_departures(edit @departures, :placed)
}

pub spec fn Alignment.can_leave(self, name: Name) -> Bool {
  @find_row(name) returns row and every each in @candidates { each.tree.value != :leaf(row) }
}

// Returns the position of a row that the trees can do without.
pub fn Alignment.find_leaver(self, name: Name) -> Size {
  claim succeeds == @can_leave(name)
  claim if succeeds { result == @find_row(name) }

  row = @find_row(name)
  if @candidates.any(each => each.tree.value == :leaf(row)) { fail Refusal.trees }
  row
}

pub spec fn Alignment.can_set_aside(self, name: Name) -> Bool {
  @can_leave(name) and @find_row(name) returns row and not @is_aside[row]
}

pub spec fn are_trees_pruned(before: [Candidate], after: [Candidate], row: Size) -> Bool {
  after.size == before.size and every i, was in before {
    after[i].name == was.name and after[i].tree.value == trees.pruned(was.tree.value, row)
  }
}

// Takes a row out of every tree.
pub fn Alignment.set_aside(edit self, name: Name) {
  claim if fails { identical(self, old self) }
  claim succeeds == (old self).can_set_aside(name)
  claim identical(@rows, old @rows) and @width == old @width
  claim if succeeds {
    @is_aside == (old @is_aside).with_item_at((old self).find_row(name), true)
      and are_trees_pruned(old @candidates, @candidates, (old self).find_row(name))
  }

  claim if succeeds {
    is_departure_recorded(old self, self, (old self).find_row(name))
  }

  // A row that's aside isn't a tree's only species, so the two refusals can't both apply.
  row = @find_leaver(name)
  if @is_aside[row] { fail Refusal.aside }

  prove every each in @candidates {
    trees.has_right_species(trees.pruned(each.tree.value, row), @is_aside.with_item_at(row, true))
  } by {
    trees.leaving_keeps_right_species(each.tree.value, @is_aside, row)
  }

  @record_departure(row)
  @candidates = @candidates.map(each => scored(each.name, each.tree.without(row), @rows, @width))
  @is_aside[row] = true
}
