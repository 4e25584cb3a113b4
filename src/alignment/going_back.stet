// Putting a row back where it was before it was set aside.
part of alignment

// A row that was set aside, and where it was in each tree, by the tree's name. Copies of the trees
// themselves would take tens of megabytes at the limits.
pub data Departure { row: Size, paths: Map<Name, List<Side>> }

// Something that bears on whether rows can go back.
type TreeEvent =
  | set_aside(Departure)
  | went_back
  | tree_added
  | placed
  | dropped_from_trees
  | dropped_while_aside(row: Size)

// This is the whole rule for how long a departure lasts. Nothing else changes the list.
fn update_departures(edit departures: List<Departure>, take event: TreeEvent) {
  match take event {
    :set_aside(departure) => departures.push(departure)
    :went_back => _ = departures.pop()

    // Every path on record is for trees that going back can no longer bring about.
    :tree_added | :placed | :dropped_from_trees => departures.clear()
    :dropped_while_aside(row) => departures = departures_after_dropping(departures, row)
  }
}

// A dropped row can't go back, so nor can any that left before it.
fn departures_after_dropping(departures: [Departure], dropped: Size) -> List<Departure> {
  claim are_renumbered(departures, result, dropped)

  first = if departures.find_last_where(each => each.row == dropped) is some(at) {
    at + 1
  } else {
    0
  }

  departures[first..].map(each => Departure {
    ..each,
    row: if each.row > dropped { each.row - 1 } else { each.row },
  })
}

// Notes where a row is, just before it's set aside. With no trees, there's nothing to go back to.
fn Alignment.record_departure(edit self, row: Size) {
  if @candidates.is_empty() { return }
  departure = Departure { row, paths: @paths_to(row) }
  update_departures(edit @departures, :set_aside(departure))
}

fn Alignment.paths_to(self, row: Size) -> Map<Name, List<Side>> {
  claim every each in @candidates {
    result.get(each.name) is some(path) and each.tree.path_to(row) == path
  }

  Map.of(@candidates, each => (each.name, each.tree.path_to(row) else panic("the row isn't aside")))
}

// Undoes a row's latest `set_aside`.
pub fn Alignment.place_back(edit self, name: Name) {
  claim if fails { identical(self, old self) }
  claim succeeds == (old self).can_place_back(name)
  claim identical(@rows, old @rows) and @width == old @width
  claim if succeeds {
    @is_aside == (old @is_aside).with_item_at((old self).find_row(name), false)
      and are_trees_rejoined(old self, @candidates)
  }

  row = @find_row(name)
  if not @is_aside[row] { fail Refusal.placed }

  // With no trees, a row needs no departure to go back, since any `place` only changes its flag.
  if @candidates.is_empty() { return @place(name, []) }

  latest = @departures.last() else fail Refusal.back
  if latest.row != row { fail Refusal.back }

  @candidates = @candidates.map(was => {
    path = latest.paths[was.name]
    proof trees.rejoining_keeps_right_species(was.tree.value, @is_aside, path, row)
    scored(was.name, was.tree.with_row_back(path, row), @rows, @width)
  })

  @is_aside[row] = false
  update_departures(edit @departures, :went_back)
}

// Adds a departure from a snapshot, once its rows and trees have been loaded.
pub fn Alignment.restore_departure(edit self, name: Name, paths: Map<Name, List<Side>>) {
  row = @find_row(name)
  if not @is_aside[row] { fail Refusal.placed }
  if not @candidates.all(each => paths.has(each.name)) { fail Refusal.missing }
  update_departures(edit @departures, :set_aside(Departure { row, paths }))
}

// ## What the claims say

pub spec fn Alignment.can_place_back(self, name: Name) -> Bool {
  @find_row(name) returns row
    and @is_aside[row]
    and (@candidates.is_empty() or @departures.last()?.row == row)
}

// Whether there's one more departure, and undoing it would give back every tree.
pub spec fn is_departure_recorded(before: Alignment, after: Alignment, row: Size) -> Bool {
  if before.candidates.is_empty() { return true }
  latest = after.departures.last() else return false
  identical(after.departures[..after.departures.size - 1], before.departures[..])
    and latest.row == row
    and every was in before.candidates {
      latest.undone_in(was.name, trees.pruned(was.tree.value, row)) == was.tree.value
    }
}

// Whether each tree has regained the last row that left, by the path that's on record.
pub spec fn are_trees_rejoined(before: Alignment, after: [Candidate]) -> Bool {
  after.size == before.candidates.size and every i, was in before.candidates {
    after[i].name == was.name
      and before.departures.last() is some(latest)
      and after[i].tree.value == latest.undone_in(was.name, was.tree.value)
  }
}

pub spec fn Departure.undone_in(self, name: Name, tree: Tree) -> Tree {
  path = @paths.get(name) else return tree
  trees.rejoined(tree, path, @row)
}

// Whether the only departures left are some that came after the row had left the trees.
pub spec fn are_departures_dropped(before: Alignment, after: [Departure], row: Size) -> Bool {
  (after.is_empty() or before.is_aside[row]) and are_renumbered(before.departures, after, row)
}

pub spec fn are_renumbered(before: [Departure], after: [Departure], dropped: Size) -> Bool {
  after.size <= before.size and every i, now in after {
    was = before[before.size - after.size + i]
    was.row == trees.was_at(now.row, dropped) and identical(now.paths, was.paths)
  }
}
