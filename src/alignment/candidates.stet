// Adding candidate trees, and dropping them.
part of alignment

pub fn Alignment.row_names(self) -> List<Name> {
  // A tree is read against this list and scored against the rows, so their orders have to agree.
  claim result.size == @rows.size and every i, row in @rows { result[i] == row.name }

  @rows.map(row => row.name)
}

pub spec fn Alignment.has_tree(self, name: Name) -> Bool {
  any candidate in @candidates { candidate.name == name }
}

// Whether two lists have the same trees, apart from their scores.
pub spec fn same_trees(a: [Candidate], b: [Candidate]) -> Bool {
  a.size == b.size and every i in 0..a.size { a[i].name == b[i].name and a[i].tree == b[i].tree }
}

// No claim says which texts `parse` accepts, so that's left to tests.
pub spec fn Alignment.can_add_tree(self, name: Name, newick: Str) -> Bool {
  not @has_tree(name)
    and @candidates.size < max_trees
    and trees.parse(newick, @row_names(), @is_aside) succeeds
}

pub spec fn is_tree_added(before: [Candidate], after: [Candidate], name: Name) -> Bool {
  after.size == before.size + 1
    and after[..before.size] == before
    and after[before.size].name == name
}

pub spec fn is_tree_dropped(before: [Candidate], after: [Candidate], name: Name) -> Bool {
  any i, candidate in before { candidate.name == name and after == before.without(i) }
}

pub fn Alignment.add_tree(edit self, name: Name, newick: Str) {
  claim if fails { identical(self, old self) }
  claim succeeds == (old self).can_add_tree(name, newick)
  claim identical(@rows, old @rows)
  claim if succeeds { is_tree_added(old @candidates, @candidates, name) }

  if @candidates.any(candidate => candidate.name == name) { fail Refusal.exists }
  if @candidates.size >= max_trees { fail Refusal.full }

  tree = trees.parse(newick, @row_names(), @is_aside)
  @candidates.push(scored(name, tree, @rows, @width))
  update_departures(edit @departures, :tree_added)
}

fn scored(name: Name, take tree: Tree, all: [Frozen<Row>], width: ColumnCount) -> Candidate {
  proved require fitch.can_count(tree, all, 0, width)
  claim result.name == name and result.tree.value == old tree and is_up_to_date(result, all, width)

  score = fitch.count(tree, all, 0, width)
  Candidate { name, tree: Frozen.of(tree), score }
}

pub fn Alignment.drop_tree(edit self, name: Name) {
  claim if fails { identical(self, old self) }
  claim succeeds == (old self).has_tree(name)
  claim identical(@rows, old @rows)
  claim if succeeds {
    is_tree_dropped(old @candidates, @candidates, name) and not @has_tree(name)
  }

  index = @candidates.find_where(candidate => candidate.name == name) else fail Refusal.missing
  _ = @candidates.remove(index)
}
