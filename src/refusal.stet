// Why a request was refused. The client gets "ERR" and the case's name, and nothing has changed.
pub type Refusal =
  | unknown  // There's no such command.
  | args     // It has the wrong number of arguments.
  | bad      // An argument is malformed or out of range.
  | stale    // The columns, a row or a tree that the edit relies on changed after what it saw.
  | exists   // That name is taken, or was once another row's.
  | missing  // There's no such row, letter, tree or note.
  | edge     // The edit would reach past either end of the alignment.
  | blocked  // Other letters are in the way.
  | apart    // A slide's blocks don't all start in one column.
  | newick   // The tree is malformed, or has a fork that doesn't have two branches.
  | species  // The tree doesn't name just the rows that aren't aside, once each.
  | placed   // The row has to be aside, but it isn't.
  | aside    // The row has to be in the trees, but it's aside.
  | trees    // The trees would be left with no species.
  | back     // The row was never set aside, or a tree or another row has come between.
  | full     // The alignment would go over one of its limits.
