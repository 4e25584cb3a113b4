// Why a request was refused. The client gets "ERR" and the case's name, and nothing has changed.
pub type Refusal =
  | unknown  // There's no such command.
  | args     // It has the wrong number of arguments.
  | bad      // An argument is malformed or out of range.
  | stale    // The columns, or a row that the edit names, changed after the revision that it saw.
  | exists   // That name is taken, or was once a row's.
  | missing  // There's no such row, letter, tree or note.
  | edge     // The edit would reach past either end of the alignment.
  | blocked  // Other letters are in the way.
  | apart    // A slide's blocks don't all start in one column.
  | newick   // The tree is malformed, or has a fork that doesn't have two branches.
  | species  // The tree doesn't name each row exactly once.
  | trees    // Rows can't come or go while there are trees.
  | full     // The alignment would go over one of its limits.
