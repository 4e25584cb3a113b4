// The words that can follow "ERR" in a reply.

// Why a request was refused. Nothing has changed, and the connection stays open.
pub type Refusal =
  | args     // It has the wrong number of arguments.
  | bad      // An argument is malformed or out of range.
  | stale    // The columns, a row or a tree that the edit relies on changed after what it saw.
  | exists   // That name is taken, or was once another row's.
  | missing  // There's no such row, letter, tree or note.
  | edge     // The edit would reach past either end of the alignment.
  | blocked  // Other letters are in the way.
  | apart    // A slide's blocks don't all start in one column.
  | newick   // The tree is malformed, or has a fork that doesn't have two branches.
  | species  // The tree doesn't name just the rows that aren't aside, once each.
  | placed   // The row has to be aside, but it isn't.
  | aside    // The row has to be in the trees, but it's aside.
  | trees    // The trees would be left with no species.
  | back     // The row was never set aside, or a tree or another row has come between.
  | full     // The alignment would go over one of its limits.

// Why the server is ending a connection. The rest of its lines aren't run.
pub type Goodbye =
  | unknown  // A line isn't a command, so the client may be speaking another protocol.
  | long     // A line is too long.
  | busy     // There's no room for this client, or for its reply.
  | down     // The disk has failed, memory is full or the server is stopping.
