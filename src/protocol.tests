import ./helpers { accept_all, send, state_after }

test "a keyword can be a name" {
  var state = state_after([
    "ROW BACK AC",
    "ROW BESIDE AG",
    "ROW SEEN GG",
    "TREE SEEN (BACK,BESIDE,SEEN);",
    "ASIDE BACK",
    "PLACE BACK BACK",
  ])
  expect send(edit state, "TREES") == "OK 6 1\nTREE SEEN 2 ((BACK,BESIDE),SEEN);\n"

  accept_all(edit state, ["ASIDE BESIDE", "PLACE BESIDE BESIDE SEEN"])
  expect send(edit state, "TREES") == "OK 8 1\nTREE SEEN 2 (BACK,(SEEN,BESIDE));\n"
  expect send(edit state, "DROP TREE SEEN SEEN 3") == "ERR stale\n"
  expect send(edit state, "DROP TREE SEEN SEEN 4") == "OK 9 0\n"
}
