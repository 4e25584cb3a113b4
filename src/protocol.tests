import ./helpers { accept_all, send, state_after }

test "a keyword can be a name" {
  var state = state_after([
    "ROW BACK AC",
    "ROW BESIDE AG",
    "ROW SEEN GG",
    "TREE SEEN (BACK,BESIDE,SEEN);",
    "ASIDE BACK",
    "PLACE BACK BACK",
  ])
  expect send(edit state, "TREES") == "OK 6 1\nTREE SEEN 2 ((BACK,BESIDE),SEEN);\n"

  accept_all(edit state, ["ASIDE BESIDE", "PLACE BESIDE BESIDE SEEN"])
  expect send(edit state, "TREES") == "OK 8 1\nTREE SEEN 2 (BACK,(SEEN,BESIDE));\n"
  expect send(edit state, "DROP TREE SEEN SEEN 3") == "ERR stale\n"
  expect send(edit state, "DROP TREE SEEN SEEN 4") == "OK 9 0\n"
}

test "every command is refused for too many or too few words, and only others are unknown" {
  var state = state_after([])
  for word in "ROW RENAME SLIDE INSERT DELETE TREE NOTE PLACE ASIDE DROP FITS VIEW".words() {
    expect send(edit state, word) == "ERR args\n"
    expect send(edit state, word.lower_ascii()) == "ERR unknown\n"
  }

  for word in "EXPORT TREES NOTES UNVIEW".words() {
    expect send(edit state, "{word} SEEN 1") == "ERR args\n"
  }
}

test "words left over are refused before a malformed argument is" {
  var state = state_after([])
  for line in ["SLIDE ? ?", "INSERT ? ?", "DELETE ? ?", "DROP TREE ?"] {
    expect send(edit state, "{line} SEEN") == "ERR args\n"
    expect send(edit state, "{line} SEEN 1") == "ERR bad\n"
  }
}
