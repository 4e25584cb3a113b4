import ./helpers { accept, send, state_after }

test "a note follows its letter through every kind of edit" {
  var state = state_after(["ROW a AC-G", "NOTE a:2  a stop  codon? ", "NOTE a:3 señal"])
  for (line, second, third) in [
    ("SLIDE a:2 a:2+1", 3, 4),
    ("INSERT a:3 2", 3, 6),
    ("DELETE a:1+1 1", 2, 5),
    ("ROW b ACGTACGT", 2, 5),
  ] {
    accept(edit state, line)
    expect send(edit state, "NOTES")
      == "OK {state.revision} 2\nNOTE 2 a:2 {second} a stop  codon?\nNOTE 3 a:3 {third} señal\n"
  }
}

test "two notes can share a letter, and each is dropped by its own ID" {
  var state = state_after(["ROW a A", "NOTE a:1 mine", "NOTE a:1 yours", "DROP NOTE 2"])
  expect send(edit state, "DROP NOTE 2") == "ERR missing\n"
  expect send(edit state, "NOTES") == "OK 4 1\nNOTE 3 a:1 1 yours\n"
}

test "a note needs a letter, and a short line of plain text" {
  var state = state_after(["ROW a A-", "NOTE a:1 {"x".repeat(500)}"])
  expect send(edit state, "NOTE a:1") == "ERR args\n"
  expect send(edit state, "NOTE a:2 x") == "ERR missing\n"
  expect send(edit state, "NOTE b:1 x") == "ERR missing\n"
  expect send(edit state, "NOTE a:1+1 x") == "ERR bad\n"
  for text in ["x".repeat(501), "x\rOK 1 0", "\u{1b}[2J"] {
    expect send(edit state, "NOTE a:1 {text}") == "ERR bad\n"
  }
}
