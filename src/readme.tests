// The examples in README.md. If you change one of these, change it there too.
import ./helpers { accept, accept_all, send, state_after }
import ./workspace { Workspace }

fn before_the_slide() -> Workspace {
  state_after([
    "ROW ayeaye   ATGACCAACATTCGAAAA",
    "ROW ringtail ATGACTAACATCCGAAAA",
    "ROW indri    ATGACCAATCGTAAA",
    "ROW mouse    ATGACTAATATCCGTAAA",
    "TREE mouse_ringtail (ayeaye,indri,(mouse,ringtail));",
    "TREE mouse_indri    (ayeaye,ringtail,(mouse,indri));",
    "NOTE indri:10 a codon is missing before this",
  ])
}

test "one slide changes which tree is best" {
  var state = before_the_slide()
  expect send(edit state, "SLIDE indri:10..15 mouse:13")
    == "OK 8 2\nSCORE mouse_ringtail 9 0 1\nSCORE mouse_indri 8 -2 0\n"
}

test "a late specimen is lined up, and joins the trees" {
  var state = before_the_slide()
  accept_all(edit state, ["SLIDE indri:10..15 mouse:13", "ROW sifaka ACCAATCGTAAA"])
  expect send(edit state, "FITS sifaka").lines()[1..]
    == ["FIT mouse_ringtail 16 +7 3 (ayeaye,indri)", "FIT mouse_indri 15 +7 3 (ayeaye,ringtail)"]

  accept_all(edit state, ["SLIDE sifaka:7..12 indri:10", "SLIDE sifaka:1..6 indri:4"])
  expect send(edit state, "FITS sifaka").lines()[1..]
    == ["FIT mouse_ringtail 9 0 1 indri", "FIT mouse_indri 8 0 1 indri"]

  accept(edit state, "PLACE sifaka")
  expect send(edit state, "TREES").lines()[1..] == [
    "TREE mouse_ringtail 9 ((ayeaye,(indri,sifaka)),(mouse,ringtail));",
    "TREE mouse_indri 8 ((ayeaye,ringtail),(mouse,(indri,sifaka)));",
  ]
}
