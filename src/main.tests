// These tests run the real main on a simulated network, disk and clock.
import random
import tasks
import server/scenarios { power_loss, send_sigterm, set_disk_fault, start, wait, write_bytes }
import ./dice { Dice }
import ./helpers { with_late_specimen }
import ./model { Exchange, Model, Window }

with scenarios

fn with_server(scenario: fn()) {
  scenarios.run(main, settings: ["--listen", "127.0.0.1:8090"], scenario)
}

// Sends a request on the named connection, which stays open. Returns what arrives, which is empty
// if nothing does.
fn send(connection: Str, request: Str) -> Text {
  write_bytes(connection, "{request}\n", 10s).bytes().utf8_lossy()
}

fn receive(connection: Str) -> Text { write_bytes(connection, "", 1s).bytes().utf8_lossy() }

fn accept_all(lines: [Str]) {
  for line in lines { expect send("owner", line).starts_with("OK ") }
}

// A crash leaves a log of commands to replay, and a shutdown leaves a snapshot to load.
type Stop = crash | shutdown

// This also gives "owner" a new connection in place of the one that it loses.
fn restart(stop: Stop) {
  match stop {
    :crash => power_loss()
    :shutdown => send_sigterm()
  }

  scenarios.close("owner")
  start([])
  expect receive("owner") == ""
}

test "clients share the rows, which are padded to one length" {
  with_server(() => {
    expect send("ann", "ROW catta ACGT") == "OK 1 0\n"
    expect send("bo", "ROW indri AC-gtN") == "OK 2 0\n"
    expect send("bo", "ROW ayeaye A") == "OK 3 0\n"
    expect send("bo", "ROW catta A") == "ERR exists\n"
    expect send("ann", "EXPORT") == "OK 3 6\n>catta\nACGT--\n>indri\nAC-gtN\n>ayeaye\nA-----\n"
  })
}

test "a line that isn't a command closes the connection, and the lines after it aren't run" {
  with_server(() => {
    reply = write_bytes("stranger", "HELLO\nROW a A\n", 1s)
    expect reply.bytes() == "ERR unknown\n"
    expect reply.is_closed()
    expect write_bytes("latin-1", concat(["NOTE a:1 se", [0xf1], "al\n"]), 1s).bytes()
      == "ERR unknown\n"
    expect send("ann", "ROW a {"A".repeat(70_000)}") == "ERR long\n"
    expect send("bo", "EXPORT") == "OK 0 0\n"
  })
}

test "confirmed edits survive a shutdown or a power failure" {
  with_server(() => {
    expect send("owner", "ROW catta AC-GT") == "OK 1 0\n"
    expect send("owner", "ROW indri ACGT") == "OK 2 0\n"
    expect send("owner", "TREE pair (catta,indri)") == "OK 3 1\nSCORE pair 2 0 0\n"
    expect send("owner", "SLIDE indri:3..4 catta:3") == "OK 4 1\nSCORE pair 0 -2 0\n"
    expect send("owner", "NOTE indri:4 check this") == "OK 5 1\nSCORE pair 0 0 0\n"
    restart(each(Stop.all))
    expect send("owner", "EXPORT") == "OK 5 4\n>catta\nAC-GT\n>indri\nAC-GT\n"
    expect send("owner", "TREES") == "OK 5 1\nTREE pair 0 (catta,indri);\n"
    expect send("owner", "NOTES") == "OK 5 1\nNOTE 5 indri:4 5 check this\n"
  })
}

test "a viewer is sent its region and the scores after each edit, until it stops viewing" {
  with_server(() => {
    accept_all(["ROW a AC-G", "ROW b A-CG", "TREE t (a,b)"])
    expect send("viewer", "VIEW 2 2 2 1") == "OK 3 3\nSIZE 2 4\nROW b 2 -C\nSCORE t 2 0 0\n"

    expect send("owner", "SLIDE b:2 a:3") == "ERR blocked\n"
    expect receive("viewer") == ""

    accept_all(["SLIDE b:2 a:2"])
    expect receive("viewer") == "FRAME 4 3\nSIZE 2 4\nROW b 2 C-\nSCORE t 0 -2 0\n"

    // Its own edits are answered first.
    expect send("viewer", "INSERT a:1 1")
      == "OK 5 1\nSCORE t 0 0 0\nFRAME 5 3\nSIZE 2 5\nROW b 1 AC\nSCORE t 0 0 0\n"

    expect send("viewer", "UNVIEW") == "OK 5 0\n"
    accept_all(["INSERT a:1 1"])
    expect receive("viewer") == ""
  })
}

test "a second view replaces the first, unless it's refused" {
  with_server(() => {
    accept_all(["ROW a AC-G", "ROW b A-CG"])
    expect send("viewer", "VIEW 1 2 1 1") == "OK 2 2\nSIZE 2 4\nROW a 1 AC\n"
    expect send("other", "VIEW 1 2 1 1") == "OK 2 2\nSIZE 2 4\nROW a 1 AC\n"
    expect send("viewer", "VIEW 2 3 2 1") == "OK 2 2\nSIZE 2 4\nROW b 2 -CG\n"

    accept_all(["SLIDE b:2 a:2"])
    expect receive("viewer") == "FRAME 3 2\nSIZE 2 4\nROW b 2 C-G\n"
    expect receive("other") == "FRAME 3 2\nSIZE 2 4\nROW a 1 AC\n"

    expect send("viewer", "VIEW 0 1") == "ERR bad\n"
    accept_all(["SLIDE b:2 a:2+1"])
    expect receive("viewer") == "FRAME 4 2\nSIZE 2 4\nROW b 2 -CG\n"
  })
}

test "a viewer that has sent half a request still gets frames, and can finish it" {
  with_server(() => {
    expect send("viewer", "VIEW 1 9") == "OK 0 1\nSIZE 0 0\n"
    _ = write_bytes("viewer", "ROW b A", 1s)
    accept_all(["ROW a G"])
    expect receive("viewer") == "FRAME 1 2\nSIZE 1 1\nROW a 1 G\n"
    expect send("viewer", "C") == "OK 2 0\nFRAME 2 3\nSIZE 2 2\nROW a 1 G-\nROW b 1 AC\n"
  })
}

test "a viewer's batch gets one frame, which doesn't wait for an unfinished line" {
  with_server(() => {
    accept_all(["ROW a AC--", "ROW b ACGT", "TREE t (a,b);", "VIEW 1 4"])
    expect write_bytes("owner", "SLIDE a:2 b:3\nSLIDE a:2 b:4\nNOTE a:1 hal", 1s)
        .bytes()
        .utf8_lossy()
      == "OK 4 1\nSCORE t 2 +2 0\nOK 5 1\nSCORE t 3 +1 0\n"
        + "FRAME 5 4\nSIZE 2 4\nROW a 1 A--C\nROW b 1 ACGT\nSCORE t 3 +3 0\n"
  })
}

test "a request that arrives while a frame waits for the disk is answered first" {
  with_server(() => {
    accept_all(["VIEW 1 4"])
    set_disk_fault(:slow(1s))
    _ = write_bytes("editor", "ROW a A\n", 500ms)
    expect send("owner", "NOTES") == "OK 1 0\nFRAME 1 2\nSIZE 1 1\nROW a 1 A\n"
  })
}

test "a viewer may stay silent, and doesn't hold up a shutdown" {
  with_server(() => {
    expect send("viewer", "VIEW 1 9") == "OK 0 1\nSIZE 0 0\n"
    wait(2h, jumps: 4)
    accept_all(["ROW a A"])
    expect receive("viewer") == "FRAME 1 2\nSIZE 1 1\nROW a 1 A\n"

    since = scenarios.checkpoint()
    send_sigterm()
    expect since.exit_codes() == [0]
    expect scenarios.checkpoint().at - since.at < 1000
  })
}

test "a client that has stopped viewing is disconnected after an hour of silence" {
  with_server(() => {
    accept_all(["VIEW 1 9", "UNVIEW"])
    wait(59m, jumps: 2)
    expect not write_bytes("owner", "", 1s).is_closed()
    expect write_bytes("owner", "", 2m).is_closed()
  })
}

test "a viewer that stops reading delays nobody, and then skips ahead" {
  with_server(() => {
    for i in 0..40 { accept_all(["ROW r{i} {"A".repeat(900)}"]) }
    expect send("slow", "VIEW 1 1000").starts_with("OK 40 41\n")
    for _ in 0..20 { accept_all(["INSERT r0:1 1"]) }

    frames = receive("slow").lines().filter_map(line => Text(try line.strip_prefix("FRAME ")))
    expect frames.size < 20 and frames.last() == "60 41"
  })
}

test "a viewer that reads nothing for a minute is disconnected" {
  with_server(() => {
    for i in 0..40 { accept_all(["ROW r{i} {"A".repeat(900)}"]) }
    for name in ["slow", "stuck"] { expect send(name, "VIEW 1 1000").starts_with("OK ") }
    for _ in 0..3 { accept_all(["INSERT r0:1 1"]) }

    wait(50s)
    expect receive("slow").contains("FRAME 43 ")
    wait(20s)
    expect write_bytes("stuck", "", 1s).is_closed()
  })
}

test "a request has half a minute to arrive" {
  with_server(() => {
    expect not write_bytes("editor", "ROW a AC", 25s).is_closed()
    expect write_bytes("editor", "G", 10s).is_closed()
    expect send("owner", "EXPORT") == "OK 0 0\n"
  })
}

test "a client may send a long batch before it reads anything" {
  with_server(() => {
    accept_all(["ROW a {"A".repeat(1000)}"])

    // The exports fill the network with replies, and the second part fills it with requests.
    last_frame = "FRAME 101 2\nSIZE 1 1100\nROW a 1 {"-".repeat(100)}{"A".repeat(900)}\n"
    (first, frame) = each(
      ("EXPORT\n".repeat(100), Text("")),
      ("VIEW 1 1000\n" + "INSERT a:1 1\n".repeat(100), last_frame),
    )
    second = "ROW a {"A".repeat(30_000)}\n".repeat(10)
    replies = write_bytes("owner", first + second, 10s).bytes().utf8_lossy()
    expect replies.count("OK ") == first.count("\n")
    expect replies.ends_with("ERR exists\n".repeat(10) + frame)
  })
}

test "an edit is stale only if its own rows have moved, before and after a restart" {
  with_server(() => {
    accept_all(["ROW a AC----", "ROW b TTACGT", "ROW c G-----"])
    accept_all(["SLIDE c:1 b:5", "NOTE a:1 check", "TREE t (a,b,c);", "SLIDE a:1 a:1"])
    expect send("owner", "SLIDE a:2 c:1 SEEN 3") == "ERR stale\n"
    expect send("owner", "SLIDE a:2 b:4 SEEN 1") == "ERR stale\n"
    expect send("owner", "SLIDE a:2 b:4 SEEN 3") == "OK 8 1\nSCORE t 3 +1 0\n"

    restart(each(Stop.all))
    expect send("owner", "SLIDE a:1 b:3 SEEN 7") == "ERR stale\n"
    expect send("owner", "SLIDE c:1 b:6 SEEN 3") == "ERR stale\n"
    expect send("owner", "SLIDE c:1 b:6 SEEN 4") == "OK 9 1\nSCORE t 4 +1 0\n"

    for ending in ["SEEN 10", "SEEN 0", "SEEN x", "SEEN -1", "SEEN 99999999999999999999"] {
      expect send("owner", "SLIDE a:1 b:3 {ending}") == "ERR bad\n"
    }

    for ending in ["SEEN", "SAW 9", "seen 9", "SEEN 9 SEEN 9"] {
      expect send("owner", "SLIDE a:1 b:3 {ending}") == "ERR args\n"
    }

    expect send("owner", "DROP ROW a SEEN 9") == "ERR args\n"
    expect send("owner", "SLIDE z:1 b:3 SEEN 9") == "ERR missing\n"
    expect send("owner", "NOTE a:1 SEEN 2").starts_with("OK 10 ")
    expect send("owner", "NOTES").ends_with("NOTE 10 a:1 1 SEEN 2\n")
  })
}

test "a viewer sees a specimen join, with no change for a tree whose species are different" {
  with_server(() => {
    accept_all(with_late_specimen)
    expect send("viewer", "VIEW 3 1 5 1").contains("ROW e 2 G\nASIDE e\n")

    accept_all(["PLACE e BESIDE a,b"])
    expect receive("viewer") == "FRAME 10 4\nSIZE 5 6\nROW e 2 G\nSCORE ab 8 0 0\nSCORE ac 10 0 2\n"

    expect send("owner", "DROP ROW a") == "OK 11 2\nSCORE ab 7 -1 1\nSCORE ac 6 -4 0\n"
    expect receive("viewer") == "FRAME 11 3\nSIZE 4 6\nSCORE ab 7 0 1\nSCORE ac 6 0 0\n"
  })
}

test "joining survives a restart, as does being aside, and a refusal keeps the connection" {
  with_server(() => {
    accept_all(with_late_specimen)
    expect send("owner", "FITS a\nFITS z\nFITS\nPLACE e BESIDE\nASIDE\nASIDE e\nUNVIEW")
      == "ERR placed\nERR missing\nERR args\nERR args\nERR args\nERR aside\nOK 9 0\n"

    accept_all(["TREE ad (a,d,(b,c));", "ROW n NNNNNN"])
    expect send("owner", "FITS n") == "OK 11 3\nFIT ab 8 0 5 a\nFIT ac 10 0 5 a\nFIT ad 12 0 5 a\n"
    accept_all(["PLACE n"])

    restart(each(Stop.all))
    expect send("owner", "TREES").lines() == [
      "OK 12 3",
      "TREE ab 8 (((a,n),b),(c,d));",
      "TREE ac 10 (((a,n),c),(b,d));",
      "TREE ad 12 (((a,n),d),(b,c));",
    ]
    expect send("owner", "VIEW 1 6 5 2")
      .contains("ROW e 1 -GGGTC\nASIDE e\nNOTE 8 e:1 2 late\nROW n 1 NNNNNN\nSCORE ")
  })
}

// ## Going back

fn add_rivals() {
  accept_all(["ROW a AAAA", "ROW b AAAC", "ROW c GGGG", "ROW d GGGC"])
  accept_all(["TREE t ((a,b),(c,d));", "TREE u ((a,c),(b,d));"])
}

test "rows go back where they were, in reverse order, despite other edits and restarts" {
  with_server(() => {
    add_rivals()
    expect send("owner", "ASIDE d") == "OK 7 2\nSCORE t 5 0 0\nSCORE u 5 -3 0\n"
    expect send("owner", "PLACE d BACK") == "OK 8 2\nSCORE t 5 0 0\nSCORE u 8 +3 3\n"
    expect send("owner", "TREES") == "OK 8 2\nTREE t 5 ((a,b),(c,d));\nTREE u 8 ((a,c),(b,d));\n"

    accept_all(["ASIDE a", "ASIDE d", "RENAME ROW b B", "INSERT c:2 1", "ROW e GGGG"])
    for stop in Stop.all { restart(stop) }
    for name in ["a", "e"] { expect send("owner", "PLACE {name} BACK") == "ERR back\n" }
    expect send("owner", "PLACE d BACK") == "OK 14 2\nSCORE t 4 0 0\nSCORE u 4 0 0\n"
    expect send("owner", "PLACE a BACK") == "OK 15 2\nSCORE t 5 +1 0\nSCORE u 8 +4 3\n"
    expect send("owner", "TREES") == "OK 15 2\nTREE t 5 ((a,B),(c,d));\nTREE u 8 ((a,c),(B,d));\n"
  })
}

test "a row can't go back once a tree has been added, or another row has joined or left" {
  with_server(() => {
    add_rivals()
    expect send("owner", "PLACE z BACK") == "ERR missing\n"
    expect send("owner", "PLACE a BACK") == "ERR placed\n"
    accept_all(["ASIDE d"])
    expect send("owner", "PLACE d BACK SEEN 7") == "ERR args\n"
    accept_all(["DROP TREE u"])
    expect send("owner", "PLACE d BACK") == "OK 9 1\nSCORE t 5 0 0\n"

    accept_all(["ASIDE d", "TREE v (a,b,c);"])
    expect send("owner", "PLACE d BACK") == "ERR back\n"
    accept_all(["ASIDE c", "PLACE d"])
    expect send("owner", "PLACE c BACK") == "ERR back\n"
    accept_all(["ASIDE b", "DROP ROW d"])
    expect send("owner", "PLACE b BACK") == "ERR back\n"
    accept_all(["DROP TREE t", "DROP TREE v"])
    expect send("owner", "PLACE b BACK") == "OK 18 0\n"
  })
}

test "a tree that came and went prevents going back, unless no trees are left" {
  with_server(() => {
    add_rivals()
    accept_all(["ASIDE d", "TREE v (a,b,c);", "DROP TREE v"])
    expect send("owner", "PLACE d BACK") == "ERR back\n"
    accept_all(["DROP TREE t", "DROP TREE u"])
    expect send("owner", "PLACE d BACK") == "OK 12 0\n"
    accept_all(["ASIDE c", "TREE w (a,b,d);"])
    expect send("owner", "PLACE c BACK") == "ERR back\n"
  })
}

test "a frame compares a tree that a row left and went back to" {
  with_server(() => {
    add_rivals()
    accept_all(["INSERT a:4+1 1", "VIEW 4 2 4 1"])
    received = send("owner", "ASIDE d\nSLIDE d:4 d:4+1\nPLACE d BACK")
    expect received.count("FRAME ") == 1
    expect received.ends_with(
      "OK 10 2\nSCORE t 6 +1 0\nSCORE u 9 +4 3\n"
        + "FRAME 10 4\nSIZE 4 5\nROW d 4 -C\nSCORE t 6 +1 0\nSCORE u 9 +1 3\n"
    )
  })
}

// ## Dropping a tree

test "a drop that says what it saw spares a tree that has since been replaced" {
  with_server(() => {
    add_rivals()
    expect send("owner", "DROP TREE t SEEN 6") == "OK 7 1\nSCORE u 8 0 0\n"
    expect send("owner", "DROP TREE t SEEN 6") == "ERR missing\n"
    expect send("other", "TREE t ((a,d),(b,c));\nINSERT a:2 1").count("OK ") == 2

    for stop in Stop.all { restart(stop) }
    for (seen, refusal) in [("6", "stale"), ("7", "stale"), ("10", "bad"), ("", "args")] {
      expect send("owner", "DROP TREE t SEEN {seen}") == "ERR {refusal}\n"
    }

    expect send("owner", "DROP TREE u SEEN 6") == "OK 10 1\nSCORE t 8 0 0\n"
    expect send("owner", "DROP TREE t SEEN 8") == "OK 11 0\n"
  })
}

// ## Renaming

fn add_rows_to_rename() {
  accept_all(["ROW a AAAACC", "ROW b AA-AATT", "ROW c GGGGCC", "ROW aa GGGGTT"])
  accept_all(["TREE a ((a,b),(c,aa));", "TREE t ((a,c),(b,aa));", "NOTE a:5 a looks odd"])
}

test "a viewer sees a row's new name, and the notes' text and the trees' names stay" {
  with_server(() => {
    add_rows_to_rename()
    expect send("viewer", "VIEW 1 7 1 2").starts_with("OK 7 ")
    expect send("owner", "RENAME ROW a Lemur_catta") == "OK 8 2\nSCORE a 9 0 0\nSCORE t 11 0 2\n"
    expect receive("viewer").lines() == [
      "FRAME 8 6",
      "SIZE 4 7",
      "ROW Lemur_catta 1 AAAACC-",
      "NOTE 7 Lemur_catta:5 5 a looks odd",
      "ROW b 1 AA-AATT",
      "SCORE a 9 0 0",
      "SCORE t 11 0 2",
    ]
  })
}

test "requests and replies use a row's new name" {
  with_server(() => {
    add_rows_to_rename()
    accept_all(["RENAME ROW a Lemur_catta"])
    expect send("viewer", "VIEW 1 7 1 2").starts_with("OK 8 ")
    expect send("owner", "TREES")
      == "OK 8 2\nTREE a 9 ((Lemur_catta,b),(c,aa));\nTREE t 11 ((Lemur_catta,c),(b,aa));\n"
    expect send("owner", "EXPORT").starts_with("OK 8 8\n>Lemur_catta\nAAAACC-\n")

    scores = "SCORE a 9 0 0\nSCORE t 12 +1 3\n"
    expect send("owner", "SLIDE Lemur_catta:3..6 b:3") == "OK 9 2\n{scores}"
    expect receive("viewer").ends_with(scores)
    expect send("owner", "NOTES") == "OK 9 1\nNOTE 7 Lemur_catta:5 6 a looks odd\n"
  })
}

test "a row that's aside stays so when it's renamed, and is placed by its new name" {
  with_server(() => {
    add_rows_to_rename()
    accept_all(["RENAME ROW a Lemur_catta", "SLIDE Lemur_catta:3..6 b:3"])
    accept_all(["ROW RANO_417 GGGGTT", "RENAME ROW RANO_417 M.rufus"])
    expect send("other", "VIEW 1 7 5 1")
      == "OK 11 5\nSIZE 5 7\nROW M.rufus 1 GGGGTT-\nASIDE M.rufus\nSCORE a 9 0 0\nSCORE t 12 0 3\n"
    expect send("owner", "FITS M.rufus")
      == "OK 11 2\nFIT a 9 0 3 (Lemur_catta,b)\nFIT t 12 0 1 aa\n"
    expect send("owner", "PLACE M.rufus").starts_with("OK 12 ")
  })
}

test "a refused rename is told why, and keeps the connection" {
  with_server(() => {
    add_rows_to_rename()
    for (line, refusal) in [
      ("RENAME", "args"),
      ("RENAME ROW b", "args"),
      ("RENAME TREE t u", "args"),
      ("RENAME ROW b x SEEN 7", "args"),
      ("RENAME ROW b:1", "args"),
      ("RENAME ROW z x:1", "bad"),
      ("RENAME ROW b:1 c", "bad"),
      ("RENAME ROW z b", "missing"),
      ("RENAME ROW b c", "exists"),
      ("RENAME ROW b b", "exists"),
    ] {
      expect send("owner", line) == "ERR {refusal}\n"
    }

    expect send("owner", "RENAME ROW b {"n".repeat(65)}") == "ERR bad\n"
    expect send("owner", "RENAME\nUNVIEW") == "ERR args\nOK 7 0\n"
  })
}

test "new names survive a crash and a shutdown, and former ones stay taken" {
  with_server(() => {
    add_rows_to_rename()
    accept_all(["RENAME ROW a Lemur_catta", "SLIDE Lemur_catta:3..6 b:3"])
    accept_all(["ROW RANO_417 GGGGTT", "RENAME ROW RANO_417 M.rufus", "PLACE M.rufus"])
    accept_all(["RENAME ROW M.rufus M.lehilahytsara", "RENAME ROW b B"])
    for stop in Stop.all {
      restart(stop)
      expect send("owner", "TREES").lines() == [
        "OK 14 2",
        "TREE a 9 (((Lemur_catta,B),M.lehilahytsara),(c,aa));",
        "TREE t 12 ((Lemur_catta,c),(B,(aa,M.lehilahytsara)));",
      ]
      expect send("owner", "NOTES") == "OK 14 1\nNOTE 7 Lemur_catta:5 6 a looks odd\n"
      expect send("owner", "RENAME ROW c M.rufus") == "ERR exists\n"
    }
  })
}

test "a dropped row is known by all of its names, after a crash and after a shutdown" {
  with_server(() => {
    accept_all(["ROW a A-", "ROW b CC", "RENAME ROW a x", "SLIDE x:1 b:2"])
    accept_all(["RENAME ROW x y", "DROP ROW y"])
    for stop in Stop.all {
      restart(stop)
      for name in ["a", "x", "y"] {
        expect send("owner", "INSERT {name}:1 1 SEEN 3") == "ERR stale\n"
        expect send("owner", "INSERT {name}:1 1 SEEN 4") == "ERR missing\n"
        expect send("owner", "ROW {name} A") == "ERR exists\n"
        expect send("owner", "RENAME ROW b {name}") == "ERR exists\n"
      }
    }
  })
}

// ## Against the model

fn expect_reply(connection: Str, exchange: Exchange) {
  expect send(connection, exchange.request) == exchange.reply
}

// The spaces leave some of a batch waiting in the network, and split its lines between reads.
fn random_ending(edit rng: random.Rng) -> Text {
  " ".repeat(rng.below(900)) + ["\n", "\r\n"][rng.below(2)]
}

test "two viewers that move about get the frames that the model says" (seed: u64) {
  with_server(() => {
    var plain = Model(), dice = Dice(seed), windows: List<Window?> = [none, none]
    for step, kind in dice.draw_plan(20) {
      // They take turns to move or to stop, so each view lasts for two edits.
      mover = step % 2
      window = dice.draw_window(plain)
      windows[mover] = if step % 5 == 4 { none } else { window }
      expect_reply(
        "viewer-{mover}",
        if windows[mover] is none { plain.unview() } else { plain.view(window) },
      )

      seen = copy plain
      expect_reply("editor", dice.make_edit(edit plain, kind))
      for i, viewed in windows {
        expect receive("viewer-{i}")
          == if viewed is some(each) { plain.frame(each, seen) } else { "" }
      }
    }
  })
}

test "any batch from a viewer gets all of its replies, and then just one frame" (seed: u64) {
  with_server(() => {
    var plain = Model(), dice = Dice(seed), rng = random.new(seed), batch = "", replies = ""
    window = dice.draw_window(plain)
    expect_reply("viewer", plain.view(window))

    seen = copy plain
    for kind in dice.draw_plan(5) {
      for exchange in [dice.make_edit(edit plain, kind), dice.draw_fits(plain)][..1
          + rng.below(2)] {
        batch.add(exchange.request + random_ending(edit rng))
        replies.add(exchange.reply)
      }
    }

    last = ["", "ROW unfinished A"][rng.below(2)]
    expect write_bytes("viewer", batch + last, 10s).bytes().utf8_lossy()
      == replies + plain.frame(window, seen)
  })
}

test "every kind of edit survives shutdowns and power failures" (seed: u64) {
  with_server(() => {
    var plain = Model(), dice = Dice(seed)
    for step, kind in dice.draw_plan(20) {
      expect_reply("owner", dice.make_edit(edit plain, kind))
      if step % 9 < 8 { continue }

      restart(if step % 2 == 0 { :crash } else { :shutdown })
      for listing in plain.listings() { expect_reply("owner", listing) }
    }
  })
}

// ## Several people at once
// With `only: []`, `simulate` has no faults, and just changes the order of the server's tasks.

test "edits that were made from the same view all land on their letters, in any order" {
  with_server(() => {
    simulate(only: [], () => {
      accept_all(["ROW a ACGT", "ROW b AGT-", "TREE t (a,b)"])
      expect send("viewer", "VIEW 1 9").starts_with("OK 3 ")

      edits = ["SLIDE b:2..3 a:3", "SLIDE b:2..3 a:3", "INSERT a:1 2", "INSERT a:2 1"]
      replies = tasks.map_index(4, i => send("editor-{i}", edits[i]))
      expect replies.map(reply => reply[..5]).sorted() == ["OK 4 ", "OK 5 ", "OK 6 ", "OK 7 "]

      // Frames may have been skipped, so the score's last change isn't fixed.
      frames = receive("viewer")
      expect frames.contains("FRAME 7 4\nSIZE 2 7\nROW a 1 --A-CGT\nROW b 1 --A--GT\nSCORE t 1 ")
    })
  })
}

test "when two people slide letters into the same gap, only one succeeds" {
  with_server(() => {
    simulate(only: [], () => {
      accept_all(["ROW a A-C", "ROW b GGG"])
      replies = tasks.map_index(2, i => send("editor-{i}", "SLIDE a:{i + 1} b:2"))
      expect replies.sorted() == ["ERR blocked\n", "OK 3 0\n"]

      cells = if replies[0] == "OK 3 0\n" { "-AC" } else { "AC-" }
      expect send("owner", "EXPORT") == "OK 3 4\n>a\n{cells}\n>b\nGGG\n"
    })
  })
}

test "a slide in two rows that races with a slide in one lands whole, or is refused" {
  with_server(() => {
    simulate(only: [], () => {
      accept_all(["ROW a AG---", "ROW b AG---", "ROW c ACCGT"])
      edits = ["SLIDE a:2,b:2 c:4", "SLIDE a:2 c:3"]
      replies = tasks.map_index(2, i => send("editor-{i}", edits[i]))
      outcome = (replies[0], send("owner", "EXPORT"))
      expect outcome == ("OK 4 0\n", "OK 5 6\n>a\nA-G--\n>b\nA--G-\n>c\nACCGT\n")
        or outcome == ("ERR apart\n", "OK 4 6\n>a\nA-G--\n>b\nAG---\n>c\nACCGT\n")
    })
  })
}

test "of a slide and an insert that both say what they saw, the second is refused" {
  with_server(() => {
    simulate(only: [], () => {
      accept_all(["ROW a AC----", "ROW b TTACGT"])
      edits = ["SLIDE a:1..2 b:3 SEEN 2", "INSERT a:2 1 SEEN 2"]
      replies = tasks.map_index(2, i => send("editor-{i}", edits[i]))
      outcome = replies.join("") + send("owner", "EXPORT")
      expect outcome == "OK 3 0\nERR stale\nOK 3 4\n>a\n--AC--\n>b\nTTACGT\n"
        or outcome == "ERR stale\nOK 3 0\nOK 3 4\n>a\nA-C----\n>b\nT-TACGT\n"
    })
  })
}

test "a row that two people place joins once, even while its neighbor is being set aside" {
  with_server(() => {
    simulate(only: [], () => {
      accept_all(["ROW a A", "ROW b C", "TREE t (a,b)", "ROW c A"])
      edits = ["PLACE c BESIDE a", "PLACE c", "ASIDE a"]
      replies = tasks.map_index(3, i => send("editor-{i}", edits[i]))
      refusals = replies.filter(reply => not reply.starts_with("OK "))
      outcome = refusals.join("") + send("owner", "TREES")
      expect outcome == "ERR placed\nOK 6 1\nTREE t 1 (c,b);\n"
        or outcome == "ERR placed\nOK 6 1\nTREE t 1 (b,c);\n"
        or outcome == "ERR aside\nOK 6 1\nTREE t 1 (b,c);\n"
    })
  })
}

test "when the last two species are made to leave at once, one stays" {
  with_server(() => {
    simulate(only: [], () => {
      accept_all(["ROW a A", "ROW b C", "TREE t (a,b)"])
      edits = ["ASIDE a", "DROP ROW b"]
      replies = tasks.map_index(2, i => send("editor-{i}", edits[i]))
      outcome = replies.join("") + send("owner", "TREES")
      expect outcome == "OK 4 1\nSCORE t 0 -1 0\nERR trees\nOK 4 1\nTREE t 0 b;\n"
        or outcome == "ERR trees\nOK 4 1\nSCORE t 0 -1 0\nOK 4 1\nTREE t 0 a;\n"
    })
  })
}

test "a row that races with another's leaving goes back exactly, or is refused" {
  with_server(() => {
    simulate(only: [], () => {
      accept_all(["ROW a A", "ROW b A", "ROW c A", "TREE t ((a,b),c)", "ASIDE a"])
      edits = ["PLACE a BACK", "ASIDE b"]
      replies = tasks.map_index(2, i => send("editor-{i}", edits[i]))
      outcome = replies[0] + send("owner", "TREES")
      expect outcome == "OK 6 1\nSCORE t 0 0 0\nOK 7 1\nTREE t 0 (a,c);\n"
        or outcome == "ERR back\nOK 6 1\nTREE t 0 c;\n"
    })
  })
}

test "a drop that races with a tree's replacement never drops the new one" {
  with_server(() => {
    simulate(only: [], () => {
      accept_all(["ROW a A", "ROW b A", "TREE t (a,b)"])
      edits = ["DROP TREE t SEEN 3\nTREE t (b,a)", "NOTE a:1 x\nDROP TREE t SEEN 3"]
      _ = tasks.map_index(2, i => send("editor-{i}", edits[i]))
      expect send("owner", "TREES") == "OK 6 1\nTREE t 0 (b,a);\n"
    })
  })
}

test "when two rows are given one name at once, only one gets it" {
  with_server(() => {
    simulate(only: [], () => {
      accept_all(["ROW a A", "ROW b C"])
      edits = ["RENAME ROW a x", "RENAME ROW b x"]
      replies = tasks.map_index(2, i => send("editor-{i}", edits[i]))
      outcome = replies.join("") + send("owner", "EXPORT")
      expect outcome == "OK 3 0\nERR exists\nOK 3 4\n>x\nA\n>b\nC\n"
        or outcome == "ERR exists\nOK 3 0\nOK 3 4\n>a\nA\n>x\nC\n"
    })
  })
}

test "a slide that races with renames moves the letter that it meant, or is refused" {
  with_server(() => {
    simulate(only: [], () => {
      accept_all(["ROW a A-", "ROW b C-"])
      edits = ["SLIDE a:1 a:1+1", "RENAME ROW a x", "RENAME ROW b a"]
      replies = tasks.map_index(3, i => send("editor-{i}", edits[i]))
      outcome = replies.join("") + send("owner", "EXPORT")
      expect outcome == "OK 3 0\nOK 4 0\nERR exists\nOK 4 4\n>x\n-A\n>b\nC-\n"
        or outcome == "ERR missing\nOK 3 0\nERR exists\nOK 3 4\n>x\nA-\n>b\nC-\n"
    })
  })
}

// ## Faults

test "an edit that can't be saved is shown to nobody" {
  with_server(() => {
    accept_all(["ROW a A-"])
    expect send("viewer", "VIEW 1 9") == "OK 1 2\nSIZE 1 2\nROW a 1 A-\n"

    set_disk_fault(:full)
    expect send("editor", "SLIDE a:1 a:1+1") == "ERR down\n"
    expect receive("viewer") == ""
    expect send("owner", "EXPORT") == "OK 1 2\n>a\nA-\n"

    set_disk_fault(:ok)
    wait(10s)
    accept_all(["INSERT a:1 1"])
    expect receive("viewer") == "FRAME 2 2\nSIZE 1 3\nROW a 1 -A-\n"
  })
}

// This runs many times, with a crash, a power loss or a bad disk at each write and sync in turn.
test "whatever fails, a slide happens whole or not at all, and a confirmed one is kept" {
  with_server(() => {
    accept_all(["ROW a A-T", "ROW b C-T", "ROW c -CT", "TREE t (a,b,c)"])
    reply = simulate(() => send("editor", "SLIDE a:1,b:1 c:1"))

    view = send("reader", "VIEW 1 9")
    was_saved = view == "OK 5 5\nSIZE 3 3\nROW a 1 -AT\nROW b 1 -CT\nROW c 1 -CT\nSCORE t 1 0 0\n"
    was_dropped = view == "OK 4 5\nSIZE 3 3\nROW a 1 A-T\nROW b 1 C-T\nROW c 1 -CT\nSCORE t 2 0 0\n"
    expect was_saved or (was_dropped and not reply.starts_with("OK "))
  })
}

test "whatever fails, a row joins every tree or none, and a confirmed join is kept" {
  with_server(() => {
    accept_all(["ROW a A", "ROW b C", "TREE t (a,b)", "TREE u (b,a)", "ROW c G"])
    reply = simulate(() => send("editor", "PLACE c"))

    state = send("reader", "TREES") + send("reader", "FITS c").lines()[0]
    was_saved = state == "OK 6 2\nTREE t 2 ((a,c),b);\nTREE u 2 ((b,c),a);\nERR placed"
    was_dropped = state == "OK 5 2\nTREE t 1 (a,b);\nTREE u 1 (b,a);\nOK 5 2"
    expect was_saved or (was_dropped and not reply.starts_with("OK "))
  })
}

test "half a request isn't run when its connection drops" {
  with_server(() => {
    _ = write_bytes("editor", "ROW a AC", 1s)
    scenarios.close("editor")
    wait(1s)
    expect send("owner", "EXPORT") == "OK 0 0\n"
  })
}

test "a line that's too long is refused after the replies to the lines before it" {
  with_server(() => {
    expect send("editor", "ROW a AC\nROW b {"A".repeat(70_000)}") == "OK 1 0\nERR long\n"
  })
}

// ## Hanging up

// The disk is slow meanwhile, so that the server is still busy with the batch when its sender goes.
fn send_and_hang_up(batch: [u8], stay_for: Duration = 0s) {
  set_disk_fault(:slow(200ms), optional: true)
  _ = write_bytes("sender", batch, 1ms)
  wait(stay_for)
  scenarios.close("sender")
  wait(30s)
  set_disk_fault(:ok)
}

test "whenever a sender hangs up, all of its whole lines are run, and no more" (seed: u64) {
  with_server(() => {
    var plain = Model(), dice = Dice(seed), rng = random.new(seed), batch = ""
    for kind in dice.draw_plan(5) {
      ending = random_ending(edit rng)
      batch.add(dice.make_edit(edit plain, kind).request + ending)
      if plain.listings().get(rng.below(15)) is some(query) { batch.add(query.request + ending) }
    }

    last = ["", "ROW unfinished A", "hello\nROW after A\n", "\nROW after A\n"][rng.below(4)]
    send_and_hang_up(batch + last, stay_for: 150ms * rng.below(20))
    for listing in plain.listings() { expect_reply("reader", listing) }
  })
}

test "the rest of a batch is run if its sender hangs up unread, but not if it's disconnected first" {
  with_server(() => {
    accept_all(["ROW a {"A".repeat(30_000)}"])
    stay_for = each(50s, 70s)
    send_and_hang_up("ROW b C\n" + "EXPORT\n".repeat(5) + "ROW c G\n", stay_for)
    expect send("reader", "UNVIEW") == if stay_for < 1m { "OK 3 0\n" } else { "OK 2 0\n" }
  })
}

test "a refusal doesn't stop the lines of a sender that has hung up, but one that's no command does" {
  with_server(() => {
    before = "ROW\ta\tAC\r\nROW b AC\nFITS z\nVIEW 0 1\nRENAME\nROW c AC\n"
    no_command = each(copy "row e AC".bytes, concat(["ROW e A", [0xff]]))
    send_and_hang_up(concat([before, no_command, "\nROW d AC\n"]))
    expect send("reader", "EXPORT") == "OK 3 6\n>a\nAC\n>b\nAC\n>c\nAC\n"
  })
}
