// These tests run the real main on a simulated network, disk and clock.
import server/scenarios { power_loss, send_sigterm, start, write_bytes }

with scenarios

fn with_server(scenario: fn()) {
  scenarios.run(main, settings: ["--listen", "127.0.0.1:8090"], scenario)
}

// Sends a request on the named connection, which stays open. Returns what arrives, which is empty
// if nothing does.
fn send(connection: Str, request: Str) -> Text {
  write_bytes(connection, "{request}\n", 10s).bytes().utf8_lossy()
}

test "clients share the rows, which are padded to one length" {
  with_server(() => {
    expect send("ann", "ROW catta ACGT") == "OK 1 0\n"
    expect send("bo", "ROW indri AC-gtN") == "OK 2 0\n"
    expect send("bo", "ROW ayeaye A") == "OK 3 0\n"
    expect send("bo", "ROW catta A") == "ERR exists\n"
    expect send("ann", "EXPORT") == "OK 3 6\n>catta\nACGT--\n>indri\nAC-gtN\n>ayeaye\nA-----\n"
  })
}

test "a line that isn't a command closes the connection, and the lines after it aren't run" {
  with_server(() => {
    reply = write_bytes("stranger", "HELLO\nROW a A\n", 1s)
    expect reply.bytes() == "ERR unknown\n"
    expect reply.is_closed()
    expect send("ann", "ROW a {"A".repeat(70_000)}") == "ERR long\n"
    expect send("bo", "EXPORT") == "OK 0 0\n"
  })
}

// A shutdown leaves a snapshot, and a power failure leaves a log of commands.
test "confirmed edits survive a shutdown or a power failure" {
  with_server(() => {
    expect send("before", "ROW catta AC-GT") == "OK 1 0\n"
    expect send("before", "ROW indri ACGT") == "OK 2 0\n"
    expect send("before", "TREE pair (catta,indri)") == "OK 3 1\nSCORE pair 3 0 0\n"
    expect send("before", "SLIDE indri:3..4 catta:3") == "OK 4 1\nSCORE pair 0 -3 0\n"
    expect send("before", "NOTE indri:4 check this") == "OK 5 1\nSCORE pair 0 0 0\n"
    if each(true, false) { power_loss() } else { send_sigterm() }
    start([])
    expect send("after", "EXPORT") == "OK 5 4\n>catta\nAC-GT\n>indri\nAC-GT\n"
    expect send("after", "TREES") == "OK 5 1\nTREE pair 0 (catta,indri);\n"
    expect send("after", "NOTES") == "OK 5 1\nNOTE 5 indri:4 5 check this\n"
  })
}
