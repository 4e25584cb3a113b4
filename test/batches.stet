// Sends batches to the built server, over real sockets.
import net
import settings
import tasks
import ./harness { Client, connect, with_server }

// Sends a batch as `cat` does, which closes the connection without reading.
fn send_and_hang_up(port: net.Port, batch: Str, stay_for: Duration = 0s) {
  socket = net.connect("127.0.0.1", port)
  if Net.write(socket, batch) is not :sent { panic("can't send a batch") }
  _ = tasks.sleep(stay_for)
  Net.close(socket)
}

// Waits for a reply to have these lines, and then for any edit that shouldn't follow.
fn await_reply(edit client: Client, request: Str, lines: Str) {
  for _ in 0..100 {
    if client.ask(request).join(" ") == lines { break }
    _ = tasks.sleep(100ms)
  }

  _ = tasks.sleep(200ms)
  if client.ask(request).join(" ") != lines { panic("a hang-up left the wrong edits") }
}

fn load_rows_and_hang_up(edit client: Client, port: net.Port) {
  cells = "ACGT".repeat(285)
  send_and_hang_up(port, List.filled_by(12, i => "ROW r{i + 1} {cells}\n").join(""))
  await_reply(edit client, "EXPORT", List.filled_by(12, i => ">r{i + 1} {cells}").join(" "))
}

fn hang_up_after_other_lines(edit client: Client, port: net.Port) {
  send_and_hang_up(port, "ROW a AC\nROW a GG\nVIEW 1 2\nROW b AC\nEXPORT\nROW c AC\nROW d AC")
  await_reply(edit client, "EXPORT", ">a AC >b AC >c AC")
  send_and_hang_up(port, "ROW e AC\nROW f AC\nROW g AC\nhello\nROW h AC\n")
  await_reply(edit client, "EXPORT", ">a AC >b AC >c AC >e AC >f AC >g AC")
}

// The server buffers the rest of the batch while it waits to write 32 MB of exports.
fn hang_up_with_replies_unread(edit client: Client, port: net.Port) {
  _ = client.ask("ROW wide {"A".repeat(32_000)}")
  rest = [
    "DROP ROW wide\n",
    "ROW a AC".pad_end(65_536) + "\n",
    "ROW b AC".pad_end(65_536) + "\r\n",
    "ROW too_long AC".pad_end(65_537) + "\n",
    "ROW after AC\n",
  ]
  send_and_hang_up(port, "EXPORT\n".repeat(1000) + rest.join(""), stay_for: 1s)
  await_reply(edit client, "EXPORT", ">a AC >b AC")
}

// There's never room for this export, so it gets `ERR busy` if its sender is there to be told.
fn hang_up_while_memory_is_short(edit client: Client, port: net.Port) {
  for row in 0..256 { _ = client.ask("ROW r{row} {"A".repeat(32_768)}") }

  var reader = connect(port)
  reader.connection.send("EXPORT\nNOTE r0:1 turned away\n")
  Net.shutdown(reader.socket)
  if reader.read_line() != "ERR busy" { panic("memory wasn't short") }

  send_and_hang_up(port, "EXPORT\nNOTE r0:1 hung up\n")
  await_reply(edit client, "NOTES", "NOTE 257 r0:1 1 hung up")
}

fn add_notes_while_viewing(edit client: Client) {
  for row in 0..110 { _ = client.ask("ROW r{row} {"ACGT".repeat(285)}") }
  _ = client.ask("VIEW 1 1000")
  client.connection.send(List.filled_by(5000, i => "NOTE r{i % 110}:1 note {i}\n").join(""))

  var replies = 0, frames = 0
  loop {
    line = client.read_line()
    if line.starts_with("OK ") { replies += 1 }
    if line.starts_with("FRAME ") { frames += 1 }
    if frames >= 100 { panic("a viewer was flooded with frames") }
    if line.starts_with("FRAME 5110 ") { break }
  }

  if replies != 5000 { panic("a request got no reply") }
}

fn main() {
  port = settings.port("PORT") else panic("PORT isn't set")
  with_server(port, "loaded", "64M", client => load_rows_and_hang_up(edit client, port))
  with_server(port, "mixed", "64M", client => hang_up_after_other_lines(edit client, port))
  with_server(port, "unread", "64M", client => hang_up_with_replies_unread(edit client, port))
  with_server(port, "short", "32M", client => hang_up_while_memory_is_short(edit client, port))
  with_server(port, "viewed", "256M", client => add_notes_while_viewing(edit client))
}
