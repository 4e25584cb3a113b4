// Sends batches to the built server, over real sockets.
import net
import settings
import tasks
import ./harness { Client, with_server }

// Sends a batch as `cat` does, which closes the connection without reading.
fn send_and_hang_up(port: net.Port, batch: Str) {
  if Net.write(net.connect("127.0.0.1", port), batch) is not :sent { panic("can't send a batch") }
}

// Waits for an export to have these lines, and then for any edit that shouldn't follow.
fn await_export(edit client: Client, fasta: Str) {
  for _ in 0..100 {
    if client.ask("EXPORT").join(" ") == fasta { break }
    _ = tasks.sleep(100ms)
  }

  _ = tasks.sleep(200ms)
  lines = client.ask("EXPORT")
  if lines.join(" ") != fasta {
    panic("a hang-up left the wrong rows, {lines.size / 2} in all")
  }
}

fn load_rows_and_hang_up(edit client: Client, port: net.Port) {
  cells = "ACGT".repeat(285)
  send_and_hang_up(port, List.filled_by(12, i => "ROW r{i + 1} {cells}\n").join(""))
  await_export(edit client, List.filled_by(12, i => ">r{i + 1} {cells}").join(" "))
}

fn hang_up_after_other_lines(edit client: Client, port: net.Port) {
  send_and_hang_up(port, "ROW a AC\nROW a GG\nVIEW 1 2\nROW b AC\nEXPORT\nROW c AC\nROW d AC")
  await_export(edit client, ">a AC >b AC >c AC")
  send_and_hang_up(port, "ROW e AC\nROW f AC\nROW g AC\nhello\nROW h AC\n")
  await_export(edit client, ">a AC >b AC >c AC >e AC >f AC >g AC")
}

fn main() {
  port = settings.port("PORT") else panic("PORT isn't set")
  with_server(port, "loaded", "64M", client => load_rows_and_hang_up(edit client, port))
  with_server(port, "mixed", "64M", client => hang_up_after_other_lines(edit client, port))
}
