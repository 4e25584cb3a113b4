// Decides whether a client has hung up, and recovers the lines that it left behind.
//
// The listener's reasons don't tell a hang-up from a client that has stalled, or one that there's
// no memory for. So a connection is read and written through these functions, which fail with
// `HungUp` if its client has gone, and otherwise with the listener's own reason.
import net
import streams
import tasks
import server/listener
import ./replies

pub type HungUp {}

// When memory is short, the listener waits only this long for a client to read a large reply.
const shortest_write_timeout = 2s

const longest_round_trip = 1s
const chunk_size = 64 << 10

// Runs a call that reads or waits for input. Only a client's reset aborts one of those.
pub fn while_reading<T>(call: fn() -> T fails listener.EndReason) -> T {
  call() catch :aborted { fail HungUp {} }
}

// Sends at once, and meanwhile buffers up to that much input.
pub fn send(edit connection: listener.Connection, text: Str, max_buffered: Size) {
  started = Clock.monotonic()
  connection.send_while_reading(text, max_buffered) catch :aborted {
    if was_write_refused(connection.socket, Clock.monotonic() - started) { fail HungUp {} }
    fail listener.EndReason.aborted  // The client is still there, but has stopped reading.
  }
}

// Whether a write that failed after this long did so because the client had gone.
fn was_write_refused(socket: net.Conn, waited: Duration) -> Bool {
  match Net.peek(socket) {
    :broken => true
    :quiet => false

    // The system reports a reset only once, so it looks like this if the write saw it first.
    :has_input => waited < shortest_write_timeout
  }
}

// Waits for the memory that a large reply needs.
pub fn reserve_memory(edit connection: listener.Connection, bytes: Size) {
  connection.reserve_memory(bytes) catch reason {
    // The listener gives up on this wait as soon as the client stops sending.
    if reason is :full and has_stopped_sending(connection.socket) { turn_away(connection.socket) }
    if reason is :aborted { fail HungUp {} }
    fail reason
  }
}

// Any close has already arrived, so this needn't wait. But with a limit of 0s the call would be
// canceled without looking, so it gets a short one.
fn has_stopped_sending(socket: net.Conn) -> Bool {
  tasks.limit_waits(10ms, () => Net.wait_for_close(socket)) is :closed
}

// A client that has stopped sending may have gone, or may still be reading. Only a write can tell
// which, so this sends its `ERR busy` and waits to see whether that bounces. It always fails.
fn turn_away(socket: net.Conn) {
  _ = Net.write(socket, replies.goodbye_line(:busy))
  _ = tasks.sleep(longest_round_trip)
  if Net.peek(socket) is :broken { fail HungUp {} }
  fail listener.EndReason.closed  // With `full`, it would be told a second time.
}

// Passes on each line that a client left behind, up to any that's too long or unfinished. The
// listener reads nothing more after a hang-up, so they come from its buffer and then the socket.
pub fn each_leftover_line<E>(
  edit connection: listener.Connection,
  max_line_size: Size,
  run: fn([u8]) fails E,
) {
  var lines = streams.LineReader.new_fail_fast(max_line_size + "\r\n".size)
  loop {
    has_line = lines.next(() => next_leftover(edit connection)) catch streams.LineTooLong(_) {
      false
    }

    // Reading these never waits, so without a yield a long batch could hold up every other client.
    // The yield is false once the server has canceled this task.
    if not has_line or not tasks.yield_now() { return }
    if lines.line().size > max_line_size or not lines.line_with_ending().ends_with("\n") { return }
    run(lines.line())
  }
}

fn next_leftover(edit connection: listener.Connection) -> List<u8>? {
  var chunk = copy connection.buffered().first_items(chunk_size)
  connection.skip(chunk.size)
  if chunk.is_empty() { _ = Net.read_some(connection.socket, edit chunk, chunk_size) }
  if chunk.is_empty() { none } else { chunk }
}
