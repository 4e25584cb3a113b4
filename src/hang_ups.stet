// Tells a client's hang-up from the other ways in which its connection can end, and recovers what
// it had sent. The listener gives the same reasons for both, and reads nothing more after either.
import net
import tasks
import server/listener

// When memory is short, the listener waits only this long for a client to read a large reply.
const shortest_write_timeout = 2s

const longest_round_trip = 1s
const chunk_size = 64 << 10

// Whether a write that failed after this long did so because the client had gone.
pub fn was_write_refused(socket: net.Conn, waited: Duration) -> Bool {
  match Net.peek(socket) {
    :broken => true
    :quiet => false

    // The system reports a reset only once, so it looks like this if the write saw it first.
    :has_input => waited < shortest_write_timeout
  }
}

// Such a client may have gone, or may still be reading. Only a write can tell which.
pub fn has_stopped_sending(socket: net.Conn) -> Bool {
  tasks.limit_waits(10ms, () => Net.wait_for_close(socket)) is :closed
}

// Waits to see whether what was just written finds that the client has gone.
pub fn does_write_bounce(socket: net.Conn) -> Bool {
  _ = tasks.sleep(longest_round_trip)
  Net.peek(socket) is :broken
}

// Returns some more of the input that a client left behind, or none once there's no more.
pub fn next_leftover(edit connection: listener.Connection) -> List<u8>? {
  var chunk = copy connection.buffered().first_items(chunk_size)
  connection.skip(chunk.size)
  if chunk.is_empty() { _ = Net.read_some(connection.socket, edit chunk, chunk_size) }
  if chunk.is_empty() { none } else { chunk }
}
