// Handles one connection. A command gets its reply only once it's on disk, and a lookup sees only
// what's on disk.
import error
import net
import server/listener
import server/state_machine
import ./alignment { max_rows }
import ./hang_ups { HungUp }
import ./protocol { Submission }
import ./refusal { Goodbye, Refusal }
import ./replies { LookupWithRoom, Lookup, Report, Viewer }
import ./rows { max_columns }
import ./workspace { Workspace }

pub shared port Engine =
  state_machine.Machine<Workspace, Submission, LookupWithRoom, Text, Refusal, Report?>

const max_line_size = 2 * max_columns
const max_reply_size = max_rows * (max_columns + 100)  // An export is the largest.
const small_reply_size = 512 << 10  // Enough for the widest view, unless it has many notes.
const max_batch_size = 16 << 20  // Enough for the most rows, trees and notes.

pub const options: listener.Options = listener.Options {
  idle_timeout: 1h,
  request_read_timeout: 30s,
  shutdown_timeout: 4s,
  files_per_connection: 0,
  memory_per_connection: 2 * small_reply_size,
}

// Answers a client for as long as it's there, and finishes its edits if it hangs up.
pub fn handle_connection(edit connection: listener.Connection) {
  {
    answer_requests(edit connection) catch HungUp(_) {
      hang_ups.each_leftover_line(edit connection, max_line_size, line => run_unanswered(line))
    }
  } catch ending {
    match ending {
      Goodbye(reason) => send_goodbye(edit connection, reason)
      error.Error(failure) => {
        Log.line("can't serve a request: {failure}")
        send_goodbye(edit connection, :down)
      }
      listener.EndReason(reason) => fail reason
    }
  }
}

fn answer_requests(edit connection: listener.Connection) {
  var viewer: Viewer? = none
  loop {
    line = next_line(edit connection, edit viewer) else continue
    reply = respond(edit connection, edit viewer, line) catch Refusal(reason) {
      replies.refusal_line(reason)
    }

    read_ahead(edit connection)  // If the reply bounces, some systems discard what's still unread.
    send(edit connection, reply)
  }
}

// With nobody to answer, only an edit needs any work, and a refusal goes unheard.
fn run_unanswered(line: [u8]) {
  {
    if protocol.parse(line) is :submit(submission) { _ = state_machine.execute(Engine, submission) }
  } catch Refusal(_) {}
}

// Waits for the next request. A viewer is first brought up to date, and this returns none if it
// needs that again. Only the latest state is sent, so a slow viewer skips ahead and delays nobody.
fn next_line(edit connection: listener.Connection, edit viewer: Viewer?) -> List<u8>? {
  // A viewer may only listen. TCP keepalive drops a dead one.
  connection.idle_timeout = if viewer is none { options.idle_timeout } else { forever }

  // The watch begins before the lookup, so that an edit that comes in between isn't missed.
  changed = state_machine.on_change()
  changed.watch(watch => {
    refresh(edit connection, edit viewer)
    connection.mark_idle()  // A shutdown doesn't wait for a connection that is between requests.
    hang_ups.while_reading(() => {
      if viewer is none { return some(connection.read_line(max_line_size)) }
      connection.read_line_or(max_line_size, changed, () => watch.was_woken())
    })
  })
}

// Sends a viewer the frame that it's due, unless a request of its own is waiting.
fn refresh(edit connection: listener.Connection, edit viewer: Viewer?) {
  seen = viewer else return
  if is_request_waiting(edit connection) { return }
  report = ask(edit connection, :refresh(seen))
  if is_request_waiting(edit connection) { return }  // One may have come during that wait.
  send(edit connection, report.text)
  viewer = report.viewer
}

fn is_request_waiting(edit connection: listener.Connection) -> Bool {
  read_ahead(edit connection)
  connection.buffered().has('\n')
}

// Buffers up to 64 KB of the input that has arrived. The listener only does that as part of a wait,
// so this is a wait of no time, for nothing. It still has to name a Notify, and any would do.
fn read_ahead(edit connection: listener.Connection) {
  _ = hang_ups.while_reading(() => connection.wait_for(state_machine.on_change(), 0s, () => false))
}

fn respond(edit connection: listener.Connection, edit viewer: Viewer?, line: [u8]) -> Text {
  match protocol.parse(line) {
    :submit(submission) => state_machine.execute(Engine, submission)
    :list(listing) => ask(edit connection, :list(listing)).text
    :view(region) => {
      report = ask(edit connection, :view(region))
      viewer = report.viewer
      report.text
    }
    :unview => {
      viewer = none
      ask(edit connection, :revision).text
    }
  }
}

// A small reply is built in the connection's own memory. Only a large one competes with other
// clients for more, which can mean a wait or `ERR busy`.
fn ask(edit connection: listener.Connection, lookup: Lookup) -> Report {
  // The engine is never promised room that this connection doesn't have.
  claim before ask_within(_, room) {
    room <= small_reply_size or listener.Connection.reserve_memory(bytes: room) returned _
  }

  if ask_within(lookup, small_reply_size) is some(report) { return report }
  hang_ups.reserve_memory(edit connection, max_reply_size)
  ask_within(lookup, max_reply_size) else panic("no reply is larger than the largest export")
}

fn ask_within(lookup: Lookup, room: Size) -> Report? {
  state_machine.look_up(Engine, LookupWithRoom { lookup, room })
}

// A client may send a whole batch before it reads, so a plain `send` could leave each side waiting
// for the other.
fn send(edit connection: listener.Connection, text: Str) {
  hang_ups.send(edit connection, text, max_batch_size)
}

fn send_goodbye(edit connection: listener.Connection, reason: Goodbye) {
  connection.send_while_reading(replies.goodbye_line(reason), max_batch_size)
}

// The listener calls this when it has ended a connection for a reason of its own.
pub fn explain_ending(socket: net.Conn, reason: listener.EndReason) {
  match reason {
    :full => _ = Net.write(socket, replies.goodbye_line(:busy))
    :too_long => _ = Net.write(socket, replies.goodbye_line(:long))
    :draining | :idle | :stopped(_) | :closed | :aborted => {}
  }
}
