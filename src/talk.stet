// Handles one connection. A command gets its reply only once it's on disk, and a query sees only
// what's on disk.
import error
import net
import server/listener
import server/state_machine
import ./alignment { max_rows }
import ./protocol { Command }
import ./refusal { Refusal }
import ./replies { Query }
import ./rows { max_columns }
import ./workspace { Workspace }

pub shared port Engine = state_machine.Machine<Workspace, Command, Query, Text, Refusal, Text>

const max_line_size = 2 * max_columns
const max_reply_size = max_rows * (max_columns + 100)  // An export is the largest.

pub const options: listener.Options = listener.Options {
  idle_timeout: 1h,
  request_read_timeout: 30s,
  shutdown_timeout: 4s,
  files_per_connection: 0,
  memory_per_connection: 1 << 20,
}

pub fn handle_connection(edit connection: listener.Connection) {
  loop {
    connection.mark_idle()  // A shutdown doesn't wait for a connection that is between requests.
    line = connection.read_line(max_line_size)
    reply = respond(edit connection, line) catch e {
      match e {
        // The client may be speaking another protocol, so its later lines mustn't run as commands.
        Refusal(:unknown) => return connection.send("ERR unknown\n")
        Refusal(reason) => "ERR {reason.name}\n"
        listener.EndReason(reason) => fail reason
        error.Error(failure) => {
          Log.line("can't serve a request: {failure}")
          return connection.send("ERR down\n")
        }
      }
    }

    connection.send(reply)
  }
}

fn respond(edit connection: listener.Connection, line: [u8]) -> Text {
  match protocol.parse(line) {
    :command(command) => state_machine.execute(Engine, command)
    :export => ask(edit connection, :export)
    :list_trees => ask(edit connection, :trees)
    :list_notes => ask(edit connection, :notes)
  }
}

fn ask(edit connection: listener.Connection, query: Query) -> Text {
  connection.reserve_memory(max_reply_size)
  state_machine.look_up(Engine, query)
}

pub fn send_goodbye(socket: net.Conn, reason: listener.EndReason) {
  match reason {
    :full => _ = Net.write(socket, "ERR busy\n")
    :too_long => _ = Net.write(socket, "ERR long\n")
    :draining | :idle | :stopped(_) | :closed | :aborted => {}
  }
}
