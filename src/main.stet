// align --listen HOST:PORT [--data DIR]
//
// A server where several people edit one DNA alignment. README.md describes its protocol.
must only panic explicitly  // A panic in a command or a lookup would end the server for everyone.

import cli
import net
import system
import tasks
import server/listener
import server/state_machine
import ./replies
import ./talk { Engine }
import ./workspace { Workspace }

data Options is cli.Cli {
  listen: net.Address,  // where clients connect
  data: cli.File?,      // the folder that holds the alignment (data by default)
}

fn run_listener(address: net.Address) {
  has_listened = listener.serve(
    address.host,
    address.port,
    talk.options,
    port => Console.line("listening on {address.line_with_port(port)}"),
    connection => talk.handle_connection(edit connection),
    talk.explain_ending,
  )
  if not has_listened { tasks.quit(1) }
}

fn main() {
  system.private_file_modes()  // so that this machine's other users can't read what it saves
  options = cli.read<Options>("align")
  folder: Path = options.data?.path() else "data"
  with Engine = state_machine.new() {
    state_machine.run(
      Engine,
      folder,
      Workspace.new,
      execute: replies.execute,
      look_up: replies.look_up_within_room,
      serve: () => run_listener(options.listen),
    )
  }
}
