// Starts the built server for a script, and talks to it over real sockets.
import exec
import net
import unix
import server/listener

pub data Client { socket: net.Conn, connection: listener.Connection }

pub fn connect(port: net.Port) -> Client {
  socket = net.connect("127.0.0.1", port)
  connection = listener.wrap_outgoing(socket.id(), 60s)
  Client { socket, connection }
}

pub fn Client.read_line(edit self) -> Text { @connection.read_line(100_000).utf8_lossy() }

// Reads a message of this kind, and returns the lines after its first.
pub fn Client.receive(edit self, kind: Str) -> List<Text> {
  header = @read_line()
  [word, _, count] = header.words().list() else panic("the server said {header}")
  if word != kind { panic("the server said {header}") }

  var lines = List<Text>()
  for _ in 0..(count.to_int() else panic("no count")) { lines.push(@read_line()) }
  lines
}

pub fn Client.ask(edit self, request: Str) -> List<Text> {
  @connection.send("{request}\n")
  @receive("OK")
}

pub fn timed<T, E>(label: Str, work: fn() -> T fails E) -> T fails E {
  started = Clock.monotonic()
  value = work()
  Console.print("{label}: {(Clock.monotonic() - started).ms()} ms")
  value
}

pub fn with_server<E>(
  port: net.Port,
  folder: Text,
  memory: Setting,
  work: fn(edit Client) fails E,
) {
  program = Env.get("PROGRAM") else panic("PROGRAM isn't set")
  command = exec.any_program(program, ["--listen", "127.0.0.1:{port}", "--data", folder])
  limit = exec.EnvVar { name: "STET_MEMORY", value: memory }
  :started(server) = exec.start(command, exec.Start {
    output: :pipe,
    error: :inherit,
    settings: [limit],
  }) else panic("the server didn't start")

  if timed("start", () => Exec.stream(server, :output)?.next()) is none {
    panic("the server didn't start")
  }

  var client = connect(port)
  work(edit client)

  // On Windows, :term is a kill.
  stopped = exec.stop(server, :term, 30s)
  if stopped is not :exited(0) and Process.system() is not :windows {
    panic("the server didn't stop cleanly")
  }
}
