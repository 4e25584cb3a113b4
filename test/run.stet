// Runs the built server over real sockets, with the largest alignment that its limits allow, and
// then with a small one and little memory.
import net
import random
import settings
import tasks
import ./harness { Client, connect, timed, with_server }

const row_count = 256
const column_count = 32_768
const tree_count = 32
const note_count = 10_000
const viewer_count = 50

// The tree is a ladder, which is the deepest kind.
fn random_tree(edit rng: random.Rng, species: Size) -> Text {
  var order = List.filled_by(species, i => i)
  rng.shuffle(edit order)
  var newick = "r{order[0]}"
  for row in order[1..] { newick = "({newick},r{row})" }
  newick
}

fn random_letters(edit rng: random.Rng, count: Size) -> Text {
  List.filled_by(count, _ => "ACGT".bytes[rng.below(4)]).utf8_lossy()
}

// Sends it all before it reads any reply, as README.md's example does. Leaves room for one more
// column, and returns the sequences.
fn fill(edit client: Client) -> List<Text> {
  var rng = random.new(1), sequences = List<Text>(), batch = ""
  for row in 0..row_count {
    sequences.push(random_letters(edit rng, column_count - 1))
    batch.add("ROW r{row} {sequences[row]}\n")
  }

  for i in 0..tree_count { batch.add("TREE t{i} {random_tree(edit rng, row_count)}\n") }
  for i in 0..note_count { batch.add("NOTE r1:{1 + i % 900} {"n".repeat(500)}\n") }
  client.connection.send(batch)
  for _ in 0..row_count + tree_count + note_count { _ = client.receive("OK") }
  sequences
}

// Slides every other row from end to end, which changes every column.
fn edit_while_viewed(edit client: Client, port: net.Port) {
  var viewers = List<Client>()
  for _ in 0..viewer_count { viewers.push(connect(port)) }
  for edit viewer in viewers { _ = viewer.ask("VIEW 1001 1000") }

  _ = timed("insert", () => client.ask("INSERT r0:1 1"))
  for edit viewer in viewers { _ = viewer.receive("FRAME") }

  blocks = List.filled_by(row_count / 2, i => "r{2 * i}:1..{column_count - 1}").join(",")
  scores = timed("widest slide", () => client.ask("SLIDE {blocks} r1:1-1"))
  timed("a frame for each viewer", () => {
    for edit viewer in viewers {
      if viewer.receive("FRAME").last_items(tree_count) != scores { panic("wrong scores") }
    }
  })
}

// Gives every row a name of the greatest length.
fn rename_every_row(edit client: Client) {
  for row in 0..row_count { _ = client.ask("RENAME ROW r{row} {row.zero_pad(64)}") }
}

fn check_sequences(edit client: Client, sequences: [Text]) {
  fasta = timed("export", () => client.ask("EXPORT"))
  for row, sequence in sequences {
    cells = fasta[2 * row + 1]
    if cells.size != column_count or cells.replace("-", "") != sequence {
      panic("row {row} is wrong")
    }
  }
}

fn export_with_longest_names(edit client: Client) {
  var fasta = List<Text>()
  for row in 0..row_count {
    (name, cells) = (row.zero_pad(64), "ACGT".repeat(column_count / 4))
    _ = client.ask("ROW {name} {cells}")
    fasta.extend([">{name}", cells])
  }

  if timed("largest export", () => client.ask("EXPORT")) != fasta { panic("the export is wrong") }
}

// Returns the tree and the score from each line of a reply. A development build is far too slow for
// the five seconds that it may take, so that's only checked if TIMED is set, as slow/timed.sh does.
fn prompt_scores(edit client: Client, request: Str) -> List<Text> {
  started = Clock.monotonic()
  lines = timed(request, () => client.ask(request))
  is_late = Clock.monotonic() - started > 5s
  if is_late and Env.get("TIMED") is not none { panic("{request} took too long") }
  lines.map(line => line.words().list()[1..3].join(" "))
}

fn place_last_row(edit client: Client) {
  var rng = random.new(2)
  last = row_count - 1
  for row in 0..last {
    _ = client.ask("ROW r{row} {random_letters(edit rng, column_count)}")
  }

  for i in 0..tree_count { _ = client.ask("TREE t{i} {random_tree(edit rng, last)}") }
  first_trees = client.ask("TREES")
  _ = client.ask("ROW late {random_letters(edit rng, column_count)}")

  foretold = prompt_scores(edit client, "FITS late")
  if foretold.size != tree_count { panic("a tree has no fit") }
  if prompt_scores(edit client, "PLACE late") != foretold { panic("FITS was wrong") }
  _ = timed("ASIDE late", () => client.ask("ASIDE late"))
  if client.ask("TREES") != first_trees { panic("the trees didn't come back") }

  _ = prompt_scores(edit client, "PLACE late BESIDE r1,r2")
  with_first = client.ask("TREES")
  _ = client.ask("ASIDE r0")
  _ = prompt_scores(edit client, "PLACE r0 BACK")
  if client.ask("TREES") != with_first { panic("the row didn't go back where it was") }

  // Dropping the first row moves all the others.
  _ = client.ask("ASIDE r0")
  without_first = client.ask("TREES")
  _ = timed("DROP ROW r0", () => client.ask("DROP ROW r0"))
  if client.ask("TREES") != without_first { panic("dropping a row that was aside changed a tree") }
}

// Asks for more large replies than fit in memory, and reads none. The server has to outlive that.
fn stall_in_large_replies(port: net.Port) {
  var stalled = List<Client>()
  for i in 0..90 {
    var client = connect(port)
    client.connection.send(["EXPORT\n", "NOTES\n", "VIEW 1 1000\n"][i % 3])
    client.connection.flush()
    stalled.push(client)
  }

  _ = tasks.sleep(1s)
  ask_once(port, "VIEW 1001 100")
}

// Asks as `nc -N` does, which closes its sending side first. The listener never lets such a client
// wait for memory, so it's the first to be turned away.
fn ask_once(port: net.Port, request: Str) {
  var client = connect(port)
  client.connection.send("{request}\n")
  client.connection.flush()
  Net.shutdown(client.socket)
  _ = client.receive("OK")
}

// Memory is plentiful, so no kind of request may be turned away.
fn ask_while_frames_go_out(edit editor: Client, port: net.Port) {
  _ = editor.ask("ROW a ACGT")
  var viewers = List<Client>()
  for _ in 0..20 { viewers.push(connect(port)) }
  for edit viewer in viewers { _ = viewer.ask("VIEW 1 100") }

  for _ in 0..5 {
    for request in ["EXPORT", "TREES", "NOTES", "VIEW 1 1000", "UNVIEW"] {
      _ = editor.ask("INSERT a:1 1")
      ask_once(port, request)
      for edit viewer in viewers { _ = viewer.receive("FRAME") }
    }
  }
}

fn fill_with_viewers(edit editor: Client, port: net.Port) {
  var viewers = List<Client>()
  loop {
    var viewer = connect(port)
    viewer.connection.send("VIEW 1 1 256 1\n")
    reply = viewer.read_line()
    if reply == "ERR busy" { break }
    if not reply.starts_with("OK ") or viewers.size > 100 { panic("the server said {reply}") }
    _ = viewer.read_line()  // This is the size, and no row is in view.
    viewers.push(viewer)
  }

  // Turning one client away doesn't disturb the others.
  if viewers.is_empty() { panic("no viewer got in") }
  _ = editor.ask("ROW b ACGT")
  for edit viewer in viewers { _ = viewer.receive("FRAME") }
}

fn main() {
  port = settings.port("PORT") else panic("PORT isn't set")
  var sequences = List<Text>(), running = List<Text>()
  with_server(port, "large", "1G", client => {
    sequences = timed("fill", () => fill(edit client))
    edit_while_viewed(edit client, port)
    _ = timed("short slide", () => client.ask("SLIDE r0:32760..32767 r0:32760+1"))
    timed("rename every row", () => rename_every_row(edit client))
    running = client.ask("TREES")
  })

  // Loading the snapshot counts every score from scratch.
  with_server(port, "large", "256M", client => {
    if client.ask("TREES") != running { panic("a running score was wrong") }
    if client.ask("NOTES").size != note_count { panic("a note was lost") }
    if timed("largest view", () => client.ask("VIEW 1 1000")).size
        != 1 + row_count + note_count + tree_count {
      panic("the view is incomplete")
    }

    _ = client.ask("UNVIEW")
    check_sequences(edit client, sequences)

    _ = client.ask("RENAME ROW {0.zero_pad(64)} r0")
    client.connection.send("NOTE r0:1 one too many\n")
    if client.read_line() != "ERR full" { panic("there's no limit on notes") }

    stall_in_large_replies(port)
  })

  with_server(port, "late", "256M", client => place_last_row(edit client))
  with_server(port, "long-names", "256M", client => export_with_longest_names(edit client))
  with_server(port, "small", "64M", client => ask_while_frames_go_out(edit client, port))
  with_server(port, "small", "64M", client => fill_with_viewers(edit client, port))
}
