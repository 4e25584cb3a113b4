// Parses a line into a request. README.md lists the commands.
import bytes { Bytes }
import ./names { Name }
import ./refusal { Refusal }
import ./rows { RowText }

pub type Request = command(Command) | export

// A request that changes the workspace. It's saved in the log as it is.
pub type Command = add_row(name: Name, cells: RowText)

pub Command is Bytes

pub fn parse(line: [u8]) -> Request {
  text = line.utf8() else fail Refusal.unknown
  match text.words().list()[..] {
    ["ROW", name, cells] =>
      :command(:add_row(parse_name(name), RowText.of(cells) else fail Refusal.bad))
    ["EXPORT"] => :export
    [word, ..] if is_command(word) => fail Refusal.args
    else => fail Refusal.unknown
  }
}

fn is_command(word: Str) -> Bool { word is "ROW" | "EXPORT" }

fn parse_name(word: Str) -> Name { Name.of(word) else fail Refusal.bad }
