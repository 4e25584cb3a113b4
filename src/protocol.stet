// Parses a line into a request. README.md lists the commands.
import bytes { Bytes }
import ./alignment { max_rows }
import ./anchors { Anchor, Block, Blocks, LetterIndex, Offset }
import ./names { Name }
import ./notes { NoteId, NoteText }
import ./refusal { Goodbye, Refusal }
import ./rows { ColumnCount, max_columns, RowText }

pub type Request = submit(Submission) | list(Listing) | view(Region) | unview

// What a client can have listed once, unlike a view, which is kept up to date.
pub type Listing = export | trees | notes | fits(Name)

const max_view_width = 1_000

// The part of the alignment that a viewer sees. It may reach past the last row or column.
pub data Region { first_column: Size, width: Size, first_row: Size, height: Size }

// A change to the workspace.
pub type Command =
  | add_row(name: Name, cells: RowText)
  | drop_row(name: Name)
  | slide(blocks: Blocks, target: Anchor)
  | insert_columns(at: Anchor, count: ColumnCount)
  | delete_columns(at: Anchor, count: ColumnCount)
  | add_tree(name: Name, newick: Text)
  | drop_tree(name: Name)
  | add_note(row: Name, letter: LetterIndex, text: NoteText)
  | drop_note(id: NoteId)
  | set_aside(name: Name)
  | place(name: Name, beside: List<Name>)  // `beside` is empty if the request names none.
  | rename_row(name: Name, new_name: Name)
  | place_back(name: Name)

pub Command is Bytes

// A command, and the revision that its sender looked at, if it said. It's saved in the log as it
// is.
pub data Submission { command: Command, seen: Int? = none }

pub Submission is Bytes {
  is_saved = true
  version = 2
  fn upgrade(take command: Command) -> Submission { Submission { command } }
}

// A line's first word alone decides whether it's a command. Each command then checks how many
// arguments it has before it reads any, so that `ERR args` comes before `ERR bad`.
pub fn parse(line: [u8]) -> Request {
  text = line.utf8() else fail Goodbye.unknown
  words = text.words().list()
  if words.is_empty() { fail Goodbye.unknown }

  args = words[1..]
  match words[0] {
    "ROW" => submit(parse_row(args))
    "RENAME" => submit(parse_rename(args))
    "SLIDE" => parse_slide(args)
    "INSERT" => parse_columns(args, (at, count) => :insert_columns(at, count))
    "DELETE" => parse_columns(args, (at, count) => :delete_columns(at, count))
    "TREE" => submit(parse_tree(args, text))
    "NOTE" => submit(parse_note(args, text))
    "PLACE" => submit(parse_place(args))
    "ASIDE" => submit(:set_aside(parse_only_name(args)))
    "DROP" => parse_drop(args)
    "FITS" => :list(:fits(parse_only_name(args)))
    "EXPORT" => without_args(args, :list(:export))
    "TREES" => without_args(args, :list(:trees))
    "NOTES" => without_args(args, :list(:notes))
    "VIEW" => :view(parse_view(args))
    "UNVIEW" => without_args(args, :unview)
    else => fail Goodbye.unknown
  }
}

fn submit(take command: Command, seen: Int? = none) -> Request {
  :submit(Submission { command, seen })
}

// ## Each command's arguments

fn without_args(args: [Str], take request: Request) -> Request {
  if not args.is_empty() { fail Refusal.args }
  request
}

fn parse_only_name(args: [Str]) -> Name {
  [name] = args else fail Refusal.args
  parse_name(name)
}

fn parse_row(args: [Str]) -> Command {
  [name, cells] = args else fail Refusal.args
  :add_row(parse_name(name), RowText.of(cells) else fail Refusal.bad)
}

fn parse_rename(args: [Str]) -> Command {
  ["ROW", name, new_name] = args else fail Refusal.args
  :rename_row(parse_name(name), parse_name(new_name))
}

fn parse_slide(args: [Str]) -> Request {
  [blocks, target, ..] = args else fail Refusal.args
  seen = parse_seen(args[2..])
  submit(:slide(parse_blocks(blocks), parse_anchor(target)), seen)
}

fn parse_columns(args: [Str], command: fn(take Anchor, ColumnCount) -> Command) -> Request {
  [at, count, ..] = args else fail Refusal.args
  seen = parse_seen(args[2..])
  submit(command(parse_anchor(at), parse_count(count)), seen)
}

// A tree and a note run to the end of the line, so neither can be followed by `SEEN`.
fn parse_tree(args: [Str], line: Str) -> Command {
  [name, _, ..] = args else fail Refusal.args
  :add_tree(parse_name(name), after_words(line, 2))
}

fn parse_note(args: [Str], line: Str) -> Command {
  [at, _, ..] = args else fail Refusal.args
  (row, letter) = cut_row(at)
  note = NoteText.of(after_words(line, 2)) else fail Refusal.bad
  :add_note(row, parse_letter(letter), note)
}

fn parse_place(args: [Str]) -> Command {
  match args {
    [name] => :place(parse_name(name), [])
    [name, "BESIDE", others] => :place(parse_name(name), others.split(',').map(parse_name))
    [name, "BACK"] => :place_back(parse_name(name))
    else => fail Refusal.args
  }
}

fn parse_drop(args: [Str]) -> Request {
  match args {
    ["ROW", name] => submit(:drop_row(parse_name(name)))
    ["NOTE", id] => submit(:drop_note(NoteId(parse_number(id, Int.max_value()))))
    ["TREE", name, ..] => {
      seen = parse_seen(args[2..])
      submit(:drop_tree(parse_name(name)), seen)
    }
    else => fail Refusal.args
  }
}

fn parse_view(args: [Str]) -> Region {
  match args {
    [column, width] => parse_region(column, width, "1", "{max_rows}")
    [column, width, row, height] => parse_region(column, width, row, height)
    else => fail Refusal.args
  }
}

// Reads the words that are left after a command's own arguments.
fn parse_seen(ending: [Str]) -> Int? {
  match ending {
    [] => none
    ["SEEN", revision] => parse_number(revision, Int.max_value())
    else => fail Refusal.args
  }
}

// ## Words

const spaces = ascii_set_where(c => c.is_space())

// Returns the rest of a line, for an argument that may have spaces.
fn after_words(text: Str, count: Size) -> Str {
  var rest = text.trim()
  for _ in 0..count { rest = (rest.cut_in(spaces).1 else "").trim() }
  rest
}

fn parse_name(word: Str) -> Name { Name.of(word) else fail Refusal.bad }

// Reads a number from 1 to `limit`.
fn parse_number(word: Str, limit: Int) -> Int {
  number = word.parse_digits(10) else fail Refusal.bad
  if not 1 <= number <= limit { fail Refusal.bad }
  number
}

fn parse_count(word: Str) -> ColumnCount { parse_number(word, max_columns) }

fn parse_letter(word: Str) -> LetterIndex { parse_number(word, max_columns) - 1 }

fn parse_region(column: Str, width: Str, row: Str, height: Str) -> Region {
  Region {
    first_column: parse_number(column, max_columns) - 1,
    width: parse_number(width, max_view_width),
    first_row: parse_number(row, max_rows) - 1,
    height: parse_number(height, max_rows),
  }
}

// Splits a word such as "catta:12+3" into its row and the rest.
fn cut_row(word: Str) -> (Name, Str) {
  (row, rest) = word.cut(':')
  (parse_name(row), rest else fail Refusal.bad)
}

// Reads "catta:12", "catta:12+3" or "catta:12-3".
fn parse_anchor(word: Str) -> Anchor {
  (row, rest) = cut_row(word)
  sign_at = rest.find('+')
    else rest.find('-')
    else return Anchor { row, letter: parse_letter(rest) }
  offset = Offset.of(rest[sign_at..].to_int() else fail Refusal.bad) else fail Refusal.bad
  Anchor { row, letter: parse_letter(rest[..sign_at]), offset }
}

// Reads "catta:5..9", or "catta:5" for a single letter.
fn parse_block(word: Str) -> Block {
  (row, rest) = cut_row(word)
  (first_word, last_word) = rest.cut_text("..")
  (first, last) = (parse_letter(first_word), parse_letter(last_word else first_word))
  if first > last { fail Refusal.bad }
  Block { row, first, last }
}

fn parse_blocks(word: Str) -> Blocks {
  Blocks.of(word.split(',').map(parse_block)) else fail Refusal.bad
}
