// What researchers write about a letter.
import bytes { Bytes }
import ./anchors { LetterIndex }

pub const max_notes = 10_000
pub const max_note_size = 500

// The revision that added the note, so no ID is used twice.
pub type NoteId = distinct Int

// A note is shown to other people, so it can't hold a line break or a terminal's escape codes.
pub type NoteText = Text where is_note_text(it)

fn is_note_text(text: Str) -> Bool {
  1 <= text.size <= max_note_size and not text.chars.any(c => c.is_unsafe_to_print())
}

// A note holds no column, so there's nothing in it for an edit to keep up to date.
pub data Note is Bytes { id: NoteId, letter: LetterIndex, text: NoteText }
