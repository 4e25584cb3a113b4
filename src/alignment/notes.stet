// Adding notes to letters, and dropping them.
part of alignment

pub spec fn Alignment.has_note(self, id: NoteId) -> Bool {
  any row in @rows {
    any note in row.notes { note.id == id }
  }
}

pub spec fn Alignment.can_add_note(self, row_name: Name, letter: Int) -> Bool {
  @has_letter(row_name, letter) and @rows.sum(row => row.notes.size) < max_notes
}

pub spec fn is_note_added(
  before: [Frozen<Row>],
  after: [Frozen<Row>],
  name: Name,
  note: Note,
) -> Bool {
  before.size == after.size and every i, row in before {
    after[i].notes == if row.name == name { row.notes + [note] } else { row.notes }
  }
}

pub fn Alignment.add_note(edit self, row_name: Name, note: Note) {
  claim if fails { identical(self, old self) }
  claim succeeds == (old self).can_add_note(row_name, note.letter)
  claim same_cells(@rows, old @rows)
  claim if succeeds { is_note_added(old @rows, @rows, row_name, note) }

  index = @find_row(row_name)
  if @rows.sum(row => row.notes.size) >= max_notes { fail Refusal.full }

  spec before = @rows
  @rows[index].edit_value(row => row.add_note(note))
  proof notes_keep_scores(@candidates, before, @rows, @width)
}

// Whether a row that had this note has lost it, and all else about the notes is as it was.
pub spec fn is_note_dropped(before: [Frozen<Row>], after: [Frozen<Row>], id: NoteId) -> Bool {
  before.size == after.size and any holder in 0..before.size {
    before[holder].notes.any(note => note.id == id) and every i, row in before {
      after[i].notes
        == if i == holder { row.notes.filter(note => note.id != id) } else { row.notes }
    }
  }
}

pub fn Alignment.drop_note(edit self, id: NoteId) {
  claim if fails { identical(self, old self) }
  claim succeeds == (old self).has_note(id)
  claim same_cells(@rows, old @rows)
  claim if succeeds { is_note_dropped(old @rows, @rows, id) }

  index = @rows.find_where(row => row.notes.any(note => note.id == id)) else fail Refusal.missing

  spec before = @rows
  @rows[index].edit_value(row => row.drop_note(id))
  proof notes_keep_scores(@candidates, before, @rows, @width)
}

pub spec fn same_cells(a: [Frozen<Row>], b: [Frozen<Row>]) -> Bool {
  a.size == b.size and every i in 0..a.size { a[i].name == b[i].name and a[i].cells == b[i].cells }
}
