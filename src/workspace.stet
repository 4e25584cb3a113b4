// Everything that the server saves, and the commands that change it. Nothing here waits.
import bytes { Bytes }
import server/state_machine
import ./alignment { Alignment }
import ./names { Name }
import ./notes { Note, NoteId }
import ./protocol { Command }

pub type Workspace {
  pub readonly alignment: Alignment = Alignment(),
  pub readonly revision: Int = 0,  // How many commands have been accepted.
}

pub fn Workspace.new() -> Workspace { Workspace {} }

pub fn Workspace.apply(edit self, command: Command) {
  // The engine doesn't roll anything back, so a refusal has to come before the first edit.
  claim if fails { identical(self, old self) }

  match command {
    :add_row(name, cells) => @alignment.add_row(name, cells.bytes)
    :slide(blocks, target) => @alignment.slide(blocks, target)
    :insert_columns(at, count) => @alignment.insert_columns(at, count)
    :delete_columns(at, count) => @alignment.delete_columns(at, count)
    :add_tree(name, newick) => @alignment.add_tree(name, newick)
    :drop_tree(name) => @alignment.drop_tree(name)
    :add_note(row, letter, text) =>
      @alignment.add_note(row, Note { id: NoteId(@revision + 1), letter, text })
    :drop_note(id) => @alignment.drop_note(id)
  }

  @revision += 1
}

// ## Snapshots

// Scores aren't saved, so loading a snapshot counts them from scratch.
pub type Saved =
  | revision(Int)
  | row(name: Name, cells: List<u8>)
  | note(row: Name, note: Note)
  | tree(name: Name, newick: Text)

pub Saved is Bytes

pub Workspace is state_machine.InRows {
  Row = Saved

  fn each_row(self, save: fn(take Saved)) {
    save(:revision(@revision))
    for row in @alignment.rows {
      save(:row(row.name, row.cells))
      for note in row.notes { save(:note(row.name, note)) }
    }

    species = @alignment.species()
    for candidate in @alignment.candidates {
      save(:tree(candidate.name, candidate.tree.newick(species)))
    }
  }

  fn restore(edit self, saved: Saved) {
    {
      match saved {
        :revision(revision) => @revision = revision
        :row(name, cells) => @alignment.add_row(name, cells)
        :note(row, note) => @alignment.add_note(row, note)
        :tree(name, newick) => @alignment.add_tree(name, newick)
      }
    } catch _ {
      panic("a snapshot only holds what was once accepted")
    }
  }
}
