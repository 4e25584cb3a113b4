// A name stays with the row that had it, even once that row is renamed or dropped. Otherwise an
// edit that was meant for one row's letters could land on another's.
//
// A row's first name is the one that it was added with. That identifies it for good.
import ./names { Name }
import ./refusal { Refusal }

pub const max_dropped_rows = 100_000
pub const max_new_names = 100_000

// A row that still has the only name that it ever had isn't in here.
pub type NameHistory {
  // The name that each dropped row had at the end.
  pub readonly dropped: Set<Name> = Set(),

  // Maps every name of a renamed row, including its first and its last, to its first.
  pub readonly first_names: Map<Name, Name> = Map(),

  // How many renames have given a row a name that it never had.
  pub readonly new_name_count: Size = 0,
}
  // A first name is never free for another row, so it tells each row from the others.
  claim every name: Name {
    if @first_names.get(name) is some(first) { @first_names.has(first) }
  }

pub fn NameHistory.new() -> NameHistory { NameHistory {} }

// Whether a row that has been renamed or dropped has ever had this name.
pub fn NameHistory.has(self, name: Name) -> Bool { @dropped.has(name) or @first_names.has(name) }

pub spec fn NameHistory.first_name_of(self, name: Name) -> Name { @first_names.get(name) else name }

pub fn NameHistory.find_first_name(self, name: Name) -> Name {
  claim result == @first_name_of(name)

  @first_names.get(name) else name
}

pub spec fn NameHistory.can_drop(self) -> Bool { @dropped.size < max_dropped_rows }

pub fn NameHistory.record_drop(edit self, name: Name) {
  if @dropped.size >= max_dropped_rows { fail Refusal.full }
  @dropped.add(name)
}

pub spec fn NameHistory.can_rename(self, name: Name, new_name: Name) -> Bool {
  not @dropped.has(new_name)
    and if @first_names.has(new_name) {
      @first_name_of(new_name) == @first_name_of(name)
    } else {
      @new_name_count < max_new_names
    }
}

// The caller has to have checked that no row has the new name now.
pub fn NameHistory.record_rename(edit self, name: Name, new_name: Name) {
  first = @find_first_name(name)
  if @dropped.has(new_name) { fail Refusal.exists }
  if @first_names.get(new_name) is some(owner) {
    if owner != first { fail Refusal.exists }
  } else {
    if @new_name_count >= max_new_names { fail Refusal.full }
    @new_name_count += 1
  }

  @first_names[name] = first
  @first_names[new_name] = first
}

// ## Loading a snapshot
// These refuse nothing, since an older build may have gone over today's limits.

pub fn NameHistory.restore_dropped(edit self, name: Name) { @dropped.add(name) }

pub fn NameHistory.restore_first_name(edit self, name: Name, first: Name) {
  @first_names[first] = first
  @first_names[name] = first
  if name != first { @new_name_count += 1 }
}
