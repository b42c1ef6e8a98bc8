// What the survey saw on the disk. Symbolic links are left out, since chmod -R doesn't touch them.
import ./mode { Mode }
import ./role { Role }

// An entry's position in its Tree.
pub type Id = Size

pub const top: Id = 0

pub data Entry {
  name: Text,  // in the form of system.decode_file_name, and empty for the top
  parent: Id?,
  role: Role,
  mode: Mode,
  owner: Int = 0,
  device: Int = 0,
  inode: Int,
  changed: Moment,       // the status change time
  written: Moment,       // the modification time
  born: Moment? = none,  // if the disk keeps it, and we could open the entry
}

pub fn Entry.is_folder(self) -> Bool { @role is :folder | :secret_folder }

// Whether its last change was to its contents.
pub fn Entry.was_written(self) -> Bool { @changed == @written }

// Hard links to one file have the same identity.
pub data Identity { device: Int, inode: Int }

pub fn Entry.identity(self) -> Identity { Identity { device: @device, inode: @inode } }

pub type Tree {
  pub readonly entries: List<Entry>,  // each folder is followed by all that's below it
  ends: List<Id>,                     // for each entry, the first later one that isn't below it
}

pub fn Tree.new(take entries: List<Entry>) -> Tree {
  var ends = List.filled_by(entries.size, id => Id(id + 1))
  for id, entry in reverse entries {
    if entry.parent is some(parent) { ends[parent] = max(ends[parent], ends[id]) }
  }

  // A secret is one under all of its names.
  secrets = Set.of(entries.filter(entry => entry.role is :secret).map(entry => entry.identity()))
  for edit entry in entries {
    if not entry.is_folder() and secrets.has(entry.identity()) { entry.role = :secret }
  }

  Tree { entries, ends }
}

pub fn Tree.ids_where(self, is_wanted: fn(Id) -> Bool) -> List<Id> {
  var ids = List<Id>()
  for id in 0..@entries.size {
    if is_wanted(id) { ids.push(id) }
  }

  ids
}

// Whether `id` is `folder`, or lies below it.
pub fn Tree.holds(self, folder: Id, id: Id) -> Bool { folder <= id < @ends[folder] }

pub fn Tree.below(self, folder: Id) -> [Entry] { @entries[folder + 1..@ends[folder]] }

// Returns the folders above the entry, from its own up to the top.
pub fn Tree.above(self, id: Id) -> List<Id> {
  var folders = List<Id>(), at = id
  while @entries[at].parent is some(parent) {
    folders.push(parent)
    at = parent
  }

  folders
}

// Returns each entry but the top, by its folder and its name.
pub fn Tree.children(self) -> Map<(Id, Text), Id> {
  var children = Map<(Id, Text), Id>()
  for id, entry in @entries {
    if entry.parent is some(parent) { children[(parent, entry.name)] = id }
  }

  children
}

// Returns the number of folders above the entry.
pub fn Tree.depth(self, id: Id) -> Int {
  var depth = 0, at = id
  while @entries[at].parent is some(parent) {
    depth += 1
    at = parent
  }

  depth
}

// Returns the innermost entry that holds both.
pub fn Tree.common_ancestor(self, first: Id, second: Id) -> Id {
  var folder = first
  while not @holds(folder, second) {
    folder = @entries[folder].parent else panic("the top holds everything")
  }

  folder
}

// Returns the path from the top, which is "." for the top itself.
pub fn Tree.path(self, id: Id) -> Text {
  var names = List<Str>(), at = id
  while @entries[at].parent is some(parent) {
    names.push(@entries[at].name)
    at = parent
  }

  if names.is_empty() { "." } else { names.reversed().join("/") }
}
