// Builds trees in memory, and has accidents in them.
import ./change
import ./mode { Mode }
import ./role { Role }
import ./tree { Entry, Id, Tree }

pub const noon = Moment.from_seconds(1_800_014_400)
pub const last_year = noon - 365 * 24h

pub type Sample { by_path: Map<List<Text>, Entry> = Map() }

pub fn Sample.new() -> Sample {
  var sample = Sample {}
  sample.add(".", 0o755, :folder)
  sample
}

fn names_in(path: Str) -> List<Text> {
  if path == "." { [] } else { path.split('/').map(name => Text(name)) }
}

// Adds an entry that was written last year, and any missing folders above it.
pub fn Sample.add(edit self, path: Str, mode: Mode, role: Role = :plain, owner: Int = 0) {
  if path.cut_last('/') is (parent, some(_)) and not @by_path.has(names_in(parent)) {
    @add(parent, 0o755, :folder, owner)
  }

  names = names_in(path)
  inode = @by_path.get(names)?.inode else @by_path.size
  @by_path[names] = Entry {
    name: names.last() else "",
    parent: none,
    role,
    mode,
    owner,
    inode,
    changed: last_year,
    written: last_year,
    born: last_year,
  }
}

// Adds files named as `prefix` with a number and .txt after it.
pub fn Sample.add_many(edit self, prefix: Str, count: Int, mode: Mode, owner: Int = 0) {
  for number in 0..count { @add("{prefix}{number}.txt", mode, :plain, owner) }
}

pub fn Sample.remove(edit self, file: Str) { _ = @by_path.swap_remove(names_in(file)) }

// Gives a file another name, which says nothing of what it's for.
pub fn Sample.link(edit self, path: Str, new_path: Str) {
  file = copy @entry(path)
  @add(new_path, file.mode, :plain, file.owner)
  @entry(new_path).inode = file.inode
}

// Two homes that have one entry of each common role.
pub fn club() -> Sample {
  var sample = Sample()
  for owner, home in ["ann", "bob"] {
    sample.add("{home}/.ssh", 0o700, :secret_folder, owner)
    sample.add("{home}/.ssh/id_rsa", 0o600, :secret, owner)
    sample.add("{home}/bin/backup", 0o755, :script, owner)
    sample.add("{home}/bin/game", 0o755, :program, owner)
    sample.add("{home}/code/.git/objects/4f/a1", 0o444, :git_object, owner)
    sample.add_many("{home}/notes/", 10, 0o644, owner)
  }

  sample
}

pub fn Sample.entry(self, path: Str) -> edit Entry {
  @by_path.get(names_in(path)) else panic("no such path")
}

pub fn Sample.write(edit self, path: Str, at: Moment) {
  edit entry = @entry(path)
  entry.changed = at
  entry.written = at
}

// Does as mv would. That changes the entry's status, and writes the folders at both ends.
pub fn Sample.move(edit self, path: Str, new_path: Str, at: Moment) {
  for old_path in @walk(path) {
    entry = copy @entry(old_path)
    names = names_in(new_path + old_path[path.size..])
    @remove(old_path)
    @by_path[names] = Entry { ..entry, name: names[names.size - 1] }
  }

  @entry(new_path).changed = at
  @write(folder_of(path), at)
  @write(folder_of(new_path), at)
}

pub fn folder_of(path: Str) -> Str {
  if path.cut_last('/') is (folder, some(_)) { folder } else { "." }
}

// Returns the paths at and below `path`, in the order that chmod -R takes them.
pub fn Sample.walk(self, path: Str) -> List<Text> {
  top = names_in(path)
  below = @by_path.keys().filter(names => names.first_items(top.size) == top)
  below.sorted().map(names => if names.is_empty() { "." } else { names.join("/") })
}

pub fn Sample.modes(self) -> List<(Text, Mode)> {
  @walk(".").map(path => (path, @entry(path).mode))
}

// Runs chmod -R at one entry a millisecond, and interrupts it after `limit` entries.
pub fn Sample.chmod(edit self, spelling: Str, path: Str, at: Moment, limit: Int = 1_000_000) {
  command = change.parse(spelling) else panic("not a mode")
  for step, reached in @walk(path).first_items(limit) {
    edit entry = @entry(reached)
    entry.mode = command.apply(entry.mode, entry.is_folder())
    entry.changed = at + 1ms * step
  }
}

// Returns the sample as it is after `chmod -R` of ann's home at noon.
pub fn Sample.after(self, spelling: Str, limit: Int = 1_000_000) -> Sample {
  var sample = copy self
  sample.chmod(spelling, "ann", noon, limit)
  sample
}

pub fn club_after(spelling: Str, limit: Int = 1_000_000) -> Sample { club().after(spelling, limit) }

// Runs chown -R at ten entries a millisecond. It takes a folder after its contents, and alters no
// mode.
pub fn Sample.chown(edit self, path: Str, at: Moment) {
  for step, reached in @walk(path).reversed() { @chmod("u+", reached, at + 100us * step, limit: 1) }
}

pub fn Sample.tree(self) -> Tree {
  paths = @by_path.keys().sorted()
  Tree(paths.map(names => Entry {
    ..(@by_path.get(names) else panic("it was just listed")),
    parent: if names.is_empty() {
      none
    } else {
      paths.partition_point(other => other < names[..names.size - 1])
    },
  }))
}

pub fn id_of(seen: Tree, path: Str) -> Id {
  for id in 0..seen.entries.size {
    if seen.path(id) == path { return id }
  }

  panic("no such path")
}
