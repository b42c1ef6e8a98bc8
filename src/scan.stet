// Reads a tree from the disk, without following links or changing anything.
import file_details
import file_trees { WalkEntry }
import io
import system
import unix { FileInfo, Metadata }
import ./mode { Mode }
import ./role { Role }
import ./tree { Entry, Id, Tree }

// A place that couldn't be examined. Whatever is below it is missing from the tree too.
pub data Gap { path: Text, reason: Text }

pub data Scan { tree: Tree, gaps: List<Gap> }

// `real_top` is the folder's absolute path, which says something of what's in it if it has .ssh.
pub fn read(top: Path, real_top: Str, trusts_births: Bool = true) -> Scan {
  claim never uses files except [files.read]

  read_to(if trusts_births { :births } else { :contents }, top, real_top)
}

// Opens no file, so it finds no birth times, and only names say what an entry is for.
pub fn read_statuses(top: Path) -> Scan {
  claim never uses files except [files.read]

  read_to(:statuses, top, "")
}

// How much to find out. Each takes in those before it.
type Detail = statuses | contents | births

fn read_to(detail: Detail, top: Path, real_top: Str) -> Scan {
  metadata = file_details.metadata(top, follow: true) else fail io.error(top, :missing)
  if metadata.kind is not :folder { fail io.error(top, :not_folder) }

  way = real_top.split('/').map(name => Text(name))
  top_role = role.of_folder(way[..way.size - 1], way[way.size - 1])
  var walker = Walker { detail, open_folders: [tree.top], open_names: way }
  walker.entries.push(entry_of("", none, top_role, metadata, none))

  // The accident may have locked the top itself, and then that's all there is to see.
  walker.walk(top) catch e {
    if e.reason is not :denied { fail e }
    walker.gaps.push(Gap { path: ".", reason: "{e.reason}" })
  }

  if detail is not :births {
    for edit entry in walker.entries { entry.born = none }
  }

  Walker { entries, gaps, .. } = take walker
  Scan { tree: Tree.new(entries), gaps }
}

type Walker {
  detail: Detail,
  entries: List<Entry> = [],
  gaps: List<Gap> = [],
  open_folders: List<Id>,  // the folders that lead to the current entry
  open_names: List<Text>,  // their names, after those of the folders above the top
}

fn Walker.walk(edit self, top: Path) {
  folder = io.Folder.open_to_read(top)
  @entries[tree.top].born = birth_time(folder.handle)
  file_trees.walk_in(folder, found => match found.event {
    :found(_) => @visit(found) catch e { @note_gap(found, "{e.reason}") }
    :failed(reason) => @note_gap(found, "{reason}")
    :leaving(_) => :enter
  })
}

fn Walker.note_gap(edit self, found: WalkEntry, reason: Str) -> file_trees.WalkAction {
  @gaps.push(Gap { path: system.decode_file_name(found.relative_path), reason })
  :skip
}

fn Walker.visit(edit self, found: WalkEntry) -> file_trees.WalkAction {
  metadata = file_trees.metadata_of(found) else return :skip  // It has just been removed.
  if metadata.kind is :link { return :skip }

  while @open_folders.size > found.depth {
    _ = @open_folders.pop()
    _ = @open_names.pop()
  }

  name = system.decode_file_name(found.name)
  inside = if @detail is :statuses { none } else { look_inside(found, metadata) }
  its_role: Role = match metadata.kind {
    :folder => role.of_folder(@open_names, name)
    :file => role.of_file(@open_names, name, inside?.head)
    else => :special
  }

  @entries.push(entry_of(name, @open_folders.last(), its_role, metadata, inside?.born))
  if metadata.kind is not :folder { return :skip }

  @open_folders.push(@entries.size - 1)
  @open_names.push(name)
  :enter
}

fn entry_of(name: Str, parent: Id?, its_role: Role, metadata: Metadata, born: Moment?) -> Entry {
  Entry {
    name,
    parent,
    role: its_role,
    mode: Mode(metadata.mode),
    owner: metadata.user,
    device: metadata.device,
    inode: metadata.inode,
    changed: metadata.changed.moment(),
    written: metadata.modified.moment(),
    born,
  }
}

// What only an open file can tell.
data Inside { born: Moment?, head: List<u8> }

// Returns none if the entry can't be opened or read, which only leaves us with less evidence about
// it. Pipes and devices are never opened.
fn look_inside(found: WalkEntry, metadata: Metadata) -> Inside? {
  if metadata.kind is not :file | :folder { return none }
  file = try (file_trees.open_entry(found) catch _ { none })

  // Files in /proc claim to be empty, and reading some of them has effects.
  size = if metadata.kind is :file { min(metadata.size, role.head_size) } else { 0 }
  head = try (file.read_exact(0, size) catch _ { none })
  Inside { born: birth_time(file.handle), head }
}

fn birth_time(handle: system.OpenFile) -> Moment? {
  :ok(identity) = FileInfo.id_of(handle) else return none
  system.FileTime.from_nanos(try identity.created).moment()
}
