// Finds each entry's twin in a copy of the tree, and decides which twins are from before the
// accident.
import ./bursts { Burst }
import ./mode { Mode }
import ./placement
import ./scan { Gap, Scan }
import ./tree { Entry, Id, Tree }

data Twin {
  mode: Mode,
  is_itself: Bool,  // whether it's just another name for its entry
  settled: Moment,  // when the run of status changes that it's in ended
}

pub type Backup {
  pub readonly name: Text,
  pub readonly gaps: List<Gap>,
  twins: Map<Id, Twin>,  // by the tree's entries
  oldest: Moment,        // the earliest of their status changes
}

pub fn Backup.new(name: Str, copied: Scan, seen: Tree) -> Backup {
  ends = ends_of_runs(copied.tree)
  var twins = Map<Id, Twin>(), oldest = copied.tree.entries[tree.top].changed
  for at, counterpart in counterparts(copied.tree, seen) {
    id = counterpart else continue
    (its, entry) = (copied.tree.entries[at], seen.entries[id])
    oldest = min(oldest, its.changed)
    twins[id] = Twin {
      mode: its.mode,
      // Some file servers give a snapshot's files the same identities.
      is_itself: its.identity() == entry.identity() and its.changed == entry.changed,
      settled: ends[ends.partition_point(end => end < its.changed)],
    }
  }

  Backup { name, gaps: copied.gaps, twins, oldest }
}

// Returns, in order, the status changes that are followed by a pause that would end a burst.
fn ends_of_runs(copied: Tree) -> List<Moment> {
  var ends = List<Moment>()
  for time in copied.entries.map(entry => entry.changed).sorted() {
    if ends.last() is some(end) and time - end <= bursts.longest_pause { _ = ends.pop() }
    ends.push(time)
  }

  ends
}

// Returns, for each entry of the copy, the one in the tree whose twin it is.
fn counterparts(copied: Tree, seen: Tree) -> List<Id?> {
  children = seen.children()
  var found: List<Id?> = [tree.top]
  for entry in copied.below(tree.top) {
    folder = found[entry.parent else panic("it's below the top")]
    id: Id? = if folder is some(its) { children.get((its, entry.name)) } else { none }
    is_alike = id is some(its) and seen.entries[its].is_folder() == entry.is_folder()
    found.push(if is_alike { id } else { none })
  }

  found
}

// Returns how many entries have a twin, counting the top.
pub fn Backup.size(self) -> Int { @twins.size }

// What a backup as a whole shows of a burst. Its times alone don't tell whether it's from before,
// since it may be an old archive that was unpacked just now.
type Bearing =
  | repeats   // It has the burst's entries just as they are now.
  | unpacked  // It's all newer than the burst, but it has other modes.
  | mixed     // Any part of it may have been made or hit since.

fn Backup.bearing_on(self, burst: Burst, seen: Tree) -> Bearing {
  if burst.ids.any(id => @twins.get(id) is some(twin) and twin.mode != seen.entries[id].mode) {
    return if @oldest >= burst.end { :unpacked } else { :mixed }
  }

  if burst.ids.any(id => @twins.has(id)) { :repeats } else { :mixed }
}

pub type Standing =
  | believed
  | distrusted  // It may show the accident, or be a good twin of what the accident left alone.
  | ignored     // It can only be showing its entry as it is now.

// `burst` began before its entry's last change.
fn Backup.standing(self, twin: Twin, entry: Entry, burst: Burst, bearing: Bearing) -> Standing {
  if twin.is_itself or (bearing is :repeats and @oldest > burst.start) { return :ignored }

  // The command may have gone through the backup on its way to the tree.
  is_late = burst.start - twin.settled <= bursts.longest_pause
  may_show_it = match bearing {
    :repeats => is_late
    :unpacked => false
    :mixed => is_late and twin.mode == entry.mode
  }

  if may_show_it { :distrusted } else { :believed }
}

// Returns the standing of each twin that isn't believed. The suspects are in order of time, and an
// entry is judged by the last to begin before it changed.
pub fn Backup.doubted(self, suspects: [Burst], seen: Tree) -> Map<Id, Standing> {
  bearings = suspects.map(burst => @bearing_on(burst, seen))
  Map.of_pairs(@twins.filter_map((id, twin) => {
    entry = seen.entries[id]
    at = try Size.of(suspects.partition_point(burst => burst.start <= entry.changed) - 1)
    standing = @standing(twin, entry, suspects[at], bearings[at])
    if standing is :believed { none } else { (id, standing) }
  }))
}

// The twins' modes, as a listing would give them.
pub data Twins {
  believed: Map<Id, List<Mode>>,
  distrusted: Map<Id, List<Mode>>,  // only those that have their entries' present modes
}

pub fn Backup.twins_before(self, suspects: [Burst], seen: Tree) -> Twins {
  doubted = @doubted(suspects, seen)
  var believed = Map<Id, List<Mode>>(), distrusted = Map<Id, List<Mode>>()
  for id, twin in @twins {
    match doubted.get(id) else :believed {
      :believed => believed[id] = [twin.mode]
      :distrusted if twin.mode == seen.entries[id].mode => distrusted[id] = [twin.mode]
      else => {}
    }
  }

  Twins {
    believed: placement.for_all_names(believed, seen),
    distrusted: placement.for_all_names(distrusted, seen),
  }
}
