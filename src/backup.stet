// Finds each entry's twin in a copy of the tree, and decides which twins are from before the
// accident.
import ./bursts { Burst }
import ./mode { Mode }
import ./placement
import ./scan { Gap, Scan }
import ./tree { Entry, Id, Tree }

data Twin {
  mode: Mode,
  is_itself: Bool,  // whether it's just another name for its entry
  settled: Moment,  // when the run of status changes that it's in ended
}

pub type Backup {
  pub readonly name: Text,
  pub readonly gaps: List<Gap>,
  twins: Map<Id, Twin>,  // by the tree's entries
  oldest: Moment,        // the earliest of their status changes
}

pub fn Backup.new(name: Str, copied: Scan, seen: Tree) -> Backup {
  ends = ends_of_runs(copied.tree)
  var twins = Map<Id, Twin>(), oldest = copied.tree.entries[tree.top].changed
  for at, counterpart in counterparts(copied.tree, seen) {
    id = counterpart else continue
    (its, entry) = (copied.tree.entries[at], seen.entries[id])
    oldest = min(oldest, its.changed)
    twins[id] = Twin {
      mode: its.mode,
      // Some file servers give a snapshot's files the same identities.
      is_itself: its.identity() == entry.identity() and its.changed == entry.changed,
      settled: ends[ends.partition_point(end => end < its.changed)],
    }
  }

  Backup { name, gaps: copied.gaps, twins, oldest }
}

// Returns, in order, the status changes that are followed by a pause that would end a burst.
fn ends_of_runs(copied: Tree) -> List<Moment> {
  var ends = List<Moment>()
  for time in copied.entries.map(entry => entry.changed).sorted() {
    if ends.last() is some(end) and time - end <= bursts.longest_pause { _ = ends.pop() }
    ends.push(time)
  }

  ends
}

// Returns, for each entry of the copy, the one in the tree whose twin it is.
fn counterparts(copied: Tree, seen: Tree) -> List<Id?> {
  children = seen.children()
  var found: List<Id?> = [tree.top]
  for entry in copied.below(tree.top) {
    folder = found[entry.parent else panic("it's below the top")]
    id: Id? = if folder is some(its) { children.get((its, entry.name)) } else { none }
    is_alike = id is some(its) and seen.entries[its].is_folder() == entry.is_folder()
    found.push(if is_alike { id } else { none })
  }

  found
}

// Returns how many entries have a twin, counting the top.
pub fn Backup.size(self) -> Int { @twins.size }

// What a backup as a whole shows of a burst. Its times alone don't tell whether it's from before,
// since it may be an old archive that was unpacked just now.
type Bearing =
  | repeats   // It has the burst's entries just as they are now.
  | unpacked  // It's all newer than the burst, but it has other modes.
  | mixed     // Any part of it may have been made or hit since.

fn Backup.bearing_on(self, burst: Burst, seen: Tree) -> Bearing {
  if burst.ids.any(id => @twins.get(id) is some(twin) and twin.mode != seen.entries[id].mode) {
    return if @oldest >= burst.end { :unpacked } else { :mixed }
  }

  if burst.ids.any(id => @twins.has(id)) { :repeats } else { :mixed }
}

// Whether it may just be showing what a burst did, which began before its entry's last change.
fn Twin.echoes(self, entry: Entry, start: Moment, bearing: Bearing) -> Bool {
  // The command may have gone through the backup on its way to the tree.
  is_late = start - @settled <= bursts.longest_pause
  @is_itself or match bearing {
    :repeats => is_late
    :unpacked => false
    :mixed => is_late and @mode == entry.mode
  }
}

// Returns the entries whose twins may just be showing what the suspects did. Those are in order of
// time, and an entry is judged by the last to begin before it changed.
pub fn Backup.echoed(self, suspects: [Burst], seen: Tree) -> List<Id> {
  bearings = suspects.map(burst => @bearing_on(burst, seen))
  @twins.filter_map((id, twin) => {
    entry = seen.entries[id]
    at = try Size.of(suspects.partition_point(burst => burst.start <= entry.changed) - 1)
    if twin.echoes(entry, suspects[at].start, bearings[at]) { id } else { none }
  })
}

// Returns the modes of the other twins, as a listing would give them.
pub fn Backup.modes_before(self, suspects: [Burst], seen: Tree) -> Map<Id, List<Mode>> {
  echoed = Set.of(@echoed(suspects, seen))
  var modes = Map<Id, List<Mode>>()
  for id, twin in @twins {
    if not echoed.has(id) { modes[id] = [twin.mode] }
  }

  placement.for_all_names(modes, seen)
}
