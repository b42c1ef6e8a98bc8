// Tells the entries that were only moved or renamed from those that a chmod changed.
//
// A move changes an entry's status, and writes its new folder, which chmod never does. So an entry
// can only have been moved if its folder has been written since it changed.
import ./bursts { Burst, shortest_patience }
import ./mode
import ./tree { Entry, Id, Tree }

// What to make of an entry that may have been moved.
pub type Verdict =
  | moved
  | in_walk  // It's in a walk's path, and in step with it, but so may a move have been.
  | unclear  // A chmod of just that folder's contents would have left the same.

// Returns the entries of the bursts that may have been moved. `was_altered` says whether a listing
// or a backup has an entry at its present path, with another mode.
pub fn find(seen: Tree, all: [Burst], was_altered: fn(Id) -> Bool) -> Map<Id, Verdict> {
  candidates = all.flat_map(burst => find_candidates(seen, burst))
  folders = Folders(seen, candidates)
  is_candidate = Set.of(candidates)
  var verdicts = Map<Id, Verdict>()
  for burst in all {
    // Moving a file changes its status under all of its names.
    unsure = burst.ids.filter(id => is_candidate.has(id) or folders.received(seen.entries[id]))
    if unsure.is_empty() { continue }

    walk = Walk(seen, burst, Set.of(unsure))
    for id in unsure {
      if not folders.received(seen.entries[id]) and was_altered(id) { continue }
      if judge(seen, id, walk, folders) is some(verdict) { verdicts[id] = verdict }
    }
  }

  verdicts
}

// Returns none if it was a chmod's work, or a chown's.
fn judge(seen: Tree, id: Id, walk: Walk, folders: Folders) -> Verdict? {
  entry = seen.entries[id]
  folder = try entry.parent
  has_just_come = folders.received(entry)
  is_destination = folders.destinations.has(folder)
  has_older_siblings = folders.oldest[folder] < walk.start

  if walk.leads_to(id, seen) {
    if has_just_come and has_older_siblings { return :moved }
    may_have_come = has_older_siblings and (is_destination or not is_odd(entry))
    return if has_just_come or may_have_come { :in_walk } else { none }
  }

  if not is_odd(entry) {
    return if has_just_come or has_older_siblings { :moved } else { :unclear }
  }

  // Taking an odd mode for a move's could leave it open, so that takes more.
  if not has_just_come and not is_destination { return none }
  is_plain_move = has_just_come and has_older_siblings and not is_odd(seen.entries[folder])
  if is_plain_move { :moved } else { :unclear }
}

// Whether it's more open than is usual, or shuts out its owner.
fn is_odd(entry: Entry) -> Bool {
  needed = if entry.is_folder() { 0o500 } else { 0o400 }
  shown: mode.Mode = (entry.mode & 0o077) | (entry.role.usual & 0o700)
  (entry.mode & needed) != needed
    or mode.exposure(shown, entry.is_folder()) > mode.exposure(entry.role.usual, entry.is_folder())
}

// Returns those whose folders have been written since, in order of time. A move doesn't change a
// folder's contents, so one that was changed ahead of them isn't among these.
fn find_candidates(seen: Tree, burst: Burst) -> List<Id> {
  entered = Set.of(burst.ids.filter_map(id => {
    folder = try seen.entries[id].parent
    if seen.entries[folder].changed <= seen.entries[id].changed { folder } else { none }
  }))

  burst.ids.filter(id => {
    entry = seen.entries[id]
    folder = seen.entries[entry.parent else return false]
    was_changed_between = folder.written < folder.changed <= entry.changed
    entry.changed - folder.written <= shortest_patience
      and not was_changed_between
      and not entered.has(id)
  })
}

// What the folders show of the moves.
type Folders {
  arrivals: Set<(Int, Int)>,  // the entries whose changes led up to their folders' last writes
  destinations: Set<Id>,  // those folders
  oldest: List<Moment>,  // for each folder, the earliest change of it or an entry directly in it
}

fn Folders.new(seen: Tree, candidates: [Id]) -> Folders {
  var arrivals = Set<(Int, Int)>(), began = Map<Id, Moment>()
  for id in reverse candidates {
    entry = seen.entries[id]
    folder = entry.parent else panic("the top is no candidate")
    next = began.get(folder) else seen.entries[folder].written
    if next - entry.changed <= shortest_patience {
      began[folder] = min(next, entry.changed)
      arrivals.add(entry.identity())
    }
  }

  var oldest = seen.entries.map(entry => entry.changed)
  for entry in seen.entries {
    if entry.parent is some(folder) { oldest[folder] = min(oldest[folder], entry.changed) }
  }

  Folders { arrivals, destinations: Set.of(began.keys()), oldest }
}

fn Folders.received(self, entry: Entry) -> Bool { @arrivals.has(entry.identity()) }

// Where and when a burst changed entries that can't have been moved.
type Walk {
  start: Moment,            // of the whole burst
  places: Set<Id>,          // those entries, and their folders
  span: (Moment, Moment)?,  // their time, with what led up to it or followed on with no pause
}

fn Walk.new(seen: Tree, burst: Burst, unsure: Set<Id>) -> Walk {
  sure = burst.ids.filter(id => not unsure.has(id))
  places = Set.of(sure + sure.filter_map(id => seen.entries[id].parent))
  if sure.is_empty() { return Walk { start: burst.start, places, span: none } }

  times = burst.ids.map(id => seen.entries[id].changed)
  var from = seen.entries[sure[0]].changed, to = seen.entries[sure[sure.size - 1]].changed
  for time in reverse times {
    if from - time <= shortest_patience { from = min(from, time) }
  }

  for time in times {
    if time - to <= shortest_patience { to = max(to, time) }
  }

  Walk { start: burst.start, places, span: (from, to) }
}

// A walk changes each folder on its way, though a later write may have hidden when.
fn Walk.leads_to(self, id: Id, seen: Tree) -> Bool {
  (from, to) = @span else return false
  if not (from <= seen.entries[id].changed <= to) { return false }
  for folder in seen.above(id) {
    if seen.entries[folder].changed < @start { return false }
    if @places.has(folder) { return true }
  }

  false
}
