// Tells the entries that were only moved or renamed from those that a chmod changed.
//
// A move changes an entry's status, and writes its new folder, which chmod never does. So an entry
// can only have been moved if its folder has been written since it changed.
import ./bursts { Burst, shortest_patience }
import ./mode
import ./tree { Entry, Id, Tree }

// What to make of an entry that may have been moved.
pub type Verdict =
  | moved
  | in_walk  // It changed in step with a walk that may have reached it.
  | unclear  // A chmod of just that folder's contents would have left the same.

// Returns the entries of the bursts that may have been moved. `was_altered` says whether a listing
// or a backup has an entry at its present path, with another mode.
pub fn find(seen: Tree, all: [Burst], was_altered: fn(Id) -> Bool) -> Map<Id, Verdict> {
  candidates = all.flat_map(burst => find_candidates(seen, burst))
  folders = Folders(seen, candidates)
  is_candidate = Set.of(candidates)
  var verdicts = Map<Id, Verdict>()
  for burst in all {
    // Moving a file changes its status under all of its names.
    movable = burst.ids.filter(id => is_candidate.has(id) or folders.received(seen.entries[id]))
    if movable.is_empty() { continue }

    // Old evidence or an odd mode speaks for a chmod, unless the folder's time speaks for a move.
    unsure = movable.filter(id => {
      entry = seen.entries[id]
      folders.received(entry)
        or not (was_altered(id) or (is_odd(entry) and not folders.is_destination(entry.parent)))
    })

    walk = Walk(seen, burst, Set.of(movable), Set.of(unsure))
    for id in unsure {
      if judge(seen, id, walk, folders) is some(verdict) { verdicts[id] = verdict }
    }
  }

  verdicts
}

// Returns none if it was a chmod's work, or a chown's.
fn judge(seen: Tree, id: Id, walk: Walk, folders: Folders) -> Verdict? {
  entry = seen.entries[id]
  folder = try entry.parent
  has_just_come = folders.received(entry)
  has_older_siblings = folders.oldest[folder] < walk.start
  is_in_step = walk.span is some((from, to)) and from <= entry.changed <= to

  if is_in_step and walk.passes_by(id, seen) {
    if has_just_come and has_older_siblings { return :moved }
    return if has_just_come or has_older_siblings { :in_walk } else { none }
  }

  if not has_just_come and not has_older_siblings {
    return if is_in_step { :in_walk } else { :unclear }
  }

  // Taking an odd mode for a move's could leave it open, so that takes more.
  is_plain_move = has_just_come and has_older_siblings and not is_odd(seen.entries[folder])
  if is_plain_move or not is_odd(entry) { :moved } else { :unclear }
}

// Whether it's more open than is usual, or shuts out its owner.
fn is_odd(entry: Entry) -> Bool {
  needed = if entry.is_folder() { 0o500 } else { 0o400 }
  shown: mode.Mode = (entry.mode & 0o077) | (entry.role.usual & 0o700)
  (entry.mode & needed) != needed
    or mode.exposure(shown, entry.is_folder()) > mode.exposure(entry.role.usual, entry.is_folder())
}

// Returns those whose folders have been written since, in order of time. A move doesn't change a
// folder's contents, so one that was changed ahead of them isn't among these.
fn find_candidates(seen: Tree, burst: Burst) -> List<Id> {
  entered = Set.of(burst.ids.filter_map(id => {
    folder = try seen.entries[id].parent
    if seen.entries[folder].changed <= seen.entries[id].changed { folder } else { none }
  }))

  burst.ids.filter(id => {
    entry = seen.entries[id]
    folder = seen.entries[entry.parent else return false]
    was_changed_between = folder.written < folder.changed <= entry.changed
    entry.changed - folder.written <= shortest_patience
      and not was_changed_between
      and not entered.has(id)
  })
}

// What the folders show of the moves.
type Folders {
  arrivals: Set<(Int, Int)>,  // the entries whose changes led up to their folders' last writes
  destinations: Set<Id>,      // those folders
  oldest: List<Moment>,       // for each folder, the earliest change to it or directly in it
}

fn Folders.new(seen: Tree, candidates: [Id]) -> Folders {
  var oldest = seen.entries.map(entry => entry.changed), added_to = Set<Id>()
  for entry in seen.entries {
    folder = entry.parent else continue
    oldest[folder] = min(oldest[folder], entry.changed)

    // A new entry accounts for its folder's last write, which then says nothing of any move.
    is_new = entry.born is some(born) and born >= seen.entries[folder].written - shortest_patience
    if is_new { added_to.add(folder) }
  }

  var arrivals = Set<(Int, Int)>(), began = Map<Id, Moment>()
  for id in reverse candidates {
    entry = seen.entries[id]
    folder = entry.parent else panic("the top is no candidate")
    next = began.get(folder) else seen.entries[folder].written
    if next - entry.changed <= shortest_patience and not added_to.has(folder) {
      began[folder] = min(next, entry.changed)
      arrivals.add(entry.identity())
    }
  }

  Folders { arrivals, destinations: Set.of(began.keys()), oldest }
}

fn Folders.received(self, entry: Entry) -> Bool { @arrivals.has(entry.identity()) }

fn Folders.is_destination(self, folder: Id?) -> Bool {
  folder is some(id) and @destinations.has(id)
}

// Where and when a burst changed entries that weren't moved.
type Walk {
  start: Moment,            // of the whole burst
  places: Set<Id>,          // those that can't have been, and their folders
  span: (Moment, Moment)?,  // their time, with what led up to it or followed on with no pause
}

fn Walk.new(seen: Tree, burst: Burst, movable: Set<Id>, unsure: Set<Id>) -> Walk {
  sure = burst.ids.filter(id => not unsure.has(id))
  fixed = sure.filter(id => not movable.has(id))
  places = Set.of(fixed + fixed.filter_map(id => seen.entries[id].parent))
  if sure.is_empty() { return Walk { start: burst.start, places, span: none } }

  times = burst.ids.map(id => seen.entries[id].changed)
  var from = seen.entries[sure[0]].changed, to = seen.entries[sure[sure.size - 1]].changed
  for time in reverse times {
    if from - time <= shortest_patience { from = min(from, time) }
  }

  for time in times {
    if time - to <= shortest_patience { to = max(to, time) }
  }

  Walk { start: burst.start, places, span: (from, to) }
}

// A walk changes each folder on its way, though a later write may have hidden when.
fn Walk.passes_by(self, id: Id, seen: Tree) -> Bool {
  for folder in seen.above(id) {
    if seen.entries[folder].changed < @start { return false }
    if @places.has(folder) { return true }
  }

  false
}
