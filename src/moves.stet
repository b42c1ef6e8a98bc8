// Tells the entries that were only moved or renamed from those that a chmod changed.
//
// A move changes an entry's status, and writes its new folder, which chmod never does. So an entry
// can only have been moved if its folder has been written since it changed.
import ./bursts { Burst }
import ./mode
import ./tree { Entry, Id, Identity, Tree }

// One move, or one creation, stamps an entry and its folder no further apart than this.
const stamping_time = 50ms

// One command, whether it's mv or chmod, goes on to its next entry within this.
const longest_step = 50ms

// What to make of an entry in a burst. It's `in_walk` if it may have been moved, but changed in
// step with a walk that may have reached it. It's `unclear` if there's no telling a move from a
// chmod.
//
// The columns are all that a verdict does:
// - `is_sign`: it shows what the command was. No step adds a right to any other entry.
// - `sets_pace`: its time counts in deciding where a burst ends.
// - `rides_along`: it's planned with the signs, but only breaks ties among the commands they allow.
// - `may_be_hit`: it's read as a sign after all, if the signs show no command or have no file.
//   A burst with no such entry is named as a part of the accident only if some of it fits.
pub table Verdict | is_sign: Bool | sets_pace: Bool | rides_along: Bool | may_be_hit: Bool {
  not_moved       | true          | true            | false             | true
  in_walk         | false         | true            | true              | true
  unclear         | false         | false           | false             | true
  moved           | false         | false           | false             | false
}

pub type Moves { verdicts: Map<Id, Verdict> }

pub fn Moves.verdict(self, id: Id) -> Verdict { @verdicts.get(id) else :not_moved }

// `was_altered` says whether a listing or a backup has an entry at its present path, with another
// mode.
pub fn Moves.new(seen: Tree, all: [Burst], was_altered: fn(Id) -> Bool) -> Moves {
  candidates = all.flat_map(burst => find_candidates(seen, burst))
  folders = Folders(seen, candidates)
  is_candidate = Set.of(candidates)
  var verdicts = Map<Id, Verdict>()
  for burst in all {
    // Moving a file changes its status under all of its names.
    movable = burst.ids.filter(id => is_candidate.has(id) or folders.received(seen.entries[id]))
    if movable.is_empty() { continue }

    unsure = movable.filter(id => not shows_chmod(seen, id, folders, was_altered))
    walk = Walk(seen, burst, Set.of(movable), Set.of(unsure))
    for id in unsure {
      verdict = judge(seen, id, walk, folders)
      if verdict is not :not_moved { verdicts[id] = verdict }
    }
  }

  Moves { verdicts }
}

// Old evidence or an odd mode speaks for a chmod, unless the folder's time speaks for a move.
fn shows_chmod(seen: Tree, id: Id, folders: Folders, was_altered: fn(Id) -> Bool) -> Bool {
  entry = seen.entries[id]
  if folders.received(entry) { return false }
  was_altered(id) or (is_odd(entry) and not folders.is_destination(entry.parent))
}

// How close an entry's change is to the changes in its burst that weren't moves.
type Nearness = in_time_and_place | in_time | apart

// A move leaves two traces in the entry's folder. The entry's change leads up to the folder's last
// write, and the folder has something that's older than the burst, which a walk wouldn't have left.
type Traces = both | one | neither

// An odd mode is likelier to be a chmod's work, and more so if its folder's is odd too.
type Look = usual | odd | odd_in_odd_folder

table verdict_for(nearness: Nearness, traces: Traces, look: Look) -> Verdict {
  // A walk came by just then, so it takes both traces to rule that out.
  :in_time_and_place | :both    | _      => :moved
  :in_time_and_place | :one     | _      => :in_walk
  :in_time_and_place | :neither | _      => :not_moved

  // With no trace, a chmod of just that folder's contents would have left the same.
  :in_time           | :neither | _      => :in_walk
  :apart             | :neither | _      => :unclear

  // Elsewhere one trace is enough. But taking an odd mode for a move's could leave it open.
  _                  | _        | :usual => :moved
  _                  | :both    | :odd   => :moved
  _                  | _        | _      => :unclear
}

fn judge(seen: Tree, id: Id, walk: Walk, folders: Folders) -> Verdict {
  entry = seen.entries[id]
  folder = entry.parent else return :not_moved
  traces: Traces = match (folders.received(entry), folders.oldest[folder] < walk.start) {
    (true, true) => :both
    (false, false) => :neither
    else => :one
  }

  verdict_for(walk.nearness_of(id, seen), traces, look_of(entry, seen.entries[folder]))
}

fn look_of(entry: Entry, folder: Entry) -> Look {
  if not is_odd(entry) { return :usual }
  if is_odd(folder) { :odd_in_odd_folder } else { :odd }
}

// Whether it's more open than is usual, or shuts out its owner.
fn is_odd(entry: Entry) -> Bool {
  needed = if entry.is_folder() { 0o500 } else { 0o400 }
  shown: mode.Mode = (entry.mode & mode.shared_rights) | (entry.role.usual & 0o700)
  (entry.mode & needed) != needed
    or mode.exposure(shown, entry.is_folder()) > mode.exposure(entry.role.usual, entry.is_folder())
}

// Returns those whose folders have been written since, in order of time. A move doesn't change a
// folder's contents, so one that was changed ahead of them isn't among these.
fn find_candidates(seen: Tree, burst: Burst) -> List<Id> {
  entered = Set.of(burst.ids.filter_map(id => {
    folder = try seen.entries[id].parent
    if seen.entries[folder].changed <= seen.entries[id].changed { folder } else { none }
  }))

  burst.ids.filter(id => {
    entry = seen.entries[id]
    folder = seen.entries[entry.parent else return false]
    was_changed_between = folder.written < folder.changed <= entry.changed
    entry.changed - folder.written <= stamping_time
      and not was_changed_between
      and not entered.has(id)
  })
}

// What the folders show of the moves.
type Folders {
  arrivals: Set<Identity>,  // the entries whose changes led up to their folders' last writes
  destinations: Set<Id>,    // those folders
  oldest: List<Moment>,     // for each folder, the earliest change to it or directly in it
}

fn Folders.new(seen: Tree, candidates: [Id]) -> Folders {
  var oldest = seen.entries.map(entry => entry.changed), added_to = Set<Id>()
  for entry in seen.entries {
    folder = entry.parent else continue
    oldest[folder] = min(oldest[folder], entry.changed)

    // A new entry accounts for its folder's last write, which then says nothing of any move.
    is_new = entry.born is some(born) and born >= seen.entries[folder].written - stamping_time
    if is_new { added_to.add(folder) }
  }

  var arrivals = Set<Identity>(), began = Map<Id, Moment>()
  for id in reverse candidates {
    entry = seen.entries[id]
    folder = entry.parent else panic("the top is no candidate")
    next = began.get(folder) else seen.entries[folder].written
    if next - entry.changed <= longest_step and not added_to.has(folder) {
      began[folder] = min(next, entry.changed)
      arrivals.add(entry.identity())
    }
  }

  Folders { arrivals, destinations: Set.of(began.keys()), oldest }
}

fn Folders.received(self, entry: Entry) -> Bool { @arrivals.has(entry.identity()) }

fn Folders.is_destination(self, folder: Id?) -> Bool {
  folder is some(id) and @destinations.has(id)
}

// Where and when a burst changed entries that weren't moved.
type Walk {
  start: Moment,            // of the whole burst
  places: Set<Id>,          // those that can't have been, and their folders
  span: (Moment, Moment)?,  // their time, with what led up to it or followed on with no pause
}

fn Walk.new(seen: Tree, burst: Burst, movable: Set<Id>, unsure: Set<Id>) -> Walk {
  sure = burst.ids.filter(id => not unsure.has(id))
  fixed = sure.filter(id => not movable.has(id))
  places = Set.of(fixed + fixed.filter_map(id => seen.entries[id].parent))
  if sure.is_empty() { return Walk { start: burst.start, places, span: none } }

  times = burst.ids.map(id => seen.entries[id].changed)
  var from = seen.entries[sure[0]].changed, to = seen.entries[sure[sure.size - 1]].changed
  for time in reverse times {
    if from - time <= longest_step { from = min(from, time) }
  }

  for time in times {
    if time - to <= longest_step { to = max(to, time) }
  }

  Walk { start: burst.start, places, span: (from, to) }
}

fn Walk.nearness_of(self, id: Id, seen: Tree) -> Nearness {
  is_in_time = @span is some((from, to)) and from <= seen.entries[id].changed <= to
  if not is_in_time { return :apart }
  if @passes_by(id, seen) { :in_time_and_place } else { :in_time }
}

// A walk changes each folder on its way, though a later write may have hidden when.
fn Walk.passes_by(self, id: Id, seen: Tree) -> Bool {
  for folder in seen.above(id) {
    if seen.entries[folder].changed < @start { return false }
    if @places.has(folder) { return true }
  }

  false
}
