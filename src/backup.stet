// Finds each entry's twin in a copy of the tree, and decides which twins are from before the
// accident.
import ./bursts { Burst }
import ./change { Change }
import ./mode { Mode }
import ./placement
import ./relatives { Relatives }
import ./scan { Gap, Scan }
import ./tree { Entry, Id, Tree }

data Twin {
  mode: Mode,
  is_itself: Bool,  // whether it's just another name for its entry
  settled: Moment,  // when the run of status changes that it's in ended
}

pub type Backup {
  pub readonly name: Text,
  pub readonly gaps: List<Gap>,
  twins: Map<Id, Twin>,  // by the tree's entries
  oldest: Moment,        // the earliest of their status changes
}

pub fn Backup.new(name: Str, copied: Scan, seen: Tree) -> Backup {
  ends = ends_of_runs(copied.tree)
  var twins = Map<Id, Twin>(), oldest = copied.tree.entries[tree.top].changed
  for at, counterpart in counterparts(copied.tree, seen) {
    id = counterpart else continue
    (its, entry) = (copied.tree.entries[at], seen.entries[id])
    oldest = min(oldest, its.changed)
    twins[id] = Twin {
      mode: its.mode,
      // Some file servers give a snapshot's files the same identities.
      is_itself: its.identity() == entry.identity() and its.changed == entry.changed,
      settled: ends[ends.partition_point(end => end < its.changed)],
    }
  }

  Backup { name, gaps: copied.gaps, twins, oldest }
}

// Returns, in order, the status changes that are followed by a pause that would end a burst.
fn ends_of_runs(copied: Tree) -> List<Moment> {
  var ends = List<Moment>()
  for time in copied.entries.map(entry => entry.changed).sorted() {
    if ends.last() is some(end) and time - end <= bursts.longest_pause { _ = ends.pop() }
    ends.push(time)
  }

  ends
}

// Returns, for each entry of the copy, the one in the tree whose twin it is.
fn counterparts(copied: Tree, seen: Tree) -> List<Id?> {
  children = seen.children()
  var found: List<Id?> = [tree.top]
  for entry in copied.below(tree.top) {
    folder = found[entry.parent else panic("it's below the top")]
    id: Id? = if folder is some(its) { children.get((its, entry.name)) } else { none }
    is_alike = id is some(its) and seen.entries[its].is_folder() == entry.is_folder()
    found.push(if is_alike { id } else { none })
  }

  found
}

// Returns how many entries have a twin, counting the top.
pub fn Backup.size(self) -> Int { @twins.size }

// Whether the entry has a twin, with a mode that isn't today's.
pub fn Backup.disputes(self, id: Id, seen: Tree) -> Bool {
  @twins.get(id) is some(twin) and twin.mode != seen.entries[id].mode
}

// What a backup may be showing, in place of the former modes.
pub data Case {
  suspects: [Burst],  // in order of time
  command: Change?,   // none while it's unknown
  is_untouched: [Bool],
}

// A twin whose mode the command would have altered is from before it, whatever its times. With no
// command there's only its entry to go by, unless that has changed again.
fn Case.could_leave(self, twin: Twin, entry: Entry, burst: Burst) -> Bool {
  if twin.mode == entry.mode { return true }
  command = @command else return entry.changed > burst.end
  command.apply(twin.mode, entry.is_folder()) == twin.mode
}

// The command may have gone through the backup on its way to the tree.
fn Twin.is_late_for(self, burst: Burst) -> Bool { burst.start - @settled <= bursts.longest_pause }

// It may have paused between them too. Returns the ends of the earlier runs of status changes that
// look like its work: no fewer of their twins are too open, than are clearly from before it.
fn Backup.earlier_visits(self, case: Case, seen: Tree) -> Set<Moment> {
  var repeated = List<(Id, Twin)>(), good = Map<Moment, Int>()
  for burst in case.suspects {
    for id in burst.ids {
      twin = @twins.get(id) else continue
      if twin.is_late_for(burst) or burst.start - twin.settled > bursts.lookback { continue }
      if case.could_leave(twin, seen.entries[id], burst) {
        repeated.push((id, twin))
      } else {
        good.increment(twin.settled)
      }
    }
  }

  if repeated.is_empty() { return Set() }

  others = Relatives(seen, id => case.is_untouched[id])
  var too_open = Map<Moment, Int>()
  for (id, twin) in repeated {
    usual = others.belief(seen, id).votes.favorite() else panic("there's always custom")
    if (twin.mode & ~usual & mode.shared_rights) != 0 { too_open.increment(twin.settled) }
  }

  too_open.retain((end, count) => count >= (good.get(end) else 0))
  Set.of(too_open.keys())
}

// Its times alone don't say so, since it may be an old archive that was unpacked just now.
fn Backup.is_copy_from_after(self, burst: Burst, seen: Tree) -> Bool {
  @oldest > burst.start
    and burst.ids.any(id => @twins.has(id))
    and not burst.ids.any(id => @disputes(id, seen))
}

pub type Standing =
  | believed
  | distrusted  // It may show the accident, or be a good twin of what the accident left alone.
  | ignored     // It can only be showing its entry as it is now.

// Returns the standing of each twin that isn't believed. An entry is judged by the last suspect to
// begin before it changed.
pub fn Backup.doubted(self, case: Case, seen: Tree) -> Map<Id, Standing> {
  is_copy = case.suspects.map(burst => @is_copy_from_after(burst, seen))
  visits = @earlier_visits(case, seen)
  Map.of_pairs(@twins.filter_map((id, twin) => {
    entry = seen.entries[id]
    at = try Size.of(case.suspects.partition_point(burst => burst.start <= entry.changed) - 1)
    if twin.is_itself or is_copy[at] { return (id, Standing.ignored) }

    burst = case.suspects[at]
    is_late = twin.is_late_for(burst) or visits.has(twin.settled)
    if is_late and case.could_leave(twin, entry, burst) { (id, Standing.distrusted) } else { none }
  }))
}

// The twins' modes, as a listing would give them.
pub data Twins {
  believed: Map<Id, List<Mode>>,
  distrusted: Map<Id, List<Mode>>,  // only those that have their entries' present modes
}

pub fn Backup.twins_before(self, case: Case, seen: Tree) -> Twins {
  doubted = @doubted(case, seen)
  var believed = Map<Id, List<Mode>>(), distrusted = Map<Id, List<Mode>>()
  for id, twin in @twins {
    match doubted.get(id) else :believed {
      :believed => believed[id] = [twin.mode]
      :distrusted if twin.mode == seen.entries[id].mode => distrusted[id] = [twin.mode]
      else => {}
    }
  }

  Twins {
    believed: placement.for_all_names(believed, seen),
    distrusted: placement.for_all_names(distrusted, seen),
  }
}
