// Finds the bursts of status changes in a tree, going by times and places alone.
//
// It relies on how chmod -R works: quickly, a folder before its contents, and without touching
// modification times.
import ./tree { Entry, Id, Identity, Tree }

// The entries are in order of time.
pub data Burst { ids: List<Id>, start: Moment, end: Moment }

// cp -p and tar set a new file's mode this soon after they create it.
const settling_time = 100ms

// A longer pause ends a burst.
pub const longest_pause = 500ms

// A command that was suspended or run in a loop may have begun this much earlier than it seems.
pub const lookback = 1h

// A command takes no longer than this to go on to its next operand, unless it's slow throughout.
const shortest_patience = 50ms

// None of its entries was changed before its start.
pub spec fn Burst.is_sound(self, seen: Tree) -> Bool {
  every id in @ids {
    id < seen.entries.size and @start <= seen.entries[id].changed
  }
}

pub fn Burst.new(seen: Tree, ids: [Id]) -> Burst {
  require not ids.is_empty()
  claim result.is_sound(seen)
  claim every id in result.ids { ids.has(id) }
  claim any id in result.ids { seen.entries[id].changed == result.start }

  in_order = ids.sorted_by(id => (seen.entries[id].changed, id))
  Burst {
    start: seen.entries[in_order[0]].changed,
    end: seen.entries[in_order[in_order.size - 1]].changed,
    ids: in_order,
  }
}

// Returns the entries whose last change could have been a chmod, and not a write or a copy.
fn find_suspects(seen: Tree) -> List<Id> {
  // A copied folder gets its mode once its contents are in, so its newest entry's birth counts too.
  var newest = seen.entries.map(entry => entry.born)
  for id, entry in reverse seen.entries {
    if entry.parent is some(parent) and newest[id] is some(born) {
      newest[parent] = max(born, newest[parent] else born)
    }
  }

  seen.ids_where(id => {
    entry = seen.entries[id]
    not (entry.was_written() or is_settling(entry, entry.born) or is_settling(entry, newest[id]))
  })
}

fn is_settling(entry: Entry, born: Moment?) -> Bool {
  born is some(time) and time <= entry.changed < time + settling_time
}

// Returns the runs of changes that have no long pause, in order of time.
pub fn find_runs(seen: Tree) -> List<Burst> {
  suspects = find_suspects(seen).sorted_by(id => seen.entries[id].changed)
  split_at_pauses(seen, suspects, _ => true).map(run => Burst(seen, run))
}

// Returns the bursts in a run. An entry that doesn't count neither joins two of them nor parts
// them.
pub fn Burst.split(self, seen: Tree, counts: fn(Id) -> Bool) -> List<Burst> {
  split_at_pauses(seen, @ids, counts)
    .flat_map(part => split_at_restart(seen, part, part.filter(counts)))
}

fn split_at_pauses(seen: Tree, ids: [Id], counts: fn(Id) -> Bool) -> List<List<Id>> {
  var parts = List<List<Id>>(), from = 0, last: Id? = none
  for at, id in ids {
    if not counts(id) { continue }
    if last is some(before) and pause(seen, before, id) > longest_pause {
      parts.push(copy ids[from..at])
      from = at
    }

    last = id
  }

  if not ids.is_empty() { parts.push(copy ids[from..]) }
  parts
}

fn pause(seen: Tree, from: Id, to: Id) -> Duration {
  seen.entries[to].changed - seen.entries[from].changed
}

// One command may follow another with no pause, as in `chown -R … && chmod -R …`. The second begins
// at a folder that was changed after some of its contents and before others.
fn split_at_restart(seen: Tree, run: [Id], counted: [Id]) -> List<Burst> {
  spans = spans_below(seen, counted)
  var paused_at: Moment? = none
  for at, id in counted {
    changed = seen.entries[id].changed
    if at > 0 and pause(seen, counted[at - 1], id) > shortest_patience { paused_at = changed }
    (earliest, latest) = spans.get(id) else continue

    // The disk's clock may be too coarse to show that the contents came after the folder.
    if earliest < changed and (changed < latest or (changed == latest and paused_at == changed)) {
      cut = run.partition_point(other => seen.entries[other].changed < changed)
      return [Burst(seen, run[..cut]), Burst(seen, run[cut..])]
    }
  }

  [Burst(seen, run)]
}

// For each folder in `ids`, returns the earliest and latest changes among the `ids` below it. The
// latest leaves out what a walk from there can't have reached, as it's in a folder changed earlier.
fn spans_below(seen: Tree, ids: [Id]) -> Map<Id, (Moment, Moment)> {
  var links = List<(Id, Id)>(), open = List<Id>()
  for id in ids.sorted() {
    while open.last() is some(folder) and not seen.holds(folder, id) { _ = open.pop() }
    if open.last() is some(folder) { links.push((folder, id)) }
    open.push(id)
  }

  var spans = Map<Id, (Moment, Moment)>()
  for (folder, id) in reverse links {
    changed = seen.entries[id].changed
    (earliest, latest) = spans.get(id) else (changed, changed)
    reached = if changed < seen.entries[folder].changed { changed } else { max(latest, changed) }
    edit span = spans.get_or_insert(folder, (changed, changed))
    span = (min(span.0, min(earliest, changed)), max(span.1, reached))
  }

  spans
}

// If `next` takes up the walk inside a folder that this burst was working through, returns the top
// of that walk. It has to be in the burst, since saving a file gives a folder a new time too.
pub fn Burst.walk_resumed_by(self, next: Burst, seen: Tree) -> Id? {
  // A folder above, which sorts first, may have been changed by another command in the same tick.
  tied = next.first_tick(seen)
  @walk_resumed_at(tied[0], seen) else @walk_resumed_at(tied[tied.size - 1], seen)
}

// Returns the entries that share its start. Their times don't say which of them came first.
fn Burst.first_tick(self, seen: Tree) -> [Id] {
  @ids[..@ids.partition_point(id => seen.entries[id].changed == @start)]
}

fn Burst.walk_resumed_at(self, next: Id, seen: Tree) -> Id? {
  folder = try seen.entries[next].parent
  top = try @ids.filter(id => seen.holds(id, folder)).min()
  is_recursive = @ids.any(id => seen.entries[id].parent == top)
  if is_recursive and seen.entries[folder].changed >= @start { top } else { none }
}

// If `next` begins inside a folder that this burst changed and didn't enter, returns that folder.
pub fn Burst.lone_folder_entered_by(self, next: Burst, seen: Tree) -> Id? {
  above = next.first_tick(seen).filter_map(id => {
    var folder = try seen.entries[id].parent
    while seen.entries[folder].changed > @end { folder = try seen.entries[folder].parent }
    if seen.entries[folder].changed >= @start { folder } else { none }
  })

  folder = try above.max_by(id => seen.entries[id].changed)
  if @branches(seen).any(branch => branch.burst.ids == [folder]) { folder } else { none }
}

// A lone folder may have been changed on purpose. It's one of a command's operands if a walk of
// another folder at its depth led up to it, or else if `next` finished it and went on to another.
// `is_alike` says whether a branch's modes show the command.
pub fn Burst.has_operand(
  self,
  folder: Id,
  next: Burst,
  seen: Tree,
  is_alike: fn(Burst) -> Bool,
) -> Bool {
  // An empty folder doesn't show whether the command was recursive.
  peers = @peers_of(folder, seen, is_alike)
    .filter(peer => peer.burst.ids.size > 1 or not is_finished(seen, peer.top))
  if peers.max_by(peer => (peer.burst.end, peer.burst.ids.size)) is some(last) {
    return last.burst.ids.size > 1 and last.burst.end <= seen.entries[folder].changed
  }

  is_finished(seen, folder) and not next.peers_of(folder, seen, is_alike).is_empty()
}

// Returns the like branches that begin at other folders of the same depth.
fn Burst.peers_of(self, folder: Id, seen: Tree, is_alike: fn(Burst) -> Bool) -> List<Branch> {
  @branches(seen).filter(branch => {
    branch.top != folder
      and seen.entries[branch.top].is_folder()
      and seen.depth(branch.top) == seen.depth(folder)
      and is_alike(branch.burst)
  })
}

fn is_finished(seen: Tree, folder: Id) -> Bool {
  seen.below(folder).all(entry => entry.changed >= seen.entries[folder].changed)
}

// The part of a burst that's at or below one entry, which no other entry of the burst holds.
pub data Branch { top: Id, burst: Burst }

pub fn Burst.branches(self, seen: Tree) -> List<Branch> {
  claim every branch in result {
    every id in branch.burst.ids { @ids.has(id) }
  }

  var groups = List<List<Id>>()
  for id in @ids.sorted() {
    invariant every group in groups {
      every member in group { @ids.has(member) }
    }

    if edit groups.last() is some(group) and seen.holds(group[0], id) {
      group.push(id)
    } else {
      groups.push([id])
    }
  }

  groups.map(group => Branch { top: group[0], burst: Burst(seen, group) })
}

// Returns the pauses between the burst's entries, shortest first.
fn Burst.pauses(self, seen: Tree) -> List<Duration> {
  List.filled_by(@ids.size - 1, at => pause(seen, @ids[at], @ids[at + 1])).sorted()
}

// A stall isn't counted, since it says nothing of the command's pace.
fn Burst.longest_short_pause(self, seen: Tree) -> Duration {
  @pauses(seen).last_where(length => length <= longest_pause) else 0s
}

// Leaves out what one command wouldn't have done along with the rest. A file with several names
// keeps just one, in the largest branch that has it. `is_alike` says whether a branch's modes show
// the command.
pub fn Burst.without_strays(self, seen: Tree, is_alike: fn(Burst) -> Bool) -> Burst {
  claim every id in result.ids { @ids.has(id) }
  claim if @is_sound(seen) { result.is_sound(seen) and @start <= result.start }

  if @ids.size == 1 { return self }

  branches = @branches(seen).sorted_by(branch => (-branch.burst.ids.size, branch.burst.start))
  main = branches[0]
  kept = if main.burst.ids.size > 1 {
    related = branches.filter(branch => could_be_operand(seen, branch, main, @start))
    usual_pause = main.burst.longest_short_pause(seen) * 3
    in_step_with(main, related, usual_pause, branch => {
      branch.burst.ids.size > 1
        and seen.depth(branch.top) == seen.depth(main.top)
        and is_alike(branch.burst)
    })
  } else {
    // After `chmod 777 *` or `find -type f`, there's only the pace to go by.
    usual_pause = @pauses(seen)[(@ids.size - 2) / 2] * 20
    in_step_with(branches[branches.size / 2], branches, usual_pause, _ => false)
  }

  prove every branch in kept {
    every id in branch.burst.ids { @ids.has(id) }
  }

  var met = Set<Identity>(), ids = List<Id>()
  for branch in kept {
    invariant every id in ids { @ids.has(id) }

    for id in branch.burst.ids {
      if met.add(seen.entries[id].identity()) { ids.push(id) }
    }
  }

  Burst(seen, ids)
}

// A lone entry has to be beside the main branch, or in a folder that the command may have changed
// or was refused.
fn could_be_operand(seen: Tree, branch: Branch, main: Branch, start: Moment) -> Bool {
  parent = seen.entries[branch.top].parent
  branch.burst.ids.size > 1
    or parent == seen.entries[main.top].parent
    or (parent is some(folder) and seen.entries[folder].changed >= start)
    or is_in_others_folder(seen.entries[branch.top], seen.entries[main.top].owner, seen)
}

// Only root can change what's someone else's, but anyone's chmod goes on into their folders.
fn is_in_others_folder(entry: Entry, user: Int, seen: Tree) -> Bool {
  folder = entry.parent else return false
  user != 0 and entry.owner == user and seen.entries[folder].owner != user
}

// Returns the branches that lead up to `main` or follow on from it, with no unusual pause. A loop
// may do other work between its turns, so a branch that looks like another turn can take longer.
fn in_step_with(
  main: Branch,
  branches: [Branch],
  usual_pause: Duration,
  is_another_turn: fn(Branch) -> Bool,
) -> List<Branch> {
  claim every branch in result { branches.has(branch) }

  patience = max(shortest_patience, usual_pause)
  var from = main.burst.start, to = main.burst.end
  for branch in reverse branches.sorted_by(branch => branch.burst.end) {
    gap = from - branch.burst.end
    if gap <= patience or (gap <= longest_pause and is_another_turn(branch)) {
      from = min(from, branch.burst.start)
    }
  }

  for branch in branches.sorted_by(branch => branch.burst.start) {
    gap = branch.burst.start - to
    if gap <= patience or (gap <= longest_pause and is_another_turn(branch)) {
      to = max(to, branch.burst.end)
    }
  }

  branches.filter(branch => from <= branch.burst.start and branch.burst.end <= to)
}

// Returns the innermost entry that holds the whole burst.
pub fn Burst.scope(self, seen: Tree) -> Id {
  var scope = @ids[0]
  for id in @ids { scope = seen.common_ancestor(scope, id) }
  scope
}

pub data Pause { next: Id, length: Duration }

// Returns the pauses at which one command may have ended and another begun: any stall, and any
// long wait between two branches.
pub fn Burst.seams(self, seen: Tree) -> List<Pause> {
  tops =
    Set.of(@branches(seen).filter(branch => branch.burst.ids.size > 1).map(branch => branch.top))
  var seams = List<Pause>()
  for at in 1..@ids.size {
    next = @ids[at]
    length = pause(seen, @ids[at - 1], next)
    if length > longest_pause or (length > shortest_patience and tops.has(next)) {
      seams.push(Pause { next, length })
    }
  }

  seams
}
