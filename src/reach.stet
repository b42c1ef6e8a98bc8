// How far the accident got, and which entries it may have hit besides those that still show it.
import ./accident { Accident }
import ./inverse { Inverse }
import ./tree { Entry, Id, Identity, Tree }
import ./votes

pub data Reach {
  scope: Id,                     // the folder that the command was run on, or in
  unreached: List<Id> = [],      // These lie in the scope, and were last changed before it.
  changed_since: List<Id> = [],  // These may have been hit, but a later change hides that.
  created_since: List<Id> = [],  // These weren't hit, but seem to have copied a mode that was.
  strays: List<Id> = [],         // These are in its burst, but their modes aren't its doing.
  left_out: List<Id> = [],       // These may be a part of it, at another time or in another place.
}

pub fn measure(seen: Tree, found: Accident) -> Reach {
  // Nothing in its burst, or in one like it, is passed over in silence.
  claim every id in 0..seen.entries.size {
    if is_suspect(found, id) { is_accounted_for(seen, found, result, id) }
  }

  inverse = Inverse(found.inference.change)
  scope = scope_of(seen, found, inverse)
  own_burst = Set.of(found.whole.ids)
  alike = Set.of(found.alike.flat_map(burst => burst.ids))
  alike_modes = Set.of(alike.map(id => seen.entries[id].mode))
  alike_folders = Set.of(alike.filter_map(id => seen.entries[id].parent))
  var reach = Reach { scope }
  var planned_files = Set.of(found.hit.ids.map(id => seen.entries[id].identity()))
  for id, entry in seen.entries {
    invariant every file in planned_files {
      has_file(seen, found.hit.ids + reach.changed_since, file)
    }

    invariant every done in 0..id {
      if own_burst.has(done) or alike.has(done) {
        reach.left_out.has(done)
          or reach.strays.has(done)
          or planned_files.has(seen.entries[done].identity())
      }
    }

    if planned_files.has(entry.identity()) { continue }

    fits = inverse.explains(entry)
    is_in_reach = seen.holds(scope, id)
      and entry.changed >= found.hit.start
      and is_on_the_way(seen, found, scope, id)
    if is_in_reach and fits and not is_younger(entry, found) {
      reach.changed_since.push(id)
      planned_files.add(entry.identity())
    } else if own_burst.has(id) and not fits {
      reach.strays.push(id)
    } else if own_burst.has(id) or alike.has(id) {
      reach.left_out.push(id)
    } else if is_younger(entry, found) {
      if is_in_reach and fits and is_out_of_place(seen, found, id) { reach.created_since.push(id) }
    } else if (fits or is_in_reach or alike_modes.has(entry.mode) or alike_folders.has(id))
        and not found.evidence.is_untouched[id]
        and looks_altered(seen, found, id) {
      reach.left_out.push(id)  // A later write has hidden its time, but its mode gives it away.
    } else if seen.holds(scope, id) and entry.changed < found.hit.start {
      reach.unreached.push(id)
    }
  }

  reach
}

spec fn is_suspect(found: Accident, id: Int) -> Bool {
  found.whole.ids.has(id) or found.alike.any(burst => burst.ids.has(id))
}

spec fn is_accounted_for(seen: Tree, found: Accident, reach: Reach, id: Int) -> Bool {
  reach.left_out.has(id)
    or reach.strays.has(id)
    or (seen.entries.get(id) is some(entry)
      and has_file(seen, found.hit.ids + reach.changed_since, entry.identity()))
}

// Whether `ids` has the file, under any of its names.
spec fn has_file(seen: Tree, ids: [Id], file: Identity) -> Bool {
  any id in ids {
    id < seen.entries.size and seen.entries[id].identity() == file
  }
}

// The folder that the command was given may have had a file saved in it since. Then it isn't in the
// burst, and only its mode gives it away.
fn scope_of(seen: Tree, found: Accident, inverse: Inverse) -> Id {
  var scope = found.hit.scope(seen)
  while seen.entries[scope].parent is some(parent) {
    entry = seen.entries[parent]
    could_be_hit = entry.changed >= found.hit.start and inverse.explains(entry)
    if not could_be_hit or not is_out_of_place(seen, found, parent) { break }
    scope = parent
  }

  scope
}

// The command changes a folder before it goes in, so it never entered one that's still untouched.
fn is_on_the_way(seen: Tree, found: Accident, scope: Id, id: Id) -> Bool {
  parent = seen.entries[id].parent else return true
  id == scope or parent == scope or seen.entries[parent].changed >= found.hit.start
}

fn is_younger(entry: Entry, found: Accident) -> Bool {
  entry.born is some(born) and born > found.hit.end
}

fn is_out_of_place(seen: Tree, found: Accident, id: Id) -> Bool {
  found.evidence.opinion(seen, id).votes.weight_of(seen.entries[id].mode) < votes.out_of_place
}

// A mild command leaves modes that aren't out of place, though another was likelier before.
fn looks_altered(seen: Tree, found: Accident, id: Id) -> Bool {
  entry = seen.entries[id]
  likeliest = found.evidence.opinion(seen, id).votes
    .favorite_before(found.inference.change, entry.mode, entry.is_folder())
  (likeliest is some(former) and former != entry.mode) or is_out_of_place(seen, found, id)
}
