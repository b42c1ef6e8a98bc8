// How far the accident got, and which entries it may have hit besides those that still show it.
import ./accident { Accident }
import ./inverse { Inverse }
import ./tree { Entry, Id, Tree }

pub data Reach {
  scope: Id,                     // the folder that the command was run on, or in
  unreached: List<Id> = [],      // These lie in the scope, and were last changed before it.
  changed_since: List<Id> = [],  // These may have been hit, but a later change hides that.
  created_since: List<Id> = [],  // These weren't hit, but seem to have copied a mode that was.
  strays: List<Id> = [],         // These are in its burst, but their modes aren't its doing.
  left_out: List<Id> = [],       // These may be a part of it, at another time or in another place.
}

pub fn measure(seen: Tree, found: Accident) -> Reach {
  inverse = Inverse(found.inference.change)
  scope = scope_of(seen, found, inverse)
  own_burst = Set.of(found.burst.ids)
  alike = Set.of(found.alike.flat_map(burst => burst.ids))
  alike_modes = Set.of(alike.map(id => seen.entries[id].mode))
  var reach = Reach { scope }
  var planned_files = Set.of(found.hit.ids.map(id => seen.entries[id].identity()))
  for id, entry in seen.entries {
    if planned_files.has(entry.identity()) { continue }

    fits = inverse.explains(entry)
    is_in_reach = seen.holds(scope, id)
      and entry.changed >= found.hit.start
      and is_on_the_way(seen, found, scope, id)
    if is_in_reach and fits and not is_younger(entry, found) {
      reach.changed_since.push(id)
      planned_files.add(entry.identity())
    } else if own_burst.has(id) and not fits {
      reach.strays.push(id)
    } else if own_burst.has(id) or alike.has(id) {
      reach.left_out.push(id)
    } else if is_younger(entry, found) {
      if is_in_reach and fits and is_out_of_place(seen, found, id) { reach.created_since.push(id) }
    } else if (fits or is_in_reach or alike_modes.has(entry.mode))
        and not found.evidence.is_untouched[id]
        and is_out_of_place(seen, found, id) {
      reach.left_out.push(id)  // A later write has hidden its time, but its mode gives it away.
    } else if seen.holds(scope, id) and entry.changed < found.hit.start {
      reach.unreached.push(id)
    }
  }

  reach
}

// The folder that the command was given may have had a file saved in it since. Then it isn't in the
// burst, and only its mode gives it away.
fn scope_of(seen: Tree, found: Accident, inverse: Inverse) -> Id {
  var scope = found.hit.scope(seen)
  while seen.entries[scope].parent is some(parent) {
    entry = seen.entries[parent]
    could_be_hit = entry.changed >= found.hit.start and inverse.explains(entry)
    if not could_be_hit or not is_out_of_place(seen, found, parent) { break }
    scope = parent
  }

  scope
}

// The command changes a folder before it goes in, so it never entered one that's still untouched.
fn is_on_the_way(seen: Tree, found: Accident, scope: Id, id: Id) -> Bool {
  parent = seen.entries[id].parent else return true
  id == scope or parent == scope or seen.entries[parent].changed >= found.hit.start
}

fn is_younger(entry: Entry, found: Accident) -> Bool {
  entry.born is some(born) and born > found.hit.end
}

fn is_out_of_place(seen: Tree, found: Accident, id: Id) -> Bool {
  found.evidence.opinion(seen, id).votes.weight_of(seen.entries[id].mode) < 0.05
}
