// Decides which entries are above suspicion, and so can serve as untouched relatives.
//
// It isn't enough to be older than what's planned. One accident can leave several bursts, if it
// stalled or ran in a loop, and the first of them would then teach us that 777 is usual.
import ./bursts { Burst }
import ./change { Change }
import ./evidence { Evidence }
import ./inference
import ./inverse { Inverse }
import ./tree { Id, Tree }

pub fn share_that_fits(seen: Tree, ids: [Id], inverse: Inverse) -> F64 {
  F64(ids.count(id => inverse.explains(seen.entries[id]))) / F64(ids.size)
}

pub const nearly_all = 0.9

// Fitting isn't enough, since most modes fit a mild command such as a+r.
pub fn bears_mark(seen: Tree, ids: [Id], inverse: Inverse, evidence: Evidence) -> Bool {
  share_that_fits(seen, ids, inverse) >= nearly_all
    and inference.observe(seen, ids, evidence).gain(inverse.change) > inference.margin
}

// Returns those of the `recent` changes that may be other parts of the accident in `own`.
pub fn like_changes(
  seen: Tree,
  own: Burst,
  command: Change,
  recent: [Burst],
  evidence: Evidence,
) -> List<Burst> {
  inverse = Inverse(command)
  recent.filter_map(other => {
    if own.start <= other.start <= own.end { return none }  // It's in `own` already.

    // Any blatant change counts, since a small part may suggest another command, as 666 for a+w.
    if shows_some_command(seen, other, evidence) { return copy other }
    like_part(seen, other, inverse, evidence)
  })
}

fn shows_some_command(seen: Tree, burst: Burst, evidence: Evidence) -> Bool {
  observed = inference.observe(seen, burst.ids, evidence)
  observed.infer() is some(inferred) and observed.are_striking(inferred.change)
}

// It takes whole branches, since picking entries by their modes would slant the evidence that's
// left.
fn like_part(seen: Tree, burst: Burst, inverse: Inverse, evidence: Evidence) -> Burst? {
  ids = burst.branches(seen)
    .filter(branch => share_that_fits(seen, branch.burst.ids, inverse) >= nearly_all)
    .flat_map(branch => branch.burst.ids)
  if not ids.is_empty() and bears_mark(seen, ids, inverse, evidence) {
    Burst(seen, ids)
  } else {
    none
  }
}

// Says for each entry whether it's untouched, by an accident at `start` and by all the suspects.
pub fn find_untouched(seen: Tree, start: Moment, suspects: [Burst]) -> List<Bool> {
  claim are_cleared(seen, result, start, suspects)

  // An entry that was hit and then written isn't in a burst, but it's in the same place.
  var since = List.filled(seen.entries.size, start)
  for burst in suspects {
    scope = burst.scope(seen)
    since[scope] = min(since[scope], burst.start)
  }

  for id, entry in seen.entries {
    if entry.parent is some(parent) { since[id] = min(since[id], since[parent]) }
  }

  var is_untouched =
    List.filled_by(seen.entries.size, id => seen.entries[id].changed < min(start, since[id]))
  for burst in suspects {
    for id in burst.ids { is_untouched[id] = false }
  }

  is_untouched
}

pub spec fn are_cleared(
  seen: Tree,
  is_untouched: [Bool],
  start: Moment,
  suspects: [Burst],
) -> Bool {
  is_untouched.size == seen.entries.size and every id in 0..seen.entries.size {
    if is_untouched[id] {
      seen.entries[id].changed < start and every burst in suspects { not burst.ids.has(id) }
    }
  }
}
