// Picks out the burst of status changes that was the accident, and works out its command.
import ./backup { Backup, Case, Standing, Twins }
import ./bursts { Burst }
import ./change { Change }
import ./clues { Clues }
import ./evidence { Evidence }
import ./inference { Inference }
import ./inverse { Inverse }
import ./moves { Moves }
import ./readings { Reading, bursts_near, read_bursts }
import ./suspicion { bears_mark, share_that_fits }
import ./tree { Id, Tree }

pub data Accident {
  hit: Burst,          // the entries whose last change was the command's
  whole: Burst,        // all that changed along with them
  alike: List<Burst>,  // the other bursts that may be a part of it
  inference: Inference,
  evidence: Evidence,
  moves: Moves,
  others: List<Reading>,  // the other mode changes near that time, likeliest first
  is_contested: Bool,     // whether one of those is about as plausible
  is_striking: Bool,      // whether the modes are stranger than any ordinary umask makes them
}

// `others` has the bursts near that time, none of which looks like a recursive mode change.
pub data NotFound { others: List<Burst> }

pub fn find(seen: Tree, clues: Clues) -> Accident {
  // Some of what it hit was changed within the time that the user gave.
  claim if succeeds {
    result.hit.start <= clues.around + clues.within
      and clues.around - clues.within <= result.hit.end
  }

  claim if succeeds {
    result.hit.is_sound(seen)
      and has_clean_evidence(seen, result.evidence, result.hit, [result.whole] + result.alike)
  }

  runs = bursts.find_runs(seen)
  moves = Moves(seen, runs, id => clues.dispute(id, seen))
  all = runs.flat_map(run => run.split(seen, id => moves.verdict(id).sets_pace))
  near = bursts_near(all, clues)
  latest = near.last() else fail NotFound { others: [] }

  // Any of these could be the accident or a part of it, so for now none is trusted as a relative.
  recent = all.filter(burst => clues.distance_to(burst) <= clues.within + bursts.lookback)
  is_trusted = suspicion.find_untouched(seen, latest.start, near + recent)
  twins = twins_before(
    seen,
    clues,
    Case { suspects: near, command: clues.command, is_untouched: is_trusted },
    recent,
  )
  first_evidence = Evidence(seen, clues.listings, near, is_trusted, twins)

  readings = read_bursts(seen, near, moves, first_evidence, clues)
    .filter(reading => clues.allow(reading.core))
  ranked = readings
    .filter(reading => reading.could_be_accident(seen))
    .sorted_by(reading => (reading.may_be_moves, -reading.plausibility))
  for rank, best in ranked {
    command = best.command else panic("those without one were left out")
    alike = suspicion.like_changes(seen, best.whole, command, recent, first_evidence)
      .filter(burst => not is_just_moves(seen, burst, command, moves))
    Findings { hit, inference: inferred, evidence, is_striking } =
      take examine(seen, best, alike, command, first_evidence, clues) else continue

    // The burst may have been near the time only by what has now been left out of it.
    if not clues.allow(hit) { continue }
    others = ranked[rank + 1..]
    is_contested = others.any(other => other.plausibility > best.plausibility - inference.margin)
    return Accident {
      hit,
      whole: best.whole,
      alike,
      inference: inferred,
      evidence,
      moves,
      others,
      is_contested,
      is_striking,
    }
  }

  fail NotFound { others: readings.map(reading => reading.core) }
}

// What fits the command stays under suspicion, in case we're wrong that it was moved.
fn is_just_moves(seen: Tree, burst: Burst, command: Change, moves: Moves) -> Bool {
  burst.ids.all(id => not moves.verdict(id).may_be_hit)
    and share_that_fits(seen, burst.ids, Inverse(command)) == 0.0
}

// Returns what each backup has from before the suspects. It mustn't vouch for the modes that were
// left by an earlier one of the `others` either, since that may be a part of the accident.
fn twins_before(seen: Tree, clues: Clues, case: Case, others: [Burst]) -> List<Twins> {
  clues.backups.map(each => {
    suspects = others.filter(burst => burst.start < case.suspects[0].start) + case.suspects
    each.twins_before(Case { ..case, suspects }, seen)
  })
}

// Returns the twins that may show the accident as it's planned, for the comment to count. The
// evidence's own judgment won't do for that. It was made before the command and its entries were
// settled, and it also set aside the twins of earlier bursts, which the plan has no steps for.
pub fn Accident.doubted_twins(self, copied: Backup, seen: Tree) -> Map<Id, Standing> {
  case = Case { suspects: [@hit], command: @inference.change, is_untouched: @evidence.is_untouched }
  copied.doubted(case, seen)
}

// The relatives are older than the accident, and none is in a burst that may be a part of it.
spec fn has_clean_evidence(seen: Tree, evidence: Evidence, hit: Burst, parts: [Burst]) -> Bool {
  suspicion.are_cleared(seen, evidence.is_untouched, hit.start, parts)
}

data Findings { hit: Burst, inference: Inference, evidence: Evidence, is_striking: Bool }

// Now that we know when it began, most that's older can serve as a relative, so we look again.
fn examine(
  seen: Tree,
  reading: Reading,
  alike: [Burst],
  first_guess: Change,
  first_evidence: Evidence,
  clues: Clues,
) -> Findings? {
  claim if result is some(found) {
    found.hit.is_sound(seen)
      and has_clean_evidence(seen, found.evidence, found.hit, [reading.whole] + alike)
  }

  ids = reading.core.ids + reading.riders
  rough = try work_of(seen, ids, first_guess, first_evidence)
  listings = clues.listings.filter(listing => not listing.echoes(rough, seen))
  suspects = [copy reading.whole] + alike
  is_untouched = suspicion.find_untouched(seen, rough.start, suspects)
  twins =
    twins_before(seen, clues, Case { suspects: [rough], command: first_guess, is_untouched }, alike)
  evidence = Evidence(seen, listings, [rough], is_untouched, twins)
  during = ids.filter(id => seen.entries[id].changed >= rough.start)

  signs = reading.core.ids.filter(id => seen.entries[id].changed >= rough.start)
  observed = inference.observe(seen, signs, evidence)
  var second_guess = if clues.command is none { observed.infer() } else { none }

  // What may have been moved can only choose among the commands that suit the rest about as well.
  if signs.size < during.size
      and second_guess is some(best)
      and inference.observe(seen, during, evidence).infer() is some(for_all)
      and observed.cost(for_all.change) <= observed.cost(best.change) + inference.margin {
    second_guess = for_all
  }

  inferred = second_guess else Inference { change: first_guess }
  hit = try work_of(seen, during, inferred.change, evidence)
  is_striking = observed.are_striking(inferred.change)
  Findings { hit, inference: inferred, evidence, is_striking }
}

// Returns the part of a burst that one run of `command` accounts for.
fn work_of(seen: Tree, ids: [Id], command: Change, evidence: Evidence) -> Burst? {
  claim if result is some(work) { work.is_sound(seen) }
  claim every start: Moment {
    if result is some(work) and ids.all(id => start <= seen.entries[id].changed) {
      start <= work.start
    }
  }

  inverse = Inverse(command)
  fitting = ids.filter(id => inverse.explains(seen.entries[id]))
  if fitting.is_empty() { return none }
  Burst(seen, fitting)
    .without_strays(seen, branch => bears_mark(seen, branch.ids, inverse, evidence))
}
