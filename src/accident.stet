// Picks out the burst of status changes that was the accident, and works out its command.
import ./backup { Backup, Case, Twins }
import ./bursts { Burst }
import ./bystanders
import ./change { Change }
import ./evidence { Evidence }
import ./inference { Inference, Observations }
import ./inverse { Inverse }
import ./moves { Moves }
import ./placement { Placed }
import ./suspicion { bears_mark, share_that_fits }
import ./tree { Id, Tree }

// What the user remembers, or has kept.
pub data Clues {
  around: Moment,
  within: Duration,
  command: Change? = none,
  listings: List<Placed> = [],
  backups: List<Backup> = [],
}

fn Clues.dispute(self, id: Id, seen: Tree) -> Bool {
  @listings.any(each => each.disputes(id, seen)) or @backups.any(each => each.disputes(id, seen))
}

// A burst, with the command that would explain it.
pub data Reading {
  whole: Burst,
  core: Burst,       // the same without its bystanders
  command: Change?,  // none if no mode seems to have changed
  plausibility: F64,
  // These are planned with it, but may have been moved, and so didn't shape it.
  riders: List<Id> = [],
  may_be_moves: Bool = false,  // whether it rests on entries that may only have been moved
}

pub data Accident {
  hit: Burst,          // the entries whose last change was the command's
  whole: Burst,        // all that changed along with them
  alike: List<Burst>,  // the other bursts that may be a part of it
  inference: Inference,
  evidence: Evidence,
  moves: Moves,
  others: List<Reading>,  // the other mode changes near that time, most plausible first
  is_contested: Bool,     // whether one of those is about as plausible
  is_striking: Bool,      // whether the modes are stranger than any ordinary umask would make them
}

// `others` has the bursts near that time, none of which looks like a recursive mode change.
pub data NotFound { others: List<Burst> }

// A slow disk can hold a command up for this long.
const longest_stall = 10s

pub fn find(seen: Tree, clues: Clues) -> Accident {
  // Some of what it hit was changed within the time that the user gave.
  claim if succeeds {
    result.hit.start <= clues.around + clues.within
      and clues.around - clues.within <= result.hit.end
  }

  claim if succeeds {
    result.hit.is_sound(seen)
      and has_clean_evidence(seen, result.evidence, result.hit, [result.whole] + result.alike)
  }

  runs = bursts.find_runs(seen)
  moves = Moves(seen, runs, id => clues.dispute(id, seen))
  all = runs.flat_map(run => run.split(seen, id => moves.verdict(id).sets_pace))
  near = bursts_near(all, clues)
  latest = near.last() else fail NotFound { others: [] }

  // Any of these could be the accident or a part of it, so for now none is trusted as a relative.
  recent = all.filter(burst => distance(burst, clues) <= clues.within + bursts.lookback)
  is_trusted = suspicion.find_untouched(seen, latest.start, near + recent)
  twins = twins_before(
    seen,
    clues,
    Case { suspects: near, command: clues.command, is_untouched: is_trusted },
    recent,
  )
  known = Evidence(seen, clues.listings, near, is_trusted, twins)

  readings = read_bursts(seen, near, moves, known, clues)
    .filter(reading => distance(reading.core, clues) <= clues.within)
  ranked = readings
    .filter(reading => reading.could_be_accident(seen))
    .sorted_by(reading => (reading.may_be_moves, -reading.plausibility))
  for rank, best in ranked {
    command = best.command else panic("those without one were left out")
    alike = suspicion.like_changes(seen, best.whole, command, recent, known)
      .filter(burst => not is_just_moves(seen, burst, command, moves))
    Findings { hit, inference: inferred, evidence, is_striking } =
      take examine(seen, best, alike, command, known, clues) else continue

    // The burst may have been near the time only by what has now been left out of it.
    if distance(hit, clues) > clues.within { continue }
    others = ranked[rank + 1..]
    is_contested = others.any(other => other.plausibility > best.plausibility - inference.margin)
    return Accident {
      hit,
      whole: best.whole,
      alike,
      inference: inferred,
      evidence,
      moves,
      others,
      is_contested,
      is_striking,
    }
  }

  fail NotFound { others: readings.map(reading => reading.core) }
}

// What fits the command stays under suspicion, in case we're wrong that it was moved.
fn is_just_moves(seen: Tree, burst: Burst, command: Change, moves: Moves) -> Bool {
  burst.ids.all(id => not moves.verdict(id).may_be_hit)
    and share_that_fits(seen, burst.ids, Inverse(command)) == 0.0
}

// Returns what each backup has from before the suspects. It mustn't vouch for the modes that were
// left by an earlier one of the `others` either, since that may be a part of the accident.
fn twins_before(seen: Tree, clues: Clues, case: Case, others: [Burst]) -> List<Twins> {
  clues.backups.map(each => {
    suspects = others.filter(burst => burst.start < case.suspects[0].start) + case.suspects
    each.twins_before(Case { ..case, suspects }, seen)
  })
}

// The relatives are older than the accident, and none is in a burst that may be a part of it.
spec fn has_clean_evidence(seen: Tree, evidence: Evidence, hit: Burst, parts: [Burst]) -> Bool {
  suspicion.are_cleared(seen, evidence.is_untouched, hit.start, parts)
}

fn distance(burst: Burst, clues: Clues) -> Duration {
  max(0s, max(burst.start - clues.around, clues.around - burst.end))
}

// A change of one file isn't a recursive one.
fn Reading.could_be_accident(self, seen: Tree) -> Bool {
  @command is not none and (@core.ids.size > 1 or seen.entries[@core.ids[0]].is_folder())
}

// Returns the bursts near the given time, and those that only a stall separates from them.
fn bursts_near(all: [Burst], clues: Clues) -> List<Burst> {
  var first = all.find_where(burst => distance(burst, clues) <= clues.within) else return []
  var last = all.find_last_where(burst => distance(burst, clues) <= clues.within) else return []
  while first > 0 and all[first].start - all[first - 1].end <= longest_stall { first -= 1 }
  while last + 1 < all.size and all[last + 1].start - all[last].end <= longest_stall { last += 1 }
  copy all[first..=last]
}

fn read_bursts(
  seen: Tree,
  near: [Burst],
  moves: Moves,
  known: Evidence,
  clues: Clues,
) -> List<Reading> {
  var readings = List<Reading>()
  for burst in near {
    reading = read_burst(seen, burst, moves, known, clues)
    if readings.find_last_where(earlier => stalled(seen, earlier, reading, known)) is some(at) {
      joined = Burst(seen, readings[at].whole.ids + burst.ids)
      readings[at] = read_burst(seen, joined, moves, known, clues)
    } else {
      readings.push(reading)
    }
  }

  readings
}

// What may have been moved has a say only if the rest shows no command, or has no file.
fn read_burst(seen: Tree, whole: Burst, moves: Moves, known: Evidence, clues: Clues) -> Reading {
  signs = whole.ids.filter(id => moves.verdict(id).is_sign)

  // The user may know that it was a chmod after all.
  is_vouched_for = signs.is_empty() and clues.command is not none
  possible = whole.ids.filter(id => is_vouched_for or moves.verdict(id).may_be_hit)
  if possible.is_empty() {
    return Reading { whole, core: whole, command: none, plausibility: 0.0, may_be_moves: true }
  }

  if signs.size == possible.size { return read_part(seen, whole, signs, known, clues) }
  if signs.any(id => not seen.entries[id].is_folder()) {
    var reading = read_part(seen, whole, signs, known, clues)
    reading.riders = whole.ids.filter(id => moves.verdict(id).rides_along)
    if reading.could_be_accident(seen) { return reading }
  }

  Reading { ..read_part(seen, whole, possible, known, clues), may_be_moves: true }
}

fn read_part(seen: Tree, whole: Burst, ids: [Id], known: Evidence, clues: Clues) -> Reading {
  burst = Burst(seen, ids)
  observed = inference.observe(seen, ids, known)
  command: Change? = if clues.command is some(given) {
    if share_that_fits(seen, ids, Inverse(given)) > 0.5 { given } else { none }
  } else {
    observed.infer()?.change
  }

  work = bystanders.set_aside(seen, burst, observed, command, clues.command, known) else {
    plausibility = plausibility_of(burst, observed, command, clues)
    return Reading { whole, core: burst, command, plausibility }
  }

  plausibility = plausibility_of(work.burst, work.observed, work.command, clues)
  Reading { whole, core: work.burst, command: work.command, plausibility }
}

// A burst is more plausible if it altered many modes, if they are strange, and if it's near the
// time.
fn plausibility_of(burst: Burst, observed: Observations, command: Change?, clues: Clues) -> F64 {
  for_size = if command is some(its) { F64(1 + observed.altered_by(its)).ln() } else { 0.0 }
  for_modes = if command is some(its) and observed.are_striking(its) { 3.0 } else { 0.0 }
  lateness = distance(burst, clues).float_seconds() / max(clues.within, 1s).float_seconds()
  for_size + for_modes - 2.0 * (1.0 + 10.0 * lateness).ln()
}

// Whether two bursts are one command that stalled: the walk goes on, and with the same effect.
fn stalled(seen: Tree, earlier: Reading, later: Reading, known: Evidence) -> Bool {
  if later.may_be_moves or later.core.start - earlier.core.end > longest_stall { return false }
  if earlier.whole.walk_resumed_by(later.core, seen) is some(top) {
    return shared_command(seen, earlier, later, top, known) is not none
  }

  // It may have stalled as it entered an operand, with just that folder changed.
  folder = earlier.whole.lone_folder_entered_by(later.core, seen) else return false
  inverse = Inverse(shared_command(seen, earlier, later, folder, known) else return false)
  earlier.whole.has_operand(
    folder,
    later.core,
    seen,
    branch => bears_mark(seen, branch.ids, inverse, known),
  )
}

// Returns the command of either burst, if it accounts for the other too.
fn shared_command(
  seen: Tree,
  earlier: Reading,
  later: Reading,
  top: Id,
  known: Evidence,
) -> Change? {
  if has_same_effect(seen, later, earlier.command, top, known) { return earlier.command }
  if has_same_effect(seen, earlier, later.command, top, known) { later.command } else { none }
}

// What 777 leaves bears the mark of a+w too, so we also ask whether it needs a command of its own.
fn has_same_effect(
  seen: Tree,
  reading: Reading,
  command: Change?,
  top: Id,
  known: Evidence,
) -> Bool {
  other = command else return false
  inverse = Inverse(other)
  if not inverse.explains(seen.entries[top]) { return false }
  if not bears_mark(seen, reading.core.ids, inverse, known) { return false }
  own = reading.command else return true
  not inference.observe(seen, reading.core.ids, known).call_for(own, besides: other)
}

data Findings { hit: Burst, inference: Inference, evidence: Evidence, is_striking: Bool }

// Now that we know when it began, most that's older can serve as a relative, so we look again.
fn examine(
  seen: Tree,
  reading: Reading,
  alike: [Burst],
  first_guess: Change,
  first_known: Evidence,
  clues: Clues,
) -> Findings? {
  claim if result is some(found) {
    found.hit.is_sound(seen)
      and has_clean_evidence(seen, found.evidence, found.hit, [reading.whole] + alike)
  }

  ids = reading.core.ids + reading.riders
  rough = try work_of(seen, ids, first_guess, first_known)
  listings = clues.listings.filter(listing => not listing.echoes(rough, seen))
  suspects = [copy reading.whole] + alike
  is_untouched = suspicion.find_untouched(seen, rough.start, suspects)
  twins =
    twins_before(seen, clues, Case { suspects: [rough], command: first_guess, is_untouched }, alike)
  known = Evidence(seen, listings, [rough], is_untouched, twins)
  during = ids.filter(id => seen.entries[id].changed >= rough.start)

  signs = reading.core.ids.filter(id => seen.entries[id].changed >= rough.start)
  observed = inference.observe(seen, signs, known)
  var second_guess = if clues.command is none { observed.infer() } else { none }

  // What may have been moved can only choose among the commands that suit the rest about as well.
  if signs.size < during.size
      and second_guess is some(best)
      and inference.observe(seen, during, known).infer() is some(for_all)
      and observed.cost(for_all.change) <= observed.cost(best.change) + inference.margin {
    second_guess = for_all
  }

  inferred = second_guess else Inference { change: first_guess }
  hit = try work_of(seen, during, inferred.change, known)
  is_striking = observed.are_striking(inferred.change)
  Findings { hit, inference: inferred, evidence: known, is_striking }
}

// Returns the part of a burst that one run of `command` accounts for.
fn work_of(seen: Tree, ids: [Id], command: Change, known: Evidence) -> Burst? {
  claim if result is some(work) { work.is_sound(seen) }
  claim every start: Moment {
    if result is some(work) and ids.all(id => start <= seen.entries[id].changed) {
      start <= work.start
    }
  }

  inverse = Inverse(command)
  fitting = ids.filter(id => inverse.explains(seen.entries[id]))
  if fitting.is_empty() { return none }
  Burst(seen, fitting).without_strays(seen, branch => bears_mark(seen, branch.ids, inverse, known))
}
