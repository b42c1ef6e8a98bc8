// Reads each burst near the given time as one command's work, and joins those that a stall parted.
import ./bursts { Burst }
import ./bystanders
import ./change { Change }
import ./clues { Clues }
import ./evidence { Evidence }
import ./inference { Observations }
import ./inverse { Inverse }
import ./moves { Moves }
import ./suspicion { bears_mark, share_that_fits }
import ./tree { Id, Tree }

// A burst, with the command that would explain it.
pub data Reading {
  whole: Burst,
  core: Burst,       // the part that shows the command, without bystanders
  command: Change?,  // none if no mode seems to have changed
  plausibility: F64,
  riders: List<Id> = [],       // what's planned with the core, but may have been moved
  may_be_moves: Bool = false,  // whether the core itself may only have been moved
}

// A slow disk can hold a command up for this long.
const longest_stall = 10s

// A change of one file isn't a recursive one.
pub fn Reading.could_be_accident(self, seen: Tree) -> Bool {
  @command is not none and (@core.ids.size > 1 or seen.entries[@core.ids[0]].is_folder())
}

// Returns the bursts near the given time, and those that only a stall separates from them.
pub fn bursts_near(all: [Burst], clues: Clues) -> List<Burst> {
  var first = all.find_where(burst => clues.allow(burst)) else return []
  var last = all.find_last_where(burst => clues.allow(burst)) else return []
  while first > 0 and all[first].start - all[first - 1].end <= longest_stall { first -= 1 }
  while last + 1 < all.size and all[last + 1].start - all[last].end <= longest_stall { last += 1 }
  copy all[first..=last]
}

pub fn read_bursts(
  seen: Tree,
  near: [Burst],
  moves: Moves,
  evidence: Evidence,
  clues: Clues,
) -> List<Reading> {
  var readings = List<Reading>()
  for burst in near {
    reading = read_burst(seen, burst, moves, evidence, clues)
    if readings.find_last_where(earlier => stalled(seen, earlier, reading, evidence)) is some(at) {
      joined = Burst(seen, readings[at].whole.ids + burst.ids)
      readings[at] = read_burst(seen, joined, moves, evidence, clues)
    } else {
      readings.push(reading)
    }
  }

  readings
}

// What may have been moved has a say only if the rest shows no command, or has no file.
fn read_burst(seen: Tree, whole: Burst, moves: Moves, evidence: Evidence, clues: Clues) -> Reading {
  signs = whole.ids.filter(id => moves.verdict(id).is_sign)

  // The user may know that it was a chmod after all.
  is_vouched_for = signs.is_empty() and clues.command is not none
  possible = whole.ids.filter(id => is_vouched_for or moves.verdict(id).may_be_hit)
  if possible.is_empty() {
    return Reading { whole, core: whole, command: none, plausibility: 0.0, may_be_moves: true }
  }

  if signs.size == possible.size { return read_part(seen, whole, signs, evidence, clues) }
  if signs.any(id => not seen.entries[id].is_folder()) {
    var reading = read_part(seen, whole, signs, evidence, clues)
    reading.riders = whole.ids.filter(id => moves.verdict(id).rides_along)
    if reading.could_be_accident(seen) { return reading }
  }

  Reading { ..read_part(seen, whole, possible, evidence, clues), may_be_moves: true }
}

fn read_part(seen: Tree, whole: Burst, ids: [Id], evidence: Evidence, clues: Clues) -> Reading {
  burst = Burst(seen, ids)
  observed = inference.observe(seen, ids, evidence)
  command: Change? = if clues.command is some(given) {
    if share_that_fits(seen, ids, Inverse(given)) > 0.5 { given } else { none }
  } else {
    observed.infer()?.change
  }

  work = bystanders.set_aside(seen, burst, observed, command, clues.command, evidence) else {
    plausibility = plausibility_of(burst, observed, command, clues)
    return Reading { whole, core: burst, command, plausibility }
  }

  plausibility = plausibility_of(work.burst, work.observed, work.command, clues)
  Reading { whole, core: work.burst, command: work.command, plausibility }
}

// A burst is more plausible if it altered many modes, if they are strange, and if it's near the
// time.
fn plausibility_of(burst: Burst, observed: Observations, command: Change?, clues: Clues) -> F64 {
  for_size = if command is some(its) { F64(1 + observed.altered_by(its)).ln() } else { 0.0 }
  for_modes = if command is some(its) and observed.are_striking(its) { 3.0 } else { 0.0 }
  lateness = clues.distance_to(burst).float_seconds() / max(clues.within, 1s).float_seconds()
  for_size + for_modes - 2.0 * (1.0 + 10.0 * lateness).ln()
}

// Whether two bursts are one command that stalled: the walk goes on, and with the same effect.
fn stalled(seen: Tree, earlier: Reading, later: Reading, evidence: Evidence) -> Bool {
  if later.may_be_moves or later.core.start - earlier.core.end > longest_stall { return false }
  if earlier.whole.walk_resumed_by(later.core, seen) is some(top) {
    return shared_command(seen, earlier, later, top, evidence) is not none
  }

  // It may have stalled as it entered an operand, with just that folder changed.
  folder = earlier.whole.lone_folder_entered_by(later.core, seen) else return false
  inverse = Inverse(shared_command(seen, earlier, later, folder, evidence) else return false)
  earlier.whole.has_operand(
    folder,
    later.core,
    seen,
    branch => bears_mark(seen, branch.ids, inverse, evidence),
  )
}

// Returns the command of either burst, if it accounts for the other too.
fn shared_command(
  seen: Tree,
  earlier: Reading,
  later: Reading,
  top: Id,
  evidence: Evidence,
) -> Change? {
  if has_same_effect(seen, later, earlier.command, top, evidence) { return earlier.command }
  if has_same_effect(seen, earlier, later.command, top, evidence) { later.command } else { none }
}

// What 777 leaves bears the mark of a+w too, so we also ask whether it needs a command of its own.
fn has_same_effect(
  seen: Tree,
  reading: Reading,
  command: Change?,
  top: Id,
  evidence: Evidence,
) -> Bool {
  other = command else return false
  inverse = Inverse(other)
  if not inverse.explains(seen.entries[top]) { return false }
  if not bears_mark(seen, reading.core.ids, inverse, evidence) { return false }
  own = reading.command else return true
  not inference.observe(seen, reading.core.ids, evidence).call_for(own, besides: other)
}
