// Proposes a former mode for each affected entry, and grades it.
import ./accident { Accident }
import ./change { Change }
import ./choice { Candidate }
import ./evidence { Opinion, SetIdLine, Source }
import ./inference { Inference }
import ./inverse { Inverse }
import ./known { Known, Said }
import ./mode { Mode }
import ./reach { Reach }
import ./relatives { Witness }
import ./role { Role }
import ./ruling { Ruling, all_lead_to }
import ./statement { Rule }
import ./tree { Entry, Id, Tree }

// From the most confident to the least.
pub table Grade | meaning: Str {
  high          | "an old listing, a backup or a statement has it, or five or more untouched siblings all agree"
  medium        | "close relatives, the entry's own nature, or a stated umask or private point one way"
  low           | "there's only custom, or distant relatives, to go by"
  doubtful      | "the evidence is divided, so the more private mode was chosen"
}

// A reason for doubt, besides the votes being close.
pub type Doubt =
  | changed_since        // It may not have been hit at all.
  | other_command(Mode)  // A command that fits about as well suggests this mode.
  // A listing has this mode, which the command can't have turned into today's.
  | misfit_listing(Source, Mode)
  | denied_set_id  // A listing has a set-ID bit, but the file may have been tampered with.
  | forgeable_listing(Mode)  // Only a listing that can be forged has this mode's set-ID bit.
  | twin_set_id(Mode)  // Only a backup has it.
  | stated_set_id(Mode)  // Only a statement has it.
  | misfit_statement(Rule)
  | listed_as_open(Source, Mode)  // It's stated to be private, but a listing has this mode.
  | disputed_umask(Mode)  // Untouched siblings have this mode, though a stated umask covers them.
  | distrusted_twin(Mode)  // A twin has this mode, which is today's, but it may show the accident.
  | may_be_moved  // It may only have been moved or renamed, with the mode that it has now.

pub data Step {
  id: Id,
  former: Mode,
  grade: Grade,
  candidates: List<Candidate>,  // only those that were in the running
  doubts: List<Doubt>,
  is_listed: Bool,
  is_like_twin: Bool,
  other_twins: List<Mode>,  // the modes that a backup has, and that `former` isn't
  followed: List<Rule>,     // the statements that counted, and that `former` agrees with
  overruled: List<Rule>,    // the others that counted
  witness: Witness?,        // the closest relatives that speak for `former`
}

// Returns the steps in the tree's order, so that a folder is opened up before its contents.
pub fn make(
  seen: Tree,
  found: Accident,
  extent: Reach,
  told: Known = known.nothing(),
) -> List<Step> {
  claim every step in result {
    step.id < seen.entries.size
      and found.inference.change.apply(step.former, seen.entries[step.id].is_folder())
        == seen.entries[step.id].mode
  }

  claim every step in result { seen.entries[step.id].changed >= found.hit.start }
  claim if found.hit.is_sound(seen) {
    every id in found.hit.ids { result.any(step => step.id == id) }
  }

  claim every step in result { is_cautious(step, seen.entries[step.id].is_folder()) }

  // The harm, whatever the ranking says: a doubt never opens a folder to more people than it had
  // to.
  claim every step in result {
    if seen.entries[step.id].is_folder() {
      every each in step.candidates { not mode.admits_fewer(each.mode, step.former) }
    }
  }

  // A listing that a file's name could have forged never gets a file a set-ID bit.
  claim every step in result {
    is_vouched_for(step.former, seen.entries[step.id], found.evidence.set_id_lines_for(step.id))
  }

  claim every step in result {
    keeps_secret(step.former, seen.entries[step.id], found.inference.change)
  }

  claim every step in result {
    if told.about(seen, step.id).is_private {
      shuts_others_out(step.former, seen.entries[step.id], found.inference.change)
    }
  }

  // What's private now, and may have been so all along, stays private.
  claim every step in result {
    if (found.moves.verdict(step.id) is not :not_moved
          or found.evidence.has_distrusted_twin(step.id))
        and (seen.entries[step.id].mode & 0o077) == 0 {
      shuts_others_out(step.former, seen.entries[step.id], found.inference.change)
    }
  }

  // These three start from what's stated, listed or shown by siblings, and not from any weights.
  claim every step in result {
    every stated in told.about(seen, step.id).modes {
      heeds(step, stated, seen.entries[step.id], found.inference.change)
    }
  }

  claim every step in result {
    every listed in found.evidence.listed(step.id) {
      heeds(step, listed, seen.entries[step.id], found.inference.change)
    }
  }

  claim every step in result {
    siblings = found.evidence.opinion(seen, step.id).siblings()
    every vote in siblings.items {
      if found.evidence.listed(step.id).is_empty()
          and told.about(seen, step.id).lets_siblings_speak()
          and 4.0 * vote.weight >= siblings.total() {
        heeds(step, vote.mode, seen.entries[step.id], found.inference.change)
      }
    }
  }

  inverse = Inverse(found.inference.change)
  hit = Set.of(found.hit.ids)
  uncertain = Set.of(extent.changed_since.filter(id => not hit.has(id)))
  var steps = List<Step>()
  for id, entry in seen.entries {
    invariant every done in 0..id {
      if hit.has(done) and seen.entries[done].changed >= found.hit.start {
        steps.any(step => step.id == done)
      }
    }

    if entry.changed < found.hit.start or not (hit.has(id) or uncertain.has(id)) { continue }

    said = told.about(seen, id)
    step = step_for(seen, found, inverse, id, said, uncertain.has(id))

    // If it was as it is now whether or not it was hit, there's nothing to say. But a statement
    // never takes a step away.
    if uncertain.has(id) and step.is_idle(entry) {
      if said == Said {} or step_for(seen, found, inverse, id, Said {}, true).is_idle(entry) {
        continue
      }
    }

    steps.push(step)
  }

  steps
}

fn Step.is_idle(self, entry: Entry) -> Bool {
  @former == entry.mode and @candidates.all(each => each.mode == entry.mode)
}

fn step_for(
  seen: Tree,
  found: Accident,
  inverse: Inverse,
  id: Id,
  said: Said,
  has_changed_since: Bool,
) -> Step {
  claim every each in said.modes { heeds(result, each, seen.entries[id], inverse.change) }
  claim if found.evidence.listed(id).is_empty() and said.lets_siblings_speak() {
    siblings = found.evidence.opinion(seen, id).siblings()
    every vote in siblings.items {
      if 4.0 * vote.weight >= siblings.total() {
        heeds(result, vote.mode, seen.entries[id], inverse.change)
      }
    }
  }

  entry = seen.entries[id]
  stated = said.modes.filter(each => inverse.change.apply(each, entry.is_folder()) == entry.mode)
  prove if said.modes.is_empty() { stated == [] }
  opinion = found.evidence.opinion(seen, id, stated)
  supported = inverse.candidates(opinion.votes, entry.mode, entry.is_folder())
  heard = Ruling(said, entry, opinion, inverse.change, supported)
  doubts = doubts_about(entry, opinion, heard, found.inference, has_changed_since)
  restraint: Doubt? = if not found.moves.verdict(id).is_sign {
    :may_be_moved
  } else if found.evidence.has_distrusted_twin(id) {
    :distrusted_twin(entry.mode)
  } else {
    none
  }

  propose(id, entry, opinion, inverse.change, heard, doubts, restraint)
}

// If another mode was in the running, the step is marked, and that mode isn't the more private.
pub spec fn is_cautious(step: Step, is_folder: Bool) -> Bool {
  every each in step.candidates {
    mode.exposure(step.former, is_folder) <= mode.exposure(each.mode, is_folder)
      and (each.mode == step.former or step.grade is :doubtful)
  }
}

// If `other` could have been the entry's mode, the step proposes it, or else is marked and proposes
// one that's more private.
pub spec fn heeds(step: Step, other: Mode, entry: Entry, command: Change) -> Bool {
  command.apply(other, entry.is_folder()) != entry.mode
    or step.former == other
    or (step.grade is :doubtful
      and mode.exposure(step.former, entry.is_folder()) <= mode.exposure(other, entry.is_folder()))
}

// Each set-ID bit that the mode would add to a file is in a listing that can't be forged.
spec fn is_vouched_for(former: Mode, entry: Entry, lines: [SetIdLine]) -> Bool {
  entry.is_folder() or every bit in [0o4000, 0o2000] {
    if (former & ~entry.mode & bit) != 0 {
      lines.any(line => not line.can_be_forged and (line.mode & bit) != 0)
    }
  }
}

// Others may read or write a secret only if the command rules out its mode without those rights.
spec fn keeps_secret(former: Mode, entry: Entry, command: Change) -> Bool {
  not entry.role.is_secret
    or (former & 0o006) == 0
    or command.apply(former & ~0o006, entry.is_folder()) != entry.mode
}

// The group and others get a right only if the command rules out every mode that gives them none.
spec fn shuts_others_out(former: Mode, entry: Entry, command: Change) -> Bool {
  (former & 0o077) == 0 or every other: Mode {
    (other & 0o077) != 0 or command.apply(other, entry.is_folder()) != entry.mode
  }
}

fn doubts_about(
  entry: Entry,
  opinion: Opinion,
  heard: Ruling,
  inferred: Inference,
  has_changed_since: Bool,
) -> List<Doubt> {
  var doubts = List<Doubt>()
  if has_changed_since { doubts.push(:changed_since) }
  if opinion.is_denied_set_id { doubts.push(:denied_set_id) }

  withheld = withheld_bits(entry, opinion.set_id_lines, inferred.change)
  for line in opinion.set_id_lines {
    if line.can_be_forged and (line.mode & withheld) != 0 {
      doubts.push(
        if line.source is :backup {
          :twin_set_id(line.mode)
        } else if opinion.stated.has(line.mode) {
          :stated_set_id(line.mode)
        } else {
          :forgeable_listing(line.mode)
        }
      )
    }
  }

  for (source, listed) in opinion.sources {
    if inferred.change.apply(listed, entry.is_folder()) != entry.mode {
      doubts.push_unique(:misfit_listing(source, listed))
    } else if heard.rules.has(:private) and (listed & 0o077) != 0 {
      doubts.push_unique(:listed_as_open(source, listed))
    }
  }

  for rule in heard.misfits { doubts.push(:misfit_statement(rule)) }
  for theirs in heard.disputes(entry, inferred.change) { doubts.push(:disputed_umask(theirs)) }

  own = opinion.votes.favorite_before(inferred.change, entry.mode, entry.is_folder())
  for rival in inferred.rivals {
    theirs = opinion.votes.favorite_before(rival, entry.mode, entry.is_folder()) else continue
    if own == theirs { continue }
    if heard.masks.is_empty() { doubts.push_unique(:other_command(theirs)) }

    // Whichever command it was, a statement still settles the rights of the group and others.
    for stated in heard.masks.map(mask => statement.masked(theirs, mask)) {
      if heard.supported.all(each => each.mode != stated) {
        doubts.push_unique(:other_command(stated))
      }
    }
  }

  doubts
}

// Returns the set-ID bits that a file's step has to go without. A listing that can be forged can't
// give one back, nor keep one on that the command may have set.
fn withheld_bits(entry: Entry, lines: [SetIdLine], command: Change) -> Mode {
  claim every former: Mode { is_vouched_for(former & ~result, entry, lines) }
  claim (result & ~mode.set_id_bits) == 0 and (result == 0 or not entry.is_folder())
  claim (result & entry.mode & ~command.apply(0, false)) == 0

  if entry.is_folder() { return 0 }

  var doubted: Mode = 0, vouched: Mode = 0
  for line in lines {
    if line.can_be_forged {
      doubted |= line.mode
    } else if command.apply(line.mode, false) == entry.mode {
      vouched |= line.mode
    }
  }

  mode.set_id_bits & ~vouched & (~entry.mode | (doubted & command.apply(0, false)))
}

// A `restraint` is a reason to think that the entry's mode never changed. It's no evidence for any
// right that the entry has now, but it keeps the step from adding one.
fn propose(
  id: Id,
  entry: Entry,
  opinion: Opinion,
  command: Change,
  heard: Ruling,
  take doubts: List<Doubt>,
  restraint: Doubt?,
) -> Step {
  proved require all_lead_to(entry, command, heard.supported)
  claim result.id == id
  claim command.apply(result.former, entry.is_folder()) == entry.mode
  claim is_cautious(result, entry.is_folder())
  claim if entry.is_folder() {
    every each in result.candidates { not mode.admits_fewer(each.mode, result.former) }
  }

  claim if not (old doubts).is_empty() { result.grade is :doubtful }

  // Every mode that the evidence puts in the running is among those that `is_cautious` judges.
  claim every each in heard.supported {
    if choice.is_in_the_running(each, heard.supported) { result.candidates.has(each) }
  }

  claim every other in heard.attested { heeds(result, other, entry, command) }
  claim is_vouched_for(result.former, entry, opinion.set_id_lines)
  claim keeps_secret(result.former, entry, command)
  claim if heard.rules.has(:private) { shuts_others_out(result.former, entry, command) }
  claim if restraint is not none and (entry.mode & 0o077) == 0 {
    shuts_others_out(result.former, entry, command)
  }

  suggested = doubts.filter_map(doubt => doubt.suggested_mode(entry)) + heard.attested
  withheld = withheld_bits(entry, opinion.set_id_lines, command)
  candidates = with_stand_ins(
    entry,
    command,
    with_suggestions(entry, command, heard.supported, suggested),
    withheld,
  )
  chosen = choice.choose(candidates, entry.is_folder()) else panic("there's at least the best")
  proof change.set_id_bits_stand_alone(command, chosen.mode, withheld)
  prove command.apply(chosen.mode & ~withheld, entry.is_folder()) == entry.mode
  prove mode.is_within(chosen.mode & ~withheld, chosen.mode)
  prove (chosen.mode & ~withheld) == chosen.mode

  former = guarded(
    chosen.mode,
    entry,
    command,
    is_private: heard.rules.has(:private),
    is_restrained: restraint is not none,
  )
  prove entry.is_folder() or (former & withheld) == 0
  prove (former & ~withheld) == former

  witness: Witness? = copy opinion.witnesses.last_where(each => each.count_for(former) > 0.0)
  grade: Grade = if chosen.is_divided or former != chosen.mode or not doubts.is_empty() {
    :doubtful
  } else {
    confidence(entry.role, opinion, former, is_stated: not heard.rules.is_empty())
  }

  twins = opinion.modes_from(:backup)
  Step {
    id,
    former,
    grade,
    candidates: choice.contenders(candidates),
    doubts: with_restraint(doubts, restraint, (chosen.mode & ~former & ~entry.mode) != 0),
    is_listed: opinion.modes_from(:listing).any(listed => (listed & ~withheld) == former),
    is_like_twin: twins.any(twin => (twin & ~withheld) == former),
    other_twins: twins.filter(twin => (twin & ~withheld) != former),
    followed: heard.rules.filter(rule => rule.allows(former, withheld)),
    overruled: heard.rules.filter(rule => not rule.allows(former, withheld)),
    witness,
  }
}

// A restraint is only worth a mention if the step had to give way.
fn with_restraint(take doubts: List<Doubt>, restraint: Doubt?, gave_way: Bool) -> List<Doubt> {
  if gave_way and restraint is some(reason) { doubts.push(reason) }
  doubts
}

// A restraint, a secret's nature or a `private` outranks the evidence, however that was weighed.
fn guarded(
  chosen: Mode,
  entry: Entry,
  command: Change,
  is_private: Bool,
  is_restrained: Bool,
) -> Mode {
  proved require command.apply(chosen, entry.is_folder()) == entry.mode
  claim command.apply(result, entry.is_folder()) == entry.mode
  claim keeps_secret(result, entry, command)
  claim if is_private { shuts_others_out(result, entry, command) }
  claim if is_restrained and (entry.mode & 0o077) == 0 { shuts_others_out(result, entry, command) }
  claim (result & ~chosen & 0o077) == 0
  claim entry.is_folder() or (result & ~chosen & mode.set_id_bits) == 0
  claim mode.exposure(result, entry.is_folder()) <= mode.exposure(chosen, entry.is_folder())

  allowed = if is_restrained { restrained(chosen, entry, command) } else { chosen }
  closed: Mode = allowed & ~0o006
  can_be_closed = entry.role.is_secret and command.apply(closed, entry.is_folder()) == entry.mode
  former = if can_be_closed { closed } else { allowed }
  prove mode.is_within(former, allowed)
  prove mode.exposure(former, entry.is_folder()) <= mode.exposure(allowed, entry.is_folder())
  if is_private { made_private(former, entry, command) } else { former }
}

// Takes away the rights that the entry doesn't have now, if what's left fits the command.
fn restrained(chosen: Mode, entry: Entry, command: Change) -> Mode {
  proved require command.apply(chosen, entry.is_folder()) == entry.mode
  claim command.apply(result, entry.is_folder()) == entry.mode
  claim if (entry.mode & 0o077) == 0 { shuts_others_out(result, entry, command) }
  claim (result & ~chosen & 0o077) == 0
  claim entry.is_folder() or (result & ~chosen & mode.set_id_bits) == 0
  claim mode.exposure(result, entry.is_folder()) <= mode.exposure(chosen, entry.is_folder())

  narrowed: Mode = chosen & (entry.mode | 0o7000)
  if command.apply(narrowed, entry.is_folder()) == entry.mode { return narrowed }
  if (entry.mode & 0o077) == 0 { made_private(chosen, entry, command) } else { chosen }
}

// The evidence may speak for no private mode that fits. Then this takes the nearest one that does.
fn made_private(chosen: Mode, entry: Entry, command: Change) -> Mode {
  proved require command.apply(chosen, entry.is_folder()) == entry.mode
  claim command.apply(result, entry.is_folder()) == entry.mode
  claim shuts_others_out(result, entry, command)
  claim result == chosen or (result & 0o077) == 0
  claim entry.is_folder() or (result & ~chosen & mode.set_id_bits) == 0
  claim mode.exposure(result, entry.is_folder()) <= mode.exposure(chosen, entry.is_folder())

  if (chosen & 0o077) == 0 { return chosen }

  nearest = ruling.closed_origins(entry, command).min_by(each => u16(each ^ chosen).count_ones())
    else return chosen
  if entry.is_folder() { return nearest }

  gained: Mode = mode.set_id_bits & ~chosen
  proof change.set_id_bits_stand_alone(command, chosen, gained)
  proof change.set_id_bits_stand_alone(command, nearest, gained)
  nearest & ~gained
}

// A suggested mode is as good as the best, provided that it fits.
fn with_suggestions(
  entry: Entry,
  command: Change,
  supported: [Candidate],
  suggested: [Mode],
) -> List<Candidate> {
  proved require all_lead_to(entry, command, supported)
  claim all_lead_to(entry, command, result)
  claim every each in supported {
    if choice.is_in_the_running(each, supported) {
      result.has(each) and choice.is_in_the_running(each, result)
    }
  }

  claim every other in suggested {
    if command.apply(other, entry.is_folder()) == entry.mode {
      any each in result {
        each.mode == other and choice.is_in_the_running(each, result)
      }
    }
  }

  best = supported.max_by(each => each.support) else panic("only entries that fit are planned")
  suggestions = suggested
    .map(other => Candidate { mode: other, support: best.support })
    .filter(each => command.apply(each.mode, entry.is_folder()) == entry.mode)
  supported + suggestions
}

// A mode that has a withheld bit gets a stand-in without it, which is more private and so wins.
fn with_stand_ins(
  entry: Entry,
  command: Change,
  candidates: [Candidate],
  withheld: Mode,
) -> List<Candidate> {
  proved require all_lead_to(entry, command, candidates)
  claim all_lead_to(entry, command, result)
  claim every each in candidates {
    if choice.is_in_the_running(each, candidates) {
      result.has(each) and choice.is_in_the_running(each, result)
    }
  }

  claim every each in result {
    if command.apply(each.mode & ~withheld, entry.is_folder()) == entry.mode {
      result.has(Candidate { ..each, mode: each.mode & ~withheld })
    }
  }

  stand_ins = candidates
    .filter(each => (each.mode & withheld) != 0)
    .map(each => Candidate { ..each, mode: each.mode & ~withheld })
    .filter(each => command.apply(each.mode, entry.is_folder()) == entry.mode)
  candidates + stand_ins
}

fn Doubt.suggested_mode(self, entry: Entry) -> Mode? {
  match self {
    :changed_since => entry.mode
    :other_command(theirs)
      | :misfit_listing(_, theirs)
      | :listed_as_open(_, theirs)
      | :disputed_umask(theirs) => theirs
    :denied_set_id
      | :forgeable_listing(_)
      | :twin_set_id(_)
      | :stated_set_id(_)
      | :misfit_statement(_)
      | :distrusted_twin(_)
      | :may_be_moved => none
  }
}

const siblings_for_high = 5.0

fn confidence(its_role: Role, opinion: Opinion, former: Mode, is_stated: Bool) -> Grade {
  is_unanimous = opinion.witnesses.any(witness => {
    count = witness.count_for(former)
    witness.circle is :own_siblings and count >= siblings_for_high and count == witness.seen.total()
  })

  if is_unanimous or opinion.listed.has(former) or opinion.stated.has(former) { return :high }

  has_close_support =
    opinion.witnesses.any(witness => witness.circle.is_close and witness.count_for(former) > 0.0)
  speaks_for_itself =
    its_role is not :folder | :plain | :unread | :special and former == its_role.usual
  if is_stated or has_close_support or speaks_for_itself { :medium } else { :low }
}
