// Proposes a former mode for each affected entry, and grades it.
import ./accident { Accident }
import ./change { Change }
import ./choice { Candidate }
import ./evidence { Opinion, SetIdLine, Source }
import ./inverse { Inverse }
import ./known { Known, Said }
import ./mode { Mode }
import ./promises {
  all_lead_to, heeds, is_cautious, is_closed, is_vouched_for, keeps_secret, leads_to,
  shuts_others_out,
}
import ./reach { Reach }
import ./relatives { Witness }
import ./role { Role }
import ./ruling { Ruling }
import ./statement { Rule }
import ./subject { Subject }
import ./tree { Entry, Id, Tree }

// From the most confident to the least.
pub table Grade | meaning: Str {
  high          | "an old listing, a backup or a statement has it, or five or more untouched siblings all agree"
  medium        | "close relatives, the entry's own nature, or a stated umask or private point one way"
  low           | "there's only custom, or distant relatives, to go by"
  doubtful      | "the evidence is divided, so the more private mode was chosen"
}

// A reason for doubt, besides the votes being close.
pub type Doubt =
  | changed_since        // It may not have been hit at all.
  | other_command(Mode)  // A command that fits about as well suggests this mode.
  // A listing has this mode, which the command can't have turned into today's.
  | misfit_listing(Source, Mode)
  | denied_set_id  // A listing has a set-ID bit, but the file may have been tampered with.
  | forgeable_listing(Mode)  // Only a listing that can be forged has this mode's set-ID bit.
  | twin_set_id(Mode)  // Only a backup has it.
  | stated_set_id(Mode)  // Only a statement has it.
  | misfit_statement(Rule)
  | listed_as_open(Source, Mode)  // It's stated to be private, but a listing has this mode.
  | disputed_umask(Mode)  // Untouched siblings have this mode, though a stated umask covers them.
  | distrusted_twin(Mode)  // A twin has this mode, which is today's, but it may show the accident.
  | may_be_moved  // It may only have been moved or renamed, with the mode that it has now.

pub data Step {
  id: Id,
  former: Mode,
  grade: Grade,
  candidates: List<Candidate>,  // only those that were in the running
  doubts: List<Doubt>,
  is_listed: Bool,
  is_like_twin: Bool,
  other_twins: List<Mode>,  // the modes that a backup has, and that `former` isn't
  followed: List<Rule>,     // the statements that counted, and that `former` agrees with
  overruled: List<Rule>,    // the others that counted
  witness: Witness?,        // the closest relatives that speak for `former`
}

// Returns the steps in the tree's order, so that a folder is opened up before its contents.
pub fn make(
  seen: Tree,
  found: Accident,
  extent: Reach,
  told: Known = known.nothing(),
) -> List<Step> {
  claim every step in result {
    step.id < seen.entries.size
      and found.inference.change.apply(step.former, seen.entries[step.id].is_folder())
        == seen.entries[step.id].mode
  }

  claim every step in result { seen.entries[step.id].changed >= found.hit.start }
  claim if found.hit.is_sound(seen) {
    every id in found.hit.ids { result.any(step => step.id == id) }
  }

  claim every step in result { is_cautious(step, seen.entries[step.id].is_folder()) }

  // The harm, whatever the ranking says: a doubt never opens a folder to more people than it had
  // to.
  claim every step in result {
    if seen.entries[step.id].is_folder() {
      every each in step.candidates { not mode.admits_fewer(each.mode, step.former) }
    }
  }

  // A listing that a file's name could have forged never gets a file a set-ID bit.
  claim every step in result {
    is_vouched_for(step.former, seen.entries[step.id], found.evidence.set_id_lines_for(step.id))
  }

  claim every step in result {
    keeps_secret(step.former, seen.entries[step.id], found.inference.change)
  }

  claim every step in result {
    if told.about(seen, step.id).is_private {
      shuts_others_out(step.former, seen.entries[step.id], found.inference.change)
    }
  }

  // What's private now, and may have been so all along, stays private.
  claim every step in result {
    if (found.moves.verdict(step.id) is not :not_moved
          or found.evidence.has_distrusted_twin(step.id))
        and (seen.entries[step.id].mode & 0o077) == 0 {
      shuts_others_out(step.former, seen.entries[step.id], found.inference.change)
    }
  }

  // These three start from what's stated, listed or shown by siblings, and not from any weights.
  claim every step in result {
    every stated in told.about(seen, step.id).modes {
      heeds(step, stated, seen.entries[step.id], found.inference.change)
    }
  }

  claim every step in result {
    every listed in found.evidence.listed(step.id) {
      heeds(step, listed, seen.entries[step.id], found.inference.change)
    }
  }

  claim every step in result {
    siblings = found.evidence.opinion(seen, step.id).siblings()
    every vote in siblings.items {
      if found.evidence.listed(step.id).is_empty()
          and told.about(seen, step.id).lets_siblings_speak()
          and 4.0 * vote.weight >= siblings.total() {
        heeds(step, vote.mode, seen.entries[step.id], found.inference.change)
      }
    }
  }

  inverse = Inverse(found.inference.change)
  hit = Set.of(found.hit.ids)
  uncertain = Set.of(extent.changed_since.filter(id => not hit.has(id)))
  var steps = List<Step>()
  for id, entry in seen.entries {
    invariant every done in 0..id {
      if hit.has(done) and seen.entries[done].changed >= found.hit.start {
        steps.any(step => step.id == done)
      }
    }

    if entry.changed < found.hit.start or not (hit.has(id) or uncertain.has(id)) { continue }

    said = told.about(seen, id)
    step = step_for(seen, found, inverse, id, said, uncertain.has(id))

    // If it was as it is now whether or not it was hit, there's nothing to say. But a statement
    // never takes a step away.
    if uncertain.has(id) and step.is_idle(entry) {
      if said == Said {} or step_for(seen, found, inverse, id, Said {}, true).is_idle(entry) {
        continue
      }
    }

    steps.push(step)
  }

  steps
}

fn Step.is_idle(self, entry: Entry) -> Bool {
  @former == entry.mode and @candidates.all(each => each.mode == entry.mode)
}

fn step_for(
  seen: Tree,
  found: Accident,
  inverse: Inverse,
  id: Id,
  said: Said,
  has_changed_since: Bool,
) -> Step {
  claim every each in said.modes { heeds(result, each, seen.entries[id], inverse.change) }
  claim if found.evidence.listed(id).is_empty() and said.lets_siblings_speak() {
    siblings = found.evidence.opinion(seen, id).siblings()
    every vote in siblings.items {
      if 4.0 * vote.weight >= siblings.total() {
        heeds(result, vote.mode, seen.entries[id], inverse.change)
      }
    }
  }

  entry = seen.entries[id]
  subject = Subject { id, entry, command: inverse.change }
  stated = said.modes.filter(each => subject.fits(each))
  prove if said.modes.is_empty() { stated == [] }
  opinion = found.evidence.opinion(seen, id, stated)
  supported = inverse.candidates(opinion.votes, entry.mode, entry.is_folder())
  ruling = Ruling(said, subject, opinion, supported)
  doubts = doubts_about(subject, opinion, ruling, found.inference.rivals, has_changed_since)
  restraint: Doubt? = if not found.moves.verdict(id).is_sign {
    :may_be_moved
  } else if found.evidence.has_distrusted_twin(id) {
    :distrusted_twin(entry.mode)
  } else {
    none
  }

  propose(subject, opinion, ruling, doubts, restraint)
}

fn doubts_about(
  subject: Subject,
  opinion: Opinion,
  ruling: Ruling,
  rivals: [Change],
  has_changed_since: Bool,
) -> List<Doubt> {
  var doubts = List<Doubt>()
  if has_changed_since { doubts.push(:changed_since) }
  if opinion.is_denied_set_id { doubts.push(:denied_set_id) }

  withheld = withheld_bits(subject, opinion.set_id_lines)
  for line in opinion.set_id_lines {
    if line.can_be_forged and (line.mode & withheld) != 0 {
      doubts.push(
        if line.source is :backup {
          :twin_set_id(line.mode)
        } else if opinion.stated.has(line.mode) {
          :stated_set_id(line.mode)
        } else {
          :forgeable_listing(line.mode)
        }
      )
    }
  }

  for (source, listed) in opinion.sources {
    if not subject.fits(listed) {
      doubts.push_unique(:misfit_listing(source, listed))
    } else if ruling.rules.has(:private) and not mode.is_private(listed) {
      doubts.push_unique(:listed_as_open(source, listed))
    }
  }

  for rule in ruling.misfits { doubts.push(:misfit_statement(rule)) }
  for theirs in ruling.disputes(subject) { doubts.push(:disputed_umask(theirs)) }

  own = opinion.votes.favorite_before(subject.command, subject.entry.mode, subject.is_folder())
  for rival in rivals {
    theirs =
      opinion.votes.favorite_before(rival, subject.entry.mode, subject.is_folder()) else continue
    if own == theirs { continue }
    if ruling.masks.is_empty() { doubts.push_unique(:other_command(theirs)) }

    // Whichever command it was, a statement still settles the rights of the group and others.
    for stated in ruling.masks.map(mask => statement.masked(theirs, mask)) {
      if ruling.supported.all(each => each.mode != stated) {
        doubts.push_unique(:other_command(stated))
      }
    }
  }

  doubts
}

// Returns the set-ID bits that a file's step has to go without. A listing that can be forged can't
// give one back, nor keep one on that the command may have set.
fn withheld_bits(subject: Subject, lines: [SetIdLine]) -> Mode {
  claim every former: Mode { is_vouched_for(former & ~result, subject.entry, lines) }
  claim (result & ~mode.set_id_bits) == 0 and (result == 0 or not subject.is_folder())
  claim (result & subject.entry.mode & ~subject.command.apply(0, false)) == 0

  if subject.is_folder() { return 0 }

  var doubted: Mode = 0, vouched: Mode = 0
  for line in lines {
    if line.can_be_forged {
      doubted |= line.mode
    } else if subject.fits(line.mode) {
      vouched |= line.mode
    }
  }

  mode.set_id_bits & ~vouched & (~subject.entry.mode | (doubted & subject.command.apply(0, false)))
}

// A `restraint` is a reason to think that the entry's mode never changed. It's no evidence for any
// right that the entry has now, but it keeps the step from adding one.
fn propose(
  subject: Subject,
  opinion: Opinion,
  ruling: Ruling,
  take doubts: List<Doubt>,
  restraint: Doubt?,
) -> Step {
  proved require all_lead_to(subject, ruling.supported)
  claim result.id == subject.id
  claim leads_to(subject, result.former)
  claim is_cautious(result, subject.is_folder())
  claim if subject.is_folder() {
    every each in result.candidates { not mode.admits_fewer(each.mode, result.former) }
  }

  claim if not (old doubts).is_empty() { result.grade is :doubtful }

  // Every mode that the evidence puts in the running is among those that `is_cautious` judges.
  claim every each in ruling.supported {
    if choice.is_in_the_running(each, ruling.supported) { result.candidates.has(each) }
  }

  claim every other in ruling.attested { heeds(result, other, subject.entry, subject.command) }
  claim is_vouched_for(result.former, subject.entry, opinion.set_id_lines)
  claim keeps_secret(result.former, subject.entry, subject.command)
  claim if ruling.rules.has(:private) {
    shuts_others_out(result.former, subject.entry, subject.command)
  }

  claim if restraint is not none and is_closed(subject.entry.mode) {
    shuts_others_out(result.former, subject.entry, subject.command)
  }

  suggested = doubts.filter_map(doubt => doubt.suggested_mode(subject.entry)) + ruling.attested
  withheld = withheld_bits(subject, opinion.set_id_lines)
  candidates =
    with_stand_ins(subject, with_suggestions(subject, ruling.supported, suggested), withheld)
  chosen = choice.choose(candidates, subject.is_folder()) else panic("there's at least the best")
  proof change.set_id_bits_stand_alone(subject.command, chosen.mode, withheld)
  prove leads_to(subject, chosen.mode & ~withheld)
  prove mode.is_within(chosen.mode & ~withheld, chosen.mode)
  prove (chosen.mode & ~withheld) == chosen.mode

  former = guarded(
    chosen.mode,
    subject,
    is_private: ruling.rules.has(:private),
    is_restrained: restraint is not none,
  )
  prove subject.is_folder() or (former & withheld) == 0
  prove (former & ~withheld) == former

  witness: Witness? = copy opinion.witnesses.last_where(each => each.count_for(former) > 0.0)
  grade: Grade = if chosen.is_divided or former != chosen.mode or not doubts.is_empty() {
    :doubtful
  } else {
    confidence(subject.entry.role, opinion, former, is_stated: not ruling.rules.is_empty())
  }

  twins = opinion.modes_from(:backup)
  Step {
    id: subject.id,
    former,
    grade,
    candidates: choice.contenders(candidates),
    doubts: with_restraint(doubts, restraint, (chosen.mode & ~former & ~subject.entry.mode) != 0),
    is_listed: opinion.modes_from(:listing).any(listed => (listed & ~withheld) == former),
    is_like_twin: twins.any(twin => (twin & ~withheld) == former),
    other_twins: twins.filter(twin => (twin & ~withheld) != former),
    followed: ruling.rules.filter(rule => rule.allows(former, withheld)),
    overruled: ruling.rules.filter(rule => not rule.allows(former, withheld)),
    witness,
  }
}

// A restraint is only worth a mention if the step had to give way.
fn with_restraint(take doubts: List<Doubt>, restraint: Doubt?, gave_way: Bool) -> List<Doubt> {
  if gave_way and restraint is some(reason) { doubts.push(reason) }
  doubts
}

// A restraint, a secret's nature or a `private` outranks the evidence, however that was weighed.
fn guarded(chosen: Mode, subject: Subject, is_private: Bool, is_restrained: Bool) -> Mode {
  proved require leads_to(subject, chosen)
  claim leads_to(subject, result)
  claim keeps_secret(result, subject.entry, subject.command)
  claim if is_private { shuts_others_out(result, subject.entry, subject.command) }
  claim if is_restrained and is_closed(subject.entry.mode) {
    shuts_others_out(result, subject.entry, subject.command)
  }

  claim (result & ~chosen & 0o077) == 0
  claim subject.is_folder() or (result & ~chosen & mode.set_id_bits) == 0
  claim mode.exposure(result, subject.is_folder()) <= mode.exposure(chosen, subject.is_folder())

  allowed = if is_restrained { restrained(chosen, subject) } else { chosen }
  closed: Mode = allowed & ~mode.public_read_write
  can_be_closed = subject.entry.role.is_secret and subject.fits(closed)
  former = if can_be_closed { closed } else { allowed }
  prove mode.is_within(former, allowed)
  prove mode.exposure(former, subject.is_folder()) <= mode.exposure(allowed, subject.is_folder())
  if is_private { made_private(former, subject) } else { former }
}

// Takes away the rights that the entry doesn't have now, if what's left fits the command.
fn restrained(chosen: Mode, subject: Subject) -> Mode {
  proved require leads_to(subject, chosen)
  claim leads_to(subject, result)
  claim if is_closed(subject.entry.mode) {
    shuts_others_out(result, subject.entry, subject.command)
  }

  claim (result & ~chosen & 0o077) == 0
  claim subject.is_folder() or (result & ~chosen & mode.set_id_bits) == 0
  claim mode.exposure(result, subject.is_folder()) <= mode.exposure(chosen, subject.is_folder())

  narrowed: Mode = chosen & (subject.entry.mode | 0o7000)
  if subject.fits(narrowed) { return narrowed }
  if mode.is_private(subject.entry.mode) { made_private(chosen, subject) } else { chosen }
}

// The evidence may speak for no private mode that fits. Then this takes the nearest one that does.
fn made_private(chosen: Mode, subject: Subject) -> Mode {
  proved require leads_to(subject, chosen)
  claim leads_to(subject, result)
  claim shuts_others_out(result, subject.entry, subject.command)
  claim result == chosen or is_closed(result)
  claim subject.is_folder() or (result & ~chosen & mode.set_id_bits) == 0
  claim mode.exposure(result, subject.is_folder()) <= mode.exposure(chosen, subject.is_folder())

  if mode.is_private(chosen) { return chosen }

  nearest =
    subject.private_origins().min_by(each => u16(each ^ chosen).count_ones()) else return chosen
  if subject.is_folder() { return nearest }

  gained: Mode = mode.set_id_bits & ~chosen
  proof change.set_id_bits_stand_alone(subject.command, chosen, gained)
  proof change.set_id_bits_stand_alone(subject.command, nearest, gained)
  nearest & ~gained
}

// A suggested mode is as good as the best, provided that it fits.
fn with_suggestions(
  subject: Subject,
  supported: [Candidate],
  suggested: [Mode],
) -> List<Candidate> {
  proved require all_lead_to(subject, supported)
  claim all_lead_to(subject, result)
  claim every each in supported {
    if choice.is_in_the_running(each, supported) {
      result.has(each) and choice.is_in_the_running(each, result)
    }
  }

  claim every other in suggested {
    if leads_to(subject, other) {
      any each in result {
        each.mode == other and choice.is_in_the_running(each, result)
      }
    }
  }

  best = supported.max_by(each => each.support) else panic("only entries that fit are planned")
  suggestions = suggested
    .map(other => Candidate { mode: other, support: best.support })
    .filter(each => subject.fits(each.mode))
  supported + suggestions
}

// A mode that has a withheld bit gets a stand-in without it, which is more private and so wins.
fn with_stand_ins(subject: Subject, candidates: [Candidate], withheld: Mode) -> List<Candidate> {
  proved require all_lead_to(subject, candidates)
  claim all_lead_to(subject, result)
  claim every each in candidates {
    if choice.is_in_the_running(each, candidates) {
      result.has(each) and choice.is_in_the_running(each, result)
    }
  }

  claim every each in result {
    if leads_to(subject, each.mode & ~withheld) {
      result.has(Candidate { ..each, mode: each.mode & ~withheld })
    }
  }

  stand_ins = candidates
    .filter(each => (each.mode & withheld) != 0)
    .map(each => Candidate { ..each, mode: each.mode & ~withheld })
    .filter(each => subject.fits(each.mode))
  candidates + stand_ins
}

fn Doubt.suggested_mode(self, entry: Entry) -> Mode? {
  match self {
    :changed_since => entry.mode
    :other_command(theirs)
      | :misfit_listing(_, theirs)
      | :listed_as_open(_, theirs)
      | :disputed_umask(theirs) => theirs
    :denied_set_id
      | :forgeable_listing(_)
      | :twin_set_id(_)
      | :stated_set_id(_)
      | :misfit_statement(_)
      | :distrusted_twin(_)
      | :may_be_moved => none
  }
}

const siblings_for_high = 5.0

fn confidence(its_role: Role, opinion: Opinion, former: Mode, is_stated: Bool) -> Grade {
  is_unanimous = opinion.witnesses.any(witness => {
    count = witness.count_for(former)
    witness.circle is :own_siblings and count >= siblings_for_high and count == witness.seen.total()
  })

  if is_unanimous or opinion.listed.has(former) or opinion.stated.has(former) { return :high }

  has_close_support =
    opinion.witnesses.any(witness => witness.circle.is_close and witness.count_for(former) > 0.0)
  speaks_for_itself =
    its_role is not :folder | :plain | :unread | :special and former == its_role.usual
  if is_stated or has_close_support or speaks_for_itself { :medium } else { :low }
}
