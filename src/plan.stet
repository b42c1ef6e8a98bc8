// Picks the entries that get a step. The claims here are what a whole plan can be relied on for.
import ./accident { Accident }
import ./doubt { doubts_about }
import ./guard { Restraint }
import ./inverse { Inverse }
import ./known { Known, Said }
import ./mode
import ./promises { heeds, is_cautious, is_vouched_for, keeps_secret, shuts_others_out }
import ./reach { Reach }
import ./ruling { Ruling }
import ./step { Step, propose }
import ./subject { Subject }
import ./tree { Id, Tree }

// Returns the steps in the tree's order, so that a folder is opened up before its contents.
pub fn make(seen: Tree, found: Accident, extent: Reach, known: Known) -> List<Step> {
  claim every step in result {
    step.id < seen.entries.size
      and found.inference.change.apply(step.former, seen.entries[step.id].is_folder())
        == seen.entries[step.id].mode
  }

  claim every step in result { seen.entries[step.id].changed >= found.hit.start }
  claim if found.hit.is_sound(seen) {
    every id in found.hit.ids { result.any(step => step.id == id) }
  }

  claim every step in result { is_cautious(step, seen.entries[step.id].is_folder()) }

  // The harm, whatever the ranking says: a doubt never opens a folder to more people than it had
  // to.
  claim every step in result {
    if seen.entries[step.id].is_folder() {
      every each in step.candidates { not mode.admits_fewer(each.mode, step.former) }
    }
  }

  // A listing that a file's name could have forged never gets a file a set-ID bit.
  claim every step in result {
    is_vouched_for(step.former, seen.entries[step.id], found.evidence.set_id_record(step.id).lines)
  }

  claim every step in result {
    keeps_secret(step.former, seen.entries[step.id], found.inference.change)
  }

  claim every step in result {
    if known.about(seen, step.id).is_private {
      shuts_others_out(step.former, seen.entries[step.id], found.inference.change)
    }
  }

  // What's private now, and may have been so all along, stays private.
  claim every step in result {
    if (found.moves.verdict(step.id) is not :not_moved
          or found.evidence.has_distrusted_twin(step.id))
        and (seen.entries[step.id].mode & 0o077) == 0 {
      shuts_others_out(step.former, seen.entries[step.id], found.inference.change)
    }
  }

  // These three start from what's stated, listed or shown by siblings, and not from any weights.
  claim every step in result {
    every stated in known.about(seen, step.id).modes {
      heeds(step, stated, seen.entries[step.id], found.inference.change)
    }
  }

  claim every step in result {
    every listed in found.evidence.listed(step.id) {
      heeds(step, listed.mode, seen.entries[step.id], found.inference.change)
    }
  }

  claim every step in result {
    siblings = found.evidence.opinion(seen, step.id).siblings()
    every vote in siblings.items {
      if found.evidence.listed(step.id).is_empty()
          and known.about(seen, step.id).lets_siblings_speak()
          and 4.0 * vote.weight >= siblings.total() {
        heeds(step, vote.mode, seen.entries[step.id], found.inference.change)
      }
    }
  }

  inverse = Inverse(found.inference.change)
  hit = Set.of(found.hit.ids)
  uncertain = Set.of(extent.changed_since.filter(id => not hit.has(id)))
  var steps = List<Step>()
  for id, entry in seen.entries {
    invariant every done in 0..id {
      if hit.has(done) and seen.entries[done].changed >= found.hit.start {
        steps.any(step => step.id == done)
      }
    }

    if entry.changed < found.hit.start or not (hit.has(id) or uncertain.has(id)) { continue }

    said = known.about(seen, id)
    step = step_for(seen, found, inverse, id, said, uncertain.has(id))

    // If it was as it is now whether or not it was hit, there's nothing to say. But a statement
    // never takes a step away.
    if uncertain.has(id) and step.is_idle(entry) {
      if said == Said {} or step_for(seen, found, inverse, id, Said {}, true).is_idle(entry) {
        continue
      }
    }

    steps.push(step)
  }

  steps
}

fn step_for(
  seen: Tree,
  found: Accident,
  inverse: Inverse,
  id: Id,
  said: Said,
  has_changed_since: Bool,
) -> Step {
  claim every each in said.modes { heeds(result, each, seen.entries[id], inverse.change) }
  claim if found.evidence.listed(id).is_empty() and said.lets_siblings_speak() {
    siblings = found.evidence.opinion(seen, id).siblings()
    every vote in siblings.items {
      if 4.0 * vote.weight >= siblings.total() {
        heeds(result, vote.mode, seen.entries[id], inverse.change)
      }
    }
  }

  entry = seen.entries[id]
  subject = Subject { id, entry, command: inverse.change }
  stated = said.modes.filter(each => subject.fits(each))
  prove if said.modes.is_empty() { stated == [] }
  opinion = found.evidence.opinion(seen, id, stated)
  supported = inverse.candidates(opinion.votes, entry.mode, entry.is_folder())
  ruling = Ruling(said, subject, opinion, supported)
  doubts = doubts_about(subject, opinion, ruling, found.inference.rivals, has_changed_since)
  propose(subject, opinion, ruling, doubts, restraint_on(id, found))
}

fn restraint_on(id: Id, found: Accident) -> Restraint? {
  if not found.moves.verdict(id).is_sign { return :may_be_moved }
  if found.evidence.has_distrusted_twin(id) { :distrusted_twin } else { none }
}
