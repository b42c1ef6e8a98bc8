// Proposes one entry's former mode, and keeps the reasons for it.
import ./change
import ./choice { Candidate }
import ./doubt { Doubt }
import ./evidence { Opinion }
import ./grade { Grade, confidence }
import ./guard { Guards, Restraint }
import ./mode { Mode }
import ./promises {
  all_lead_to, heeds, is_cautious, is_closed, is_vouched_for, keeps_secret, leads_to,
  shuts_others_out,
}
import ./relatives { Witness }
import ./ruling { Ruling }
import ./statement { Rule }
import ./subject { Subject }
import ./tree { Entry, Id }

pub data Step {
  id: Id,
  former: Mode,
  grade: Grade,
  candidates: List<Candidate>,  // only those that were in the running
  doubts: List<Doubt>,
  held_back_by: Restraint?,
  grounds: Grounds,
}

// Whether it would leave the entry as it is, whichever mode in the running was chosen.
pub fn Step.is_idle(self, entry: Entry) -> Bool {
  @former == entry.mode and @candidates.all(each => each.mode == entry.mode)
}

// What speaks for a step's mode, or against it. Only the wording of its reason depends on this.
pub data Grounds {
  is_listed: Bool,
  is_like_twin: Bool,
  other_twins: List<Mode>,  // the other modes that a backup has
  followed: List<Rule>,     // the statements that counted, and that it agrees with
  overruled: List<Rule>,    // the others that counted
  witness: Witness?,        // the closest relatives that speak for it
}

// A mode that only differs by the `withheld` set-ID bits counts as agreeing.
fn Grounds.new(former: Mode, withheld: Mode, opinion: Opinion, ruling: Ruling) -> Grounds {
  twins = opinion.modes_from(:backup)
  Grounds {
    is_listed: opinion.modes_from(:listing).any(listed => (listed & ~withheld) == former),
    is_like_twin: twins.any(twin => (twin & ~withheld) == former),
    other_twins: twins.filter(twin => (twin & ~withheld) != former),
    followed: ruling.rules.filter(rule => rule.allows(former, withheld)),
    overruled: ruling.rules.filter(rule => not rule.allows(former, withheld)),
    witness: opinion.witnesses.last_where(each => each.count_for(former) > 0.0),
  }
}

pub fn propose(
  subject: Subject,
  opinion: Opinion,
  ruling: Ruling,
  take doubts: List<Doubt>,
  restraint: Restraint?,
) -> Step {
  proved require all_lead_to(subject, ruling.supported)
  claim result.id == subject.id
  claim leads_to(subject, result.former)
  claim is_cautious(result, subject.is_folder())
  claim if subject.is_folder() {
    every each in result.candidates { not mode.admits_fewer(each.mode, result.former) }
  }

  claim if not (old doubts).is_empty() { result.grade is :doubtful }

  // Every mode that the evidence puts in the running is among those that `is_cautious` judges.
  claim every each in ruling.supported {
    if choice.is_in_the_running(each, ruling.supported) { result.candidates.has(each) }
  }

  claim every other in ruling.attested { heeds(result, other, subject.entry, subject.command) }
  claim is_vouched_for(result.former, subject.entry, opinion.set_id.lines)
  claim keeps_secret(result.former, subject.entry, subject.command)
  claim if ruling.rules.has(:private) {
    shuts_others_out(result.former, subject.entry, subject.command)
  }

  claim if restraint is not none and is_closed(subject.entry.mode) {
    shuts_others_out(result.former, subject.entry, subject.command)
  }

  suggested = doubts.filter_map(doubt => doubt.suggested_mode(subject.entry)) + ruling.attested
  withheld = opinion.set_id.withheld(subject)
  candidates =
    with_stand_ins(subject, with_suggestions(subject, ruling.supported, suggested), withheld)
  chosen = choice.choose(candidates, subject.is_folder()) else panic("there's at least the best")
  proof change.set_id_bits_stand_alone(subject.command, chosen.mode, withheld)
  prove leads_to(subject, chosen.mode & ~withheld)
  prove mode.is_within(chosen.mode & ~withheld, chosen.mode)
  prove (chosen.mode & ~withheld) == chosen.mode

  guards = Guards { is_stated_private: ruling.rules.has(:private), restraint }
  former = guards.apply(chosen.mode, subject)
  prove subject.is_folder() or (former & withheld) == 0
  prove (former & ~withheld) == former

  grade: Grade = if chosen.is_divided or former != chosen.mode or not doubts.is_empty() {
    :doubtful
  } else {
    confidence(subject.entry.role, opinion, former, is_stated: not ruling.rules.is_empty())
  }

  Step {
    id: subject.id,
    former,
    grade,
    candidates: choice.contenders(candidates),
    doubts,
    held_back_by: guards.held_back_by(chosen.mode, former, subject),
    grounds: Grounds(former, withheld, opinion, ruling),
  }
}

// A suggested mode is as good as the best, provided that it fits.
fn with_suggestions(
  subject: Subject,
  supported: [Candidate],
  suggested: [Mode],
) -> List<Candidate> {
  proved require all_lead_to(subject, supported)
  claim all_lead_to(subject, result)
  claim every each in supported {
    if choice.is_in_the_running(each, supported) {
      result.has(each) and choice.is_in_the_running(each, result)
    }
  }

  claim every other in suggested {
    if leads_to(subject, other) {
      any each in result {
        each.mode == other and choice.is_in_the_running(each, result)
      }
    }
  }

  best = supported.max_by(each => each.support) else panic("only entries that fit are planned")
  suggestions = suggested
    .map(other => Candidate { mode: other, support: best.support })
    .filter(each => subject.fits(each.mode))
  supported + suggestions
}

// A mode that has a withheld bit gets a stand-in without it, which is more private and so wins.
fn with_stand_ins(subject: Subject, candidates: [Candidate], withheld: Mode) -> List<Candidate> {
  proved require all_lead_to(subject, candidates)
  claim all_lead_to(subject, result)
  claim every each in candidates {
    if choice.is_in_the_running(each, candidates) {
      result.has(each) and choice.is_in_the_running(each, result)
    }
  }

  claim every each in result {
    if leads_to(subject, each.mode & ~withheld) {
      result.has(Candidate { ..each, mode: each.mode & ~withheld })
    }
  }

  stand_ins = candidates
    .filter(each => (each.mode & withheld) != 0)
    .map(each => Candidate { ..each, mode: each.mode & ~withheld })
    .filter(each => subject.fits(each.mode))
  candidates + stand_ins
}
