// Gathers the reasons to doubt a step, besides the votes being close.
import ./change { Change }
import ./evidence { Opinion }
import ./mode { Mode }
import ./ruling { Ruling }
import ./statement { Rule, masked }
import ./subject { Subject }
import ./testimony { Source }
import ./tree { Entry }

pub type Doubt =
  | changed_since        // It may not have been hit at all.
  | other_command(Mode)  // A command that fits about as well suggests this mode.
  // A listing has this mode, which the command can't have turned into today's.
  | misfit_listing(Source, Mode)
  | denied_set_id  // A listing has a set-ID bit, but the file may have been tampered with.
  | forgeable_set_id(Source, Mode)  // Nothing that's safe from forgery has this mode's set-ID bit.
  | misfit_statement(Rule)
  | listed_as_open(Source, Mode)  // It's stated to be private, but a listing has this mode.
  | disputed_umask(Mode)  // Untouched siblings have this mode, though a stated umask covers them.

// Returns the mode that the doubt speaks for, if it does for one.
pub fn Doubt.suggested_mode(self, entry: Entry) -> Mode? {
  match self {
    :changed_since => entry.mode
    :other_command(theirs)
      | :misfit_listing(_, theirs)
      | :listed_as_open(_, theirs)
      | :disputed_umask(theirs) => theirs
    :denied_set_id | :forgeable_set_id(_, _) | :misfit_statement(_) => none
  }
}

// `rivals` are the commands that fit about as well as the subject's.
pub fn doubts_about(
  subject: Subject,
  opinion: Opinion,
  ruling: Ruling,
  rivals: [Change],
  has_changed_since: Bool,
) -> List<Doubt> {
  var doubts = List<Doubt>()
  if has_changed_since { doubts.push(:changed_since) }
  if opinion.set_id.is_denied { doubts.push(:denied_set_id) }
  for line in opinion.set_id.unvouched(subject) {
    doubts.push(:forgeable_set_id(line.source, line.mode))
  }

  for listed in opinion.listed {
    if listed.source is :statement { continue }  // The ruling speaks for those.
    if not subject.fits(listed.mode) {
      doubts.push_unique(:misfit_listing(listed.source, listed.mode))
    } else if ruling.rules.has(:private) and not mode.is_private(listed.mode) {
      doubts.push_unique(:listed_as_open(listed.source, listed.mode))
    }
  }

  for rule in ruling.misfits { doubts.push(:misfit_statement(rule)) }
  for theirs in ruling.disputes(subject) { doubts.push(:disputed_umask(theirs)) }

  for theirs in rival_modes(subject, opinion, ruling, rivals) {
    doubts.push_unique(:other_command(theirs))
  }

  doubts
}

// Returns the former modes that the other commands suggest, and the subject's own doesn't.
fn rival_modes(subject: Subject, opinion: Opinion, ruling: Ruling, rivals: [Change]) -> List<Mode> {
  if rivals.is_empty() { return [] }

  (now, is_folder) = (subject.entry.mode, subject.is_folder())
  own = opinion.votes.favorite_before(subject.command, now, is_folder)
  others = rivals
    .filter_map(rival => opinion.votes.favorite_before(rival, now, is_folder))
    .filter(theirs => own != theirs)
  if ruling.masks.is_empty() { return others }

  // Whichever command it was, a statement still settles the rights of the group and others.
  others
    .flat_map(theirs => ruling.masks.map(mask => masked(theirs, mask)))
    .filter(stated => ruling.supported.all(each => each.mode != stated))
}
