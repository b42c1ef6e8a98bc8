// Decides which of the statements about an entry count, and what they leave of the other evidence.
import ./choice { Candidate }
import ./evidence { Opinion }
import ./inverse
import ./known { Layer, Said }
import ./mode { Mode }
import ./promises { all_lead_to }
import ./statement { Rule, Umask, masked }
import ./subject { Subject }
import ./votes { Votes }

pub data Ruling {
  supported: List<Candidate>,  // the modes that the evidence speaks for
  attested: List<Mode>,        // the modes that can't be outweighed
  rules: List<Rule> = [],      // the statements that count
  misfits: List<Rule> = [],    // those that would count, if they fitted the command
  masks: List<Umask> = [],     // those that settle the rights of the group and others, if any do
}

// `opinion` has heard the stated modes that fit, and `supported` has the modes that it speaks for.
pub fn Ruling.new(
  said: Said,
  subject: Subject,
  opinion: Opinion,
  take supported: List<Candidate>,
) -> Ruling {
  proved require all_lead_to(subject, supported)
  claim all_lead_to(subject, result.supported)
  claim every each in opinion.listed { result.attested.has(each.mode) }
  claim if said.lets_siblings_speak() { result.attested == opinion.attested() }
  claim if said.is_private and not result.rules.has(:private) {
    subject.private_origins().is_empty()
  }

  var ruling = Ruling { supported, attested: opinion.attested() }
  for stated in said.modes { ruling.note(:mode(stated), subject.fits(stated)) }

  if said.is_private {
    ruling.note(:private, not subject.private_origins().is_empty())
  }

  if ruling.rules.has(:private) {
    parts = owners_parts(ruling.supported, ruling.attested, subject)
    ruling.follow([mode.shared_rights], parts, subject)
    ruling.attested = opinion.listed_modes()
  } else if not said.umasks.is_empty()
      and opinion.listed.is_empty()
      and not subject.entry.role.is_secret {
    ruling.hear_umasks(said.umasks, subject)
  }

  ruling
}

// One that doesn't fit is as if it weren't there, so the next one up is then the nearest.
fn Ruling.hear_umasks(edit self, umasks: [List<Layer>], subject: Subject) {
  parts = owners_parts(@supported, @attested, subject)
  var masks = List<Umask>(), can_be_disputed = false
  for layers in umasks {
    for layer in layers {
      fitting = layer.masks.filter(mask => not origins_under([mask], parts, subject).is_empty())
      for mask in layer.masks { @note(:umask(mask), fitting.has(mask)) }
      if fitting.is_empty() { continue }

      masks.extend(fitting)
      if layer.covers_siblings { can_be_disputed = true }
      break
    }
  }

  if masks.is_empty() { return }
  @follow(masks, parts, subject)
  if not can_be_disputed { @attested = [] }
}

// Returns the modes of untouched siblings that fit the command, and go against the umasks that
// count.
pub fn Ruling.disputes(self, subject: Subject) -> List<Mode> {
  if @masks.is_empty() or @rules.has(:private) { return [] }
  @attested.filter(
    theirs => subject.fits(theirs) and @masks.all(mask => masked(theirs, mask) != theirs)
  )
}

fn Ruling.note(edit self, rule: Rule, fits: Bool) {
  if fits { @rules.push_unique(rule) } else { @misfits.push_unique(rule) }
}

// Lets the masks settle the rights of the group and others.
fn Ruling.follow(edit self, masks: [Umask], parts: [Mode], subject: Subject) {
  origins = origins_under(masks, parts, subject)
  if not origins.is_empty() { @supported = origins }
  @masks = masks
}

// Returns what the masks make of the owner's `parts`, where that fits the command.
fn origins_under(masks: [Umask], parts: [Mode], subject: Subject) -> List<Candidate> {
  parts
    .flat_map(part => masks.map(mask => Candidate { mode: masked(part, mask), support: 100 }))
    .filter(each => subject.fits(each.mode))
}

// Returns the owner's rights and special bits that are in the running. Modes that differ only in
// what they give others pool their support.
fn owners_parts(supported: [Candidate], attested: [Mode], subject: Subject) -> List<Mode> {
  var shares = Votes()
  for each in supported { shares.add(each.mode & mode.owners_part, F64(each.support)) }

  var parts = choice.contenders(inverse.as_candidates(shares)).map(each => each.mode)
  for each in attested {
    if subject.fits(each) { parts.push_unique(each & mode.owners_part) }
  }

  parts
}
