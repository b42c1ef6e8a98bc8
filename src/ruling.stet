// Decides which of the statements about an entry count, and what they leave of the other evidence.
import ./change { Change }
import ./choice { Candidate }
import ./evidence { Opinion }
import ./inverse
import ./known { Layer, Said }
import ./mode { Mode }
import ./statement { Rule, Umask, masked }
import ./tree { Entry }
import ./votes { Votes }

pub data Ruling {
  supported: List<Candidate>,  // the modes that the evidence speaks for
  attested: List<Mode>,        // the modes that can't be outweighed
  rules: List<Rule> = [],      // the statements that count
  misfits: List<Rule> = [],    // those that would count, if they fitted the command
  masks: List<Umask> = [],     // those that settle the rights of the group and others, if any do
}

pub spec fn all_lead_to(entry: Entry, command: Change, candidates: [Candidate]) -> Bool {
  every each in candidates { command.apply(each.mode, entry.is_folder()) == entry.mode }
}

// `opinion` has heard the stated modes that fit, and `supported` has the modes that it speaks for.
pub fn Ruling.new(
  said: Said,
  entry: Entry,
  opinion: Opinion,
  command: Change,
  take supported: List<Candidate>,
) -> Ruling {
  proved require all_lead_to(entry, command, supported)
  claim all_lead_to(entry, command, result.supported)
  claim every each in opinion.listed { result.attested.has(each) }
  claim every each in opinion.stated { result.attested.has(each) }
  claim if said.lets_siblings_speak() { result.attested == opinion.attested() }
  claim if said.is_private and not result.rules.has(:private) {
    closed_origins(entry, command).is_empty()
  }

  var heard = Ruling { supported, attested: opinion.attested() }
  for stated in said.modes {
    heard.note(:mode(stated), command.apply(stated, entry.is_folder()) == entry.mode)
  }

  if said.is_private {
    heard.note(:private, not closed_origins(entry, command).is_empty())
  }

  if heard.rules.has(:private) {
    parts = owners_parts(heard.supported, heard.attested, entry, command)
    heard.follow([0o077], parts, entry, command)
    heard.attested = opinion.listed + opinion.stated
  } else if not said.umasks.is_empty()
      and opinion.stated.is_empty()
      and opinion.listed.is_empty()
      and not entry.role.is_secret {
    heard.hear_umasks(said.umasks, entry, command)
  }

  heard
}

// One that doesn't fit is as if it weren't there, so the next one up is then the nearest.
fn Ruling.hear_umasks(edit self, umasks: [List<Layer>], entry: Entry, command: Change) {
  parts = owners_parts(@supported, @attested, entry, command)
  var masks = List<Umask>(), can_be_disputed = false
  for layers in umasks {
    for layer in layers {
      fitting =
        layer.masks.filter(mask => not origins_under([mask], parts, entry, command).is_empty())
      for mask in layer.masks { @note(:umask(mask), fitting.has(mask)) }
      if fitting.is_empty() { continue }

      masks.extend(fitting)
      if layer.covers_siblings { can_be_disputed = true }
      break
    }
  }

  if masks.is_empty() { return }
  @follow(masks, parts, entry, command)
  if not can_be_disputed { @attested = [] }
}

// Returns the modes of untouched siblings that fit the command, and go against the umasks that
// count.
pub fn Ruling.disputes(self, entry: Entry, command: Change) -> List<Mode> {
  if @masks.is_empty() or @rules.has(:private) { return [] }
  @attested.filter(
    theirs => command.apply(theirs, entry.is_folder()) == entry.mode
      and @masks.all(mask => masked(theirs, mask) != theirs)
  )
}

fn Ruling.note(edit self, rule: Rule, fits: Bool) {
  if fits { @rules.push_unique(rule) } else { @misfits.push_unique(rule) }
}

// Lets the masks settle the rights of the group and others.
fn Ruling.follow(edit self, masks: [Umask], parts: [Mode], entry: Entry, command: Change) {
  origins = origins_under(masks, parts, entry, command)
  if not origins.is_empty() { @supported = origins }
  @masks = masks
}

// Returns what the masks make of the owner's `parts`, where that fits the command.
fn origins_under(masks: [Umask], parts: [Mode], entry: Entry, command: Change) -> List<Candidate> {
  parts
    .flat_map(part => masks.map(mask => Candidate { mode: masked(part, mask), support: 100 }))
    .filter(each => command.apply(each.mode, entry.is_folder()) == entry.mode)
}

// Returns the owner's rights and special bits that are in the running. Modes that differ only in
// what they give others pool their support.
fn owners_parts(
  supported: [Candidate],
  attested: [Mode],
  entry: Entry,
  command: Change,
) -> List<Mode> {
  var shares = Votes()
  for each in supported { shares.add(each.mode & 0o7700, F64(each.support)) }

  var parts = choice.contenders(inverse.as_candidates(shares)).map(each => each.mode)
  for each in attested {
    if command.apply(each, entry.is_folder()) == entry.mode { parts.push_unique(each & 0o7700) }
  }

  parts
}

// Returns all the modes that fit the command, and give the group and others nothing.
pub fn closed_origins(entry: Entry, command: Change) -> List<Mode> {
  claim every each: Mode {
    result.has(each)
      == ((each & 0o077) == 0 and command.apply(each, entry.is_folder()) == entry.mode)
  }

  var origins = List<Mode>()
  for part in 0..0o100 {
    invariant every each: Mode {
      origins.has(each)
        == (each < part * 0o100
          and (each & 0o077) == 0
          and command.apply(each, entry.is_folder()) == entry.mode)
    }

    closed: Mode = part * 0o100
    if command.apply(closed, entry.is_folder()) == entry.mode { origins.push(closed) }
  }

  origins
}
