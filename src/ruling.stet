// Decides which of the statements about an entry count, and what they leave of the other evidence.
import ./change { Change }
import ./choice { Candidate }
import ./evidence { Opinion }
import ./inverse
import ./known { Said }
import ./mode { Mode }
import ./statement { Rule, Umask, masked }
import ./tree { Entry }
import ./votes { Votes }

pub data Ruling {
  supported: List<Candidate>,  // the modes that the evidence speaks for
  attested: List<Mode>,        // the modes that can't be outweighed
  rules: List<Rule> = [],      // the statements that count
  misfits: List<Rule> = [],    // those that would count, if they fitted the command
  masks: List<Umask> = [],     // those that settle the rights of the group and others, if any do
}

pub spec fn all_lead_to(entry: Entry, command: Change, candidates: [Candidate]) -> Bool {
  every each in candidates { command.apply(each.mode, entry.is_folder()) == entry.mode }
}

// `opinion` has heard the stated modes that fit, and `supported` has the modes that it speaks for.
pub fn Ruling.new(
  said: Said,
  entry: Entry,
  opinion: Opinion,
  command: Change,
  take supported: List<Candidate>,
) -> Ruling {
  var heard = Ruling { supported, attested: opinion.attested() }
  for stated in said.modes {
    heard.note(:mode(stated), command.apply(stated, entry.is_folder()) == entry.mode)
  }

  if said.is_private {
    heard.note(:private, not closed_origins(entry, command).is_empty())
    if heard.rules.has(:private) {
      heard.follow([0o077], entry, command, opinion.listed + opinion.stated)
    }
  }

  heard
}

fn Ruling.note(edit self, rule: Rule, fits: Bool) {
  if fits { @rules.push_unique(rule) } else { @misfits.push_unique(rule) }
}

// Lets the masks settle the rights of the group and others. Only `disputants` can still be heard on
// those.
fn Ruling.follow(
  edit self,
  masks: [Umask],
  entry: Entry,
  command: Change,
  take disputants: List<Mode>,
) {
  fitting = owners_parts(@supported, @attested, entry, command)
    .flat_map(part => masks.map(mask => Candidate { mode: masked(part, mask), support: 100 }))
    .filter(each => command.apply(each.mode, entry.is_folder()) == entry.mode)
  if not fitting.is_empty() { @supported = fitting }
  @attested = disputants
  @masks = masks
}

// Returns the owner's rights and special bits that are in the running. Modes that differ only in
// what they give others pool their support.
fn owners_parts(
  supported: [Candidate],
  attested: [Mode],
  entry: Entry,
  command: Change,
) -> List<Mode> {
  var shares = Votes()
  for each in supported { shares.add(each.mode & 0o7700, F64(each.support)) }

  var parts = choice.contenders(inverse.as_candidates(shares)).map(each => each.mode)
  for each in attested {
    if command.apply(each, entry.is_folder()) == entry.mode { parts.push_unique(each & 0o7700) }
  }

  parts
}

// Returns all the modes that fit the command, and give the group and others nothing.
pub fn closed_origins(entry: Entry, command: Change) -> List<Mode> {
  var origins = List<Mode>()
  for part in 0..0o100 {
    closed: Mode = part * 0o100
    if command.apply(closed, entry.is_folder()) == entry.mode { origins.push(closed) }
  }

  origins
}
