// Decides which of the statements about an entry count, and what they leave of the other evidence.
import ./change { Change }
import ./choice { Candidate }
import ./evidence { Opinion }
import ./known { Said }
import ./mode { Mode }
import ./statement { Rule }
import ./tree { Entry }

pub data Ruling {
  supported: List<Candidate>,  // the modes that the evidence speaks for
  attested: List<Mode>,        // the modes that can't be outweighed
  rules: List<Rule> = [],      // the statements that count
  misfits: List<Rule> = [],    // those that would count, if they fitted the command
}

pub spec fn all_lead_to(entry: Entry, command: Change, candidates: [Candidate]) -> Bool {
  every each in candidates { command.apply(each.mode, entry.is_folder()) == entry.mode }
}

// `opinion` has heard the stated modes that fit, and `supported` has the modes that it speaks for.
pub fn Ruling.new(
  said: Said,
  entry: Entry,
  opinion: Opinion,
  command: Change,
  take supported: List<Candidate>,
) -> Ruling {
  var heard = Ruling { supported, attested: opinion.attested() }
  for stated in said.modes {
    heard.note(:mode(stated), command.apply(stated, entry.is_folder()) == entry.mode)
  }

  heard
}

fn Ruling.note(edit self, rule: Rule, fits: Bool) {
  if fits { @rules.push_unique(rule) } else { @misfits.push_unique(rule) }
}
