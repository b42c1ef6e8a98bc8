// The terms in which the claims about a plan are put.
//
// They spell out their own bits, and their own test that a mode fits. If they shared the code's,
// one slip would change both.
import ./change { Change }
import ./choice { Candidate }
import ./mode { Mode }
import ./step { Step }
import ./subject { Subject }
import ./testimony { Listed }
import ./tree { Entry }

// The command turns `former` into the mode that's seen now.
pub spec fn leads_to(subject: Subject, former: Mode) -> Bool {
  subject.command.apply(former, subject.entry.is_folder()) == subject.entry.mode
}

pub spec fn all_lead_to(subject: Subject, candidates: [Candidate]) -> Bool {
  every each in candidates { leads_to(subject, each.mode) }
}

pub spec fn is_closed(its_mode: Mode) -> Bool { (its_mode & 0o077) == 0 }

// If another mode was in the running, the step is marked, and that mode isn't the more private.
pub spec fn is_cautious(step: Step, is_folder: Bool) -> Bool {
  every each in step.candidates {
    mode.exposure(step.former, is_folder) <= mode.exposure(each.mode, is_folder)
      and (each.mode == step.former or step.grade is :doubtful)
  }
}

// If `other` could have been the entry's mode, the step proposes it, or else is marked and proposes
// one that's more private.
pub spec fn heeds(step: Step, other: Mode, entry: Entry, command: Change) -> Bool {
  command.apply(other, entry.is_folder()) != entry.mode
    or step.former == other
    or (step.grade is :doubtful
      and mode.exposure(step.former, entry.is_folder()) <= mode.exposure(other, entry.is_folder()))
}

// Each set-ID bit that the mode would add to a file is in a listing that can't be forged.
pub spec fn is_vouched_for(former: Mode, entry: Entry, lines: [Listed]) -> Bool {
  entry.is_folder() or every bit in [0o4000, 0o2000] {
    if (former & ~entry.mode & bit) != 0 {
      lines.any(line => not line.can_be_forged and (line.mode & bit) != 0)
    }
  }
}

// Others may read or write a secret only if the command rules out its mode without those rights.
pub spec fn keeps_secret(former: Mode, entry: Entry, command: Change) -> Bool {
  not entry.role.is_secret
    or (former & 0o006) == 0
    or command.apply(former & ~0o006, entry.is_folder()) != entry.mode
}

// The group and others get a right only if the command rules out every mode that gives them none.
pub spec fn shuts_others_out(former: Mode, entry: Entry, command: Change) -> Bool {
  (former & 0o077) == 0 or every other: Mode {
    (other & 0o077) != 0 or command.apply(other, entry.is_folder()) != entry.mode
  }
}
