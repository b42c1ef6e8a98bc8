// Narrows a chosen mode. A restraint, a secret's nature or a `private` outranks the evidence,
// however that was weighed.
import ./change
import ./mode { Mode }
import ./promises { is_closed, keeps_secret, leads_to, shuts_others_out }
import ./subject { Subject }

// A reason to think that the entry's mode never changed. It's no evidence for any right that the
// entry has now, but it keeps the step from adding one.
pub type Restraint =
  | may_be_moved     // It may only have been moved or renamed.
  | distrusted_twin  // A twin has today's mode, though it may just show the accident.

// A `private` only counts here if it fits the command.
pub data Guards { is_stated_private: Bool, restraint: Restraint? }

pub fn Guards.apply(self, chosen: Mode, subject: Subject) -> Mode {
  proved require leads_to(subject, chosen)
  claim leads_to(subject, result)
  claim keeps_secret(result, subject.entry, subject.command)
  claim if @is_stated_private { shuts_others_out(result, subject.entry, subject.command) }
  claim if @restraint is not none and is_closed(subject.entry.mode) {
    shuts_others_out(result, subject.entry, subject.command)
  }

  claim (result & ~chosen & 0o077) == 0
  claim subject.is_folder() or (result & ~chosen & mode.set_id_bits) == 0
  claim mode.exposure(result, subject.is_folder()) <= mode.exposure(chosen, subject.is_folder())

  allowed = if @restraint is not none { restrained(chosen, subject) } else { chosen }
  closed: Mode = allowed & ~mode.public_read_write
  can_be_closed = subject.entry.role.is_secret and subject.fits(closed)
  former = if can_be_closed { closed } else { allowed }
  prove mode.is_within(former, allowed)
  prove mode.exposure(former, subject.is_folder()) <= mode.exposure(allowed, subject.is_folder())
  if @is_stated_private { made_private(former, subject) } else { former }
}

// Returns the restraint if `former` had to go without a right that the entry doesn't have now.
pub fn Guards.held_back_by(self, chosen: Mode, former: Mode, subject: Subject) -> Restraint? {
  if (chosen & ~former & ~subject.entry.mode) != 0 { @restraint } else { none }
}

// Takes away the rights that the entry doesn't have now, if what's left fits the command.
fn restrained(chosen: Mode, subject: Subject) -> Mode {
  proved require leads_to(subject, chosen)
  claim leads_to(subject, result)
  claim if is_closed(subject.entry.mode) {
    shuts_others_out(result, subject.entry, subject.command)
  }

  claim (result & ~chosen & 0o077) == 0
  claim subject.is_folder() or (result & ~chosen & mode.set_id_bits) == 0
  claim mode.exposure(result, subject.is_folder()) <= mode.exposure(chosen, subject.is_folder())

  narrowed: Mode = chosen & (subject.entry.mode | 0o7000)
  if subject.fits(narrowed) { return narrowed }
  if mode.is_private(subject.entry.mode) { made_private(chosen, subject) } else { chosen }
}

// The evidence may speak for no private mode that fits. Then this takes the nearest one that does.
fn made_private(chosen: Mode, subject: Subject) -> Mode {
  proved require leads_to(subject, chosen)
  claim leads_to(subject, result)
  claim shuts_others_out(result, subject.entry, subject.command)
  claim result == chosen or is_closed(result)
  claim subject.is_folder() or (result & ~chosen & mode.set_id_bits) == 0
  claim mode.exposure(result, subject.is_folder()) <= mode.exposure(chosen, subject.is_folder())

  if mode.is_private(chosen) { return chosen }

  nearest =
    subject.private_origins().min_by(each => u16(each ^ chosen).count_ones()) else return chosen
  if subject.is_folder() { return nearest }

  gained: Mode = mode.set_id_bits & ~chosen
  proof change.set_id_bits_stand_alone(subject.command, chosen, gained)
  proof change.set_id_bits_stand_alone(subject.command, nearest, gained)
  nearest & ~gained
}
