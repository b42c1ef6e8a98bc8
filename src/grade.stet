// How sure a step is.
import ./evidence { Opinion }
import ./mode { Mode }
import ./role { Role }

// From the most confident to the least.
pub table Grade | meaning: Str {
  high          | "an old listing, a backup or a statement has it, or five or more untouched siblings all agree"
  medium        | "close relatives, the entry's own nature, or a stated umask or private point one way"
  low           | "there's only custom, or distant relatives, to go by"
  doubtful      | "the evidence is divided, so the more private mode was chosen"
}

const siblings_for_high = 5.0

// Returns the grade of a mode that's in no doubt. `is_stated` says whether any statement counts.
pub fn confidence(its_role: Role, opinion: Opinion, former: Mode, is_stated: Bool) -> Grade {
  is_unanimous = opinion.witnesses.any(witness => {
    count = witness.count_for(former)
    witness.circle is :own_siblings and count >= siblings_for_high and count == witness.seen.total()
  })

  if is_unanimous or opinion.listed.any(each => each.mode == former) { return :high }

  has_close_support =
    opinion.witnesses.any(witness => witness.circle.is_close and witness.count_for(former) > 0.0)
  speaks_for_itself =
    its_role is not :folder | :plain | :unread | :special and former == its_role.usual
  if is_stated or has_close_support or speaks_for_itself { :medium } else { :low }
}
