// The modes that are on record for an entry. A twin in a backup and a stated `mode` count as lines
// of a listing that can be forged, so all three have one shape here.
import ./bursts { Burst }
import ./mode { Mode }
import ./placement { Placed }
import ./tree { Id, Tree }

pub table Source | phrase: Str {
  listing        | "an old listing"
  backup         | "a backup"
  statement      | "a statement"
}

pub data Listed { mode: Mode, source: Source, can_be_forged: Bool }

pub fn Listed.stated(mode: Mode) -> Listed {
  Listed { mode, source: :statement, can_be_forged: true }
}

// What one listing or backup says, and how often we expect it to be right.
pub data Testimony { source: Source, modes: Map<Id, List<Mode>>, can_be_forged: Bool, trust: F64 }

// It leaves out the lines that may just be showing what the `suspects` did.
pub fn Testimony.of_listing(
  listing: Placed,
  seen: Tree,
  suspects: [Burst],
  is_untouched: [Bool],
) -> Testimony {
  var modes = copy listing.modes
  for burst in suspects {
    for id in listing.echoed(burst, seen) { _ = modes.swap_remove(id) }
  }

  trust = trust_in(listing.modes, seen, is_untouched)
  Testimony { source: :listing, modes, can_be_forged: listing.can_be_forged, trust }
}

pub fn Testimony.of_backup(
  take modes: Map<Id, List<Mode>>,
  seen: Tree,
  is_untouched: [Bool],
) -> Testimony {
  trust = trust_in(modes, seen, is_untouched)
  Testimony { source: :backup, modes, can_be_forged: true, trust }
}

pub const full_trust = 0.99

// A listing that's wrong about untouched entries is probably as stale about the others.
fn trust_in(modes: Map<Id, List<Mode>>, seen: Tree, is_untouched: [Bool]) -> F64 {
  checked = modes.count((id, _) => is_untouched[id])
  wrong = modes.count(
    (id, listed) => is_untouched[id] and listed.any(each => each != seen.entries[id].mode)
  )
  full_trust * (1.0 - F64(wrong) / F64(checked + 10))
}
