// Works back from a mode that's seen now to the modes that a change turns into it.
import ./change { Change }
import ./choice { Candidate }
import ./mode { Mode }
import ./tree { Entry }
import ./votes { Votes }

// Of all the modes that lead to one result: the most private, and the bits in which they differ.
data Origins { most_private: Mode, erased: Mode }

pub type Inverse {
  pub readonly change: Change,
  origins: Map<(Mode, Bool), Origins>,  // by the result, and whether it's a folder's
}
  claim every key, each in @origins { @change.apply(each.most_private, key.1) == key.0 }

pub fn Inverse.new(take change: Change) -> Inverse {
  claim result.change == old change

  var origins = Map<(Mode, Bool), Origins>()
  for is_folder in [false, true] {
    for former in 0..=0o7777 {
      key = (change.apply(former, is_folder), is_folder)
      edit so_far = origins.get_or_insert(key, Origins { most_private: former, erased: 0 })
      so_far.erased |= so_far.most_private ^ former
      if mode.exposure(former, is_folder) < mode.exposure(so_far.most_private, is_folder) {
        so_far.most_private = former
      }
    }
  }

  Inverse { change, origins }
}

// Whether the change can have left the entry's mode.
pub fn Inverse.explains(self, entry: Entry) -> Bool {
  @origins.has((entry.mode, entry.is_folder()))
}

// Returns the modes in `belief` that the change turns into `now`, with their shares. If there are
// none, it makes some up. It's empty only if no mode at all leads to `now`.
pub fn Inverse.candidates(self, belief: Votes, now: Mode, is_folder: Bool) -> List<Candidate> {
  claim every each in result { @change.apply(each.mode, is_folder) == now }

  origins = @origins.get((now, is_folder)) else return []

  // The set-ID and sticky bits that the change leaves alone are as we see them.
  var fitting = @adapted(belief, origins, origins.erased | 0o777, now, is_folder)
  if fitting.is_empty() {
    // Nothing expected a mode like this, so perhaps it was already so.
    fitting = @adapted(belief, origins, origins.erased, now, is_folder)
    if fitting.is_empty() { fitting.add(origins.most_private) }
    if @change.apply(now, is_folder) == now { fitting.add(now, fitting.total()) }
  }

  as_candidates(fitting)
}

pub fn as_candidates(weighed: Votes) -> List<Candidate> {
  total = weighed.total()
  weighed.items.map(vote => Candidate {
    mode: vote.mode,
    support: (100.0 * vote.weight / total).round().to_int_clamped(0, 100),
  })
}

// A set-group-ID folder takes after others that are, if there are any.
const adapted_share = 0.01

// Takes the bits in `free` from each mode in `belief`, and the rest from what's known of the
// origins. Returns the results that lead to `now`.
fn Inverse.adapted(
  self,
  belief: Votes,
  origins: Origins,
  free: Mode,
  now: Mode,
  is_folder: Bool,
) -> Votes {
  claim every vote in result.items { @change.apply(vote.mode, is_folder) == now }

  var fitting = Votes()
  for vote in belief.items {
    former: Mode = (vote.mode & free) | (origins.most_private & ~free)
    weight = if former == vote.mode { vote.weight } else { vote.weight * adapted_share }
    if @change.apply(former, is_folder) == now { fitting.add(former, weight) }
  }

  fitting
}
