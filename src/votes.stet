// Modes with weights: either counts of what was seen, or shares of a belief.
import ./change { Change }
import ./mode { Mode }

pub data Vote { mode: Mode, weight: F64 }

pub type Votes { pub readonly items: List<Vote> = [] }

// A mode with less than this share of a belief is out of place.
pub const out_of_place = 0.05

pub fn Votes.new() -> Votes { Votes {} }

pub fn Votes.only(mode: Mode) -> Votes { Votes { items: [Vote { mode, weight: 1.0 }] } }

pub fn Votes.is_empty(self) -> Bool { @items.is_empty() }

pub fn Votes.total(self) -> F64 { @items.sum(vote => vote.weight) }

pub fn Votes.weight_of(self, wanted: Mode) -> F64 {
  @items.first_where(vote => vote.mode == wanted)?.weight else 0.0
}

pub fn Votes.favorite(self) -> Mode? { @items.max_by(vote => vote.weight)?.mode }

// The favorite among the modes that `command` turns into `now`.
pub fn Votes.favorite_before(self, command: Change, now: Mode, is_folder: Bool) -> Mode? {
  Votes { items: @items.filter(vote => command.apply(vote.mode, is_folder) == now) }.favorite()
}

pub fn Votes.add(edit self, mode: Mode, weight: F64 = 1.0) {
  if edit @items.first_where(vote => vote.mode == mode) is some(vote) {
    vote.weight += weight
  } else {
    @items.push(Vote { mode, weight })
  }
}

pub fn Votes.add_all(edit self, other: Votes, scale: F64 = 1.0) {
  for vote in other.items { @add(vote.mode, vote.weight * scale) }
}

// Hands `share` of this belief over to `other`, whose weights may have any total.
pub fn Votes.blend(edit self, other: Votes, share: F64) {
  for edit vote in @items { vote.weight *= 1.0 - share }
  @add_all(other, share / other.total())
}

// A mode's audience is who else may read and write, which is what a umask decides.
pub fn audience(mode: Mode) -> Mode { mode & 0o066 }

// Returns the mode that the same kind of entry would have, with the audience `shown_to`.
pub fn with_audience(mode: Mode, shown_to: Mode) -> Mode {
  // Whoever sets a special bit chooses the whole mode, and the umask has no say.
  if mode > 0o777 { return mode }

  readers = shown_to & 0o044
  writers = if (mode & 0o200) != 0 { shown_to & 0o022 } else { 0 }
  runners = if (mode & 0o100) != 0 { readers >> 2 } else { 0 }
  (mode & 0o700) | readers | writers | runners
}

// Keeps what this belief says of the owner's rights, and takes the rest from `audiences`.
pub fn Votes.with_audiences(self, audiences: Votes) -> Votes {
  var dressed = Votes()
  for vote in @items {
    for shown_to in audiences.items {
      dressed.add(with_audience(vote.mode, shown_to.mode), vote.weight * shown_to.weight)
    }
  }

  dressed
}

// The audiences of the umasks 022, 002, 077, 027, 007 and 000, and how often each is met.
const umask_shares: [(Mode, F64); 6] = [
  (0o044, 0.8),
  (0o064, 0.09),
  (0o000, 0.07),
  (0o040, 0.02),
  (0o060, 0.015),
  (0o066, 0.005),
]

pub fn usual_audiences() -> Votes {
  Votes { items: umask_shares.map(((mode, weight)) => Vote { mode, weight }) }
}

expect with_audience(0o755, 0o060) == 0o770
expect with_audience(0o444, 0o064) == 0o444
expect with_audience(0o2770, 0o044) == 0o2770
