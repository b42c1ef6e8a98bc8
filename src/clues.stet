// What the user remembers of the accident, or has kept from before it.
import ./backup { Backup }
import ./bursts { Burst }
import ./change { Change }
import ./placement { Placed }
import ./tree { Id, Tree }

pub data Clues {
  around: Moment,
  within: Duration,
  command: Change? = none,
  listings: List<Placed> = [],
  backups: List<Backup> = [],
}

// Whether a listing or a backup gives the entry a mode that isn't today's.
pub fn Clues.dispute(self, id: Id, seen: Tree) -> Bool {
  @listings.any(each => each.disputes(id, seen)) or @backups.any(each => each.disputes(id, seen))
}

pub fn Clues.distance_to(self, burst: Burst) -> Duration {
  max(0s, max(burst.start - @around, @around - burst.end))
}

// Whether some of the burst is within the time that the user gave.
pub fn Clues.allow(self, burst: Burst) -> Bool { @distance_to(burst) <= @within }
