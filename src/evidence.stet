// Puts together all that's known about an entry's former mode.
import ./mode { Mode }
import ./relatives { Relatives, Witness }
import ./tree { Id, Tree }
import ./votes { Votes }

pub data Evidence { relatives: Relatives }

pub data Opinion {
  votes: Votes,  // The weights add up to 1.
  witnesses: List<Witness>,
}

// Whether something speaks for this very entry or its folder, and not just for others like it.
pub fn Opinion.is_direct(self) -> Bool {
  @witnesses.any(witness => witness.circle is :own_siblings)
}

// However well its relatives agree, an entry may have been the exception.
const exception_share = 0.01

pub fn Evidence.opinion(self, seen: Tree, id: Id) -> Opinion {
  entry = seen.entries[id]
  relatives.Belief { votes: learned, witnesses } = take @relatives.belief(seen, id)
  var belief = learned
  exceptions = belief.with_audiences(votes.usual_audiences())
  belief.blend(exceptions, exception_share)
  belief.blend(relatives.convention(entry.role), exception_share)
  if entry.role.is_secret { belief = with_doubt_about_exposure(belief) }

  Opinion { votes: belief, witnesses }
}

// A secret's own nature disputes any evidence that everyone could read or write it.
fn with_doubt_about_exposure(belief: Votes) -> Votes {
  var guarded = Votes()
  for vote in belief.items {
    private: Mode = if (vote.mode & 0o006) != 0 { vote.mode & 0o7700 } else { vote.mode }
    guarded.add(vote.mode, vote.weight / 2.0)
    guarded.add(private, vote.weight / 2.0)
  }

  guarded
}
