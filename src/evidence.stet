// Puts together all that's known about an entry's former mode.
import ./backup { Twins }
import ./bursts { Burst }
import ./mode { Mode }
import ./placement { Placed }
import ./relatives { Relatives, Witness }
import ./set_id { Ledger, Record }
import ./testimony { Listed, Source, Testimony, full_trust }
import ./tree { Id, Tree }
import ./votes { Votes }

pub type Evidence {
  pub readonly is_untouched: List<Bool>,  // for each entry, whether we learn from its mode
  relatives: Relatives,
  testimonies: List<Testimony>,
  distrusted: Set<Id>,  // the entries whose present modes are in twins that we can't rely on
  set_ids: Ledger,
}

// `suspects` are the bursts that are to be explained. `backups` has the twins' modes in each.
pub fn Evidence.new(
  seen: Tree,
  listings: [Placed],
  suspects: [Burst],
  take is_untouched: List<Bool>,
  take backups: List<Twins> = [],
) -> Evidence {
  claim result.is_untouched == old is_untouched

  // A backup is never taken to be safe from forgery, so it can't vouch for a set-ID bit.
  claim listings.any(each => not each.can_be_forged) or result.set_ids.can_all_be_forged()

  spec has_safe_listing = listings.any(each => not each.can_be_forged)
  var testimonies = listings.map(each => Testimony.of_listing(each, seen, suspects, is_untouched))
  distrusted = Set.of(backups.flat_map(twins => twins.distrusted.keys()))
  for twins in take backups {
    invariant has_safe_listing or testimonies.all(each => each.can_be_forged)

    testimonies.push(Testimony.of_backup(take twins.believed, seen, is_untouched))
  }

  set_ids = Ledger(edit testimonies, seen, listings, suspects, is_untouched)
  relatives = Relatives(seen, id => is_untouched[id])
  Evidence { is_untouched, relatives, testimonies, distrusted, set_ids }
}

// Returns the modes that the listings and the backups give for the entry.
pub fn Evidence.listed(self, id: Id) -> List<Listed> {
  var listed = List<Listed>()
  for testimony in @testimonies {
    for each in testimony.modes.get(id) else continue {
      listed.push(Listed {
        mode: each,
        source: testimony.source,
        can_be_forged: testimony.can_be_forged,
      })
    }
  }

  listed
}

// Whether a twin has the entry's present mode, but may just be showing the accident.
pub fn Evidence.has_distrusted_twin(self, id: Id) -> Bool { @distrusted.has(id) }

pub fn Evidence.set_id_record(self, id: Id) -> Record { @set_ids.record_of(id) }

pub data Opinion {
  votes: Votes,  // The weights add up to 1.
  witnesses: List<Witness>,
  listed: List<Listed>,  // from the listings, the backups and the statements, in that order
  set_id: Record,
}

pub fn Opinion.listed_modes(self) -> List<Mode> { @listed.map(each => each.mode) }

pub fn Opinion.modes_from(self, wanted: Source) -> List<Mode> {
  @listed.filter(each => each.source == wanted).map(each => each.mode)
}

pub fn Opinion.has_own_siblings(self) -> Bool {
  @witnesses.any(witness => witness.circle is :own_siblings)
}

// Returns the modes of the entry's untouched siblings: its owner's, if there are any.
pub fn Opinion.siblings(self) -> Votes {
  closest = @witnesses.last_where(witness => witness.circle is :siblings | :own_siblings)
  if closest is some(witness) { witness.seen } else { Votes() }
}

// Returns the modes that are too well attested to be outweighed, however the weights come out.
pub fn Opinion.attested(self) -> List<Mode> {
  if not @listed.is_empty() { return @listed_modes() }
  siblings = @siblings()
  total = siblings.total()
  siblings.items.filter(vote => 4.0 * vote.weight >= total).map(vote => vote.mode)
}

// However well its relatives agree, an entry may have been the exception.
const exception_share = 0.01

// The `stated` modes count as a listing that can be forged.
pub fn Evidence.opinion(self, seen: Tree, id: Id, stated: [Mode] = []) -> Opinion {
  claim result.listed.first_items(@listed(id).size) == @listed(id)
  claim every each in stated { result.listed.has(Listed.stated(each)) }
  claim (result.listed.size == @listed(id).size) == stated.is_empty()
  claim every line in result.set_id.lines {
    line.can_be_forged or @set_id_record(id).lines.has(line)
  }

  entry = seen.entries[id]
  relatives.Belief { votes: learned, witnesses } = take @relatives.belief(seen, id)
  var belief = learned
  exceptions = belief.with_audiences(votes.usual_audiences())
  belief.blend(exceptions, exception_share)
  belief.blend(relatives.convention(entry.role), exception_share)

  var listed = Votes(), trust = 0.0
  for testimony in @testimonies {
    modes = testimony.modes.get(id) else continue
    for each in modes { listed.add(each, testimony.trust) }
    trust = max(trust, testimony.trust)
  }

  var set_id = @set_id_record(id)
  believed = set_id.hear(stated, entry)
  for each in believed { listed.add(each, full_trust) }
  if not believed.is_empty() { trust = full_trust }
  if not listed.is_empty() { belief.blend(listed, trust) }
  if entry.role.is_secret { belief = with_doubt_about_exposure(belief) }

  Opinion {
    votes: belief,
    witnesses,
    listed: @listed(id) + believed.map(each => Listed.stated(each)),
    set_id,
  }
}

// A secret's own nature disputes any evidence that everyone could read or write it.
fn with_doubt_about_exposure(belief: Votes) -> Votes {
  var guarded = Votes()
  for vote in belief.items {
    if (vote.mode & mode.public_read_write) == 0 {
      guarded.add(vote.mode, vote.weight)
      continue
    }

    // The command may rule out the owner-only form, and then it may have been its group's.
    for kept in [0o7777, 0o7770, mode.owners_part] {
      guarded.add(vote.mode & kept, vote.weight / 3.0)
    }
  }

  guarded
}
