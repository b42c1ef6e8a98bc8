// Puts together all that's known about an entry's former mode.
import ./backup { Twins }
import ./bursts { Burst }
import ./mode { Mode }
import ./placement { Placed }
import ./relatives { Relatives, Witness }
import ./testimony { Listed, Source, Testimony, full_trust }
import ./tree { Id, Tree }
import ./votes { Votes }

pub type Evidence {
  pub readonly is_untouched: List<Bool>,  // for each entry, whether we learn from its mode
  relatives: Relatives,
  testimonies: List<Testimony>,
  distrusted: Set<Id>,     // the entries whose present modes are in twins that we can't rely on
  denied_set_id: Set<Id>,  // the files whose listed set-ID bits were dropped
  set_id_lines: Map<Id, List<Listed>>,
}

// `suspects` are the bursts that are to be explained. `backups` has the twins' modes in each.
pub fn Evidence.new(
  seen: Tree,
  listings: [Placed],
  suspects: [Burst],
  take is_untouched: List<Bool>,
  take backups: List<Twins> = [],
) -> Evidence {
  claim result.is_untouched == old is_untouched

  // A backup is never taken to be safe from forgery, so it can't vouch for a set-ID bit.
  claim listings.any(each => not each.can_be_forged) or can_all_be_forged(result.set_id_lines)

  spec has_safe_listing = listings.any(each => not each.can_be_forged)
  var testimonies = listings.map(each => Testimony.of_listing(each, seen, suspects, is_untouched))
  distrusted = Set.of(backups.flat_map(twins => twins.distrusted.keys()))
  for twins in take backups {
    invariant has_safe_listing or testimonies.all(each => each.can_be_forged)

    testimonies.push(Testimony.of_backup(take twins.believed, seen, is_untouched))
  }

  renamed = Set.of(listings.flat_map(each => each.renamed.map(id => seen.entries[id].identity())))
  programs = testimonies
    .flat_map(testimony => set_id_files(testimony, seen))
    .filter(id => not renamed.has(seen.entries[id].identity()))
  intact = find_intact(
    seen,
    programs,
    suspects,
    folder => is_untouched[folder] and not listings.any(listing => listing.disputes(folder, seen)),
  )
  var denied_set_id = Set<Id>(), set_id_lines = Map<Id, List<Listed>>()
  for edit testimony in testimonies {
    invariant has_safe_listing or testimonies.all(each => each.can_be_forged)

    (source, can_be_forged) = (testimony.source, testimony.can_be_forged)
    for id, edit listed in testimony.modes {
      entry = seen.entries[id]
      if entry.is_folder() { continue }
      for each in listed.filter(its => (its & mode.set_id_bits) != 0) {
        invariant has_safe_listing or can_all_be_forged(set_id_lines)

        set_id_lines.get_or_insert(id, []).push_unique(Listed { mode: each, can_be_forged, source })
      }

      // Anyone may have written to a program while it lay open, so it mustn't become set-ID again.
      lost = mode.set_id_bits & ~entry.mode
      if not intact.has(id) and listed.any(each => (each & lost) != 0) {
        for edit each in listed { each &= ~lost }
        denied_set_id.add(id)
      }
    }
  }

  Evidence {
    relatives: Relatives(seen, id => is_untouched[id]),
    testimonies,
    distrusted,
    denied_set_id,
    set_id_lines,
    is_untouched,
  }
}

spec fn can_all_be_forged(set_id_lines: Map<Id, List<Listed>>) -> Bool {
  every _, lines in set_id_lines { lines.all(line => line.can_be_forged) }
}

fn set_id_files(testimony: Testimony, seen: Tree) -> List<Id> {
  testimony.modes.filter_map((id, listed) => {
    is_set_id = listed.any(each => (each & mode.set_id_bits) != 0)
    if is_set_id and not seen.entries[id].is_folder() { id } else { none }
  })
}

// Returns the `programs` that are still the files that were listed. What's listed for one name of a
// file goes for its others, so each of them has to be as it was.
fn find_intact(
  seen: Tree,
  programs: [Id],
  suspects: [Burst],
  was_spared: fn(Id) -> Bool,
) -> Set<Id> {
  var starts = Map<(Int, Int), Moment>()
  files = Set.of(programs.map(id => seen.entries[id].identity()))
  for burst in suspects {
    for file in burst.ids.map(id => seen.entries[id].identity()) {
      if files.has(file) { starts[file] = burst.start }
    }
  }

  for id in programs {
    file = seen.entries[id].identity()
    if starts.get(file) is some(start) and not is_intact(seen, id, start, was_spared) {
      _ = starts.swap_remove(file)
    }
  }

  Set.of(programs.filter(id => starts.has(seen.entries[id].identity())))
}

// Being in the burst isn't enough, since a link or a rename puts a file there, and renaming a
// folder puts another file at its path. So each folder above it was either spared, or last changed
// on the command's way down to it. And neither they nor it may have been written since the start.
fn is_intact(seen: Tree, id: Id, start: Moment, was_spared: fn(Id) -> Bool) -> Bool {
  entry = seen.entries[id]
  entry.written < start and seen.above(id).all(above => {
    folder = seen.entries[above]
    folder.written < start and (start <= folder.changed <= entry.changed or was_spared(above))
  })
}

// Returns the modes that the listings and the backups give for the entry.
pub fn Evidence.listed(self, id: Id) -> List<Listed> {
  var listed = List<Listed>()
  for testimony in @testimonies {
    for each in testimony.modes.get(id) else continue {
      listed.push(Listed {
        mode: each,
        source: testimony.source,
        can_be_forged: testimony.can_be_forged,
      })
    }
  }

  listed
}

// Whether a twin has the entry's present mode, but may just be showing the accident.
pub fn Evidence.has_distrusted_twin(self, id: Id) -> Bool { @distrusted.has(id) }

pub fn Evidence.set_id_lines_for(self, id: Id) -> List<Listed> {
  copy @set_id_lines.get(id) else []
}

pub data Opinion {
  votes: Votes,  // The weights add up to 1.
  witnesses: List<Witness>,
  listed: List<Listed>,    // from the listings, the backups and the statements, in that order
  is_denied_set_id: Bool,  // whether a listing has a set-ID bit that `listed` leaves out
  set_id_lines: List<Listed>,
}

pub fn Opinion.listed_modes(self) -> List<Mode> { @listed.map(each => each.mode) }

pub fn Opinion.modes_from(self, wanted: Source) -> List<Mode> {
  @listed.filter(each => each.source == wanted).map(each => each.mode)
}

pub fn Opinion.has_own_siblings(self) -> Bool {
  @witnesses.any(witness => witness.circle is :own_siblings)
}

// Returns the modes of the entry's untouched siblings: its owner's, if there are any.
pub fn Opinion.siblings(self) -> Votes {
  closest = @witnesses.last_where(witness => witness.circle is :siblings | :own_siblings)
  if closest is some(witness) { witness.seen } else { Votes() }
}

// Returns the modes that are too well attested to be outweighed, however the weights come out.
pub fn Opinion.attested(self) -> List<Mode> {
  if not @listed.is_empty() { return @listed_modes() }
  siblings = @siblings()
  total = siblings.total()
  siblings.items.filter(vote => 4.0 * vote.weight >= total).map(vote => vote.mode)
}

// However well its relatives agree, an entry may have been the exception.
const exception_share = 0.01

// The `stated` modes count as a listing that can be forged.
pub fn Evidence.opinion(self, seen: Tree, id: Id, stated: [Mode] = []) -> Opinion {
  claim result.listed.first_items(@listed(id).size) == @listed(id)
  claim every each in stated { result.listed.has(Listed.stated(each)) }
  claim (result.listed.size == @listed(id).size) == stated.is_empty()
  claim every line in result.set_id_lines { line.can_be_forged or @set_id_lines_for(id).has(line) }

  entry = seen.entries[id]
  relatives.Belief { votes: learned, witnesses } = take @relatives.belief(seen, id)
  var belief = learned
  exceptions = belief.with_audiences(votes.usual_audiences())
  belief.blend(exceptions, exception_share)
  belief.blend(relatives.convention(entry.role), exception_share)

  var listed = Votes(), trust = 0.0
  for testimony in @testimonies {
    modes = testimony.modes.get(id) else continue
    for each in modes { listed.add(each, testimony.trust) }
    trust = max(trust, testimony.trust)
  }

  var believed = List<Mode>(), set_id_lines = @set_id_lines_for(id)
  for each in stated {
    believed.push(each)
    if entry.is_folder() or (each & mode.set_id_bits) == 0 { continue }

    // It mustn't bring back a bit that a safe listing has, and that was dropped from there.
    if @denied_set_id.has(id) { believed.push(each & ~(mode.set_id_bits & ~entry.mode)) }
  }

  // A statement takes the place of a forgeable listing's line, so that a step names the mode once.
  for edit line in set_id_lines {
    if line.source is :listing and line.can_be_forged and believed.has(line.mode) {
      line.source = :statement
    }
  }

  for each in stated {
    if not entry.is_folder() and (each & mode.set_id_bits) != 0 {
      set_id_lines.push_unique(Listed.stated(each))
    }
  }

  for each in believed { listed.add(each, full_trust) }
  if not believed.is_empty() { trust = full_trust }
  if not listed.is_empty() { belief.blend(listed, trust) }
  if entry.role.is_secret { belief = with_doubt_about_exposure(belief) }

  Opinion {
    votes: belief,
    witnesses,
    listed: @listed(id) + believed.map(each => Listed.stated(each)),
    is_denied_set_id: @denied_set_id.has(id),
    set_id_lines,
  }
}

// A secret's own nature disputes any evidence that everyone could read or write it.
fn with_doubt_about_exposure(belief: Votes) -> Votes {
  var guarded = Votes()
  for vote in belief.items {
    if (vote.mode & mode.public_read_write) == 0 {
      guarded.add(vote.mode, vote.weight)
      continue
    }

    // The command may rule out the owner-only form, and then it may have been its group's.
    for kept in [0o7777, 0o7770, mode.owners_part] {
      guarded.add(vote.mode & kept, vote.weight / 3.0)
    }
  }

  guarded
}
