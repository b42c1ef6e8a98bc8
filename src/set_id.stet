// Decides whether a file may get a set-ID bit back. None of this holds for a folder's bits.
//
// It takes two things. The file has to be the one that was listed, which `Ledger.new` decides from
// times and `find_swapped` from inodes. And a listing that can't be forged has to have the bit,
// which `Record.withheld` decides. Relatives never suggest one, and restore.sh checks the file
// again.
import ./bursts { Burst }
import ./listing { Item }
import ./mode { Mode, set_id_bits }
import ./placement { Placed }
import ./promises { is_vouched_for }
import ./subject { Subject }
import ./testimony { Listed, Testimony }
import ./tree { Entry, Id, Identity, Tree }

fn makes_set_id(listed: Mode, entry: Entry) -> Bool {
  (listed & set_id_bits) != 0 and not entry.is_folder()
}

// Returns the listed mode without the set-ID bits that the file no longer has.
fn disarmed(listed: Mode, entry: Entry) -> Mode { listed & ~(set_id_bits & ~entry.mode) }

// Returns the files that have taken a set-ID line's path, and that the listing has at another,
// going by their inodes. `entry_for` finds the entry that's at an item's path now.
pub fn find_swapped(items: [Item], seen: Tree, entry_for: fn(Item) -> Id?) -> List<Id> {
  replaced = items.filter_map(item => {
    if (item.mode & set_id_bits) == 0 { return none }
    id = try entry_for(item)
    if (try item.inode) == seen.entries[id].inode { none } else { id }
  })

  if replaced.is_empty() { return [] }
  inodes = Set.of(items.filter_map(item => item.inode))
  replaced.filter(id => inodes.has(seen.entries[id].inode))
}

// The files that a listing or a backup has as set-ID.
pub type Ledger {
  lines: Map<Id, List<Listed>>,
  denied: Set<Id>,  // those that may have been tampered with
}

pub spec fn Ledger.can_all_be_forged(self) -> Bool { are_forgeable(@lines) }

spec fn are_forgeable(by_file: Map<Id, List<Listed>>) -> Bool {
  every _, lines in by_file { lines.all(line => line.can_be_forged) }
}

// Anyone may have written to a program while it lay open, or put another at its path. So unless
// it's intact, this takes the bits that it has lost out of the `testimonies`.
pub fn Ledger.new(
  edit testimonies: List<Testimony>,
  seen: Tree,
  listings: [Placed],
  suspects: [Burst],
  is_untouched: [Bool],
) -> Ledger {
  claim (old testimonies).any(each => not each.can_be_forged) or result.can_all_be_forged()

  spec has_safe_listing = testimonies.any(each => not each.can_be_forged)
  programs = testimonies.flat_map(testimony => programs_in(testimony, seen))
  intact = find_intact(seen, programs, listings, suspects, is_untouched)
  var lines = Map<Id, List<Listed>>(), denied = Set<Id>()
  for edit testimony in testimonies {
    invariant has_safe_listing or testimonies.all(each => each.can_be_forged)

    (source, can_be_forged) = (testimony.source, testimony.can_be_forged)
    for id, edit listed in testimony.modes {
      entry = seen.entries[id]
      for edit each in listed {
        invariant has_safe_listing or are_forgeable(lines)

        if not makes_set_id(each, entry) { continue }
        lines.get_or_insert(id, []).push_unique(Listed { mode: each, source, can_be_forged })
        if not intact.has(id) and disarmed(each, entry) != each {
          each = disarmed(each, entry)
          denied.add(id)
        }
      }
    }
  }

  Ledger { lines, denied }
}

fn programs_in(testimony: Testimony, seen: Tree) -> List<Id> {
  testimony.modes.filter_map((id, listed) => {
    if listed.any(each => makes_set_id(each, seen.entries[id])) { id } else { none }
  })
}

// Returns the `programs` that are still the files that were listed. What's listed for one name of a
// file goes for its others, so each of them has to be as it was.
fn find_intact(
  seen: Tree,
  programs: [Id],
  listings: [Placed],
  suspects: [Burst],
  is_untouched: [Bool],
) -> Set<Id> {
  swapped = Set.of(listings.flat_map(each => each.swapped.map(id => seen.entries[id].identity())))
  files = Set.of(programs.map(id => seen.entries[id].identity())).difference(swapped)
  var starts = Map<Identity, Moment>()
  for burst in suspects {
    for file in burst.ids.map(id => seen.entries[id].identity()) {
      if files.has(file) { starts[file] = burst.start }
    }
  }

  for id in programs {
    file = seen.entries[id].identity()
    start = copy starts.get(file) else continue
    if not is_intact(seen, id, start, listings, is_untouched) { _ = starts.swap_remove(file) }
  }

  Set.of(programs.filter(id => starts.has(seen.entries[id].identity())))
}

// Being in the burst isn't enough, since a link or a rename puts a file there, and renaming a
// folder puts another file at its path. So each folder above it was either spared, or last changed
// on the command's way down to it. And neither they nor it may have been written since the start.
fn is_intact(seen: Tree, id: Id, start: Moment, listings: [Placed], is_untouched: [Bool]) -> Bool {
  entry = seen.entries[id]
  entry.written < start and seen.above(id).all(above => {
    folder = seen.entries[above]
    was_spared = is_untouched[above] and not listings.any(each => each.disputes(above, seen))
    folder.written < start and (start <= folder.changed <= entry.changed or was_spared)
  })
}

// What's on record of one file's set-ID bits.
pub data Record {
  lines: List<Listed>,  // the modes that have one, just as they were given
  is_denied: Bool,      // whether one was dropped, as the file may have been tampered with
}

pub fn Ledger.record_of(self, id: Id) -> Record {
  Record { lines: copy @lines.get(id) else [], is_denied: @denied.has(id) }
}

// Adds the `stated` modes to the record, and returns the modes to believe on their word.
pub fn Record.hear(edit self, stated: [Mode], entry: Entry) -> List<Mode> {
  claim every line in @lines { line.can_be_forged or (old @lines).has(line) }
  claim every each in stated { result.has(each) }
  claim result.is_empty() == stated.is_empty()

  var believed = List<Mode>()
  for each in stated {
    believed.push(each)

    // It mustn't bring back a bit that a safe listing has, and that was dropped from there.
    if @is_denied and makes_set_id(each, entry) { believed.push(disarmed(each, entry)) }
  }

  // A statement takes the place of a forgeable listing's line, so that a step names the mode once.
  for edit line in @lines {
    if line.source is :listing and line.can_be_forged and believed.has(line.mode) {
      line.source = :statement
    }
  }

  for each in stated {
    if makes_set_id(each, entry) { @lines.push_unique(Listed.stated(each)) }
  }

  believed
}

// Returns the set-ID bits that a file's step has to go without. A listing that can be forged can't
// give one back, nor keep one on that the command may have set.
pub fn Record.withheld(self, subject: Subject) -> Mode {
  claim every former: Mode { is_vouched_for(former & ~result, subject.entry, @lines) }
  claim (result & ~set_id_bits) == 0 and (result == 0 or not subject.is_folder())
  claim (result & subject.entry.mode & ~subject.command.apply(0, false)) == 0

  if subject.is_folder() { return 0 }

  var doubted: Mode = 0, vouched: Mode = 0
  for line in @lines {
    if line.can_be_forged {
      doubted |= line.mode
    } else if subject.fits(line.mode) {
      vouched |= line.mode
    }
  }

  set_id_bits & ~vouched & (~subject.entry.mode | (doubted & subject.command.apply(0, false)))
}

// Returns the lines that have a bit that's withheld because they can be forged.
pub fn Record.unvouched(self, subject: Subject) -> List<Listed> {
  withheld = @withheld(subject)
  @lines.filter(line => line.can_be_forged and (line.mode & withheld) != 0)
}
