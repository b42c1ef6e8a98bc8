// Matches a listing's paths to the tree. It may have been made above the tree, in a folder below
// its top, or when the tree had another name.
import ./bursts { Burst }
import ./listing { Item, Listing }
import ./mode { Mode }
import ./set_id
import ./tree { Id, Identity, Tree }

pub data Placed {
  name: Text,
  saved: Moment,               // when the listing's own file was last written
  folder: Id,                  // the part of the tree that it covers
  modes: Map<Id, List<Mode>>,  // It may have several lines for one entry.
  can_be_forged: Bool,         // whether a file's name could have put a false line there
  swapped: List<Id> = [],      // what `set_id.find_swapped` made of its inodes
}

// The listing's paths that begin with `prefix` are those below `folder`.
data Alignment { prefix: List<Text>, folder: Id }

// `listed` counts the lines for what's below the folder, and `fitted` those that were matched.
data Trial {
  alignment: Alignment,
  modes: Map<Id, List<Mode>> = Map(),
  listed: Int = 0,
  fitted: Int = 0,
  is_picked_out: Bool = false,  // whether it's just one part of the listing, chosen by its names
}

// A name that's more common than this says little about where a listing belongs.
const most_namesakes = 16

// `top` is the tree's absolute path. Returns none if the listing has no one place where it fits.
pub fn place(parsed: Listing, name: Str, saved: Moment, seen: Tree, top: Str) -> Placed? {
  children = seen.children()
  trial = try best_trial(parsed.items, seen, top, children)
  swapped =
    set_id.find_swapped(parsed.items, seen, item => trial.alignment.entry_for(item, seen, children))

  // A part that only has the right names may be a copy of them, which anyone can make at home.
  Placed {
    name,
    saved,
    folder: trial.alignment.folder,
    modes: for_all_names(trial.modes, seen),
    can_be_forged: parsed.can_be_forged or trial.is_picked_out,
    swapped,
  }
}

// What's listed for one name of a file goes for its others.
pub fn for_all_names(take modes: Map<Id, List<Mode>>, seen: Tree) -> Map<Id, List<Mode>> {
  var by_file = Map<Identity, List<Mode>>()
  for id, listed in modes {
    edit merged = by_file.get_or_insert(seen.entries[id].identity(), [])
    for each in listed { merged.push_unique(each) }
  }

  for id, entry in seen.entries {
    if by_file.get(entry.identity()) is some(listed) { modes[id] = listed }
  }

  modes
}

fn best_trial(items: [Item], seen: Tree, top: Str, children: Map<(Id, Text), Id>) -> Trial? {
  // Paths that spell out the way to the top settle it, unless the top has a folder of its own name.
  at_top = attempt(items, Alignment { prefix: [], folder: tree.top }, seen, children)
  way = top.split('/').filter(part => part != "").map(part => Text(part))
  for size in reverse 1..=way.size {
    prefix = copy way.last_items(size)
    trial = attempt(items, Alignment { prefix, folder: tree.top }, seen, children)
    if trial.matched() > at_top.matched() { return trial }
  }

  guesses = likely_alignments(items, seen)
    .map(alignment => Trial {
      ..attempt(items, alignment, seen, children),
      is_picked_out: alignment.passes_over_any(items),
    })
    .sorted_by(trial => -trial.matched())
  best = guesses.first() else at_top
  if at_top.matched() >= best.matched() {
    return if at_top.is_convincing() { at_top } else { none }
  }

  // Two homes with the same files can't be told apart, and the wrong one would mislead.
  is_tied = guesses.get(1)?.matched() == best.matched()
  if best.is_convincing() and not is_tied { best } else { none }
}

fn Alignment.covers(self, item: Item) -> Bool { item.names.first_items(@prefix.size) == @prefix }

// Returns the entry at the item's path, unless just one of them is a folder.
fn Alignment.entry_for(self, item: Item, seen: Tree, children: Map<(Id, Text), Id>) -> Id? {
  if not @covers(item) { return none }
  id = try resolve(item.names[@prefix.size..], @folder, children)
  if item.is_folder == not seen.entries[id].is_folder() { none } else { id }
}

// Whether some item is neither below the prefix nor on the way to it.
fn Alignment.passes_over_any(self, items: [Item]) -> Bool {
  items.any(item => item.names.first_items(@prefix.size) != @prefix.first_items(item.names.size))
}

// The folder itself matches wherever it's put, so it isn't counted.
fn Trial.matched(self) -> Int { @modes.count((id, _) => id != @alignment.folder) }

fn Trial.is_convincing(self) -> Bool { @fitted * 3 > @listed }

fn attempt(
  items: [Item],
  alignment: Alignment,
  seen: Tree,
  children: Map<(Id, Text), Id>,
) -> Trial {
  var trial = Trial { alignment }
  for item in items {
    if not alignment.covers(item) { continue }
    is_below = item.names.size > alignment.prefix.size
    if is_below { trial.listed += 1 }

    id = alignment.entry_for(item, seen, children) else continue
    trial.modes.get_or_insert(id, []).push_unique(item.mode)
    if is_below { trial.fitted += 1 }
  }

  trial
}

pub fn resolve(names: [Text], from: Id, children: Map<(Id, Text), Id>) -> Id? {
  var id = from
  for name in names { id = try children.get((id, name)) }
  id
}

// Each item votes for the alignments that would match it to an entry of its name.
fn likely_alignments(items: [Item], seen: Tree) -> List<Alignment> {
  var namesakes = Map<Text, List<Id>>()
  for id, entry in seen.entries { namesakes.get_or_insert(entry.name, []).push(id) }

  var support = Map<Alignment, Int>()
  for item in items {
    ids = namesakes.get(item.names.last() else continue) else continue
    if ids.size > most_namesakes { continue }
    for id in ids {
      if align(item.names, id, seen) is some(alignment) { support.increment(alignment) }
    }
  }

  support.entry_list().sorted_by(each => -each.value).first_items(3).map(each => each.key)
}

// Strips the names that both paths end with. One of them has to be used up, since what's listed for
// one folder says nothing sure about another beside it.
fn align(names: [Text], id: Id, seen: Tree) -> Alignment? {
  var size = names.size, folder = id
  while size > 0 and seen.entries[folder].parent is some(parent) {
    if seen.entries[folder].name != names[size - 1] { return none }
    size -= 1
    folder = parent
  }

  Alignment { prefix: copy names[..size], folder }
}

// Whether the listing may just be showing what the burst did: it was saved afterward, and has every
// mode as it is now. Its time alone doesn't tell, as it may be a new copy of an old listing.
pub fn Placed.echoes(self, burst: Burst, seen: Tree) -> Bool {
  @saved >= burst.start
    and burst.ids.any(id => @modes.has(id))
    and burst.ids.all(id => not @disputes(id, seen))
}

// Returns the entries of the burst for which the listing may just be showing what it did. One that
// was saved while the burst went on may be from before it for some entries, and after it for
// others.
pub fn Placed.echoed(self, burst: Burst, seen: Tree) -> List<Id> {
  if @echoes(burst, seen) { return burst.ids }
  if @saved > burst.end { return [] }
  burst.ids.filter(id => seen.entries[id].changed < @saved and not @disputes(id, seen))
}

// Whether it gives the entry a mode that isn't today's.
pub fn Placed.disputes(self, id: Id, seen: Tree) -> Bool {
  @modes.get(id) is some(listed) and listed.any(each => each != seen.entries[id].mode)
}
