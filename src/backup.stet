// Finds each entry's twin in a copy of the tree.
import ./mode { Mode }
import ./placement
import ./scan { Gap, Scan }
import ./tree { Id, Tree }

data Twin { mode: Mode }

pub type Backup {
  pub readonly name: Text,
  pub readonly gaps: List<Gap>,
  twins: Map<Id, Twin>,  // by the tree's entries
}

pub fn Backup.new(name: Str, copied: Scan, seen: Tree) -> Backup {
  var twins = Map<Id, Twin>()
  for at, counterpart in counterparts(copied.tree, seen) {
    id = counterpart else continue
    twins[id] = Twin { mode: copied.tree.entries[at].mode }
  }

  Backup { name, gaps: copied.gaps, twins }
}

// Returns, for each entry of the copy, the one in the tree whose twin it is.
fn counterparts(copied: Tree, seen: Tree) -> List<Id?> {
  children = seen.children()
  var found: List<Id?> = [tree.top]
  for entry in copied.below(tree.top) {
    folder = found[entry.parent else panic("it's below the top")]
    id: Id? = if folder is some(its) { children.get((its, entry.name)) } else { none }
    is_alike = id is some(its) and seen.entries[its].is_folder() == entry.is_folder()
    found.push(if is_alike { id } else { none })
  }

  found
}

// Returns how many entries have a twin, counting the top.
pub fn Backup.size(self) -> Int { @twins.size }

// Returns the twins' modes, as a listing would give them.
pub fn Backup.modes(self, seen: Tree) -> Map<Id, List<Mode>> {
  var modes = Map<Id, List<Mode>>()
  for id, twin in @twins { modes[id] = [twin.mode] }
  placement.for_all_names(modes, seen)
}
