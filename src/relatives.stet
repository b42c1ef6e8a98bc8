// Learns what an entry's mode probably was from entries that the accident didn't touch.
//
// A belief starts from what's usual for the entry's role. Then each circle of relatives, from the
// widest to the closest, takes over a share of it, which grows with the size of that circle.
import ./mode { Mode }
import ./role { Role }
import ./tree { Entry, Id, Tree }
import ./votes { Votes }

// `max_share` leaves the wider circles a say, so that a real disagreement shows as a doubt.
pub table Circle | max_share: F64 | is_close: Bool {
  same_role      | 0.9            | false  // anywhere in the tree
  same_extension | 0.9            | false  // anywhere in the tree, with the same role
  neighbors      | 0.9            | true  // the owner's nearest entries, which show just the audience
  siblings       | 0.8            | true  // in the same folder, with the same role and extension
  own_siblings   | 0.8            | true  // those of them that have the same owner
  namesakes      | 0.45           | true  // anywhere in the tree, with the same role and name
}

// `seen` counts the circle's modes, or for neighbors their audiences.
pub data Witness { circle: Circle, seen: Votes }

pub fn Witness.count_for(self, former: Mode) -> F64 {
  @seen.weight_of(if @circle is :neighbors { votes.audience(former) } else { former })
}

pub data Belief {
  votes: Votes,              // The weights add up to 1.
  witnesses: List<Witness>,  // from the widest circle to the closest
}

// What the members of one circle have in common.
data Kinship { circle: Circle, role: Role, word: Text = "", folder: Id? = none, owner: Int? = none }

// The audiences of one owner's entries below one folder.
data Audiences { files: Votes = Votes(), folders: Votes = Votes() }

pub type Relatives {
  modes: Map<Kinship, Votes> = Map(),
  audiences: Map<Id, Map<Int, Audiences>> = Map(),  // by folder, and then by owner
}

pub fn Relatives.new(seen: Tree, is_untouched: fn(Id) -> Bool) -> Relatives {
  var relatives = Relatives {}

  // Going backward, a folder's counts are complete by the time that they're added to its parent's.
  for id, entry in reverse seen.entries {
    if is_untouched(id) { relatives.learn(entry) }
    if entry.parent is some(parent) { relatives.pass_audiences_up(id, parent) }
  }

  relatives
}

fn Relatives.learn(edit self, entry: Entry) {
  // That one program is set-ID is no reason to make another so.
  lesson = if entry.is_folder() { entry.mode } else { entry.mode & ~mode.set_id_bits }
  for circle in Circle.all {
    key = kinship(circle, entry) else continue
    if entry.role is :unread {
      for its_role in likely_roles(entry.mode) {
        @modes.get_or_insert(Kinship { ..key, role: its_role }, Votes()).add(lesson)
      }
    }

    @modes.get_or_insert(key, Votes()).add(lesson)
  }

  if entry.role.is_secret { return }
  parent = entry.parent else return
  edit owned = @audiences.get_or_insert(parent, Map()).get_or_insert(entry.owner, Audiences {})
  edit of_its_kind = if entry.is_folder() { owned.folders } else { owned.files }
  of_its_kind.add(votes.audience(entry.mode))
}

// It's the private files that we can't read, so leaving them out would slant the evidence.
fn likely_roles(its_mode: Mode) -> List<Role> {
  if (its_mode & 0o100) == 0 { [:plain] } else { [:script, :program, :library] }
}

fn Relatives.pass_audiences_up(edit self, folder: Id, parent: Id) {
  by_owner = copy @audiences.get(folder) else return
  for owner, owned in by_owner {
    edit above = @audiences.get_or_insert(parent, Map()).get_or_insert(owner, Audiences {})
    above.files.add_all(owned.files)
    above.folders.add_all(owned.folders)
  }
}

fn kinship(circle: Circle, entry: Entry) -> Kinship? {
  word = if entry.is_folder() { "" } else { role.extension(entry.name) }
  match circle {
    :same_role => Kinship { circle, role: entry.role }
    :same_extension => if word.is_empty() {
      none
    } else {
      Kinship { circle, role: entry.role, word }
    }
    :neighbors => none
    :siblings => Kinship { circle, role: entry.role, word, folder: entry.parent }
    :own_siblings => Kinship {
      circle,
      role: entry.role,
      word,
      folder: entry.parent,
      owner: entry.owner,
    }
    :namesakes => Kinship { circle, role: entry.role, word: entry.name }
  }
}

pub fn Relatives.belief(self, seen: Tree, id: Id) -> Belief {
  entry = seen.entries[id]
  var belief = Belief { votes: convention(entry.role), witnesses: [] }
  for circle in Circle.all {
    counts = @consult(circle, seen, entry) else continue
    opinion = if circle is :neighbors { belief.votes.with_audiences(counts) } else { counts }
    size = counts.total()
    belief.votes.blend(opinion, circle.max_share * size / (size + 1.0))
    belief.witnesses.push(Witness { circle, seen: counts })
  }

  belief
}

fn Relatives.consult(self, circle: Circle, seen: Tree, entry: Entry) -> Votes? {
  if kinship(circle, entry) is some(key) { return @modes.get(key) }
  if circle is not :neighbors or entry.role.is_secret { return none }

  var folder = try entry.parent
  loop {
    if @audiences.get(folder)?.get(entry.owner) is some(owned) {
      goes_by_folders =
        owned.files.is_empty() or (entry.is_folder() and not owned.folders.is_empty())
      return if goes_by_folders { owned.folders } else { owned.files }
    }

    folder = try seen.entries[folder].parent
  }
}

// What to believe when there's nothing to go by but the role.
pub fn convention(its_role: Role) -> Votes {
  var usual = Votes()
  usual.add(its_role.usual, 1.0 - its_role.other_share)
  usual.add(its_role.other, its_role.other_share)
  if its_role is :secret { usual.blend(Votes.only(0o644), 0.02) }  // Sample keys are public.
  if its_role.is_secret { usual } else { usual.with_audiences(votes.usual_audiences()) }
}
