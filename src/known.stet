// What the members know: finds each statement's place in the tree, and the entries that it covers.
import system
import ./listing
import ./mode { Mode }
import ./placement
import ./scan { Gap }
import ./statement { Rule, Statement, Umask }
import ./tree { Id, Identity, Tree }

// It has no place if its path is where the survey couldn't look.
pub data Located { statement: Statement, place: Id? }

pub type Known {
  pub readonly statements: List<Located> = [],
  rules: Map<Id, List<Rule>> = Map(),      // by place
  links: Map<Identity, List<Id>> = Map(),  // the names of each file that has several
}

// `at` is the statement's position in the list.
pub data NoSuchEntry { at: Size }

pub fn Known.new(statements: [Statement], seen: Tree, gaps: [Gap]) -> Known {
  if statements.is_empty() { return Known {} }

  mentioned = Set.of(statements.flat_map(each => each.names))
  var children = Map<(Id, Text), Id>()
  for id, entry in seen.entries {
    if entry.parent is some(parent) and mentioned.has(entry.name) {
      children[(parent, entry.name)] = id
    }
  }

  unread = Set.of(gaps.map(gap => listing.names_in(system.raw_name_bytes(gap.path))))
  var known = Known { links: links_in(seen) }
  for at, each in statements {
    place = placement.resolve(each.names, tree.top, children)
    if place is some(id) {
      known.rules.get_or_insert(id, []).push_unique(each.rule)
    } else if not is_within_any(each.names, unread) {
      fail NoSuchEntry { at }
    }

    known.statements.push(Located { statement: each, place })
  }

  // The order of the lines has no say, even in the order of a step's reasons.
  for _, edit rules in known.rules { rules.sort_by(rule => rule.spelling()) }
  known
}

fn is_within_any(names: [Text], places: Set<List<Text>>) -> Bool {
  for size in 0..=names.size {
    if places.has(names[..size]) { return true }
  }

  false
}

fn links_in(seen: Tree) -> Map<Identity, List<Id>> {
  var first_names = Map<Identity, Id>(), links = Map<Identity, List<Id>>()
  for id, entry in seen.entries {
    first = copy first_names.get_or_insert(entry.identity(), id)
    if first != id { links.get_or_insert(entry.identity(), [first]).push(id) }
  }

  links
}

fn Known.names_of(self, seen: Tree, id: Id) -> List<Id> {
  copy @links.get(seen.entries[id].identity()) else [id]
}

// Returns the places at and above the entry that have statements, nearest first.
fn Known.places_over(self, seen: Tree, id: Id) -> List<Id> {
  var places = List<Id>(), next: Id? = id
  while next is some(place) {
    if @rules.has(place) { places.push(place) }
    next = seen.entries[place].parent
  }

  places
}

// The umasks that are stated for one path. `covers_siblings` is about the entry that was asked for.
pub data Layer { masks: List<Umask>, covers_siblings: Bool }

// What's stated of one entry, under any of its names.
pub data Said {
  modes: List<Mode> = [],
  is_private: Bool = false,
  umasks: List<List<Layer>> = [],  // for each name that has any, nearest first
}

// No statement outranks the entry's untouched siblings.
pub spec fn Said.lets_siblings_speak(self) -> Bool {
  @modes.is_empty() and not @is_private and every layers in @umasks {
    every layer in layers { layer.covers_siblings }
  }
}

pub fn Known.about(self, seen: Tree, id: Id) -> Said {
  var said = Said {}
  if @rules.is_empty() { return said }

  for name in @names_of(seen, id) {
    var layers = List<Layer>()
    for place in @places_over(seen, name) {
      var masks = List<Umask>()
      for rule in @rules.get(place) else panic("it has statements") {
        match rule {
          :mode(stated) => if place == name { said.modes.push_unique(stated) }
          :umask(mask) => masks.push(mask)
          :private => said.is_private = true
        }
      }

      covers_siblings = seen.entries[id].parent is some(folder) and seen.holds(place, folder)
      if not masks.is_empty() { layers.push(Layer { masks, covers_siblings }) }
    }

    if not layers.is_empty() { said.umasks.push_unique(layers) }
  }

  said
}

// Returns, for each statement, how many of the entries it covers.
pub fn Known.counts(self, seen: Tree, ids: [Id]) -> List<Int> {
  if @statements.is_empty() { return [] }

  var at = Map<Id, Int>(), within = Map<Id, Int>()
  for id in ids {
    names = @names_of(seen, id)
    for name in names {
      if @rules.has(name) { at.increment(name) }
    }

    for place in Set.of(names.flat_map(name => @places_over(seen, name))) {
      within.increment(place)
    }
  }

  @statements.map(each => {
    place = each.place else return 0
    (if each.statement.rule is :mode(_) { at.get(place) } else { within.get(place) }) else 0
  })
}
