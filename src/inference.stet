// Infers which chmod command left a set of entries as they are now.
//
// Each command has a cost, in nats: how unlikely it is that anyone would type it, plus how unlikely
// it is to turn the modes that the evidence expects into those that we see. The cheapest one wins.
import ./change { Change, Clause, Rights }
import ./evidence { Evidence }
import ./mode { Mode }
import ./role { Role }
import ./tree { Id, Tree }
import ./votes { Votes }

// Entries with the same owner, role, mode and listed modes. They aren't independent witnesses, so a
// group's weight only grows with the logarithm of its size.
type Group {
  now: Mode,
  is_folder: Bool,
  members: List<Id>,
  weight: F64,
  expected: List<Votes>,  // their former modes, under each guess at their umask
}

// The affected entries may have had a umask of their own, which distant relatives don't show. If we
// ignored that, we'd blame the command for a private home, and "restore" it to a public one.
data UmaskGuess { audience: Mode?, cost: F64 }

// The first is the umask that the relatives show.
fn umask_guesses() -> List<UmaskGuess> {
  others = votes.usual_audiences().items
    .map(vote => UmaskGuess { audience: vote.mode, cost: 1.0 - vote.weight.ln() })
  [UmaskGuess { audience: none, cost: 0.0 }] + others
}

pub type Observations { groups: List<Group>, umasks: List<UmaskGuess> }

const samples_per_group = 32

// The search takes time for each group, and a few owners' say is as good as a thousand's.
const owner_buckets = 8

pub fn observe(seen: Tree, ids: [Id], evidence: Evidence) -> Observations {
  var alike = Map<(Int, Role, Mode, List<Mode>), List<Id>>()
  for id in ids {
    entry = seen.entries[id]
    listed = evidence.listed(id).map(each => each.mode)
    alike.get_or_insert((entry.owner % owner_buckets, entry.role, entry.mode, listed), []).push(id)
  }

  Observations {
    groups: alike.map((_, members) => group_of(seen, members, evidence)),
    umasks: umask_guesses(),
  }
}

fn group_of(seen: Tree, members: [Id], evidence: Evidence) -> Group {
  first = seen.entries[members[0]]
  count = min(members.size, samples_per_group)
  var direct = Votes(), indirect = Votes()
  for sample in 0..count {
    opinion = evidence.opinion(seen, members[sample * members.size / count])

    // A folder's siblings don't count, since it may be just where another umask begins.
    ignores_umask = first.role.is_secret
      or not opinion.listed.is_empty()
      or (opinion.has_own_siblings() and not first.is_folder())
    edit sum = if ignores_umask { direct } else { indirect }
    sum.add_all(opinion.votes, 1.0 / F64(count))
  }

  expected = umask_guesses().map(umask => {
    var under_umask = copy direct
    if umask.audience is some(audience) {
      under_umask.add_all(indirect.with_audiences(Votes.only(audience)), 0.9)
      under_umask.add_all(indirect, 0.1)
    } else {
      under_umask.add_all(indirect)
    }

    under_umask
  })

  Group {
    now: first.mode,
    is_folder: first.is_folder(),
    members,
    weight: 1.0 + F64(members.size).ln(),
    expected,
  }
}

// The chance of a former mode that nothing suggested, and of an entry that some other command
// changed at the same time.
const chance_of_oddity = 1e-5
const chance_of_stray = 1e-8

// Whatever made one member unusual may have made them all so, as a program that writes them does.
const cost_of_shared_quirk = 3.0

fn Group.surprise(self, command: Change, umask: Size) -> F64 {
  // Nearly every command leaves its own results alone, which is a quick test of what it can make.
  if command.apply(@now, @is_folder) != @now { return -@weight * chance_of_stray.ln() }

  var chance = 0.0
  for vote in @expected[umask].items {
    // A near miss counts for a little, which leads the search toward a second clause.
    wrong_bits = u16(command.apply(vote.mode, @is_folder) ^ @now).count_ones()
    chance += vote.weight * if wrong_bits == 0 { 1.0 } else { chance_of_oddity / F64(wrong_bits) }
  }

  for_one = -chance.ln()
  min(@weight * for_one, for_one + cost_of_shared_quirk)
}

fn Observations.surprise_with_umask(self, command: Change, umask: Size) -> F64 {
  @umasks[umask].cost + @groups.sum(group => group.surprise(command, umask))
}

fn Observations.surprise(self, command: Change) -> F64 {
  var least = F64.infinity()
  for umask in 0..@umasks.size { least = min(least, @surprise_with_umask(command, umask)) }
  least
}

// How much better `command` explains the modes than their having been so all along.
pub fn Observations.gain(self, command: Change) -> F64 {
  @surprise_with_umask(change.nothing(), 0) - @surprise_with_umask(command, 0)
}

// Roughly how many of the entries had another mode before, supposing that `command` was run.
pub fn Observations.altered_by(self, command: Change) -> Int {
  @groups.sum(group => if group.favorite(command) == group.now { 0 } else { group.members.size })
}

// Returns the entries whose modes are out of place.
pub fn Observations.odd_ids(self) -> List<Id> {
  @groups
    .filter(group => group.expected[0].weight_of(group.now) < votes.out_of_place)
    .flat_map(group => group.members)
}

// Returns commands to try, for entries that may not all be one command's work: the best for them
// all, and the number that the largest group has.
pub fn Observations.guesses(self) -> List<Change> {
  var guesses = List<Change>()
  if @infer() is some(inferred) { guesses.push(inferred.change) }
  if @groups.max_by(group => group.members.size) is some(largest) {
    guesses.push_unique(:number(largest.now, false))
  }

  guesses
}

// Whether no ordinary umask could account for the modes either.
pub fn Observations.are_striking(self, command: Change) -> Bool {
  @call_for(command, besides: change.nothing())
}

// Whether `command` explains the modes so much better than one that's known to have been run, that
// it was probably run as well.
pub fn Observations.call_for(self, command: Change, besides: Change) -> Bool {
  @surprise(besides) > @surprise(command) + rarity(command)
}

pub data Inference {
  change: Change,
  equals: List<Change> = [],  // These fit about as well, and suggest the same former modes.
  rivals: List<Change> = [],  // These fit about as well, and suggest others.
}

data Costed { change: Change, cost: F64 }

pub const least_rarity = 4.0
const max_clauses = 3
const beam_width = 4

// A command that's at least a fifth as likely as the best one fits about as well.
pub const margin = 1.61

// Returns none if the modes look as if they hadn't been changed.
pub fn Observations.infer(self) -> Inference? {
  claim if result is some(inferred) { @altered_by(inferred.change) > 0 }

  cost_of_nothing = @surprise_with_umask(change.nothing(), 0)
  if cost_of_nothing <= least_rarity { return none }

  ranked = @search()
  best = ranked[0]

  // A command such as go=rX makes the usual modes likelier, so many groups of them can pay for it.
  if best.cost >= cost_of_nothing or @altered_by(best.change) <= 0 { return none }

  var inference = Inference { change: best.change }
  own_story = @favorites(best.change)
  var stories = List<List<Mode?>>()
  for other in ranked[1..] {
    if other.cost > best.cost + margin { break }
    story = @favorites(other.change)
    if story == own_story {
      inference.equals.push(other.change)
    } else if not stories.has(story) {
      stories.push(story)
      inference.rivals.push(other.change)
    }
  }

  inference
}

// Returns each group's likeliest former mode, supposing that `command` was run.
fn Observations.favorites(self, command: Change) -> List<Mode?> {
  @groups.map(group => group.favorite(command))
}

fn Group.favorite(self, command: Change) -> Mode? {
  @expected[0].favorite_before(command, @now, @is_folder)
}

// Tries every number that was seen and every single clause, and then adds clauses to the best few.
// Returns all that it tried, cheapest first.
fn Observations.search(self) -> List<Costed> {
  clauses = every_clause()
  var tried = @numbers().map(number => @costed(number))

  // The search can't find this idiom a clause at a time, since a-x alone doesn't fit the folders.
  tried.push(@costed(change.parse("a-x,a+X") else panic("it's a valid mode")))

  var stems: List<List<Clause>> = [[]]
  for _ in 0..max_clauses {
    var grown = List<Costed>()
    for stem in stems {
      for clause in clauses { grown.push(@costed(:clauses(stem + [clause]))) }
    }

    grown.sort_by(each => each.cost)
    stems = grown.first_items(beam_width)
      .filter_map(each => if each.change is :clauses(stem) { stem } else { none })
    tried.append(grown)
  }

  tried.sort_by(each => each.cost)
  tried
}

pub fn Observations.cost(self, command: Change) -> F64 { rarity(command) + @surprise(command) }

fn Observations.costed(self, take command: Change) -> Costed {
  Costed { cost: @cost(command), change: command }
}

fn Observations.numbers(self) -> List<Change> {
  var numbers = List<Change>()
  for group in @groups {
    numbers.push_unique(:number(group.now, false))
    numbers.push_unique(:number(group.now & 0o1777, false))
    numbers.push_unique(:number(group.now, true))
  }

  numbers
}

// The bits of u, g, o, go, ug, a and uo.
const whos: [Mode; 7] = [0o4700, 0o2070, 0o1007, 0o3077, 0o6770, 0o7777, 0o5707]

fn every_clause() -> List<Clause> {
  var all_rights: List<Rights> = [
    :letters(mode.set_id_bits, false),
    :letters(mode.sticky_bit, false),
    :same_as(:user),
    :same_as(:group),
  ]
  for digit in 0..8 {
    all_rights.push(:letters(digit * 0o111, false))
    if digit % 2 == 0 { all_rights.push(:letters(digit * 0o111, true)) }
  }

  var clauses = List<Clause>()
  for who in whos {
    for operator in change.Operator.all {
      for rights in all_rights {
        is_pointless = rights is :letters(bits, _)
          and bits > 0o777
          and (operator is :assign or (bits & who) == 0)
        if not is_pointless { clauses.push(Clause { who, operator, rights }) }
      }
    }
  }

  clauses
}

const common_numbers: [Mode; 14] = [
  0o777, 0o775, 0o770, 0o755, 0o750, 0o700, 0o666, 0o664, 0o660, 0o644, 0o640, 0o600, 0o444, 0,
]

// How unlikely it is that someone typed this.
fn rarity(command: Change) -> F64 {
  match command {
    :number(bits, is_exact) => least_rarity
      + if is_exact { 5.0 } else if common_numbers.has(bits) { 0.0 } else { 2.0 }
    :clauses(clauses) =>
      clauses.sum(clause => clause_rarity(clause)) + 3.0 * F64(max(clauses.size - 1, 0))
  }
}

fn clause_rarity(clause: Clause) -> F64 {
  for_who = if clause.who == 0o5707 { 2.0 } else { 0.1 * F64(u16(clause.who & 0o111).count_ones()) }
  for_operator = if clause.operator is :assign { 0.5 } else { 0.0 }
  for_rights = match clause.rights {
    :letters(0, false) => 1.0  // `go=` is another way to say `go-rwx`.
    :letters(0o777, false) => 0.8
    :letters(bits, has_capital_x) => 0.5 * F64(u16(bits & 0o3007).count_ones())
      + if has_capital_x { 0.6 } else { 0.0 }
    :same_as(_) => 2.5
  }

  least_rarity + for_who + for_operator + for_rights
}
