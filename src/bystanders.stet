// Tells a chmod's work from the bystanders in its burst.
//
// chown, mv and touch change status times too. If their entries were taken for the chmod's, we'd
// look for a command that leaves 644 alone and yet makes 777, and find o+g or nothing.
import ./bursts { Burst }
import ./change { Change }
import ./evidence { Evidence }
import ./inference { Observations }
import ./inverse { Inverse }
import ./suspicion
import ./tree { Id, Tree }

pub data Work { burst: Burst, command: Change, observed: Observations }

// Whatever changed their times is taken to be as likely as the commonest chmod.
fn cost_as_bystanders(observed: Observations) -> F64 {
  inference.least_rarity + observed.cost(change.nothing())
}

// Returns the chmod's part of the burst, if that and bystanders explain the modes better than one
// command does. `observed` is the whole burst, and `for_all` is the command that suits it best.
pub fn set_aside(
  seen: Tree,
  burst: Burst,
  observed: Observations,
  for_all: Change?,
  given: Change?,
  evidence: Evidence,
) -> Work? {
  odd = observed.odd_ids()
  if odd.is_empty() { return none }

  var best: Work? = none
  var least = if for_all is some(its) { observed.cost(its) } else { cost_as_bystanders(observed) }
  guesses: List<Change> = if given is some(its) {
    [its]
  } else {
    inference.observe(seen, odd, evidence).guesses()
  }

  for guess in guesses {
    ids = part_that_shows(seen, burst, Inverse(guess), Set.of(odd))
    if ids.size == burst.ids.size or not ids.any(id => seen.entries[id].is_folder()) { continue }

    own = inference.observe(seen, ids, evidence)
    command = (if given is none { own.infer()?.change } else { given }) else continue
    if not own.are_striking(command) { continue }

    part = Set.of(ids)
    rest = inference.observe(seen, burst.ids.filter(id => not part.has(id)), evidence)

    // One command can leave odder modes in one place than another, and the rest aren't bystanders.
    if for_all is some(its) and rest.altered_by(its) > 0 and rest.gain(its) > inference.margin {
      continue
    }

    cost = own.cost(command) + cost_as_bystanders(rest)
    if cost < least {
      least = cost
      best = Work { burst: Burst(seen, ids), command, observed: own }
    }
  }

  best
}

// A bystander may fit the command by chance, as any folder fits 755. So unless they're few, we take
// just the odd modes that fit, a folder that was changed ahead of one, as chown never does, and all
// of a folder that has one and holds nothing that doesn't fit.
fn part_that_shows(seen: Tree, burst: Burst, inverse: Inverse, odd: Set<Id>) -> List<Id> {
  fitting = burst.ids.filter(id => inverse.explains(seen.entries[id]))
  if suspicion.share_that_fits(seen, burst.ids, inverse) >= suspicion.nearly_all { return fitting }

  misfits = burst.ids.filter(id => not inverse.explains(seen.entries[id])).sorted()
  signs = fitting.filter(id => odd.has(id)).sorted()
  entered = Set.of(signs.filter_map(id => {
    folder = try seen.entries[id].parent
    if seen.entries[folder].changed < seen.entries[id].changed { folder } else { none }
  }))

  var ids = List<Id>(), whole: Id? = none
  for id in fitting.sorted() {
    if whole is some(top) and seen.holds(top, id) {
      ids.push(id)
    } else if holds_any(seen, id, signs) and not holds_any(seen, id, misfits) {
      whole = id
      ids.push(id)
    } else if odd.has(id) or entered.has(id) {
      ids.push(id)
    }
  }

  ids
}

fn holds_any(seen: Tree, folder: Id, sorted_ids: [Id]) -> Bool {
  next = sorted_ids.get(sorted_ids.partition_point(id => id < folder))
  next is some(id) and seen.holds(folder, id)
}
