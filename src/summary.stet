// Tells the story of the accident, for the top of the plan.
import zone { Zone }
import ./accident { Accident, NotFound }
import ./backup { Backup, Standing }
import ./bursts { Burst, Pause }
import ./grade { Grade }
import ./known { Known }
import ./mode
import ./placement { Placed }
import ./quoting { quote }
import ./reach { Reach }
import ./scan { Gap }
import ./step { Step }
import ./tree { Id, Tree }

pub fn of_plan(
  seen: Tree,
  found: Accident,
  extent: Reach,
  steps: [Step],
  local: Zone,
) -> List<Text> {
  var lines = story(seen, found, extent, local)
  add_section(
    edit lines,
    "DOUBT: it paused. If what came before a pause was done on purpose, delete its lines:",
    found.hit.seams(seen).map(pause => describe_pause(seen, pause, local)),
  )
  add_section(
    edit lines,
    "DOUBT: these may be a part of it, and have no steps. To plan them, survey again at their time:",
    places(seen, extent.left_out, local),
  )
  add_section(edit lines, "Not reached:", unreached_places(seen, extent))
  add_section(
    edit lines,
    "Left out, as they changed meanwhile but not by this command:",
    places(seen, extent.strays, local),
  )
  add_section(
    edit lines,
    "Left out, as they were created since, though they may have copied a wrong mode:",
    extent.created_since.map(id => with_mode(seen, id)),
  )
  add_section(
    edit lines,
    "Other mode changes near that time:",
    found.others.filter_map(
      other => "chmod {(try other.command).spelling()}: {describe(seen, other.core, local)}"
    ),
  )
  add_section(edit lines, "Grades:", Grade.all.map(grade => {
    count = steps.count(step => step.grade == grade)
    "{grade.name.pad_end(8)} {count.with_commas().pad_start(7)}  {grade.meaning}"
  }))

  lines
}

pub fn add_section(edit lines: List<Text>, title: Str, items: [Text]) {
  if items.is_empty() { return }
  lines.extend(["", title])
  for item in items { lines.push("  {item}") }
}

fn story(seen: Tree, found: Accident, extent: Reach, local: Zone) -> List<Text> {
  var lines: List<Text> = ["Command  chmod -R {found.inference.change.spelling()}"]
  alike =
    (found.inference.rivals + found.inference.equals).first_items(4).map(each => each.spelling())
  if not alike.is_empty() { lines.push("         or perhaps {alike.join("  ")}") }

  if not found.is_striking {
    lines.push("         The modes are ordinary enough that they may have been so all along.")
  }

  last = last_hit(seen, found.hit, extent)
  lines.extend([
    "Folder   {quote(seen.path(extent.scope))}",
    "Began    {clock_time(found.hit.start, local)}",
    "Stopped  {(found.hit.end - found.hit.start).float_seconds().to_fixed(3)} s later, at or near {quote(seen.path(last))}",
    "Reached  {entries(found.hit.ids.size)}, and left {extent.unreached.size.with_commas()} in that folder untouched",
  ])
  if not extent.changed_since.is_empty() {
    lines.push(
      "         It may also have hit {entries(extent.changed_since.size)} that changed again later."
    )
  }

  lines
}

// Many entries can share the clock's last tick. One in an unfinished folder is the likeliest last.
fn last_hit(seen: Tree, hit: Burst, extent: Reach) -> Id {
  unfinished = Set.of(extent.unreached.filter_map(id => seen.entries[id].parent))
  tied = hit.ids.filter(id => seen.entries[id].changed == hit.end)
  likeliest = tied.max_by(id => {
    parent = seen.entries[id].parent else tree.top
    (unfinished.has(parent), parent, id)
  })

  likeliest else panic("a burst ends with an entry")
}

// Counts the untouched entries under the innermost folder that the command did get to.
fn unreached_places(seen: Tree, extent: Reach) -> List<Text> {
  var counts = Map<Id, Int>(), branch: Id? = none, place = extent.scope
  for id in extent.unreached {
    if id != extent.scope and not (branch is some(top) and seen.holds(top, id)) {
      branch = id
      place = seen.entries[id].parent else panic("it's below the scope")
    }

    counts.increment(place)
  }

  counts.map((folder, count) => "{entries(count)} in {quote(seen.path(folder))}")
}

pub fn of_nothing_found(seen: Tree, failure: NotFound, local: Zone) -> List<Text> {
  var lines: List<Text> = [
    "found no sign of a recursive mode change near that time. Try a wider --within.",
  ]
  add_section(
    edit lines,
    "These had their status changed then. If one of them was it, give the command with --change:",
    failure.others
      .sorted_by(burst => -burst.ids.size)
      .first_items(5)
      .map(burst => describe(seen, burst, local)),
  )
  lines
}

pub fn describe_listing(seen: Tree, found: Accident, listing: Placed) -> Text {
  if listing.echoes(found.hit, seen) {
    "{quote(listing.name)} was ignored, as it seems to have been made after the accident"
  } else {
    "{quote(listing.name)} has {entries(listing.modes.size)} of {quote(seen.path(listing.folder))}"
  }
}

pub fn of_backup(seen: Tree, found: Accident, copied: Backup) -> List<Text> {
  var lines: List<Text> = ["{quote(copied.name)} has twins of {entries(copied.size())}"]
  doubted = found.doubted_twins(copied, seen)
  for standing in [Standing.ignored, :distrusted] {
    count = doubted.count((_, its) => its == standing)
    if count == 0 { continue }
    lines.push(
      "  {standing.name} {count.with_noun("twin", "twins")} that may have been hit too, or made after the accident"
    )
    if standing is :distrusted {
      lines.push("  those are ignored, except that no step gives a right that they lack")
    }
  }

  for gap in copied.gaps {
    lines.push("  part of it couldn't be read: {describe_gap(gap)}")
  }

  lines
}

pub fn of_statements(seen: Tree, known: Known, steps: [Step]) -> List<Text> {
  counts = known.counts(seen, steps.map(step => step.id))
  List.filled_by(counts.size, at => {
    stated = known.statements[at].statement
    "{stated.wording} {quote(stated.path())}: {counts[at].with_noun("step", "steps")}"
  })
}

pub fn describe_gap(gap: Gap) -> Text { "{quote(gap.path)}: {gap.reason}" }

pub fn entries(count: Int) -> Text { count.with_noun("entry", "entries") }

fn describe(seen: Tree, burst: Burst, local: Zone) -> Text {
  "{entries(burst.ids.size)} at {quote(seen.path(burst.scope(seen)))}, {clock_time(burst.start, local)}"
}

// A folder stands for all of the `ids` that are below it.
fn places(seen: Tree, ids: [Id], local: Zone) -> List<Text> {
  if ids.is_empty() { return [] }
  Burst(seen, ids).branches(seen).map(branch => {
    "{mode.octal(seen.entries[branch.top].mode)}  {describe(seen, branch.burst, local)}"
  })
}

fn describe_pause(seen: Tree, pause: Pause, local: Zone) -> Text {
  resumed = clock_time(seen.entries[pause.next].changed, local)
  "{pause.length.float_seconds().to_fixed(3)} s before {quote(seen.path(pause.next))}, {resumed}"
}

fn with_mode(seen: Tree, id: Id) -> Text {
  "{mode.octal(seen.entries[id].mode)} {quote(seen.path(id))}"
}

fn clock_time(moment: Moment, local: Zone) -> Text { local.format("%Y-%m-%d %H:%M:%S %z", moment) }
