// Writes the plan as a shell script, for a person to read, edit and perhaps run.
import ./doubt { Doubt }
import ./guard { Restraint }
import ./mode { Mode, octal }
import ./quoting { quote }
import ./relatives { Witness }
import ./role { Role }
import ./statement { Rule }
import ./step { Step }
import ./tree { Entry, Tree }

// Defines a shell function for each grade.
const functions: [u8] = embed "restore.sh"

// `top` is the tree's absolute path, `stopped` is when the accident ended, and `summary` has the
// lines of the opening comment.
pub fn write<E>(
  seen: Tree,
  top: Str,
  stopped: Moment,
  summary: [Text],
  steps: [Step],
  add: fn([u8]) fails E,
) {
  // What followed a line break would be outside the comment, and would be run.
  require summary.all(line => not line.has('\n'))

  add("#!/bin/sh\n")
  for line in summary {
    add(if line.is_empty() { "#\n" } else { "# {line}\n" })
  }

  var latest = stopped
  for step in steps { latest = max(latest, seen.entries[step.id].changed) }
  add("\ntop={quote(top)}\nstopped={stopped.seconds()}\nlatest={latest.seconds()}\n\n")
  add(functions)
  add("\n# grade  kind   now  former inode path\n")
  for step in steps { add(line_for(seen, step)) }
  add("\nexit \"$skipped\"\n")
}

fn line_for(seen: Tree, step: Step) -> Text {
  entry = seen.entries[step.id]
  kind = if entry.is_folder() {
    "folder"
  } else if entry.role is :special {
    "other"
  } else {
    "file"
  }

  columns = [
    step.grade.name.pad_end(8),
    kind.pad_end(6),
    octal(entry.mode),
    octal(step.former),
    "{u64.wrap(entry.inode)}",
    quote(seen.path(step.id)),
  ]

  "{columns.join(" ")}  # {reasons(entry, step).join("; ")}\n"
}

fn reasons(entry: Entry, step: Step) -> List<Text> {
  var said = List<Text>()
  var alternatives = List<Text>()
  for each in step.candidates.sorted_by(each => -each.support) {
    if each.mode != step.former { alternatives.push_unique(octal(each.mode)) }
  }

  if not alternatives.is_empty() { said.push("or {alternatives.join(" or ")}") }
  for doubt in step.doubts { said.push(describe_doubt(doubt)) }
  if step.held_back_by is some(restraint) { said.push(describe_restraint(restraint, entry.mode)) }

  grounds = step.grounds
  for twin in grounds.other_twins {
    mention = "a backup has {octal(twin)}"
    if not said.any(each => each.starts_with(mention)) { said.push(mention) }
  }

  for rule in grounds.overruled { said.push("despite {describe_rule(rule)}") }
  for rule in grounds.followed { said.push("as in {describe_rule(rule)}") }
  if grounds.is_listed { said.push("as in an old listing") }
  if grounds.is_like_twin { said.push("as in a backup") }
  if grounds.followed.is_empty() and not grounds.is_listed and not grounds.is_like_twin {
    said.push(
      if grounds.witness is some(witness) {
        describe_witness(witness, entry.role, step.former)
      } else {
        "going by what's usual for {entry.role.plural}"
      }
    )
  }

  said
}

fn describe_doubt(doubt: Doubt) -> Text {
  match doubt {
    :changed_since => "it has changed since, so it may not have been hit"
    :other_command(theirs) => "another command that fits suggests {octal(theirs)}"
    :misfit_listing(source, listed) =>
      "{source.phrase} has {octal(listed)}, which doesn't fit the command"
    :denied_set_id => "it was set-ID, but it or a folder above it has changed since"
    :forgeable_set_id(:listing, listed) =>
      "an old listing has {octal(listed)}, but this kind of listing can be forged"
    :forgeable_set_id(:backup, twin) =>
      "a backup has {octal(twin)}, but a backup can't give a set-ID bit"
    :forgeable_set_id(:statement, stated) =>
      "{octal(stated)} is stated, but a statement can't give a set-ID bit"
    :listed_as_open(source, listed) => "{source.phrase} has {octal(listed)}"
    :disputed_umask(theirs) => "untouched siblings have {octal(theirs)}"
    :misfit_statement(rule) => "{describe_rule(rule)} doesn't fit the command"
  }
}

fn describe_restraint(restraint: Restraint, now: Mode) -> Text {
  match restraint {
    :may_be_moved => "its folder has been written since, so it may only have been moved"
    :distrusted_twin => "a backup has {octal(now)}, though it may show the accident"
  }
}

fn describe_rule(rule: Rule) -> Text { "the statement \"{rule.spelling()}\"" }

fn describe_witness(witness: Witness, its_role: Role, former: Mode) -> Text {
  whom = match witness.circle {
    :same_role => "{its_role.plural} in the tree"
    :same_extension => "{its_role.plural} with its extension"
    :neighbors => "of its owner's nearest entries"
    :siblings | :own_siblings => "{its_role.plural} beside it"
    :namesakes => "{its_role.plural} with its name"
  }

  likeness = "like {witness.count_for(former)}/{witness.seen.total()} {whom}"
  if witness.circle is :neighbors {
    "{its_role.name.replace("_", " ")}, shared {likeness}"
  } else {
    likeness
  }
}
