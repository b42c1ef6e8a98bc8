// aftermath TREE --around TIME
//
// Surveys a tree after a mistaken chmod -R, and prints a plan for putting its modes back.
import cli
import io
import system
import zone { Zone }
import ./accident
import ./backup { Backup }
import ./change
import ./clues { Clues }
import ./known { Known }
import ./listing
import ./placement { Placed }
import ./plan
import ./quoting { quote }
import ./reach
import ./scan { Scan }
import ./script
import ./statement { Statement }
import ./summary
import ./tree { Tree }
import ./when

// The survey changes nothing, and runs nothing that could.
claim never uses files except [files.read]
claim never uses programs

// Finds how far a mistaken chmod -R got, and prints a plan to undo it. It changes nothing.
data Options {
  tree: cli.File,
  around: Text,             // roughly when: 14:30, "2027-01-08 14:30", "20m ago" or now
  within: Duration = 1h,    // how far off that time may be
  change: cli.AnyText?,     // chmod's argument, if you know it, such as 777 or go+w
  listing: List<cli.File>,  // a listing from before, by ls -lR, find -ls or tar -tv
  backup: List<cli.File>,   // a copy of the tree from before, such as last night's
  known: List<cli.File>,    // what the members know, in lines such as: umask 077 ann
  ignore_births: Bool,      // for an overlay, where chmod gives a file a new birth time
}

Options is cli.Cli {
  tree as "TREE",
  around as "--around TIME",
  change as "--change MODE",
  listing as "--listing FILE",
  backup as "--backup FOLDER",
  known as "--known FILE"
}

table Outcome   | exit_code: u8 {
  planned       | 0
  nothing_found | 1
  bad_input     | 2
  incomplete    | 3  // Part of the tree couldn't be read.
  output_lost   | 4
}

data BadInput { message: Text }

fn main() -> u8 {
  options = cli.read<Options>("aftermath") catch e { return cli.report(e) }
  outcome = run(options) catch failure {
    tell(match failure {
      BadInput(problem) => problem.message
      io.Error(reason) => "{reason}"
      zone.UnknownZone(reason) => "{reason}"
    })

    Outcome.bad_input
  }

  outcome.exit_code
}

fn tell(message: Str) { io.print_error("aftermath: {message}") }

fn read_clues(options: Options, local: Zone) -> Clues {
  span = when.parse(options.around, local, Clock.now()) else fail BadInput {
    message: `--around takes a time such as 14:30, "2027-01-08 14:30" or "20m ago"`,
  }

  if options.within < 0s { fail BadInput { message: "--within can't be negative" } }
  slack = (span.latest - span.earliest) / 2
  var clues = Clues { around: span.earliest + slack, within: options.within + slack }
  if options.change is some(spelling) {
    clues.command = change.parse(spelling.text()) else fail BadInput {
      message: "--change takes a mode such as 777 or go+w. Write a bare +x as a+x, or as the umask had it",
    }
  }

  clues
}

fn read_listing(file: cli.File, seen: Tree, top: Str) -> Placed {
  parsed = listing.parse(io.reader(file.path()).read_all())
  stat = io.stat(file.path()) else fail io.error(file.path(), :missing)
  placement.place(parsed, file.text(), stat.modified.moment(), seen, top) else fail BadInput {
    message: if parsed.items.is_empty() {
      "{quote(file.text())} isn't a listing of modes"
    } else {
      "can't tell which part of the tree {quote(file.text())} lists"
    },
  }
}

// A gap in a backup only leaves us with less evidence, so it doesn't make the survey incomplete.
fn read_backup(folder: cli.File, seen: Tree) -> Backup {
  called = "the backup {quote(folder.text())}"
  copied = scan.read_statuses(folder.path()) catch e {
    fail BadInput { message: "{called} can't be read: {e.reason}" }
  }

  found = Backup(folder.text(), copied, seen)
  if found.size() > 1 { return found }

  var message = "nothing below the tree's top has a twin in {called}"
  if found.gaps.first() is some(gap) {
    message.add(", where we couldn't read {summary.describe_gap(gap)}")
  }

  fail BadInput { message }
}

// `source` gives the file and the line's number.
data Sourced { statement: Statement, source: Text }

fn read_statements(files: [cli.File]) -> List<Sourced> {
  var statements = List<Sourced>()
  for file in files {
    var number = 0
    io.reader(file.path()).each_line(line => {
      number += 1
      source = "{quote(file.text())}, line {number}"
      parsed = statement.parse(line) catch problem {
        fail BadInput { message: "{source}: {problem.message}" }
      }

      if parsed is some(stated) { statements.push(Sourced { statement: stated, source }) }
    })
  }

  statements
}

fn locate(statements: [Sourced], scanned: Scan) -> Known {
  Known(statements.map(each => each.statement), scanned.tree, scanned.gaps) catch missing {
    slip = statements[missing.at]
    fail BadInput {
      message: "{slip.source}: {quote(slip.statement.path())} isn't an entry that was surveyed",
    }
  }
}

fn run(options: Options) -> Outcome {
  // If part of the tree couldn't be read, the exit code never says that all is well.
  claim every scanned: Scan {
    if succeeds and scan.read returned scanned and not scanned.gaps.is_empty() {
      result is :incomplete | :output_lost
    }
  }

  local = zone.local(system.time_zone())
  var clues = read_clues(options, local)
  statements = read_statements(options.known)
  top = io.real_path(options.tree.path())
  scanned = scan.read(options.tree.path(), top, not options.ignore_births)
  clues.listings = options.listing.map(file => read_listing(file, scanned.tree, top))
  clues.backups = options.backup.map(folder => read_backup(folder, scanned.tree))
  outcome = survey(scanned, top, clues, locate(statements, scanned), local)
  if scanned.gaps.is_empty() or outcome is :output_lost { return outcome }

  tell(
    "the survey is incomplete, as {scanned.gaps.size.with_noun("place", "places")} couldn't be read, such as {summary.describe_gap(scanned.gaps[0])}"
  )
  :incomplete
}

// What's `known` is no clue, since it has no say in which accident is found.
fn survey(scanned: Scan, top: Str, clues: Clues, known: Known, local: Zone) -> Outcome {
  seen = scanned.tree
  found = accident.find(seen, clues) catch failure {
    tell(summary.of_nothing_found(seen, failure, local).join("\n"))
    return :nothing_found
  }

  extent = reach.measure(seen, found)
  steps = plan.make(seen, found, extent, known)

  var lines: List<Text> = [
    "A plan to restore the modes in {quote(top)}. None of it has been applied.",
    "Read it and edit it. Then `sh PLAN medium`, say, applies the grades down to medium.",
    "",
  ]
  if found.is_contested { lines.extend(["DOUBT: {contested}.", ""]) }
  lines.append(summary.of_plan(seen, found, extent, steps, local))
  summary.add_section(
    edit lines,
    "Listings:",
    clues.listings.map(placed => summary.describe_listing(seen, found, placed)),
  )
  summary.add_section(
    edit lines,
    "Backups:",
    clues.backups.flat_map(each => summary.of_backup(seen, found, each)),
  )
  summary.add_section(
    edit lines,
    "Statements, and the steps that they cover:",
    summary.of_statements(seen, known, steps),
  )
  summary.add_section(
    edit lines,
    "INCOMPLETE: these couldn't be read. Survey again with more rights, or once they're restored:",
    scanned.gaps.map(gap => summary.describe_gap(gap)),
  )

  io.with_stdout(add => script.write(seen, top, found.hit.end, lines, steps, add)) catch e {
    tell("the plan was cut short: {e}")
    return :output_lost
  }

  doubtful = steps.count(step => step.grade is :doubtful)
  tell(
    "chmod -R {found.inference.change.spelling()} on {quote(seen.path(extent.scope))}: planned {summary.entries(steps.size)}, {doubtful.with_commas()} doubtful"
  )
  if not extent.left_out.is_empty() {
    tell(
      "left out {summary.entries(extent.left_out.size)} that may have been hit too. The plan says where"
    )
  }

  if found.is_contested { tell(contested) }
  :planned
}

const contested = "another mode change near that time could be the accident. To choose, narrow --around and --within"
