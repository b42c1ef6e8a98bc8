// Moving a file changes its status, as chmod does. The plan has to be as it would be without that.
import ./grade { Grade }
import ./mode { Mode }
import ./samples { Sample, noon }
import ./surveys { Given, Survey, listing_of, survey_of }

// Bob has some letters, and an empty folder.
fn club_with_letters(count: Int, their_mode: Mode = 0o600) -> Sample {
  var sample = Sample()
  for home in ["ann", "bob", "cat"] {
    sample.add("{home}/.ssh", 0o700, :secret_folder)
    sample.add("{home}/.ssh/id_rsa", 0o600, :secret)
    sample.add_many("{home}/docs/", 6, 0o644)
    sample.add("{home}/run", 0o755, :script)
    sample.add("{home}/www/index.html", 0o644)
  }

  sample.add("bob/empty", 0o755, :folder)
  for number in 0..count { sample.add("bob/letter{number}", their_mode) }
  sample
}

fn Sample.move_letters(edit self, folder: Str, at: Moment, pace: Duration = 100us) {
  for step, path in @walk("bob").filter(path => path.starts_with("bob/letter")) {
    @move(path, (folder + path.trim_prefix("bob")).trim_prefix("./"), at + pace * step)
  }
}

// When `chmod -R` of ann's home ends, if it begins at noon.
const end = noon + 12ms

// Returns none if no accident was found.
fn survey(sample: Sample, given: Given = Given { around: noon + 1m }) -> Survey? {
  survey_of(sample, given) catch _ { none }
}

fn Survey.mentions(self, word: Str) -> Bool { @comment().any(line => line.contains(word)) }

fn after(spelling: Str, letters: Int) -> Sample { club_with_letters(letters).after(spelling) }

test "private letters that are moved afterward aren't taken for the accident" {
  var sample = after("777", letters: 200)
  sample.move_letters("bob/docs", noon + 5s)
  result = survey(sample) else panic("it wasn't found")
  expect (result.command(), result.planned()) == ("777", sample.walk("ann"))
  expect not result.mentions("DOUBT")
}

test "nor for an accident, if there was none" {
  var sample = club_with_letters(20)
  sample.move_letters("bob/docs", noon)
  expect survey(sample)?.command() is none
}

test "though a chmod of just some files is found" {
  var sample = club_with_letters(0)
  for path in sample.walk("bob/docs")[1..] { sample.chmod("600", path, noon) }
  expect survey(sample)?.steps.map(step => step.former) == List.filled(6, 0o644)
}

test "letters that are moved as it happens don't disguise the command, or get steps" {
  spelling = each("g+w", "700", "go+w", "go-rwx")
  var sample = after(spelling, letters: each(5, 1))
  sample.move_letters("bob/docs", each(end, end + 300ms, noon - 20ms))
  result = survey(sample) else panic("it wasn't found")
  expect (result.command(), result.planned()) == (spelling, sample.walk("ann"))
  expect result.former("ann/docs/2.txt") == 0o644
}

test "a file that's renamed afterward isn't where it stopped" {
  var sample = after("777", letters: 0)
  sample.move("ann/docs/3.txt", "ann/docs/three.txt", end + 2s)
  result = survey(sample) else panic("it wasn't found")
  expect result.found.hit.end == end and not result.mentions("paused")
  expect result.by_path.has("ann/docs/three.txt")
}

test "moves don't make one command of two, by filling the pause between them" {
  var sample = after("g+w", letters: 9)
  sample.chmod("777", "cat", noon - 2s)
  sample.move_letters("bob/docs", noon - 2s, pace: 250ms)
  result = survey(sample, Given { within: 100ms }) else panic("it wasn't found")
  expect (result.command(), result.planned()) == ("g+w", sample.walk("ann"))
}

test "a letter's other name doesn't make it a sign of the accident" {
  var sample = after("go-rwx", letters: 1)
  sample.link("bob/letter0", "copy")
  sample.move_letters("bob/docs", end)
  sample.entry("copy").changed = end
  expect survey(sample)?.planned() == sample.walk("ann")
}

// Returns the verdicts for the files, after `chmod -R` of ann/docs and a later write there.
fn after_covered(spelling: Str, limit: Int, given: Given = Given {}) -> Set<(Mode, Grade)>? {
  var sample = club_with_letters(0)
  sample.chmod(spelling, "ann/docs", noon, limit)
  sample.write("ann/docs", noon + 1m)
  Set.of((try survey(sample, given)).by_path.filter_map((path, step) => {
    if path.ends_with(".txt") { (step.former, step.grade) } else { none }
  }))
}

test "a chmod whose folder was written since is undone if it opened, and is doubted if it closed" {
  expect after_covered("777", each(7, 3))?.keys() == [(0o644, :medium)]
  expect after_covered("go-rwx", 7)?.keys() == [(0o600, :doubtful)]
}

test "if it was interrupted too, it takes the command or a listing to tell it from a move" {
  expect after_covered("go-rwx", 4) is none
  expect after_covered("go-rwx", 4, Given { command: "go-rwx" })?.keys() == [(0o600, :doubtful)]

  before = club_with_letters(0)
  listed = Given { placed: [listing_of(before, before.modes())] }
  expect after_covered("go-rwx", 4, listed)?.keys() == [(0o644, :high)]
}

test "a file that's created as it ends isn't taken for a move, and casts no doubt" {
  var sample = after("go-rwx", letters: 0)
  sample.add("ann/docs/new.md", 0o644)
  for path in ["ann/docs", "ann/docs/new.md"] { sample.write(path, end) }
  sample.entry("ann/docs/new.md").born = end
  expect survey(sample)?.verdict("ann/docs/2.txt") == (0o644, :medium)
}

test "a private file is planned with its opened siblings, though their folder was written since" {
  var sample = club_with_letters(0)
  sample.entry("ann/docs/1.txt").mode = 0o600
  sample.chmod("a+x", "ann/docs", noon)
  sample.write("ann/docs", noon + 1m)
  result = survey(sample) else panic("it wasn't found")
  expect (result.command(), result.former("ann/docs/1.txt")) == ("a+x", 0o600)
}

// The rest of these tests draw their moves.

table Command | spelling: Str | opens: Bool {
  open_up     | "777"         | true
  share       | "g+w"         | true
  let_write   | "go+w"        | true
  own         | "700"         | false
  lock        | "600"         | false
  hide        | "go-rwx"      | false
}

// `is_open` says that it's more open than a file's usual mode.
table Letter | mode: Mode | is_open: Bool {
  private    | 0o600      | false
  read_only  | 0o400      | false
  for_group  | 0o660      | false
  public     | 0o644      | false
  shared     | 0o664      | true
  wide_open  | 0o777      | true
}

table Folder | path: Str {
  bob_docs   | "bob/docs"
  bob_empty  | "bob/empty"
  cat        | "cat"
  top        | "."
  ann_docs   | "ann/docs"
  ann        | "ann"
}

table Timing  | offset: Duration {
  well_before | -5s
  just_before | -20ms
  meanwhile   | 5ms
  at_once     | 12ms
  just_after  | 300ms
  later       | 2s
}

table Pace | time: Duration {
  quick    | 100us
  loop_of  | 5ms
  by_hand  | 300ms
  in_turns | 1s
}

// `is_covered` says that a file was saved in the folder later, which hides the time of the move.
data Delivery {
  letter: Letter,
  count: u8,
  folder: Folder,
  timing: Timing,
  pace: Pace,
  is_covered: Bool,
}

fn Delivery.club(self) -> Sample { club_with_letters(1 + @count % 40, @letter.mode) }

fn Delivery.make(self, edit sample: Sample) {
  sample.move_letters(@folder.path, noon + @timing.offset, @pace.time)
  if @is_covered { sample.write(@folder.path, noon + 10m) }
}

fn Survey.opened_letters(self, their_mode: Mode) -> List<Text> {
  @by_path.filter_map((path, step) => {
    if path.contains("letter") and (step.former & ~their_mode) != 0 { path } else { none }
  })
}

test "a move is never taken for an accident, or if the disk can't tell, opens nothing" (
  delivery: Delivery,
) {
  var sample = delivery.club()
  delivery.make(edit sample)
  result = survey(sample) else return
  expect result.opened_letters(delivery.letter.mode) == []

  // `chmod FOLDER/*` and a later write would have left the same, as README.md says.
  is_hidden = delivery.is_covered or delivery.pace.time > 50ms
  if delivery.letter.is_open {
    expect is_hidden or delivery.folder is :bob_empty
  } else {
    expect is_hidden and delivery.folder is :bob_empty
  }
}

test "whatever is moved, wherever and whenever, the command and its end are as without that" (
  delivery: Delivery,
  command: Command,
) {
  set_time_limit(120s)
  is_in_home = delivery.folder is :ann | :ann_docs
  is_hidden = delivery.is_covered or delivery.pace.time > 50ms

  // What's moved into its path beforehand really is hit. The others are limits in README.md.
  if is_in_home and delivery.timing.offset < 12ms { return }
  if is_in_home and delivery.timing is :at_once and is_hidden { return }
  if delivery.letter.is_open and delivery.is_covered { return }

  var sample = delivery.club()
  sample.chmod(command.spelling, "ann", noon)
  plain = survey(sample) else panic("it wasn't found")
  delivery.make(edit sample)
  result = survey(sample) else panic("the move hid it")
  expect result.opened_letters(delivery.letter.mode) == []
  expect plain.planned().filter(path => not result.by_path.has(path)) == []
  expect not result.mentions("paused")

  // Letters that stay put are relatives, and read-only ones make a+w seem likelier than go+w.
  expect result.command() == plain.command() or result.command() == command.spelling

  // In the operand, beside it, or where it may have been another, a letter may have been hit.
  if not is_in_home and not (delivery.folder is :top | :bob_empty and is_hidden) {
    expect result.planned() == plain.planned() and result.found.hit.end == end
  }
}

table Renamed | path: Str {
  text        | "ann/docs/3.txt"
  page        | "ann/www/index.html"
  script      | "ann/run"
  docs        | "ann/docs"
  home        | "ann"
}

test "whatever is renamed afterward, the other steps are as without that" (
  renamings: List<(Renamed, Timing)>,
  command: Command,
) {
  set_time_limit(120s)
  var sample = after(command.spelling, letters: 0)
  plain = survey(sample) else panic("it wasn't found")

  // Each gets its name back, so that the paths can be compared.
  made = renamings.first_items(2).sorted_by(each => each.1.offset.ms())
  for (renamed, timing) in made {
    at = max(end, noon + timing.offset)
    sample.move(renamed.path, "{renamed.path}~", at)
    sample.move("{renamed.path}~", renamed.path, at)
  }

  result = survey(sample) else panic("the renaming hid it")
  expect result.command() == plain.command() and not result.mentions("paused")
  expect result.found.hit.end <= end and result.planned().all(path => plain.by_path.has(path))
  for path, step in plain.by_path {
    is_beside = made.any(((renamed, timing)) => {
      timing.offset < 50ms and samples.folder_of(path) == samples.folder_of(renamed.path)
    })

    is_changed = made.any(each => path == each.0.path or path == samples.folder_of(each.0.path))
    if is_changed or (is_beside and not command.opens) { continue }
    expect (path, result.verdict(path)) == (path, (step.former, step.grade))
  }
}
