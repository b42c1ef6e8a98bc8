import ./grade { Grade }
import ./samples { Sample, club_after, noon }
import ./surveys { Given, Survey, listing_of, survey_of }

// Returns a copy on another disk, whose entries were all made at that time.
fn Sample.copied_at(self, time: Moment) -> Sample {
  var copied = copy self
  for path in @walk(".") {
    copied.entry(path).device = 1
    copied.entry(path).changed = time
  }

  copied
}

// A snapshot keeps the times.
fn Sample.snapshot(self) -> Sample {
  var copied = copy self
  for path in @walk(".") { copied.entry(path).device = 1 }
  copied
}

fn survey(sample: Sample, backups: [Sample], command: Str = "") -> Survey {
  survey_of(sample, Given { within: 1m, command, backups })
}

fn Survey.restores(self, before: Sample) -> Bool {
  @by_path.map((path, step) => (path, step.former))
    == before.walk("ann").map(path => (path, before.entry(path).mode))
}

test "whenever a backup or a snapshot was made, an ordinary home is restored exactly" {
  (command, moment) = (each("777", "g+w"), noon - 1500us + 1ms * each(0..26))
  then = club_after(command, limit: max(0, (moment + 1ms - noon).ms()))
  copied = each(then.copied_at(moment), then.snapshot())
  expect survey(club_after(command), [copied]).restores(samples.club())
}

test "so it is if the command went through the backup too, before the tree or after it" {
  var copied = samples.club().copied_at(noon - 24h)
  copied.chmod("777", each(".", "ann", "ann/notes"), noon + each(-400ms, 30ms, 5s), each(5, 1000))
  expect survey(club_after("777"), [copied]).restores(samples.club())
}

test "or if that took a while" {
  var copied = samples.club().copied_at(noon - 24h)
  for step, path in copied.walk(".").reversed() {
    copied.chmod("777", path, noon - 300ms * (step + 1), limit: 1)
  }

  expect survey(club_after("777"), [copied]).restores(samples.club())
}

test "a mirror that has caught up in part is believed for the rest" {
  var before = samples.club()
  for path in ["ann/bin/game", "ann/notes/1.txt"] { before.entry(path).mode = 0o777 }
  var sample = copy before, copied = before.copied_at(noon - 24h)
  sample.chmod("777", "ann", noon)
  copied.chmod("777", "ann/notes", noon + 1h)
  result = survey(sample, [copied])
  expect result.former("ann/bin/game") == 0o777
  expect result.step("ann/notes/1.txt") == survey(sample, []).step("ann/notes/1.txt")
}

test "a later backup changes nothing for what has changed since, or for an earlier part" {
  var sample = club_after("777")
  sample.chmod("777", "bob/notes", noon - 20m)
  sample.write("bob/notes/1.txt", noon - 10m)
  sample.write("ann/notes/1.txt", noon + 5m)
  copied = each(sample.copied_at(noon + 10m), sample.snapshot())
  sample.chmod("644", "ann/notes/2.txt", noon + 20m)
  (aided, unaided) = (survey(sample, [copied]), survey(sample, []))
  expect unaided.planned().has("ann/notes/1.txt") and unaided.left_out().has("bob/notes/1.txt")
  expect (aided.steps, aided.left_out(), aided.command(), aided.script())
    == (unaided.steps, unaided.left_out(), unaided.command(), unaided.script())
}

test "the comment counts the twins that may show what's planned, and not an earlier part" {
  var sample = club_after("777")
  sample.chmod("777", "bob/notes", noon - 20m)
  copied = sample.copied_at(noon + 10m)
  result = survey(sample, [copied])
  monday = Backup("monday", Scan { tree: copied.tree(), gaps: [] }, result.seen)
  doubted = result.found.doubted_twins(monday, result.seen)
  expect result.left_out().has("bob/notes/1.txt")
  expect doubted.keys().map(id => result.seen.path(id)) == sample.walk("ann")
}

test "a file's own other name is no twin to learn from, even in what was unpacked since" {
  sample = club_after("777")
  var copied = samples.club().copied_at(noon + 1h)
  last = sample.walk("ann").last() else panic("it has entries")
  copied.entry(last) = sample.entry(last)
  expect survey(sample, [copied]).restores(samples.club())
}

test "a file takes the twins of all its names, but for those that show the accident" {
  var before = samples.club()
  before.entry("ann/notes/1.txt").mode = 0o640
  before.link("ann/notes/1.txt", "bob/copy")
  var sample = copy before, copied = before.copied_at(noon - 24h)
  sample.chmod("777", "ann", noon)
  sample.chmod("777", "bob/copy", sample.entry("ann/notes/1.txt").changed)
  copied.chmod("777", "ann/notes/1.txt", noon + 1h)
  expect survey(sample, [copied]).verdict("ann/notes/1.txt") == (0o640, :high)
}

// cp -al changes the status of each file that it links to.
fn Sample.rotated_at(self, time: Moment) -> Sample {
  var rotated = copy self
  for path in @walk(".").filter(path => not @entry(path).is_folder()) {
    rotated.entry(path).changed = time
  }

  rotated
}

test "a private file stays so, though its backup was made just before or has been rotated" {
  var before = samples.club()
  before.entry("ann/notes/1.txt").mode = 0o600
  var sample = copy before
  sample.chmod(each("go-rwx", "600"), "ann", noon)
  copied = each(before.copied_at(noon - 1s).rotated_at(noon + 1s), before.copied_at(noon - 2ms))
  result = survey(sample, [copied])
  expect result.former("ann/notes/1.txt") == 0o600
  expect result.verdict("ann/notes/2.txt") == (0o644, :high)
}

test "a backup that shows the accident isn't believed for having one mode that differs" {
  var sample = samples.club(), hit = sample.copied_at(noon - 1s)
  sample.entry("ann/notes/2.txt").mode = 0o640
  sample.chmod("go+w", ".", noon)
  hit.chmod("go+w", ".", noon + 45ms)
  var later = sample.copied_at(noon + 1s)
  later.entry(each(".", "ann/.ssh/id_rsa")).mode = 0o700
  steps = survey(sample, [each(hit, later)]).by_path
  expect steps.size == sample.walk(".").size
  expect steps.filter_map((path, step) => if (step.former & 0o022) != 0 { path } else { none })
    == []
}

test "nor does one hide the accident, if the command went through it some time before" {
  var copied = samples.club().copied_at(noon - 24h)
  copied.chmod("777", "ann", noon - each(1s, 15s, 50m))
  expect survey(club_after("777"), [copied]).restores(samples.club())
}

// The rest of these tests draw their backups.

table Spot | path: Str {
  ann      | "ann"
  notes    | "ann/notes"
  note     | "ann/notes/1.txt"
  other    | "ann/notes/2.txt"
  game     | "ann/bin/game"
  key      | "ann/.ssh/id_rsa"
  bobs     | "bob/notes/1.txt"
}

table Command | spelling: Str {
  open_up     | "777"
  lock        | "600"
  set_group   | "2775"
  share       | "g+w"
  show        | "a+rX"
  hide        | "go-rwx"
  mirror      | "g=u"
}

type Difference = has(Mode) | is_missing | is_other_kind

data Draft { differences: List<(Spot, Difference)> }

fn Draft.sample(self) -> Sample {
  var copied = samples.club()
  for (spot, difference) in @differences.first_items(4) {
    below = copied.walk(spot.path)
    if below.is_empty() { continue }
    if difference is :has(its) {
      copied.entry(spot.path).mode = its
      continue
    }

    was_folder = copied.entry(spot.path).is_folder()
    for path in below { copied.remove(path) }
    if difference is :is_other_kind {
      copied.add(spot.path, 0o700, if was_folder { :plain } else { :folder })
    }
  }

  copied
}

// Finds the twins by their paths alone, and returns what a listing of them would be.
fn as_listing(copied: Sample, sample: Sample) -> placement.Placed {
  paths = sample.walk(".")
  twins = copied.modes().filter(((path, _)) => {
    paths.has(path) and copied.entry(path).is_folder() == sample.entry(path).is_folder()
  })

  listing_of(sample, twins, saved: noon - 24h)
}

data Scene {
  command: Command,
  is_given: Bool,
  limit: u8,
  written: Spot?,
  private: Spot?,
  stated: (Spot, Mode)?,
}

fn Scene.sample(self) -> Sample {
  var sample = club_after(@command.spelling, 23 - @limit % 20)
  if @written is some(spot) { sample.write(spot.path, noon + 1m) }
  sample
}

// Returns none if no accident was found.
fn Scene.survey(self, backups: [Sample], placed: [placement.Placed] = []) -> Survey? {
  var lines: List<Text> = ["umask 027 ann/bin"]
  if @private is some(spot) { lines.push("private {spot.path}") }
  if @stated is some((spot, its)) { lines.push("mode {mode.octal(its)} {spot.path}") }

  command = if @is_given { @command.spelling } else { "" }
  survey_of(@sample(), Given { within: 1m, command, placed, backups, statements: lines }) catch _ {
    none
  }
}

fn Survey.verdicts(self) -> List<(Text, Mode, Grade)> {
  @by_path.map((path, step) => (path, step.former, step.grade))
}

test "a backup from before counts just as a listing of its twins would" (
  scene: Scene,
  first: Draft,
  second: Draft?,
) {
  set_time_limit(120s)
  var copies: List<Sample> = [first.sample()]
  if second is some(draft) { copies.push(draft.sample()) }
  aided = scene.survey(copies.map(copied => copied.copied_at(noon - 24h)))
  listings = copies.map(copied => as_listing(copied, scene.sample()))
  listed = scene.survey([], listings)
  expect aided?.verdicts() == listed?.verdicts() and aided?.left_out() == listed?.left_out()

  result = aided else return
  for path, step in result.by_path {
    reason = result.reason(path)
    expect reason.contains("backup") == listings.any(each => each.modes.has(step.id))
    expect not reason.contains("listing")
  }
}

table When   | lead: Duration {
  last_night | 24h
  just_then  | 100ms
  during     | -2ms
  since      | -1h
}

test "whatever a backup has, and whenever it was made, the plan keeps to what must hold" (
  scene: Scene,
  draft: Draft,
  made: When,
  hit: (Spot, When)?,
) {
  set_time_limit(120s)
  var copied = draft.sample().copied_at(noon - made.lead)
  if hit is some((spot, time)) {
    copied.chmod(scene.command.spelling, spot.path, noon - time.lead)
  }

  result = scene.survey([copied]) else return
  command = result.found.inference.change
  for step in result.steps {
    now = result.seen.entries[step.id]
    expect command.apply(step.former, now.is_folder()) == now.mode and now.changed >= noon
    if not now.is_folder() { expect (step.former & ~now.mode & 0o6000) == 0 }
    if now.role.is_secret and command.apply(step.former & ~0o006, false) == now.mode {
      expect (step.former & 0o006) == 0
    }
  }
}

table Mistake | spelling: Str {
  open_up     | "777"
  let_write   | "go+w"
  show        | "a+rX"
  for_group   | "770"
  lock        | "600"
  own         | "700"
  hide        | "go-rwx"
  shut_out    | "o-rwx"
}

table Umask | rights: Mode {
  owner     | 0o700
  group     | 0o750
  team      | 0o770
}

// Returns the club, with some parts of it closed to some people.
fn club_with(closed: [(Spot, Umask)]) -> Sample {
  var sample = samples.club()
  for (spot, umask) in closed.first_items(3) {
    for path in sample.walk(spot.path) { sample.entry(path).mode &= umask.rights }
  }

  sample
}

test "whatever a good backup's times, no step gives anyone a right that its twin didn't" (
  closed: List<(Spot, Umask)>,
  mistake: Mistake,
  is_given: Bool,
  made: When,
  rotated: When?,
) {
  set_time_limit(120s)
  before = club_with(closed)
  var sample = copy before, copied = before.copied_at(noon - made.lead)
  sample.chmod(mistake.spelling, "ann", noon)
  if rotated is some(time) { copied = copied.rotated_at(noon - time.lead) }

  // If the command altered nothing, an archive that was unpacked since is just a later copy.
  is_altered = sample.walk(".").any(path => sample.entry(path).mode != before.entry(path).mode)
  if not is_altered and made.lead < 0s { return }

  given = if is_given { mistake.spelling } else { "" }
  result = survey(sample, [copied], given) catch _ { return }
  for path, step in result.by_path {
    expect (path, step.former & ~before.entry(path).mode & 0o077) == (path, 0)
  }
}

table Lag     | time: Duration {
  long_before | -30m
  before      | -1s
  just_before | -100ms
  just_after  | 50ms
  after       | 1s
  long_after  | 1h
}

// How a backup came to show the accident.
type Spoiling = hit_too(Lag) | copied_since

// `drift` is what changed in the tree between the copy and the accident, and `mended` is a twin
// that was given its old mode back by hand.
test "however a backup came to show the accident, no step keeps a right that the accident gave" (
  mistake: Mistake,
  is_whole_tree: Bool,
  spoiling: Spoiling,
  drift: (Spot, Umask)?,
  mended: Spot?,
) {
  set_time_limit(120s)
  before =
    club_with(if drift is some(its) and not its.0.path.ends_with("ann") { [its] } else { [] })
  operand = if is_whole_tree { "." } else { "ann" }
  var sample = copy before, copied = samples.club().copied_at(noon - 24h)
  sample.chmod(mistake.spelling, operand, noon)
  match spoiling {
    :hit_too(lag) => copied.chmod(mistake.spelling, operand, noon + lag.time)
    :copied_since => copied = sample.copied_at(noon + 1s)
  }

  if mended is some(spot) { copied.entry(spot.path).mode = before.entry(spot.path).mode }

  unaided = survey(sample, []) catch _ { return }
  given_by_it = unaided.by_path.filter_map((path, step) => {
    rights = sample.entry(path).mode & ~before.entry(path).mode & ~step.former & 0o077
    if rights == 0 { none } else { (path, rights) }
  })

  if given_by_it.is_empty() { return }
  result = survey(sample, [copied])
  for (path, rights) in given_by_it {
    expect (path, result.former(path).map(former => former & rights)) == (path, 0)
  }
}
