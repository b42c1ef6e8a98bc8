import ./change
import ./mode { Mode }
import ./role { Role }
import ./samples { Sample, club_after, noon }
import ./surveys { Given, survey_of }

// They were saved after the accident, as new copies of old listings would be.
fn listed(listings: [Text]) -> Given { Given { listings, saved: noon + 1h } }

test "an ordinary home is restored exactly" {
  before = samples.club()
  var sample = copy before
  sample.chmod(
    each("777", "755", "700", "644", "000", "a+x", "a-x", "a+w", "go+rX", "g=u"),
    "ann",
    noon,
  )
  survey = survey_of(sample)
  expect survey.steps.size == 22
  for path, step in survey.by_path {
    expect (path, step.former) == (path, before.entry(path).mode)
  }
}

test "the grade follows the evidence" {
  var sample = Sample()
  sample.add("ann/a/notes.txt", 0o640, owner: 1)
  sample.add("ann/b/run", 0o755, :script, owner: 2)
  sample.add("ann/c/notes.md", 0o644, owner: 3)
  sample.add_many("ann/d/", 7, 0o640, owner: 1)
  sample.chmod("777", "ann", noon, limit: 9)
  survey = survey_of(sample)
  expect survey.verdict("ann/d/0.txt") == (0o640, :high)
  expect survey.verdict("ann/a/notes.txt") == (0o640, :medium)
  expect survey.verdict("ann/d/1.txt") is none
}

test "with no relatives, there are only contents and custom" {
  var sample = Sample()
  sample.add("notes.txt", 0o640)
  sample.add("run", 0o700, :script)
  sample.chmod("777", ".", noon)
  survey = survey_of(sample)
  expect survey.verdict("notes.txt") == (0o644, :low)
  expect survey.verdict("run") == (0o755, :medium)
}

test "siblings that disagree make a doubt, and the private mode wins though it's the fewer" {
  var sample = Sample()
  sample.add("docs/a.txt", 0o644)
  sample.add_many("docs/open", 7, 0o644)
  sample.add_many("docs/shut", 3, 0o600)
  sample.chmod("777", "docs", noon, limit: 2)
  expect survey_of(sample).verdict("docs/a.txt") == (0o600, :doubtful)
}

test "a key is kept private, though other keys were left open" {
  var sample = Sample()
  sample.add("keys/a.pem", 0o644, :secret)
  for number in 0..9 { sample.add("keys/test{number}.pem", 0o644, :secret) }
  sample.chmod("777", "keys", noon, limit: 2)
  expect survey_of(sample).verdict("keys/a.pem") == (0o600, :doubtful)
}

test "an entry that has changed since is doubtful, and is never opened up" {
  (command, former) = each(("777", 0o644), ("600", 0o600))
  var sample = samples.club()
  sample.chmod(command, "ann", noon)
  sample.write("ann/notes/3.txt", noon + 2h)
  expect survey_of(sample).verdict("ann/notes/3.txt") == (former, :doubtful)
}

test "a listing outweighs relatives, but not a second listing or a secret's nature" {
  survey = survey_of(
    club_after("777"),
    listed([
      "664 ann/notes/1.txt\n644 ann/notes/2.txt\n644 ann/.ssh/id_rsa",
      "640 ann/notes/2.txt",
    ]),
  )
  expect survey.verdict("ann/notes/1.txt") == (0o664, :high)
  expect survey.verdict("ann/notes/2.txt") == (0o640, :doubtful)
  expect survey.verdict("ann/.ssh/id_rsa") == (0o600, :doubtful)
}

test "a listing that has an entry twice, as when it's appended to, is heard both times" {
  survey = survey_of(club_after("777"), listed(["600 ann/notes/1.txt\n644 ann/notes/1.txt"]))
  expect survey.verdict("ann/notes/1.txt") == (0o600, :doubtful)
}

table Listed | octal: Str {
  private    | "600"
  shared     | "640"
  public     | "644"
  set_id     | "4755"
}

test "lines say the same in one listing as in one each, in any order" (lines: List<Listed>) {
  set_time_limit(120s)
  apart = lines.first_items(5).map(line => "{line.octal} ann/notes/1.txt")
  if apart.is_empty() { return }
  expected = survey_of(club_after("777"), listed(apart)).verdict("ann/notes/1.txt")
  for together in [apart.join("\n"), apart.reversed().join("\n")] {
    expect survey_of(club_after("777"), listed([together])).verdict("ann/notes/1.txt") == expected
  }
}

test "a listed mode that doesn't fit the command isn't proposed" {
  survey = survey_of(club_after("o+w"), listed(["600 ann/notes/1.txt"]))
  expect survey.verdict("ann/notes/1.txt") == (0o644, :doubtful)
}

test "a listing that's wrong about untouched entries loses trust" {
  stale = List.filled_by(10, number => "666 bob/notes/{number}.txt\n").join("")
  survey = survey_of(club_after("777"), listed([stale + "666 ann/notes/1.txt"]))
  expect survey.verdict("ann/notes/1.txt") == (0o644, :doubtful)
}

test "a listing that was made after the accident is ignored" {
  survey = survey_of(club_after("777"), listed(["777 ann\n777 ann/notes\n777 ann/notes/1.txt"]))
  expect survey.verdict("ann/notes/1.txt") == (0o644, :medium)
}

test "a listing can show a change that left no other mark" {
  var sample = samples.club()
  sample.chmod("go+r", "ann/notes", noon)
  lines =
    List.filled_by(10, number => "{if number < 2 { 600 } else { 644 }} ann/notes/{number}.txt")
  expect survey_of(sample, listed([lines.join("\n")])).verdict("ann/notes/1.txt") == (0o600, :high)
}

// What's between the rights and the name in a line of tar -tv.
const by_tar = "root/root 5 2026-01-15 12:00"

test "a program is made set-ID again only if nobody has written to it since" {
  var sample = club_after("777")
  sample.write("ann/bin/backup", noon + 1m)
  survey = survey_of(sample, listed([
    "-rwsr-xr-x {by_tar} ann/bin/game\n-rwsr-xr-x {by_tar} ann/bin/backup",
  ]))
  expect survey.verdict("ann/bin/game") == (0o4755, :high)
  expect survey.verdict("ann/bin/backup") == (0o755, :doubtful)
}

test "a secret with a second name stays private" {
  var sample = samples.club()
  sample.link("ann/.ssh/id_rsa", "ann/.old")
  sample.chmod("777", "ann", noon)
  expect survey_of(sample).former("ann/.old") == 0o600
}

// tar gives a mode for just the first name that it comes to.
test "so does a file that's listed as private under one of its names" {
  var sample = samples.club()
  sample.link("ann/notes/1.txt", "ann/.old")
  sample.chmod("777", "ann", noon)
  expect survey_of(sample, listed(["600 ann/notes/1.txt"])).verdict("ann/.old") == (0o600, :high)
}

table Alias | path: Str {
  earlier   | "ann/.a"
  later     | "ann/z"
  beside    | "ann/notes/0"
  elsewhere | "bob/copy"
}

test "whatever other names a file has, it has one step, which is no more open" (
  aliases: List<Alias>,
  is_key: Bool,
) {
  var sample = samples.club()
  path = if is_key { "ann/.ssh/id_rsa" } else { "ann/notes/1.txt" }
  names = [Text(path)] + Set.of(aliases.map(alias => Text(alias.path))).keys()
  for name in names[1..] { sample.link(path, name) }
  sample.chmod("777", "ann", noon)
  for name in names { sample.chmod("777", name, sample.entry(path).changed) }

  survey = survey_of(sample, listed(["600 ann/notes/1.txt"]))
  expect names.filter_map(name => survey.former(name)) == [0o600]
}

type Tampering = overwritten | replaced

test "however and whenever it was tampered with, it's doubtful and isn't made set-ID" (
  tampering: Tampering,
  centiseconds: u8,
  is_hidden: Bool,
) {
  var sample = club_after("777")
  at = noon + 6ms + 10ms * Int(centiseconds)
  sample.write(if tampering is :overwritten { "ann/bin/game" } else { "ann/bin" }, at)

  // A link or a rename gives a file a status change time that isn't a write's.
  if is_hidden or tampering is :replaced { sample.chmod("u+", "ann/bin/game", at + 1ms) }

  survey = survey_of(sample, listed([
    "-rwsr-sr-x {by_tar} ann/bin/game\n-rwsr-xr-x {by_tar} ann/notes/1.txt",
  ]))
  expect survey.verdict("ann/bin/game") == (0o755, :doubtful)
  expect survey.verdict("ann/notes/1.txt") == (0o4755, :high)
}

type Place = Int where 0 <= it < 4
data Oddity { place: Place, mode: Mode, role: Role, minutes_before: u8 }

table Command | spelling: Str {
  open_up     | "777"
  lock        | "600"
  share       | "g+w"
  show        | "a+rX"
  hide        | "go-rwx"
  mirror      | "g=u"
}

// The sample knows what really happened, so this judges the survey by the truth.
test "whatever is in the tree, the plan has only entries that were hit, and replays to what's seen" (
  oddities: List<Oddity>,
  command: Command,
  limit: u8,
) {
  var sample = samples.club()
  for number, odd in oddities.first_items(12) {
    path = "{["ann", "ann/bin", "ann/notes", "bob"][odd.place]}/odd{number}"
    sample.add(path, 0, odd.role)
    sample.chmod(odd.mode.to_radix(8, 5), path, noon - 1s - 1m * Int(odd.minutes_before))
  }

  sample.chmod(command.spelling, "ann", noon, limit: 1 + limit % 40)
  survey = survey_of(sample, Given { within: 500ms }) catch _ {
    // A mild command, or one that got no further than the keys, may have left no sign.
    expect command is not :open_up or limit % 40 < 5
    return
  }

  (seen, steps) = (survey.seen, survey.steps)
  if command is :open_up {
    expect steps.size == seen.entries.count(entry => entry.changed >= noon)
  }

  for step in steps {
    entry = seen.entries[step.id]
    expect entry.changed >= noon
    replay = change.parse(survey.command()) else panic("it can't be read back")
    expect replay.apply(step.former, entry.is_folder()) == entry.mode
  }
}
