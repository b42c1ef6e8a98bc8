import ./accident
import ./change
import ./known { Known }
import ./listing
import ./placement
import ./plan { Grade, Step }
import ./reach
import ./samples { Sample, noon }
import ./statement

// Returns the steps by their paths.
fn plan_for(sample: Sample, command: Str, lines: [Text], listings: [Text] = []) -> Map<Text, Step> {
  seen = sample.tree()
  placed = listings.map(
    text => placement.place(listing.parse(text), "old", samples.last_year, seen, "/club")
      else panic("it wasn't placed")
  )
  found = accident.find(seen, accident.Clues {
    around: noon,
    within: 1h,
    command: change.parse(command),
    listings: placed,
  })

  told = Known(lines.filter_map(line => statement.parse(line)), seen, [])
  Map.of(
    plan.make(seen, found, reach.measure(seen, found), told),
    step => (seen.path(step.id), step),
  )
}

fn verdict(steps: Map<Text, Step>, path: Str) -> (Mode, Grade)? {
  step = try steps.get(path)
  (step.former, step.grade)
}

fn club_after(command: Str) -> Sample {
  var sample = samples.club()
  sample.chmod(command, "ann", noon)
  sample
}

test "a stated set-ID bit needs a safe listing too, and a file that nobody has tampered with" {
  var sample = club_after("777")
  sample.write("ann/bin/backup", noon + 1m)
  by_tar = "root/root 5 2026-01-15 12:00"
  steps = plan_for(
    sample,
    "777",
    ["mode 4755 ann/bin/game", "mode 4755 ann/bin/backup"],
    ["-rwsr-xr-x {by_tar} ann/bin/game\n-rwsrwxrwx {by_tar} ann/bin/backup"],
  )
  expect verdict(steps, "ann/bin/game") == (0o4755, :high)
  expect verdict(steps, "ann/bin/backup") == (0o755, :doubtful)
}

test "nor can a statement keep on a bit that the command set, except on a folder" {
  steps = plan_for(club_after("2775"), "2775", ["mode 2755 ann/bin/game", "mode 2750 ann/notes"])
  expect verdict(steps, "ann/notes") == (0o2750, :high)
  expect verdict(steps, "ann/bin/game") == (0o755, :doubtful)
}

test "a statement can get a step for what has changed since, and can't take one away" {
  (command, stated) = each(("go+r", 0o600), ("777", 0o777))
  var sample = club_after(command)
  sample.write("ann/notes/1.txt", noon + 1m)
  steps = plan_for(sample, command, ["mode {stated.to_radix(8, 3)} ann/notes/1.txt"])
  expect verdict(steps, "ann/notes/1.txt") == (stated, :doubtful)
}

test "private leaves a doubt about the owner's rights, and none about anyone else's" {
  (others, grade): (Mode, Grade) = each((0o664, :medium), (0o755, :doubtful))
  var sample = Sample()
  sample.add("docs/a.txt", 0o644)
  sample.add_many("docs/b", 6, 0o644)
  sample.add_many("docs/c", 2, others)
  sample.chmod("777", "docs", noon, limit: 2)
  expect verdict(plan_for(sample, "777", ["private ."]), "docs/a.txt") == (0o600, grade)
}

test "a private mode that fits is found, though no evidence speaks for it" {
  var sample = Sample()
  sample.add("docs/a.txt", 0o610)
  sample.chmod("a+X", "docs", noon)
  steps = plan_for(sample, "a+X", ["private .", "mode 610 docs/a.txt"])
  expect verdict(steps, "docs/a.txt") == (0o700, :doubtful)
}

test "a umask that doesn't fit gives way to the next one up, with a doubt" {
  steps = plan_for(club_after("g+w"), "g+w", ["umask 002 ann", "umask 077 ann/notes"])
  expect verdict(steps, "ann/notes/1.txt") == (0o664, :doubtful)
  expect steps.get("ann/notes/1.txt")?.doubts == [:misfit_statement(:umask(0o077))]
  expect verdict(steps, "ann/bin/game") == (0o775, :medium)
}

// Under a umask of 002, only a file that was 444 can be 644 after u+w.
test "a umask isn't made to fit by owner's rights that nothing suggests" {
  steps = plan_for(club_after("u+w"), "u+w", ["umask 002 ann"])
  expect verdict(steps, "ann/notes/1.txt") == (0o644, :doubtful)
  expect verdict(steps, "ann/code/.git/objects/4f/a1") == (0o444, :medium)
}

test "a umask leaves the special bits as they're inferred" {
  var sample = samples.club()
  sample.add("ann/shared", 0o2775, :folder)
  sample.chmod("777", "ann", noon)
  expect verdict(plan_for(sample, "777", ["umask 027 ann"]), "ann/shared") == (0o2750, :medium)
}

test "a file with two names takes the nearest umask of each" {
  var sample = samples.club()
  sample.link("ann/notes/1.txt", "bob/copy")
  sample.chmod("777", "ann", noon)
  sample.chmod("777", "bob/copy", sample.entry("ann/notes/1.txt").changed)
  steps = plan_for(sample, "777", ["umask 077 .", "umask 002 ann/notes", "umask 027 bob"])
  expect verdict(steps, "ann/notes/1.txt") == (0o640, :doubtful)
}
