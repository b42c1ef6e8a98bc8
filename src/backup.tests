import ./accident
import ./change
import ./plan { Step }
import ./reach
import ./samples { Sample, noon }

// Returns a copy on another disk, whose entries were all made at that time.
fn Sample.copied_at(self, time: Moment) -> Sample {
  var copied = copy self
  for path in @walk(".") {
    copied.entry(path).device = 1
    copied.entry(path).changed = time
  }

  copied
}

// A snapshot keeps the times.
fn Sample.snapshot(self) -> Sample {
  var copied = copy self
  for path in @walk(".") { copied.entry(path).device = 1 }
  copied
}

fn backup_of(copied: Sample, seen: Tree) -> Backup {
  Backup("monday", Scan { tree: copied.tree(), gaps: [] }, seen)
}

data Survey { steps: Map<Text, Step>, left_out: List<Text> }

fn survey_with(seen: Tree, clues: accident.Clues) -> Survey {
  found = accident.find(seen, clues)
  extent = reach.measure(seen, found)
  Survey {
    steps: Map.of(plan.make(seen, found, extent), step => (seen.path(step.id), step)),
    left_out: extent.left_out.map(id => seen.path(id)),
  }
}

fn survey(sample: Sample, copies: [Sample], command: Str = "") -> Survey {
  seen = sample.tree()
  survey_with(seen, accident.Clues {
    around: noon,
    within: 1m,
    command: change.parse(command),
    backups: copies.map(copied => backup_of(copied, seen)),
  })
}

fn Survey.restores(self, before: Sample) -> Bool {
  @steps.map((path, step) => (path, step.former))
    == before.walk("ann").map(path => (path, before.entry(path).mode))
}

fn club_after(command: Str, limit: Int = 1000) -> Sample {
  var sample = samples.club()
  sample.chmod(command, "ann", noon, limit)
  sample
}

test "whenever a backup or a snapshot was made, an ordinary home is restored exactly" {
  (command, moment) = (each("777", "g+w"), noon - 1500us + 1ms * each(0..26))
  then = club_after(command, limit: max(0, (moment + 1ms - noon).ms()))
  copied = each(then.copied_at(moment), then.snapshot())
  expect survey(club_after(command), [copied]).restores(samples.club())
}

test "so it is if the command went through the backup too, before the tree or after it" {
  var copied = samples.club().copied_at(noon - 24h)
  copied.chmod("777", each(".", "ann", "ann/notes"), noon + each(-400ms, 30ms, 5s), each(5, 1000))
  expect survey(club_after("777"), [copied]).restores(samples.club())
}

test "or if that took a while" {
  var copied = samples.club().copied_at(noon - 24h)
  for step, path in copied.walk(".").reversed() {
    copied.chmod("777", path, noon - 300ms * (step + 1), limit: 1)
  }

  expect survey(club_after("777"), [copied]).restores(samples.club())
}

test "a mirror that has caught up in part is believed for the rest" {
  var before = samples.club()
  for path in ["ann/bin/game", "ann/notes/1.txt"] { before.entry(path).mode = 0o777 }
  var sample = copy before, copied = before.copied_at(noon - 24h)
  sample.chmod("777", "ann", noon)
  copied.chmod("777", "ann/notes", noon + 1h)
  steps = survey(sample, [copied]).steps
  expect steps.get("ann/bin/game")?.former == 0o777
  expect steps.get("ann/notes/1.txt") == survey(sample, []).steps.get("ann/notes/1.txt")
}

test "a later backup changes nothing for what has changed since, or for an earlier part" {
  var sample = club_after("777")
  sample.chmod("777", "bob/notes", noon - 20m)
  sample.write("bob/notes/1.txt", noon - 10m)
  sample.write("ann/notes/1.txt", noon + 5m)
  copied = each(sample.copied_at(noon + 10m), sample.snapshot())
  sample.chmod("644", "ann/notes/2.txt", noon + 20m)
  unaided = survey(sample, [])
  expect unaided.steps.has("ann/notes/1.txt") and unaided.left_out.has("bob/notes/1.txt")
  expect survey(sample, [copied]) == unaided
}

test "a file's own other name is no twin to learn from, even in what was unpacked since" {
  sample = club_after("777")
  var copied = samples.club().copied_at(noon + 1h)
  last = sample.walk("ann").last() else panic("it has entries")
  copied.entry(last) = sample.entry(last)
  expect survey(sample, [copied]).restores(samples.club())
}

test "a file takes the twins of all its names, but for those that show the accident" {
  var before = samples.club()
  before.entry("ann/notes/1.txt").mode = 0o640
  before.link("ann/notes/1.txt", "bob/copy")
  var sample = copy before, copied = before.copied_at(noon - 24h)
  sample.chmod("777", "ann", noon)
  sample.chmod("777", "bob/copy", sample.entry("ann/notes/1.txt").changed)
  copied.chmod("777", "ann/notes/1.txt", noon + 1h)
  step = copy survey(sample, [copied]).steps.get("ann/notes/1.txt") else panic("no step")
  expect (step.former, step.grade) == (0o640, :high)
}
