// Moving a file changes its status, as chmod does. The plan has to be as it would be without that.
import zone
import ./accident { Accident, Clues }
import ./mode { Mode }
import ./plan { Step }
import ./reach
import ./samples { Sample, noon }
import ./summary

// Bob has some letters, and an empty folder.
fn club_with_letters(count: Int, their_mode: Mode = 0o600) -> Sample {
  var sample = Sample()
  for home in ["ann", "bob", "cat"] {
    sample.add("{home}/.ssh", 0o700, :secret_folder)
    sample.add("{home}/.ssh/id_rsa", 0o600, :secret)
    sample.add_many("{home}/docs/", 6, 0o644)
    sample.add("{home}/run", 0o755, :script)
    sample.add("{home}/www/index.html", 0o644)
  }

  sample.add("bob/empty", 0o755, :folder)
  for number in 0..count { sample.add("bob/letter{number}", their_mode) }
  sample
}

fn Sample.move_letters(edit self, folder: Str, at: Moment, pace: Duration = 100us) {
  for step, path in @walk("bob").filter(path => path.starts_with("bob/letter")) {
    @move(path, (folder + path.trim_prefix("bob")).trim_prefix("./"), at + pace * step)
  }
}

// When `chmod -R` of ann's home ends, if it begins at noon.
const end = noon + 12ms

data Survey { found: Accident, steps: Map<Text, Step>, comment: Text }

// Returns none if no accident was found.
fn survey(sample: Sample, clues: Clues = Clues { around: noon + 1m, within: 1h }) -> Survey? {
  seen = sample.tree()
  found = accident.find(seen, clues) catch _ { return none }
  extent = reach.measure(seen, found)
  steps = plan.make(seen, found, extent)
  comment = summary.of_plan(seen, found, extent, steps, zone.Zone.new_utc()).join("\n")
  Survey { found, steps: Map.of(steps, step => (seen.path(step.id), step)), comment }
}

fn Survey.command(self) -> Text { @found.inference.change.spelling() }

fn after(spelling: Str, letters: Int) -> Sample {
  var sample = club_with_letters(letters)
  sample.chmod(spelling, "ann", noon)
  sample
}

test "private letters that are moved afterward aren't taken for the accident" {
  var sample = after("777", letters: 200)
  sample.move_letters("bob/docs", noon + 5s)
  result = survey(sample) else panic("it wasn't found")
  expect (result.command(), result.steps.keys()) == ("777", sample.walk("ann"))
}

test "nor for an accident, if there was none" {
  var sample = club_with_letters(20)
  sample.move_letters("bob/docs", noon)
  expect survey(sample)?.command() is none
}

test "though a chmod of just some files is found" {
  var sample = club_with_letters(0)
  for path in sample.walk("bob/docs")[1..] { sample.chmod("600", path, noon) }
  expect survey(sample)?.steps.map((_, step) => step.former) == List.filled(6, 0o644)
}

test "letters that are moved as it happens don't disguise the command, or get steps" {
  spelling = each("g+w", "700", "go+w", "go-rwx")
  var sample = after(spelling, letters: each(5, 1))
  sample.move_letters("bob/docs", each(end, end + 300ms, noon - 20ms))
  result = survey(sample) else panic("it wasn't found")
  expect (result.command(), result.steps.keys()) == (spelling, sample.walk("ann"))
  expect result.steps.get("ann/docs/2.txt")?.former == 0o644
}

test "a file that's renamed afterward isn't where it stopped" {
  var sample = after("777", letters: 0)
  sample.move("ann/docs/3.txt", "ann/docs/three.txt", end + 2s)
  result = survey(sample) else panic("it wasn't found")
  expect result.found.hit.end == end and not result.comment.contains("paused")
  expect result.steps.has("ann/docs/three.txt")
}
