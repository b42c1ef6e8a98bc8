// Other commands change status times too, and may share a burst with the accident.
import ./samples { noon }
import ./stories { Command, Place, Story }
import ./surveys { Given, survey_of }

test "a chown just before doesn't disguise the command" {
  var story = Story {}
  for home in ["bob", "cat"] { story.sample.chown(home, noon - 300ms) }
  story.mistake(:open_up, [:ann])
  survey = story.survey(noon, 1h) else panic("it wasn't found")
  expect survey.command() == "777"
  expect survey.planned() == story.hit
}

test "nor does it hide a command that the user gives" {
  var story = Story {}
  for home in ["bob", "cat"] { story.sample.chown(home, noon - 300ms) }
  story.mistake(:open_up, [:ann])
  expect survey_of(story.sample, Given { command: "777" }).found.hit.ids.size == story.hit.size
}

test "a change to a folder above it, while it runs, doesn't cut it in two" {
  var story = Story {}
  story.mistake(:let_run, [:cat])
  story.sample.chmod("u+", ".", noon + 10ms, limit: 1)
  expect story.survey(noon, 1h)?.section("DOUBT: these") == []
}

test "nor do changes to what it has yet to reach" {
  var story = Story {}
  story.sample.chown(each("bob/www", "."), noon + 2ms)
  story.mistake(:let_run, [:bob], limit: each(18, 19))
  survey = story.survey(noon, 1h) else panic("it wasn't found")
  expect story.hit.filter(path => path.ends_with(".txt") and not survey.planned().has(path)) == []
}

test "an unfinished folder is known by being changed ahead of its contents" {
  var story = Story {}
  story.sample.chown(".", noon + 2ms)
  story.mistake(:let_run, [:ann_www], limit: 7)
  expect story.survey(noon, 1h)?.planned() == story.hit
}

test "what the accident altered is no bystander, though it left odder modes elsewhere" {
  var story = Story {}
  story.sample.chmod("600", "ann", noon - 20m)
  story.mistake(:let_write, [:everything], limit: 40)
  expect story.survey(noon, 500ms)?.planned() == story.hit
}

table Timing  | offset: Duration {
  well_before | -400ms
  just_before | -10ms
  meanwhile   | 2ms
  just_after  | 300ms
}

data Company { place: Place, timing: Timing }

test "whatever else had its status changed then, a blatant accident is undone, and nothing earlier" (
  company: List<Company>,
  command: Command,
  place: Place,
  limit: u8,
  is_given: Bool,
) {
  if not command.is_blatant { return }

  // What the accident hit keeps the accident's time, even where the other command came later.
  var story = Story {}
  for other in company.first_items(3) {
    story.sample.chown(other.place.path, noon + other.timing.offset)
  }

  story.mistake(command, [place], limit: 40 - limit % 35)
  survey = survey_of(story.sample, Given { command: if is_given { command.spelling } else { "" } })

  before = stories.homes()
  for path in story.hit {
    truth = before.entry(path).mode
    expect (path, survey.former(path) else story.sample.entry(path).mode) == (path, truth)
  }

  // A chown ends with folders, which can be just what the start of a 755 would have left. A step
  // for one of those has to be idle.
  for path, step in survey.by_path {
    entry = story.sample.entry(path)
    if entry.changed < noon {
      expect command is :let_run
      expect (path, step.former) == (path, entry.mode)
    }
  }
}

test "a chown of nearly everything isn't blamed on a command that would have altered nothing" {
  var story = Story {}
  story.sample.add("bob/upload.txt", 0o777, owner: 1)
  story.sample.chown(".", noon - 400ms)
  story.sample.chown("bob", noon)
  story.sample.chown("bob/www", noon - 400ms)
  expect story.survey(noon, 1h)?.planned() is none
}

test "and a chown alone is no accident" (company: List<Company>) {
  var story = Story {}
  story.sample.add("bob/upload.txt", 0o777, owner: 1)
  for other in company.first_items(3) {
    story.sample.chown(other.place.path, noon + other.timing.offset)
  }

  expect story.survey(noon, 1h)?.planned() is none
}
