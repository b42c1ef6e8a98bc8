// Other commands change status times too, and may share a burst with the accident.
import ./accident
import ./change
import ./plan
import ./reach
import ./samples { noon }
import ./stories { Command, Place, Story }

test "a chown just before doesn't disguise the command" {
  var story = Story {}
  for home in ["bob", "cat"] { story.sample.chown(home, noon - 300ms) }
  story.mistake(:open_up, [:ann])
  survey = story.survey(noon, 1h) else panic("it wasn't found")
  expect survey.found.inference.change.spelling() == "777"
  expect survey.planned() == story.hit
}

test "nor does it hide a command that the user gives" {
  var story = Story {}
  for home in ["bob", "cat"] { story.sample.chown(home, noon - 300ms) }
  story.mistake(:open_up, [:ann])
  clues = accident.Clues { around: noon, within: 1h, command: change.parse("777") }
  expect accident.find(story.sample.tree(), clues).hit.ids.size == story.hit.size
}

table Timing  | offset: Duration {
  well_before | -400ms
  just_before | -10ms
  meanwhile   | 2ms
  just_after  | 300ms
}

data Company { place: Place, timing: Timing }

test "whatever else had its status changed then, a blatant accident is undone, and nothing earlier" (
  company: List<Company>,
  command: Command,
  place: Place,
  limit: u8,
  is_given: Bool,
) {
  if not command.is_blatant { return }

  // What the accident hit keeps the accident's time, even where the other command came later.
  var story = Story {}
  for other in company.first_items(3) {
    story.sample.chown(other.place.path, noon + other.timing.offset)
  }

  story.mistake(command, [place], limit: 40 - limit % 35)
  seen = story.sample.tree()
  given = if is_given { change.parse(command.spelling) } else { none }
  found = accident.find(seen, accident.Clues { around: noon, within: 1h, command: given })
  steps = plan.make(seen, found, reach.measure(seen, found))
  formers = Map.of(steps, step => (seen.path(step.id), step.former))

  before = stories.homes()
  for path in story.hit {
    truth = before.entry(path).mode
    expect (path, formers.get(path) else story.sample.entry(path).mode) == (path, truth)
  }

  expect formers.keys().filter(path => story.sample.entry(path).changed < noon) == []
}

test "and a chown alone is no accident" (company: List<Company>) {
  var story = Story {}
  story.sample.add("bob/upload.txt", 0o777, owner: 1)
  for other in company.first_items(3) {
    story.sample.chown(other.place.path, noon + other.timing.offset)
  }

  expect story.survey(noon, 1h)?.planned() is none
}
