// Other commands change status times too, and may share a burst with the accident.
import ./accident
import ./change
import ./samples { noon }
import ./stories { Story }

test "a chown just before doesn't disguise the command" {
  var story = Story {}
  for home in ["bob", "cat"] { story.sample.chown(home, noon - 300ms) }
  story.mistake(:open_up, [:ann])
  survey = story.survey(noon, 1h) else panic("it wasn't found")
  expect survey.found.inference.change.spelling() == "777"
  expect survey.planned() == story.hit
}

test "nor does it hide a command that the user gives" {
  var story = Story {}
  for home in ["bob", "cat"] { story.sample.chown(home, noon - 300ms) }
  story.mistake(:open_up, [:ann])
  clues = accident.Clues { around: noon, within: 1h, command: change.parse("777") }
  expect accident.find(story.sample.tree(), clues).hit.ids.size == story.hit.size
}
