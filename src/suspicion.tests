// The relatives, judged by what really happened: the accident altered none of them.
import ./mode
import ./samples { noon }
import ./stories { Command, Place, Story }
import ./surveys { Survey }

fn Survey.relatives(self) -> List<Text> {
  @seen.ids_where(id => @found.evidence.is_untouched[id]).map(id => @seen.path(id))
}

// Every mode in the homes is the usual one, so a wrong one can only have been learned from damage.
fn expect_true_evidence(story: Story, survey: Survey) {
  before = stories.homes()
  expect survey.relatives().filter(path => story.sample.entry(path).mode != before.entry(path).mode)
    == []
  for step in survey.steps {
    path = survey.seen.path(step.id)
    if step.grade is not :doubtful {
      expect (path, step.former) == (path, before.entry(path).mode)
    }
  }
}

test "what was hit before a long stall isn't evidence, even if it's outside the time given" {
  var story = Story {}
  story.mistake(:open_up, [:everything], stall_after: 9, stall: each(12s, 50m))
  survey = story.survey(story.end, each(2s, 1h)) else panic("it wasn't found")
  expect_true_evidence(story, survey)
  expect survey.planned().has("dan/docs/0.txt")
}

test "nor is it, if it was written during the stall" {
  var story = Story {}
  story.mistake(:open_up, [:ann, :bob], pause: 12s)
  for number in 0..7 { story.sample.write("ann/docs/{number}.txt", noon + 5s) }
  expect_true_evidence(story, story.survey(story.end, 2s) else panic("it wasn't found"))
}

test "nor if only files came after the stall, so that the command looks like another" {
  (place, stall_after, limit) = each((Place.ann, 4, 10), (Place.ann_docs, 1, 8))
  var story = Story {}
  story.mistake(:let_write, [place], stall_after: stall_after, stall: 12s, limit: limit)
  expect_true_evidence(story, story.survey(story.end, 2s) else panic("it wasn't found"))
}

test "nor if the rest of it was in another home" {
  var story = Story {}
  story.mistake(:let_write, [:bob, :ann_docs], pause: 20m)
  story.sample.write("ann/docs", story.end + 1m)
  expect_true_evidence(story, story.survey(story.end, 2s) else panic("it wasn't found"))
}

test "a like change some time before doesn't make the accident look usual" {
  var story = Story {}
  story.sample.chmod("777", "cat", noon - 20m)
  story.mistake(:open_up, [:ann_pictures])
  story.sample.write("ann/www/pictures", noon + 1m)
  expect story.survey(noon, 500ms)?.planned() == story.hit
}

test "nor does its own folder, if a file was saved there since" {
  var story = Story {}
  story.sample.chmod("u+r", "ann", noon - 1s)
  story.mistake(:let_write, [:ann_pictures])
  story.sample.write("ann/www/pictures", noon + 1m)

  // The files alone say 666, which the folder doesn't fit.
  expect story.survey(noon, 500ms)?.planned() == copy story.hit[1..]
}

test "what a chown touched, after one file was opened up, is still evidence" {
  var story = Story {}
  story.sample.chmod("777", "dan/backup", noon - 2m)
  story.sample.chmod("u+r", "ann", noon - 1m)
  story.mistake(:open_up, [:ann], limit: 4)
  survey = story.survey(noon, 1h) else panic("it wasn't found")
  expect survey.relatives().has("ann/docs/1.txt") and not survey.relatives().has("dan/backup")
  expect survey.steps.last()?.grade == :high
}

test "however it stalled or paused, nothing that it altered is evidence" (course: stories.Course) {
  story = course.story()
  survey = course.survey(story) else return
  if course.is_recognizable(survey) { expect_true_evidence(story, survey) }
}

test "an entry that isn't untouched has no say in the evidence" (
  suspects: List<(u8, mode.Mode)>,
  subject: u8,
) {
  seen = stories.homes().tree()
  size = seen.entries.size
  var entries = copy seen.entries, is_untouched = List.filled(size, true)
  for (at, other_mode) in suspects {
    entries[at % size].mode = other_mode
    is_untouched[at % size] = false
  }

  altered = Tree(entries)
  expect Evidence(altered, [], [], is_untouched).opinion(altered, subject % size)
    == Evidence(seen, [], [], is_untouched).opinion(seen, subject % size)
}
