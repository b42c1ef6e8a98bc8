// A command that stalls just after it has changed an operand's own folder is still one accident.
import ./samples { Sample, noon }
import ./stories { Story }

fn ten_homes() -> Sample {
  var sample = Sample()
  for number in 0..10 { sample.add_many("h{number}/docs/", 4, 0o644) }
  sample
}

test "chmod -R 777 * is planned whole, though it stalls as it enters the fourth home" {
  var story = Story { sample: ten_homes() }
  for step, path in story.sample.walk(".")[1..] {
    story.sample.chmod("777", path, noon + 1ms * step + if step > 18 { 1s } else { 0s }, limit: 1)
  }

  survey = story.survey(noon + 2s, 1h) else panic("it wasn't found")
  expect survey.planned() == copy story.sample.walk(".")[1..]
  expect survey.section("DOUBT: it paused")
    == ["  1.001 s before 'h3/docs', 2027-01-15 12:00:01 +0000"]
}

test "but a lone folder that was changed beforehand stays out, and is named" {
  var story = Story {}
  story.sample.chmod("777", "ann", noon - 1s, limit: 1)
  story.mistake(:open_up, [:ann_docs])
  survey = story.survey(noon, 1h) else panic("it wasn't found")
  expect survey.planned() == story.hit
  expect survey.section("DOUBT: these") == ["  0777  1 entry at 'ann', 2027-01-15 11:59:59 +0000"]
}
