import ./samples { Sample, noon }
import ./stories

const roughly_noon = Clues { around: noon + 5m, within: 1h }

// Returns the command, the first entry that it hit, and how many it hit.
fn found(sample: Sample, clues: Clues = roughly_noon) -> (Text, Text, Int) {
  seen = sample.tree()
  accident = find(seen, clues)
  (accident.inference.change.spelling(), seen.path(accident.hit.ids[0]), accident.hit.ids.size)
}

test "it finds how far an interrupted command got" {
  var sample = samples.club()
  sample.chmod("777", ".", noon, limit: 30)
  expect found(sample) == ("777", ".", 30)
}

test "nothing is found in a quiet tree, or at another time" {
  var sample = samples.club()
  expect found(sample) fails NotFound { .. }
  sample.chmod("777", "ann", noon - 3h)
  expect found(sample) fails NotFound { .. }
}

test "a larger burst that changed no mode is passed over" {
  var sample = samples.club()
  sample.chmod("u+r", ".", noon - each(2s, 45ms))
  sample.chmod("go+w", "ann", noon, limit: 9)
  expect found(sample) == ("go+w", "ann", 9)
}

test "so is a larger one that at most changed a few" {
  var sample = samples.club()
  sample.add_many("bob/photos/", 2000, 0o644)
  sample.chmod("go+r", "bob", noon + 1m)
  sample.chmod("777", "ann", noon)
  expect found(sample) == ("777", "ann", 22)
}

test "a deliberate change a moment before isn't part of it, even to the same mode" {
  var sample = samples.club()
  sample.chmod("777", each("bob/bin", "ann/notes/9.txt"), noon - each(200ms, 2s))
  sample.chmod("777", "ann", noon, limit: 15)
  expect found(sample) == ("777", "ann", 15)
}

test "a loop over the homes is one accident" {
  var story = stories.Story {}
  story.mistake(:open_up, each([:ann, :bob, :cat], [:cat, :ann, :bob]), pause: each(60ms, 450ms))
  survey = story.survey(noon, 1h) else panic("it wasn't found")
  expect survey.planned() == story.hit.sorted()
  expect survey.found.hit.ids.size == story.hit.size
  expect survey.section("DOUBT: it paused").size == 2
}

test "but a home whose modes don't show the command isn't a turn of the loop" {
  var story = stories.Story {}
  story.sample.chmod("u+r", "bob/docs", noon - 300ms)
  story.sample.add_many("ann/www/private", 9, 0o600)
  story.mistake(:show, [:ann_www])
  seen = story.sample.tree()
  accident = find(seen, Clues { ..roughly_noon, command: change.parse("a+rX") })
  expect accident.hit.start == noon
}

test "a stall doesn't split it" {
  var sample = samples.club()
  sample.chmod("777", "ann", noon)
  sample.chmod("777", "ann/notes", noon + 4s)
  expect found(sample) == ("777", "ann", 22)
}

test "the whole of it is found, if only its end is within the time given" {
  var sample = samples.club()
  sample.chmod("777", "ann", noon)
  sample.chmod("777", "ann/notes", noon + 4s)
  expect found(sample, Clues { around: noon + 5s, within: 2s }) == ("777", "ann", 22)
}

test "two like accidents are contested, until the time tells them apart" {
  var sample = samples.club()
  sample.chmod("777", "ann", noon)
  sample.chmod("777", "bob", noon + 10m)
  expect find(sample.tree(), roughly_noon).is_contested
  expect found(sample, Clues { around: noon + 9m, within: 2m }) == ("777", "bob", 22)
}

test "a command that locked itself out at the top is found" {
  var sample = samples.club()
  sample.chmod("644", "ann", noon, limit: 1)
  expect found(sample).1 == "ann"
}

test "modes that a umask could have made aren't striking" {
  (spelling, is_striking) = each(("777", true), ("go-rwx", false))
  var sample = Sample()
  sample.add_many("notes/", 10, 0o644)
  sample.chmod(spelling, ".", noon)
  expect find(sample.tree(), roughly_noon).is_striking == is_striking
}

test "a command that the user gives is used, though it left no mark" {
  var sample = samples.club()
  sample.chmod("go-w", "ann", noon)
  expect found(sample) fails NotFound { .. }
  expect found(sample, Clues { ..roughly_noon, command: change.parse("go-w") })
    == ("go-w", "ann", 22)
}
