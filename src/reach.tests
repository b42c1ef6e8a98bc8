import ./samples { Sample, noon }
import ./stories { Course, Story }
import ./surveys { Given, Survey, survey_of }

data Paths {
  scope: Text,
  unreached: Int,
  changed_since: List<Text> = [],
  created_since: List<Text> = [],
  strays: List<Text> = [],
  left_out: List<Text> = [],
}

fn reach_in(sample: Sample) -> Paths {
  survey = survey_of(sample, Given { within: 1m })
  (seen, reach) = (survey.seen, survey.extent)
  Paths {
    scope: seen.path(reach.scope),
    unreached: reach.unreached.size,
    changed_since: reach.changed_since.map(id => seen.path(id)),
    created_since: reach.created_since.map(id => seen.path(id)),
    strays: reach.strays.map(id => seen.path(id)),
    left_out: reach.left_out.map(id => seen.path(id)),
  }
}

// The command stops after ann/bin/game.
fn interrupted() -> Sample { samples.club_after("777", limit: 6) }

test "what wasn't reached is counted" {
  expect reach_in(interrupted()) == Paths { scope: "ann", unreached: 16 }
}

test "an entry that was written since may have been hit, if its mode fits" {
  var sample = interrupted()
  sample.write("ann/bin/backup", noon + 1h)
  sample.chmod("600", "ann/.ssh/id_rsa", noon + 1h)
  expect reach_in(sample)
    == Paths { scope: "ann", unreached: 16, changed_since: ["ann/bin/backup"] }
}

test "but not if the command never entered its folder" {
  var sample = interrupted()
  sample.chmod("777", "ann/notes/1.txt", noon + 1h)
  expect reach_in(sample) == Paths { scope: "ann", unreached: 15, left_out: ["ann/notes/1.txt"] }
}

test "a file that an editor has replaced is set apart" {
  var sample = interrupted()
  sample.write("ann/bin/backup", noon + 1h)
  sample.entry("ann/bin/backup").born = noon + 1h
  expect reach_in(sample)
    == Paths { scope: "ann", unreached: 16, created_since: ["ann/bin/backup"] }
}

test "the command's own folder is found, though a file was saved in it since" {
  var sample = samples.club()
  sample.chmod("777", "ann", noon, limit: 3)
  sample.write("ann", noon + 1h)
  sample.write(".", noon + 1h)
  expect reach_in(sample) == Paths { scope: "ann", unreached: 19, changed_since: ["ann"] }
}

test "the rest of its burst is named, whether or not it fits the command" {
  var sample = interrupted()
  sample.chmod("777", "bob/notes/1.txt", noon - 300ms)
  sample.chmod("640", "bob/notes/2.txt", noon + 300ms)
  expect reach_in(sample) == Paths {
    scope: "ann",
    unreached: 16,
    strays: ["bob/notes/2.txt"],
    left_out: ["bob/notes/1.txt"],
  }
}

test "what came before a long stall is named, and isn't called untouched" {
  var story = Story {}
  story.mistake(:open_up, [:everything], stall_after: 21, stall: 12s)
  survey = story.survey(story.end, 2s) else panic("it wasn't found")
  expect survey.section("DOUBT: these") == ["  0777  21 entries at '.', 2027-01-15 12:00:00 +0000"]
  expect survey.section("Not reached") == []
}

test "an operand that was written since is named, though it's outside the command's folder" {
  var story = Story {}
  story.mistake(:open_up, [:ann_docs, :bob], limit: 9)
  story.sample.write("bob", noon + 1h)
  survey = story.survey(noon, 1h) else panic("it wasn't found")
  expect survey.section("DOUBT: these") == ["  0777  1 entry at 'bob', 2027-01-15 13:00:00 +0000"]
}

test "so is a file whose mode is like those of a burst that's left out" {
  var story = Story {}
  story.mistake(:let_write, each([stories.Place.ann], [:bob, :ann]), stall_after: 1, stall: 12s)
  story.sample.write("ann/docs/0.txt", noon + 1m)
  survey = story.survey(noon, 2s) else panic("it wasn't found")
  expect story.named_in(survey).has("ann/docs/0.txt")
  expect survey.left_out().has("ann/docs/0.txt")
}

test "and so is an odd mode in its path, as what's left may suggest the wrong command" {
  var story = Story {}
  story.mistake(:let_write, [:ann_pictures])
  for path in story.hit[1..] { story.sample.write(path, noon + 1m) }
  survey = story.survey(noon, 2s) else panic("it wasn't found")
  expect survey.planned() + story.named_in(survey) == story.hit
}

test "and so is a folder above it that a mild command may have altered" {
  var story = Story {}
  story.mistake(:share, [:everything, :everything], pause: 12s, limit: 90)
  story.sample.write(".", story.end + 1m)
  survey = story.survey(story.end, 2s) else panic("it wasn't found")
  expect survey.extent.left_out.has(tree.top)
}

test "and the folder of a burst that's left out, though its mode doesn't fit" {
  var story = Story {}
  story.mistake(:let_write, [:ann_pictures, :ann_docs], pause: 3s)
  for folder in ["ann/www/pictures", "ann/docs"] { story.sample.write(folder, noon + 1m) }
  survey = story.survey(story.end, 2s) else panic("it wasn't found")
  expect story.named_in(survey).has("ann/www/pictures")
}

test "there's no doubt about a plain accident" {
  var story = Story {}
  story.mistake(each(stories.Command.open_up, :let_write, :let_run, :lock), [:ann], limit: 15)
  story.sample.write("bob/docs/1.txt", noon + 1h)
  expect story.survey(noon, 1h)?.section("DOUBT") == []
}

// Returns what a reader of the comment would take to be left out: each folder that it names, with
// all that's below it.
fn Story.named_in(self, survey: Survey) -> List<Text> {
  items = survey.section("DOUBT: these") + survey.section("Left out, as they changed")
  items.flat_map(item => @sample.walk(item.split('\'').get(1) else panic("it has no path")))
}

test "however it stalled or paused, each entry that shows it has a step or is named" (
  course: Course,
) {
  story = course.story()
  survey = course.survey(story) else return
  if not course.is_recognizable(survey) { return }

  before = stories.homes()
  altered = story.hit.filter(path => story.sample.entry(path).mode != before.entry(path).mode)
  accounted_for = survey.planned() + story.named_in(survey)
  expect altered.filter(path => not accounted_for.has(path)) == []
  expect survey.extent.unreached.map(id => survey.seen.path(id)).filter(path => altered.has(path))
    == []
}

test "whatever the command, if it ran straight through, the plan has just the entries that it hit" (
  command: stories.Command,
  operands: List<stories.Place>,
  limit: u8,
) {
  var story = Story {}

  // A walk over what was just changed is taken for a second command. The test above has those.
  var apart = List<stories.Place>()
  for place in operands + [:cat] {
    below = story.sample.walk(place.path)
    overlaps = apart.any(other => story.sample.walk(other.path).any(path => below.has(path)))
    if not overlaps { apart.push(place) }
  }

  story.mistake(command, apart, limit: 90 - limit % 80)
  expect_whole_plan(story, command, apart)
}

// A member's chmod is refused for what belongs to others, but still goes into their folders.
fn after_members_mistake(places: [stories.Place]) -> Story {
  var story = Story {}
  for number, place in places {
    story.sample.add("{place.path}/bobs{number}.txt".trim_prefix("./"), 0o644, owner: 1)
  }

  for path in story.sample.walk(".").filter(path => story.sample.entry(path).owner == 1) {
    story.sample.chmod("777", path, noon + 1ms * story.hit.size, limit: 1)
    story.hit.push(path)
  }

  story
}

test "a member's accident reaches their own files in other people's folders" {
  story = after_members_mistake([:ann_docs, :cat])
  expect story.survey(noon, 1h)?.planned() == story.hit
}

test "wherever those are, but never another's file that was changed meanwhile" (
  places: List<stories.Place>,
) {
  var story = after_members_mistake(places.first_items(12))
  story.sample.chmod("777", "dan/docs/1.txt", noon + 2ms)
  expect story.survey(noon, 1h)?.planned() == story.hit
}

test "but one that was stopped just as it began an operand may leave that out" {
  var story = Story {}
  command = each(stories.Command.show, :open_up)
  story.mistake(command, [:bob_www, :ann_www, :cat], limit: 21)
  expect_whole_plan(story, command, [:bob_www, :ann_www, :cat])
}

fn expect_whole_plan(story: Story, command: stories.Command, operands: [stories.Place]) {
  survey = survey_of(story.sample, Given { command: command.spelling })
  planned = survey.planned()
  expect planned.all(path => story.hit.has(path))

  // If it was stopped just as it began an operand, that's a lone change, which could be anyone's.
  for path in story.hit.filter(path => not planned.has(path)) {
    expect path == story.hit.last() and operands.any(place => place.path == path)
    is_unaltered = story.sample.entry(path).mode == stories.homes().entry(path).mode
    expect is_unaltered or survey.left_out().has(path)
  }
}
