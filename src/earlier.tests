// Rule 3, judged by what really happened: what was changed before the accident is never planned.
import ./samples { noon }
import ./stories { Command, Place, Story }

test "a like change beside it isn't taken for it, though a file was saved in their folder since" {
  var story = Story {}
  story.sample.chmod("777", "ann/www", noon - 5s)
  story.mistake(:open_up, [:ann_docs])
  story.sample.write("ann", noon + 1s)
  expect story.survey(noon, 2s)?.planned() == story.hit
}

test "nor is a change to its folder alone" {
  var story = Story {}
  story.sample.chmod("777", "ann", noon - 5s, limit: 1)
  story.mistake(:open_up, [:ann_docs])
  expect story.survey(noon, 2s)?.planned() == story.hit
}

test "nor is a like change above it, which was stopped before it got to its folder" {
  var story = Story {}
  story.sample.chmod("777", "ann", noon - 5s, limit: 5)
  story.mistake(:open_up, [:ann_pictures])
  expect story.survey(noon, 2s)?.planned() == story.hit
}

test "nor is a like change elsewhere, made along with one to the folder above them both" {
  var story = Story {}
  (command, path) = each((Command.let_write, "ann/www/pictures"), (Command.open_up, "ann"))
  story.sample.chmod(command.spelling, path, noon - 5s)
  story.sample.chmod("a+rX", ".", noon - 5s, limit: 1)
  story.mistake(command, [:bob])
  expect story.survey(noon, 500ms)?.planned() == story.hit
}

// One `chmod -R o+g .` that stalled would have left all this too.
test "even if they could pass for one walk with a rare command" {
  var story = Story {}
  story.sample.chmod("a+w", "ann", noon - 5s)
  story.sample.chmod("a+rX", ".", noon - 5s, limit: 1)
  story.mistake(:let_write, [:bob])
  expect story.survey(noon, 500ms)?.planned() == story.hit
}

test "a milder command on its folder isn't taken for it, though its modes would fit" {
  var story = Story {}
  story.sample.chmod("a+w", "ann", noon - 5s)
  story.mistake(:open_up, [:ann_docs])
  expect story.survey(noon, 2s)?.planned() == story.hit
}

test "nor is one that shared its burst with a third command" {
  var story = Story {}
  story.sample.chmod("777", "ann/www", noon - 1s)
  story.sample.chmod("g+w", "ann/docs", noon - 1s, limit: 1)
  story.mistake(:let_run, [:ann_pictures])
  story.sample.write("ann/www/pictures", noon + 1m)
  expect story.survey(noon, 500ms)?.planned() == copy story.hit[1..]
}

test "a change outside the time given isn't planned, though a stray in its burst is inside" {
  var story = Story {}
  story.sample.chmod("777", "ann/www", noon - 400ms)
  story.sample.chmod("777", "bob/backup", noon)
  expect story.survey(noon + 1s, 1s)?.planned() is none
}

// Here it would be `chmod -R go-rx ann/www`, with pictures that the group could write before.
test "a mild accident that one command on its folder would explain as well has its pause named" {
  var story = Story {}
  story.sample.chmod("go-rwx", "ann/www", noon - 5s)
  story.sample.chmod("a+w", "ann/www/pictures", noon - 1s, limit: 1)
  story.mistake(:share, [:ann_pictures])
  expect story.survey(noon, 500ms)?.section("DOUBT: it paused").size == 1
}

table Lead | time: Duration {
  seconds  | 5s
  moment   | 1s
  stall    | 12s
  minutes  | 20m
}

data Deliberate { place: Place, command: Command, lead: Lead, is_recursive: Bool }

test "whatever was done on purpose before, the plan has none of it" (
  earlier: List<Deliberate>,
  command: Command,
  place: Place,
  limit: u8,
  saved_in: List<Place>,
) {
  var story = Story {}
  for each in earlier.first_items(3).sorted_by(each => -each.lead.time.ms()) {
    reached = if each.is_recursive { 1000 } else { 1 }
    story.sample.chmod(each.command.spelling, each.place.path, noon - each.lead.time, reached)
  }

  before = copy story.sample
  story.mistake(command, [place], limit: 40 - limit % 38)
  for folder in saved_in.first_items(2) { story.sample.write(folder.path, noon + 1m) }

  // If it left its files as they already were, it looks just like the end of an earlier command.
  files = story.hit.filter(path => path.ends_with(".txt"))
  if files.all(path => story.sample.entry(path).mode == before.entry(path).mode) { return }

  survey = story.survey(noon, 500ms) else {
    expect not command.is_blatant
    return
  }

  too_early = survey.planned().filter(path => story.sample.entry(path).changed < noon)
  var rerun = copy story.sample
  rerun.chmod(command.spelling, ".", noon)
  could_be_its_work = too_early.all(path => rerun.entry(path).mode == story.sample.entry(path).mode)

  // A change to a folder above, just before, can leave what one command that stalled would: if it
  // left the same modes, came with the same command, or the accident was too mild to stand out.
  looks_like_a_stall = earlier.first_items(3).any(each => {
    is_above = story.sample.walk(each.place.path).has(place.path)
    is_alike =
      earlier.first_items(3).any(other => other.lead == each.lead and other.command == command)
    is_recent = each.lead.time <= 10s
      // two stalls
      or (each.lead is :stall and earlier.first_items(3).any(other => other.lead is :seconds))
    is_above and is_recent and (could_be_its_work or is_alike or not command.is_blatant)
  })

  if not looks_like_a_stall { expect too_early == [] }
  expect too_early.is_empty() == survey.section("DOUBT: it paused").is_empty()
  if command.is_blatant { expect files.all(path => survey.planned().has(path)) }
}
