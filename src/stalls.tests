// A command that stalls just after it has changed an operand's own folder is still one accident.
import ./samples { Sample, noon }
import ./stories { Command, Story }

fn ten_homes() -> Sample {
  var sample = Sample()
  for number in 0..10 { sample.add_many("h{number}/docs/", 4, 0o644) }
  sample
}

test "chmod -R 777 * is planned whole, though it stalls as it enters the fourth home" {
  var story = Story { sample: ten_homes() }
  for step, path in story.sample.walk(".")[1..] {
    story.sample.chmod("777", path, noon + 1ms * step + if step > 18 { 1s } else { 0s }, limit: 1)
  }

  survey = story.survey(noon + 2s, 1h) else panic("it wasn't found")
  expect survey.planned() == copy story.sample.walk(".")[1..]
  expect survey.section("DOUBT: it paused")
    == ["  1.001 s before 'h3/docs', 2027-01-15 12:00:01 +0000"]
}

test "but a lone folder that was changed beforehand stays out, and is named" {
  var story = Story {}
  story.sample.chmod("777", "ann", noon - 1s, limit: 1)
  story.mistake(:open_up, [:ann_docs])
  survey = story.survey(noon, 1h) else panic("it wasn't found")
  expect survey.planned() == story.hit
  expect survey.section("DOUBT: these") == ["  0777  1 entry at 'ann', 2027-01-15 11:59:59 +0000"]
}

table Operand | path: Str | is_home: Bool {
  ann         | "ann"     | true
  bob         | "bob"     | true
  cat         | "cat"     | true
  empty       | "empty"   | false
  file        | "a.txt"   | false
}

// Nothing reaches dan's home.
fn club_of_operands() -> Sample {
  var sample = stories.homes()
  sample.add("empty", 0o755, :folder)
  sample.add("a.txt", 0o644)
  sample.add_many("bob/more", 3, 0o644, owner: 1)
  sample
}

// The disk's clock is coarse, so `per_tick` entries share a time.
fn run_with_stalls(
  edit story: Story,
  command: Command,
  operands: [Operand],
  stalls: [Operand],
  per_tick: Int,
) {
  var clock = noon
  for operand in operands {
    for path in story.sample.walk(operand.path) {
      story.sample.chmod(command.spelling, path, clock, limit: 1)
      story.hit.push(path)
      if story.hit.size % per_tick == 0 { clock += 4ms }
      if path == operand.path and stalls.has(operand) { clock += 1s }
    }
  }
}

test "whichever operand it stalls in, and in whatever order they come, the plan has it all" (
  order: List<Operand>,
  stalled: Operand,
  others_stalled: List<Operand>,
  command: Command,
  per_tick: u8,
) {
  if not command.is_blatant or not stalled.is_home { return }

  // 755 leaves a folder as it was, so a stall at each of them may leave nothing to join them by.
  stalls = [stalled] + others_stalled.filter(other => other.is_home and command is not :let_run)
  var story = Story { sample: club_of_operands() }
  operands = Set.of(order + stalls + [:ann, :bob]).keys()
  run_with_stalls(edit story, command, operands, stalls, 1 + per_tick % 64)

  survey = story.survey(noon, 1h) else panic("it wasn't found")
  before = club_of_operands()
  altered = story.hit.filter(path => story.sample.entry(path).mode != before.entry(path).mode)
  missed = altered.filter(path => not survey.planned().has(path))

  // Nor does anything show the command, if it stalled in the first home. The rest is then named.
  if command is :let_run and operands.first_where(operand => operand.is_home) == stalled {
    expect missed.all(path => survey.left_out().has(path))
  } else {
    expect missed == []
  }

  expect survey.planned().filter(path => not story.hit.has(path)) == []
  if command is not :let_run {
    expect survey.section("DOUBT: it paused").size == Set.of(stalls).size
  }
}

// None of these, with the change to ann's own folder, is what one walk would have left.
type Company =
  | nobody
  | lone_home
  | lone_file
  | deeper_walk
  | chown
  | other_command
  | later_walk
  | walk_then_lone_home

test "a folder that was changed on purpose stays out, whatever was changed along with it" (
  company: Company,
  place: stories.Place,
  goes_on: Bool,
) {
  if not place.path.starts_with("ann/") { return }

  var story = Story { sample: club_of_operands() }
  then = noon - 1s
  match company {
    :nobody => {}
    :lone_home => story.sample.chmod("777", "bob", then - 1ms, limit: 1)
    :lone_file => story.sample.chmod("777", "a.txt", then - 1ms)
    :deeper_walk => story.sample.chmod("777", "bob/docs", then - 10ms)
    :chown => story.sample.chown("bob", then - 10ms)
    :other_command => story.sample.chmod("g+w", "bob", then - 30ms)
    :later_walk => story.sample.chmod("777", "bob", then + 1ms)
    :walk_then_lone_home => {
      story.sample.chmod("777", "bob", then - 30ms)
      story.sample.chmod("777", "dan", then - 1ms, limit: 1)
    }
  }

  // A walk wouldn't have gone on to cat's home with the rest of ann's undone.
  story.sample.chmod("777", "ann", then, limit: 1)
  story.mistake(:open_up, if goes_on { [place, :cat] } else { [place] })
  expect story.survey(noon, 500ms)?.planned() == story.hit
}

test "a stall doesn't bring in what was changed a moment before the command began" {
  var story = Story { sample: club_of_operands() }
  story.sample.chmod("777", "dan", noon - 300ms, limit: 1)
  run_with_stalls(edit story, :open_up, [:ann, :bob], [:bob], 1)
  expect story.survey(noon, 1h)?.planned() == story.hit
}

test "wherever it stalls, the plan is what it would have been with no stall" (
  earlier: stories.Place,
  is_recursive: Bool,
  lead: u8,
  stall_after: u8,
) {
  var plain = Story {}
  reached = if is_recursive { 30 } else { 1 }
  plain.sample.chmod("777", earlier.path, noon - 150ms - 1ms * Int(lead), reached)
  var stalled = copy plain
  plain.mistake(:open_up, [:bob])
  stalled.mistake(:open_up, [:bob], stall_after: 2 + stall_after % 18, stall: 1s)
  expect stalled.survey(noon, 1h)?.planned() == plain.survey(noon, 1h)?.planned()
}
