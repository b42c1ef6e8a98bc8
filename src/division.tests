// Rule 4, from the disk to the step: siblings or listings that disagree end in a doubt, and in the
// more private mode, whatever the rest of the tree says.
import ./change
import ./mode { Mode }
import ./role { Role }
import ./samples { Sample, club_after, noon }
import ./step { Step }
import ./surveys { Given, listing_of, survey_of }

// Each is within the next, so which is the more private doesn't depend on our ranking.
table Audience | mode: Mode {
  owner        | 0o600
  group_reads  | 0o640
  all_read     | 0o644
  group_writes | 0o664
}

type Count = Int where 0 <= it <= 12

// The rest of the tree, which may pull either way.
data Crowd { audience: Audience, namesakes: Count, strangers: Count, neighbors: Count }

const subject = "ann/docs/a.txt"

fn with_crowd(crowd: Crowd, its_role: Role = :plain) -> Sample {
  var sample = Sample()
  sample.add(subject, 0o644, its_role)
  for number in 0..crowd.namesakes {
    sample.add("home{number}/a.txt", crowd.audience.mode, its_role)
  }

  sample.add_many("public/", crowd.strangers * 5, crowd.audience.mode)
  for number in 0..crowd.neighbors { sample.add("ann/docs/z{number}.md", crowd.audience.mode) }
  sample
}

// The accident is stopped right after the subject. Each of `listings` has paths and their modes.
fn step_after_accident(
  take sample: Sample,
  listings: [List<(Text, Mode)>] = [],
  command: Str = "777",
  can_be_forged: Bool = true,
) -> Step {
  sample.chmod(command, "ann/docs", noon, limit: 2)
  placed = listings.map(modes => listing_of(sample, modes, can_be_forged: can_be_forged))
  survey = survey_of(sample, Given { command, placed })
  expect survey.planned().last() == subject
  survey.step(subject) else panic("it's the last")
}

test "a mode that a quarter of the siblings have is never overruled" (
  siblings: List<Audience>,
  are_its_owners: Bool,
  crowd: Crowd,
) {
  var sample = with_crowd(crowd)
  present = siblings.first_items(20)
  for number, sibling in present {
    sample.add("ann/docs/b{number}.txt", sibling.mode, owner: if are_its_owners { 0 } else { 1 })
  }

  step = step_after_accident(sample)
  for audience in present {
    if 4 * present.count(other => other == audience) < present.size { continue }
    expect (step.former & ~audience.mode) == 0
    if step.former != audience.mode { expect step.grade is :doubtful }
  }
}

test "two private siblings of eight are heard, though files of that name are public elsewhere" {
  var sample = with_crowd(Crowd { audience: :all_read, namesakes: 12, strangers: 0, neighbors: 0 })
  sample.add_many("ann/docs/open", 6, 0o644)
  sample.add_many("ann/docs/shut", 2, 0o600)
  step = step_after_accident(sample)
  expect (step.former, step.grade) == (0o600, :doubtful)
}

test "so are two of its owner's, among many that belong to others" {
  var sample = with_crowd(Crowd { audience: :all_read, namesakes: 12, strangers: 0, neighbors: 0 })
  sample.add_many("ann/docs/open", 6, 0o644)
  sample.add_many("ann/docs/shut", 2, 0o600)
  sample.add_many("ann/docs/theirs", 20, 0o644, owner: 1)
  step = step_after_accident(sample)
  expect (step.former, step.grade) == (0o600, :doubtful)
}

test "so are private siblings that the survey isn't allowed to read" {
  var sample = Sample()
  sample.add(subject, 0o600)
  sample.add_many("ann/docs/open", 6, 0o644)
  for number in 0..6 { sample.add("ann/docs/shut{number}.txt", 0o600, :unread) }
  step = step_after_accident(sample)
  expect (step.former, step.grade) == (0o600, :doubtful)
}

type Contents = text | script | program

test "a step is the same whether or not the private siblings can be read" (
  siblings: List<Audience>,
  contents: Contents,
  crowd: Crowd,
) {
  (its_role, runs): (Role, Mode) = match contents {
    :text => (:plain, 0)
    :script => (:script, 0o100)
    :program => (:program, 0o100)
  }

  var as_root = with_crowd(crowd, its_role), as_member = with_crowd(crowd, its_role)
  for number, sibling in siblings.first_items(20) {
    path = "ann/docs/b{number}.txt"
    is_readable = (sibling.mode & 0o004) != 0
    as_root.add(path, sibling.mode | runs, its_role)
    as_member.add(path, sibling.mode | runs, if is_readable { its_role } else { :unread })
  }

  expected = step_after_accident(as_root)
  step = step_after_accident(as_member)
  expect (step.former, step.grade) == (expected.former, expected.grade)
}

test "a group's own folder is more private than one that everyone can read" {
  var sample = Sample()
  sample.add("a/notes.txt", 0o644)
  for number, its_mode in [0o2770, 0o2770, 0o755, 0o755] {
    sample.add("b{number}", its_mode, :folder)
  }

  // After this command, either of its set-ID bits may have been on.
  sample.chmod("6777", "a", noon)
  expect survey_of(sample, Given { command: "6777" }).verdict("a") == (0o2770, :doubtful)
}

// `mistakes` says how wrong it is about the untouched files in public/.
data Listing { says: Audience, mistakes: Count }

fn Listing.items(self, crowd: Crowd) -> List<(Text, Mode)> {
  wrong = List.filled_by(
    min(@mistakes, crowd.strangers) * 5,
    number => ("public/{number}.txt", Mode(0o700)),
  )
  wrong + [(Text(subject), @says.mode)]
}

test "nor is a listing, however stale or outnumbered" (listings: List<Listing>, crowd: Crowd) {
  given = listings.first_items(8)
  step = step_after_accident(with_crowd(crowd), given.map(listing => listing.items(crowd)))
  for listing in given {
    expect (step.former & ~listing.says.mode) == 0
    if step.former != listing.says.mode { expect step.grade is :doubtful }
  }
}

test "one private listing is heard against six" {
  crowd = Crowd { audience: :all_read, namesakes: 0, strangers: 0, neighbors: 0 }
  listings = List.filled(6, [(Text(subject), Mode(0o644))].map(item => item))
    + [[(Text(subject), Mode(0o600))]]
  step = step_after_accident(with_crowd(crowd), listings)
  expect (step.former, step.grade) == (0o600, :doubtful)
}

// A survey that doubted everything, or always chose 600, would pass the tests above.
test "evidence that agrees makes no doubt" (crowd: Crowd, more_siblings: Count, listings: Count) {
  var sample = with_crowd(crowd)
  sample.add_many("ann/docs/b", 5 + more_siblings, crowd.audience.mode)
  true_listing = Listing { says: crowd.audience, mistakes: 0 }.items(crowd)
  step = step_after_accident(sample, List.filled(listings % 3, true_listing))
  expect (step.former, step.grade) == (crowd.audience.mode, :high)
}

test "a secret is never opened to everyone, whatever the evidence" (
  siblings: List<Audience>,
  listings: List<Listing>,
  crowd: Crowd,
) {
  var sample = with_crowd(crowd, :secret)
  for number, sibling in siblings.first_items(20) {
    sample.add("ann/docs/b{number}.txt", sibling.mode, :secret)
  }

  step = step_after_accident(sample, listings.first_items(4).map(listing => listing.items(crowd)))
  expect (step.former & 0o007) == 0
}

fn step_for_key(former: Mode, spelling: Str, crowd: Crowd) -> Step {
  var sample = with_crowd(crowd, :secret)
  sample.entry(subject).mode = former
  step_after_accident(sample, command: spelling)
}

test "nor is a key that its group could read" {
  crowd = Crowd { audience: :all_read, namesakes: 0, strangers: 0, neighbors: 0 }
  step = step_for_key(0o640, "o+rwx", crowd)
  expect (step.former, step.grade) == (0o640, :doubtful)
}

table Opening | spelling: Str {
  all         | "777"
  show        | "a+rX"
  others      | "o+r"
  everything  | "o+rwx"
  mirror      | "o=g"
  write       | "a+w"
  read_write  | "go+rw"
}

test "nor is any secret that was closed to others, whatever the command" (
  rights: u8,
  command: Opening,
  crowd: Crowd,
) {
  former: Mode = 0o400 | ((Int(rights) << 3) & 0o370)
  expect (step_for_key(former, command.spelling, crowd).former & 0o006) == 0
}

// Each line has the mode that its entry had at that moment.
fn steps_with_listing_from(moment: Moment) -> List<Text> {
  then = club_after("777", limit: max(0, (moment + 1ms - noon).ms()))
  now = club_after("777")
  survey = survey_of(now, Given { placed: [listing_of(now, then.modes(), saved: moment)] })
  survey.steps.map(step => "{survey.seen.path(step.id)} {mode.octal(step.former)}")
}

test "a listing that was made in mid-accident doesn't vouch for the damage" {
  expect steps_with_listing_from(noon + 15_500us).has("ann/notes/0.txt 0644")
}

test "whenever a listing was made, an ordinary home is restored exactly" {
  before = samples.club()
  expect steps_with_listing_from(noon - 1500us + 1ms * each(0..26))
    == before.walk("ann").map(path => "{path} {mode.octal(before.entry(path).mode)}")
}

// Each of the modes is in a listing of its own, which can't be forged.
fn step_for_listed_key(former: Mode, spelling: Str, listed: [Mode]) -> Step {
  var sample = Sample()
  sample.add(subject, former, :secret)
  listings = listed.map(each => List.filled(1, (Text(subject), each)))
  step_after_accident(sample, listings, spelling, can_be_forged: false)
}

test "a key stays private if its listings are divided between set-ID and public" {
  step = step_for_listed_key(0o2700, "777", [0o2700, 0o2700, 0o2700, 0o644])
  expect (step.former & 0o006, step.grade) == (0, :doubtful)
}

test "or if the command rules out each of the usual private forms of what's listed" {
  step = step_for_listed_key(0o711, "o+r", [0o715])
  expect (step.former, step.grade) == (0o711, :doubtful)
}

test "whatever is listed, a key that was closed to others stays so" (
  former: Mode,
  command: Opening,
  listed: List<Mode>,
  lists_the_damage: Bool,
) {
  closed: Mode = former & ~0o006
  damaged = (change.parse(command.spelling) else panic("not a mode")).apply(closed, false)
  modes = if lists_the_damage {
    listed.first_items(4) + [damaged]
  } else {
    copy listed.first_items(4)
  }

  expect (step_for_listed_key(closed, command.spelling, modes).former & 0o006) == 0
}
