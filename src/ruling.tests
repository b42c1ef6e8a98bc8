import ./change
import ./grade { Grade }
import ./samples { Sample, club_after, noon }
import ./statement
import ./step { Step }
import ./surveys { Given, survey_of }
import ./tree { Entry }

test "a stated set-ID bit needs a safe listing too, and a file that nobody has tampered with" {
  var sample = club_after("777")
  sample.write("ann/bin/backup", noon + 1m)
  by_tar = "root/root 5 2026-01-15 12:00"
  survey = survey_of(sample, Given {
    command: "777",
    statements: ["mode 4755 ann/bin/game", "mode 4755 ann/bin/backup"],
    listings: ["-rwsr-xr-x {by_tar} ann/bin/game\n-rwsrwxrwx {by_tar} ann/bin/backup"],
  })

  expect survey.verdict("ann/bin/game") == (0o4755, :high)
  expect survey.verdict("ann/bin/backup") == (0o755, :doubtful)
}

test "nor can a statement keep on a bit that the command set, except on a folder" {
  survey = survey_of(club_after("2775"), Given {
    command: "2775",
    statements: ["mode 2755 ann/bin/game", "mode 2750 ann/notes"],
  })

  expect survey.verdict("ann/notes") == (0o2750, :high)
  expect survey.verdict("ann/bin/game") == (0o755, :doubtful)
}

test "a statement can get a step for what has changed since, and can't take one away" {
  (command, stated) = each(("go+r", 0o600), ("777", 0o777))
  var sample = club_after(command)
  sample.write("ann/notes/1.txt", noon + 1m)
  survey = survey_of(sample, Given {
    command,
    statements: ["mode {stated.to_radix(8, 3)} ann/notes/1.txt"],
  })

  expect survey.verdict("ann/notes/1.txt") == (stated, :doubtful)
}

test "private leaves a doubt about the owner's rights, and none about anyone else's" {
  (others, grade): (Mode, Grade) = each((0o664, :medium), (0o755, :doubtful))
  var sample = Sample()
  sample.add("docs/a.txt", 0o644)
  sample.add_many("docs/b", 6, 0o644)
  sample.add_many("docs/c", 2, others)
  sample.chmod("777", "docs", noon, limit: 2)
  survey = survey_of(sample, Given { command: "777", statements: ["private ."] })
  expect survey.verdict("docs/a.txt") == (0o600, grade)
}

test "a private mode that fits is found, though no evidence speaks for it" {
  var sample = Sample()
  sample.add("docs/a.txt", 0o610)
  sample.chmod("a+X", "docs", noon)
  survey =
    survey_of(sample, Given { command: "a+X", statements: ["private .", "mode 610 docs/a.txt"] })
  expect survey.verdict("docs/a.txt") == (0o700, :doubtful)
}

test "a umask that doesn't fit gives way to the next one up, with a doubt" {
  survey = survey_of(club_after("g+w"), Given {
    command: "g+w",
    statements: ["umask 002 ann", "umask 077 ann/notes"],
  })

  expect survey.verdict("ann/notes/1.txt") == (0o664, :doubtful)
  expect survey.step("ann/notes/1.txt")?.doubts == [:misfit_statement(:umask(0o077))]
  expect survey.verdict("ann/bin/game") == (0o775, :medium)
}

// Under a umask of 002, only a file that was 444 can be 644 after u+w.
test "a umask isn't made to fit by owner's rights that nothing suggests" {
  survey = survey_of(club_after("u+w"), Given { command: "u+w", statements: ["umask 002 ann"] })
  expect survey.verdict("ann/notes/1.txt") == (0o644, :doubtful)
  expect survey.verdict("ann/code/.git/objects/4f/a1") == (0o444, :medium)
}

test "a umask leaves the special bits as they're inferred" {
  var sample = samples.club()
  sample.add("ann/shared", 0o2775, :folder)
  sample.chmod("777", "ann", noon)
  survey = survey_of(sample, Given { command: "777", statements: ["umask 027 ann"] })
  expect survey.verdict("ann/shared") == (0o2750, :medium)
}

test "a file with two names takes the nearest umask of each" {
  var sample = samples.club()
  sample.link("ann/notes/1.txt", "bob/copy")
  sample.chmod("777", "ann", noon)
  sample.chmod("777", "bob/copy", sample.entry("ann/notes/1.txt").changed)
  survey = survey_of(sample, Given {
    command: "777",
    statements: ["umask 077 .", "umask 002 ann/notes", "umask 027 bob"],
  })

  expect survey.verdict("ann/notes/1.txt") == (0o640, :doubtful)
}

// The rest of these tests draw their statements, and judge the plan from the paths alone.

const one_name = "ann/notes/1.txt"
const other_name = "bob/copy"

table Spot | path: Str {
  top      | "."
  ann      | "ann"
  notes    | "ann/notes"
  linked   | "ann/notes/1.txt"
  note     | "ann/notes/2.txt"
  game     | "ann/bin/game"
  key      | "ann/.ssh/id_rsa"
  bob      | "bob"
  link     | "bob/copy"
}

table Wording  | kind: Str | digits: Mode {
  private      | "private" | 0o077
  closed       | "umask"   | 0o077
  group_reads  | "umask"   | 0o027
  usual        | "umask"   | 0o022
  group_writes | "umask"   | 0o002
  own_file     | "mode"    | 0o600
  shared_file  | "mode"    | 0o664
  runnable     | "mode"    | 0o755
  set_id       | "mode"    | 0o4750
}

data Line { wording: Wording, spot: Spot }

fn Line.text(self) -> Text {
  if @wording is :private { return "private {@spot.path}" }
  "{@wording.kind} {@wording.digits.to_radix(8, 3)} {@spot.path}"
}

fn Line.covers_name(self, name: Str) -> Bool {
  name == @spot.path
    or (@wording.kind != "mode" and (@spot is :top or name.starts_with("{@spot.path}/")))
}

fn names_of(path: Str) -> List<Text> {
  if path == one_name or path == other_name { [one_name, other_name] } else { [path] }
}

fn Line.covers(self, path: Str) -> Bool { names_of(path).any(name => @covers_name(name)) }

fn texts(lines: [Line]) -> List<Text> { lines.map(line => line.text()) }

fn linked_club(command: Str, limit: Int = 1000) -> Sample {
  var sample = samples.club()
  sample.link(one_name, other_name)
  sample.chmod(command, "ann", noon, limit)
  sample.entry(other_name).mode = sample.entry(one_name).mode
  sample.entry(other_name).changed = sample.entry(one_name).changed
  sample
}

// README.md's rules for statements, in a whole home that 777 went through. Every mode fits that.
fn model(lines: [Line], path: Str) -> (Mode, Grade)? {
  before = copy samples.club().entry(path)
  covering = lines.filter(line => line.covers(path))
  var modes = covering.filter(line => line.wording.kind == "mode").map(line => line.wording.digits)
  if modes.any(each => each > 0o777) or (before.role.is_secret and not modes.is_empty()) {
    return none  // Other tests have these.
  }

  var grade: Grade = if modes.is_empty() { :medium } else { :high }
  if covering.any(line => line.wording is :private) {
    if modes.is_empty() { modes.push(before.mode & 0o700) }
    modes += modes.map(each => each & 0o700)
  } else if modes.is_empty() and not before.role.is_secret {
    for name in names_of(path) {
      umasks = lines.filter(line => line.wording.kind == "umask" and line.covers_name(name))
      for line in umasks {
        if umasks.any(other => other.spot.path.size > line.spot.path.size) { continue }
        owner = before.mode >> 6
        modes.push((owner * 0o111) & ~line.wording.digits)

        // Only the home itself has an untouched sibling.
        if path == "ann" and line.spot is :top { modes.push(0o755) }
      }
    }
  }

  if Set.of(modes).size > 1 { grade = :doubtful }
  (modes.min_by(each => (each & 0o007, each & 0o070, each)) else before.mode, grade)
}

test "after 777, each step is as a plain model of statements has it" (drawn: List<Line>) {
  lines = drawn.first_items(6)
  steps = survey_of(linked_club("777"), Given { command: "777", statements: texts(lines) }).by_path
  expect steps.size == 22
  for path, step in steps {
    if model(lines, path) is some(expected) {
      expect (path, (step.former, step.grade)) == (path, expected)
    }
  }
}

table Command | spelling: Str {
  open_up     | "777"
  lock        | "600"
  set_group   | "2775"
  share       | "g+w"
  let_write   | "o+w"
  show        | "a+rX"
  hide        | "go-rwx"
  mirror      | "g=u"
  copy_up     | "u=g"
  let_run     | "a+x"
}

data Scene { command: Command, limit: u8, listed: List<(Spot, Mode)>, is_written: Bool }

fn Scene.sample(self) -> Sample {
  var sample = linked_club(@command.spelling, 23 - @limit % 20)
  if @is_written { sample.write("ann/notes/2.txt", noon + 1m) }
  sample
}

fn Scene.plan(self, lines: [Line]) -> Map<Text, Step> {
  listed = @listed.first_items(3).map(((spot, its)) => "{its.to_radix(8, 3)} club/{spot.path}\n")
  listings: List<Text> = ["644 club/bob/notes/0.txt\n" + listed.join("")]
  survey_of(@sample(), Given {
    command: @command.spelling,
    statements: texts(lines),
    listings,
  }).by_path
}

fn Scene.fits(self, former: Mode, now: Entry) -> Bool {
  (change.parse(@command.spelling) else panic("not a mode")).apply(former, now.is_folder())
    == now.mode
}

test "whatever is stated, the plan keeps to what must hold" (scene: Scene, drawn: List<Line>) {
  set_time_limit(120s)
  lines = drawn.first_items(6)
  sample = scene.sample()
  (steps, unaided) = (scene.plan(lines), scene.plan([]))
  expect steps == scene.plan(lines.reversed())
  expect unaided.all((path, _) => steps.has(path))
  for path, step in steps {
    now = sample.entry(path)
    expect scene.fits(step.former, now) and now.changed >= noon
    expect unaided.has(path) or (now.was_written() and step.grade is :doubtful)
    if not lines.any(line => line.covers(path)) { expect unaided.get(path) == step }
    if not now.is_folder() { expect (step.former & ~now.mode & 0o6000) == 0 }
    if now.role.is_secret and scene.fits(step.former & ~0o006, now) {
      expect (step.former & 0o006) == 0
    }

    if (step.former & 0o077) != 0
        and lines.any(line => line.wording is :private and line.covers(path)) {
      expect step.grade is :doubtful
      for part in 0..0o100 { expect not scene.fits(part << 6, now) }
    }
  }
}

test "a step is as it would be without a statement that doesn't fit, but doubtful" (
  scene: Scene,
  drawn: List<Line>,
) {
  set_time_limit(120s)
  lines = drawn.first_items(4)
  steps = scene.plan(lines)
  for line in lines {
    rule = (statement.parse(line.text()) else panic("it was skipped")).rule
    without = scene.plan(lines.filter(other => other.wording != line.wording))
    for path, step in steps {
      if step.doubts.has(:misfit_statement(rule)) {
        expect (step.former, step.grade) == (without.get(path)?.former else 0o7777, :doubtful)
      }
    }
  }
}

// A survey that doubted every statement would pass the two tests above.
test "a true umask restores a home that's like no other" (command: Command, mask: statement.Umask) {
  var before = samples.club()
  for path in before.walk("ann") {
    edit entry = before.entry(path)
    if not entry.role.is_secret { entry.mode = ((entry.mode >> 6) * 0o111) & ~mask }
  }

  var sample = copy before
  sample.chmod(command.spelling, "ann", noon)
  unaided = survey_of(sample, Given { command: command.spelling })
  given = Given { command: command.spelling, statements: ["umask {mask.to_radix(8, 3)} ann"] }
  for path, step in survey_of(sample, given).by_path {
    was = before.entry(path)
    if was.role.is_secret { continue }

    // A umask says nothing of the owner's rights, which an odd one, such as 024, can obscure.
    running = (unaided.step(path) else panic("it has no step")).candidates
    if running.any(each => ((each.mode ^ was.mode) & 0o700) != 0) {
      expect command is not :open_up and mask is not 0o002 | 0o007 | 0o022 | 0o027 | 0o077
      continue
    }

    expect (path, step.former, step.grade) == (path, was.mode, :medium)
  }
}
