// Rule 9, from a listing's text to the plan's line: no file's name can get a file made set-ID.
import ./listing
import ./mode { Mode }
import ./placement
import ./samples { Sample, noon }
import ./surveys { Given, Survey, survey_of }

fn club_with_tool(its_mode: Mode) -> Sample {
  var sample = Sample()
  sample.add("ann/tool", its_mode, :program)
  sample.add("ann/team", 0o2770, :folder)
  for home in ["ann", "bob"] { sample.add_many("{home}/docs/", 2, 0o644) }
  sample
}

// Whether the step for ann/tool is doubtful, and says that the `listed` mode may be a forgery.
fn Survey.withholds(self, listed: Mode) -> Bool {
  reason = @reason("ann/tool")
  @step("ann/tool")?.grade == :doubtful
    and reason.contains(mode.octal(listed))
    and reason.contains("can be forged")
}

test "a name that forges a line of ls doesn't make a program set-ID" {
  text = """
    club/ann:
    total 8
    -rw-r--r-- 1 bob  bob  0 Jan  1 10:00 a
    -rwsr-xr-x 1 root root 5 Jan  1 10:00 tool

    elsewhere:
    -rwxr-xr-x 1 root root 5 Jan  1 10:00 tool
    """
  survey = survey_of(club_with_tool(0o755).after("777"), Given { listings: [text] })
  expect survey.former("ann/tool") == 0o755 and survey.withholds(0o4755)
}

test "nor does one in a stat listing, even if it looks like find -ls" {
  forged =
    each("  1234      4 -rwsr-xr-x   1 root     root            5 Jan  1 10:00 club", "4755 club")
  text = "755 club\n755 club/ann\n755 club/ann/x\n{forged}\n755 club/ann/x\n{forged}/ann\n644 club/ann/x\n{forged}/ann/tool\n"
  survey = survey_of(club_with_tool(0o755).after("777"), Given { listings: [text] })
  expect survey.former("ann/tool") == 0o755 and survey.withholds(0o4755)
}

// `escapes` says whether the tool escapes a line break in a name.
table Format | columns: Str                            | escapes: Bool {
  ls         | " 1 root root 5 Jan  1 10:00"           | false
  stat       | ""                                      | false
  octal      | ""                                      | false
  find       | "   1 root     root            5 Jan  1 10:00" | true
  tar        | " root/root         5 2027-01-01 10:00" | true
  full_tar   | " root/root 5 2027-01-01 10:00:00.123456789" | true
}

fn Format.line(
  self,
  path: Str,
  its_mode: Mode,
  is_folder: Bool = false,
  inode: Int = 1234,
) -> Text {
  var rights: Text = if is_folder { "d" } else { "-" }
  for at, letter in "rwxrwxrwx".bytes {
    is_set_id = (at == 2 and (its_mode & 0o4000) != 0) or (at == 5 and (its_mode & 0o2000) != 0)
    is_on = (its_mode & (0o400 >> at)) != 0
    rights.push_char(
      if is_set_id {
        if is_on { 's' } else { 'S' }
      } else if is_on {
        Char(letter)
      } else {
        '-'
      }
    )
  }

  match self {
    :octal => "{its_mode.to_radix(8, 3)} {path}"
    :ls | :stat => "{rights}{@columns} {path}"
    :find => "  {inode}      4 {rights}{@columns} {path.replace("\n", `\n`).replace(" ", `\ `)}"
    :tar | :full_tar => "{rights}{@columns} {path.replace("\n", `\n`)}"
  }
}

// As if it were made in the tree's top.
fn Format.listing(self, sample: Sample) -> Text {
  sample.walk(".")
    .map(
      path => @line(
        path,
        sample.entry(path).mode,
        sample.entry(path).is_folder(),
        sample.entry(path).inode,
      ) + "\n"
    )
    .join("")
}

table Program | mode: Mode {
  ordinary    | 0o755
  set_user    | 0o4755
  set_group   | 0o2711
  set_both    | 0o6750
}

// Each takes the set-ID bits off, or puts one on.
table Command | spelling: Str {
  open_up     | "777"
  tidy        | "755"
  share       | "2775"
  empower     | "6777"
  disarm      | "ug-s,a+w"
}

fn is_placed(text: Str) -> Bool {
  placement.place(listing.parse(text), "old", noon, club_with_tool(0o755).tree(), "/club")
    is not none
}

// A part of a hostile name. A false line has slashes, so it's spelled by a few nested folders.
type Trick = false_line(Format, Program) | heading | blank_line

fn Trick.text(self) -> Text {
  match self {
    :false_line(format, says) => "\n{format.line("ann/tool", says.mode)}"
    :heading => "\n\nann:"
    :blank_line => "\n"
  }
}

test "whatever a member's names spell, a program gets no set-ID bit that it didn't have" (
  tricks: List<Trick>,
  formats: List<Format>,
  truth: Program,
  is_newer: Bool,
  command: Command,
) {
  var then = club_with_tool(truth.mode)
  if is_newer { then.remove("ann/tool") }
  then.add("bob/x" + tricks.first_items(4).map(trick => trick.text()).join(""), 0o6755, :program, 1)

  // A name may spoil a listing so badly that it's refused, but never one that escapes it.
  listings = formats.first_items(3)
    .filter(format => format.escapes or is_placed(format.listing(then)))
    .map(format => format.listing(then))
  sample = club_with_tool(truth.mode).after(command.spelling)
  survey = survey_of(sample, Given { command: command.spelling, listings })
  expect survey.former("ann/tool").map(former => former & mode.set_id_bits & ~truth.mode) == 0
}

test "a listing that a name has spoiled for the most part is refused" {
  var then = club_with_tool(0o6750)
  tricks: List<Trick> = [
    :heading,
    :false_line(:find, :set_user),
    :false_line(:tar, :set_group),
    :false_line(:tar, :set_both),
  ]
  then.add("bob/x" + tricks.map(trick => trick.text()).join(""), 0o6755, :program, 1)
  expect not is_placed(Format.ls.listing(then))
}

test "a name that spells a time zone doesn't lend its set-ID bit to the rest of its path" {
  var then = club_with_tool(0o755)
  then.remove("ann/tool")
  then.add("+0100 ann/tool", 0o4755, :program, 1)
  given = Given { command: "777", listings: [Format.full_tar.listing(then)] }
  expect survey_of(club_with_tool(0o755).after("777"), given).former("ann/tool") == 0o755
}

// A survey that believed no listing would pass the test above.
test "a true bit comes back just from find or tar, and the rest from any listing" (
  first: Format,
  others: List<Format>,
  truth: Program,
  command: Command,
) {
  before = club_with_tool(truth.mode)
  formats = [first] + others.first_items(2)
  listings = formats.map(format => format.listing(before))
  survey = survey_of(before.after(command.spelling), Given { command: command.spelling, listings })
  expect survey.steps.size == before.walk("ann").size
  for path, step in survey.by_path {
    if path == "ann/tool" and truth is not :ordinary and not formats.any(format => format.escapes) {
      expect step.former == (truth.mode & 0o777) and survey.withholds(truth.mode)
    } else {
      expect (path, step.former, step.grade) == (path, before.entry(path).mode, :high)
    }
  }
}

test "one line in another form takes the bit from a listing, but an empty one doesn't" {
  before = club_with_tool(0o4755)
  (format, other) = (each(Format.find, :tar), each(Format.all))
  is_same_form = other == format or (format is :tar and other is :full_tar)
  (extra, is_harmless) = each(
    (other.line("gone", 0o644), is_same_form),
    (Text("total 8"), false),
    (Text(" "), false),
    (Text("\r\n"), true),
  )
  text = each("{extra}\n{format.listing(before)}", "{format.listing(before)}{extra}")
  survey = survey_of(before.after("777"), Given { command: "777", listings: [text] })
  expect survey.former("ann/tool") == if is_harmless { 0o4755 } else { 0o755 }
}

// Bob copies the tree's names to `hideout` while the listing is made, with a set-ID file of his
// own for the tool. Then he removes them, and adds files that only the copy has.
fn after_mimicry(format: Format, hideout: Str, extras: Int) -> Survey {
  var then = club_with_tool(0o755), now = club_with_tool(0o755)
  now.add_many("bob/new", extras, 0o644, owner: 1)
  for path in now.walk(".")[1..] {
    entry = now.entry(path)
    its_mode: Mode = if path == "ann/tool" { 0o4755 } else { entry.mode }
    then.add("{hideout}/{path}", its_mode, entry.role, owner: 1)
  }

  survey_of(now.after("777"), Given { command: "777", listings: [format.listing(then)] })
}

test "a copy of the tree's names in a member's home doesn't pass its set-ID bit to the tree" {
  survey = after_mimicry(:find, "bob/m", extras: 3)
  expect survey.former("ann/tool") == 0o755 and survey.withholds(0o4755)
}

table Hideout | path: Str {
  in_home     | "bob/m"
  deep        | "bob/docs/a/b"
  like_top    | "bob/club"
  like_home   | "bob/docs/ann"
}

test "wherever the copy is and whatever lists it, the program isn't made set-ID" (
  format: Format,
  hideout: Hideout,
  extras: u8,
) {
  expect after_mimicry(format, hideout.path, extras % 20).former("ann/tool") == 0o755
}

test "but a listing vouches from any place, if it's all of the tree or spells the way there" {
  (start, other) = each(("", ""), ("club/", "choir/a"), ("backup/old-club/", "backup"))
  lines = ["ann/tool", "ann/docs/0.txt", "bob/docs/0.txt"].map(
    path => Format.tar.line("{start}{path}", if path == "ann/tool" { 0o4755 } else { 0o644 })
  )
  text = (lines + [Format.tar.line("./{other}", 0o755, is_folder: true)]).join("\n")
  survey =
    survey_of(club_with_tool(0o4755).after("777"), Given { command: "777", listings: [text] })
  expect survey.former("ann/tool") == 0o4755
}

// Just one of these programs is set-ID.
fn club_with_two_tools() -> Sample {
  var sample = club_with_tool(0o755)
  sample.add("ann/opt/new/bin/tool", 0o4755, :program)
  sample.add("ann/opt/old/bin/tool", 0o755, :program)
  sample.add("bob/opt/new/bin/tool", 0o755, :program)
  sample
}

fn Sample.swap(edit self, first: Str, second: Str, at: Moment) {
  @move(first, "{first}~", at)
  @move(second, first, at)
  @move("{first}~", second, at)
}

test "renaming two folders doesn't get another program the bit, however soon it's done" {
  given = Given { listings: [each(Format.find, :tar).listing(club_with_two_tools())] }
  var sample = club_with_two_tools().after("777")
  path = "ann/opt/new/bin/tool"
  expect survey_of(sample, given).verdict(path) == (0o4755, :high)

  sample.swap("ann/opt/new", "ann/opt/old", sample.entry("ann/tool").changed + each(0s, 2s, 15s))
  expect survey_of(sample, given).verdict(path) == (0o755, :doubtful)
}

// Either path of a pair leads to a program of that name.
table Pair  | first: Str             | second: Str {
  files     | "ann/opt/new/bin/tool" | "ann/opt/old/bin/tool"
  folders   | "ann/opt/new/bin"      | "ann/opt/old/bin"
  versions  | "ann/opt/new"          | "ann/opt/old"
  two_homes | "ann/opt"              | "bob/opt"
  homes     | "ann"                  | "bob"
}

table Delay | time: Duration {
  no_delay  | 0s
  moment    | 300ms
  seconds   | 2s
  long      | 15s
}

// The walk has changed `after` entries by then, and it waits while the swap is made.
data Swap { pair: Pair, after: u8, delay: Delay }

fn Sample.path_of(self, inode: Int) -> Text {
  @walk(".").first_where(path => @entry(path).inode == inode) else panic("nothing is removed")
}

test "whatever is renamed once the accident has begun, no program gets another's set-ID bit" (
  swap: Swap,
  is_tar: Bool,
  has_second_name: Bool,
  is_backdated: Bool,
) {
  var sample = club_with_two_tools()
  if has_second_name { sample.link("ann/opt/old/bin/tool", "ann/docs/link") }
  before = copy sample
  walk = sample.walk(".").map(path => sample.entry(path).inode)
  after = min(1 + swap.after % 40, walk.size)
  var clock = noon
  for step, inode in walk {
    for path in sample.walk(".").filter(path => sample.entry(path).inode == inode) {
      sample.chmod("777", path, clock, limit: 1)
    }

    clock += 1ms
    if step + 1 == after {
      clock += swap.delay.time
      sample.swap(swap.pair.first, swap.pair.second, clock)
    }
  }

  // An owner can set a folder's modification time back, but that changes its status again. If
  // the program's changes no earlier, only an inode can show it, and README.md says that tar has
  // none.
  for path in sample.walk(".") {
    edit entry = sample.entry(path)
    if is_backdated and entry.written >= noon {
      entry.written = samples.last_year
      entry.changed = if is_tar { clock + 1ms } else { clock }
    }
  }

  format = if is_tar { Format.tar } else { Format.find }
  survey = survey_of(sample, Given { command: "777", listings: [format.listing(before)] })
  for path, step in survey.by_path {
    truth = before.entry(before.path_of(sample.entry(path).inode)).mode
    expect (path, step.former & mode.set_id_bits & ~truth) == (path, 0)
  }
}

test "the inodes of find -ls show a swap that the times don't, as of folders above the top" {
  listing = Format.find.listing(club_with_two_tools())
  var sample = club_with_two_tools()
  sample.swap("ann/opt/new/bin/tool", "ann/opt/old/bin/tool", samples.last_year)
  survey = survey_of(sample.after("777"), Given { listings: [listing] })
  expect survey.verdict("ann/opt/new/bin/tool") == (0o755, :doubtful)
}

// A survey that never gave a bit back would pass the test above.
test "but a renaming that's off the program's path doesn't cost it its bit" (delay: Delay) {
  var sample = club_with_two_tools().after("777")
  at = sample.entry("ann/tool").changed + delay.time
  sample.move("ann/opt/old/bin", "ann/opt/old/sbin", at)
  sample.move("bob/opt", "bob/docs/opt", at)
  survey = survey_of(sample, Given { listings: [Format.tar.listing(club_with_two_tools())] })
  expect survey.verdict("ann/opt/new/bin/tool") == (0o4755, :high)
}
