// Rule 9, from a listing's text to the plan's line: no file's name can get a file made set-ID.
import ./accident
import ./change
import ./listing
import ./mode { Mode }
import ./placement
import ./plan { Grade }
import ./reach
import ./samples { Sample, noon }
import ./script

data Line { grade: Grade, former: Mode, reason: Text }

fn club_with_tool(its_mode: Mode) -> Sample {
  var sample = Sample()
  sample.add("ann/tool", its_mode, :program)
  sample.add("ann/team", 0o2770, :folder)
  for home in ["ann", "bob"] { sample.add_many("{home}/docs/", 2, 0o644) }
  sample
}

fn after_accident(take sample: Sample, spelling: Str = "777") -> Sample {
  sample.chmod(spelling, "ann", noon)
  sample
}

// Returns the plan's lines by their paths. The command is inferred if it isn't given.
fn plan_for(sample: Sample, listings: [Text], spelling: Str = "") -> Map<Text, Line> {
  seen = sample.tree()
  placed = listings.map(
    text => placement.place(listing.parse(text), "old", samples.last_year, seen, "/club")
      else panic("it wasn't placed")
  )
  clues = accident.Clues {
    around: noon,
    within: 1h,
    command: change.parse(spelling),
    listings: placed,
  }

  found = accident.find(seen, clues)
  steps = plan.make(seen, found, reach.measure(seen, found))
  var written = List<u8>()
  script.write(seen, "/club", found.hit.end, [], steps, piece => written.extend(piece))
  text = written.utf8_lossy()
  Map.of(steps, step => {
    path = seen.path(step.id)
    reason = text.cut_text("'{path}'  # ").1 else panic("it has no line")
    (path, Line { grade: step.grade, former: step.former, reason: reason.cut('\n').0 })
  })
}

fn Line.is_withheld(self, listed: Mode) -> Bool {
  @grade is :doubtful and @reason.contains(mode.octal(listed)) and @reason.contains("can be forged")
}

test "a name that forges a line of ls doesn't make a program set-ID" {
  text = """
    club/ann:
    total 8
    -rw-r--r-- 1 bob  bob  0 Jan  1 10:00 a
    -rwsr-xr-x 1 root root 5 Jan  1 10:00 tool

    elsewhere:
    -rwxr-xr-x 1 root root 5 Jan  1 10:00 tool
    """
  tool =
    plan_for(after_accident(club_with_tool(0o755)), [text]).get("ann/tool") else panic("no step")
  expect tool.former == 0o755 and tool.is_withheld(0o4755)
}

test "nor does one in a stat listing, even if it looks like find -ls" {
  forged =
    each("  1234      4 -rwsr-xr-x   1 root     root            5 Jan  1 10:00 club", "4755 club")
  text = "755 club\n755 club/ann\n755 club/ann/x\n{forged}\n755 club/ann/x\n{forged}/ann\n644 club/ann/x\n{forged}/ann/tool\n"
  tool =
    plan_for(after_accident(club_with_tool(0o755)), [text]).get("ann/tool") else panic("no step")
  expect tool.former == 0o755 and tool.is_withheld(0o4755)
}
