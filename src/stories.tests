// Acts out accidents in a sample tree, and remembers what really happened.
import ./accident { Accident, Clues }
import ./plan { Step }
import ./reach { Reach }
import ./samples { Sample, noon }
import ./tree { Tree }

pub table Place | path: Str {
  ann_docs      | "ann/docs"
  ann_www       | "ann/www"
  ann           | "ann"
  bob           | "bob"
  cat           | "cat"
  bob_www       | "bob/www"
  ann_pictures  | "ann/www/pictures"
  everything    | "."
}

// `is_blatant` says that the command leaves an ordinary file in a mode that no umask would.
pub table Command | spelling: Str | is_blatant: Bool {
  open_up         | "777"         | true
  let_write       | "a+w"         | true
  let_run         | "755"         | true
  share           | "g+w"         | false
  lock            | "600"         | false
  hide            | "go-rwx"      | false
  show            | "a+rX"        | false
}

// Four homes, whose modes are all the usual ones. Nothing but `everything` reaches dan's.
pub fn homes() -> Sample {
  var sample = Sample()
  for owner, home in ["ann", "bob", "cat", "dan"] {
    sample.add("{home}/backup", 0o755, :script, owner)
    sample.add_many("{home}/docs/", 7, 0o644, owner)
    sample.add_many("{home}/www/", 6, 0o644, owner)
    sample.add_many("{home}/www/pictures/", 2, 0o644, owner)
  }

  sample
}

pub data Story {
  sample: Sample = homes(),
  hit: List<Text> = [],  // the paths that the accident reached, in order
  end: Moment = noon,
}

// Has an accident that begins at noon. It waits for `pause` before each operand after the first,
// stalls once, and is interrupted after `limit` entries.
pub fn Story.mistake(
  edit self,
  command: Command,
  operands: [Place],
  pause: Duration = 0s,
  stall_after: Int = 0,
  stall: Duration = 0s,
  limit: Int = 1000,
) {
  var clock = noon
  for operand in operands {
    for path in @sample.walk(operand.path) {
      if @hit.size == limit { return }
      @sample.chmod(command.spelling, path, clock, limit: 1)
      @hit.push(path)
      @end = clock
      clock += if @hit.size == stall_after { stall } else { 1ms }
    }

    clock += pause
  }
}

pub data Survey { seen: Tree, found: Accident, extent: Reach, steps: List<Step> }

// Returns none if no accident was found.
pub fn Story.survey(self, around: Moment, within: Duration) -> Survey? {
  seen = @sample.tree()
  found = accident.find(seen, Clues { around, within }) catch _ { return none }
  extent = reach.measure(seen, found)
  steps = plan.make(seen, found, extent)
  Survey { seen, found, extent, steps }
}

pub fn Survey.planned(self) -> List<Text> { @steps.map(step => @seen.path(step.id)) }
