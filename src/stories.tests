// Acts out accidents in a sample tree, and remembers what really happened.
import ./samples { Sample, noon }
import ./surveys { Given, Survey, survey_of }

pub table Place | path: Str {
  ann_docs      | "ann/docs"
  ann_www       | "ann/www"
  ann           | "ann"
  bob           | "bob"
  cat           | "cat"
  bob_www       | "bob/www"
  ann_pictures  | "ann/www/pictures"
  everything    | "."
}

// `is_blatant` says that the command leaves an ordinary file in a mode that no umask would.
pub table Command | spelling: Str | is_blatant: Bool {
  open_up         | "777"         | true
  let_write       | "a+w"         | true
  let_run         | "755"         | true
  share           | "g+w"         | false
  lock            | "600"         | false
  hide            | "go-rwx"      | false
  show            | "a+rX"        | false
}

// Four homes, whose modes are all the usual ones. Nothing but `everything` reaches dan's.
pub fn homes() -> Sample {
  var sample = Sample()
  for owner, home in ["ann", "bob", "cat", "dan"] {
    sample.add("{home}/backup", 0o755, :script, owner)
    sample.add_many("{home}/docs/", 7, 0o644, owner)
    sample.add_many("{home}/www/", 6, 0o644, owner)
    sample.add_many("{home}/www/pictures/", 2, 0o644, owner)
  }

  sample
}

pub data Story {
  sample: Sample = homes(),
  hit: List<Text> = [],  // the paths that the accident reached, in order
  end: Moment = noon,
}

// Has an accident that begins at noon. It waits for `pause` before each operand after the first,
// stalls once, and is interrupted after `limit` entries.
pub fn Story.mistake(
  edit self,
  command: Command,
  operands: [Place],
  pause: Duration = 0s,
  stall_after: Int = 0,
  stall: Duration = 0s,
  limit: Int = 1000,
) {
  var clock = noon
  for operand in operands {
    for path in @sample.walk(operand.path) {
      if @hit.size == limit { return }
      @sample.chmod(command.spelling, path, clock, limit: 1)
      @hit.push(path)
      @end = clock
      clock += if @hit.size == stall_after { stall } else { 1ms }
    }

    clock += pause
  }
}

// Returns none if no accident was found.
pub fn Story.survey(self, around: Moment, within: Duration) -> Survey? {
  survey_of(@sample, Given { around, within }) catch _ { none }
}

pub table Wait | time: Duration {
  no_wait      | 1ms
  brief        | 200ms
  short        | 3s
  long         | 12s
  very_long    | 20m
}

// One accident, with all that can hide a part of it. It's for tests to draw.
pub data Course {
  command: Command,
  operands: List<Place>,
  pause: Wait,
  stall: Wait,
  stall_after: u8,
  limit: u8,
  written: List<u8>,  // which of the entries that it hit were written a minute after its end
  recollection: Recollection,
}

pub type Recollection = rough | of_the_start | of_the_end

pub fn Course.story(self) -> Story {
  var story = Story {}
  story.mistake(
    @command,
    if @operands.is_empty() { [:ann] } else { copy @operands.first_items(3) },
    @pause.time,
    1 + @stall_after % 40,
    @stall.time,
    limit: 90 - @limit % 80,
  )
  for at in @written.first_items(3) {
    story.sample.write(story.hit[at % story.hit.size], story.end + 1m)
  }

  story
}

// A blatant accident has to be found, unless too little of it shows within the time given.
pub fn Course.survey(self, story: Story) -> Survey? {
  match @recollection {
    :of_the_start => story.survey(noon, 2s)
    :of_the_end => story.survey(story.end, 2s)
    :rough => {
      survey = story.survey(noon + 5m, 1h)

      // It has at most four bursts, so one of them has two of these files.
      signs = Set.of(
        story.hit.filter(
          path => path.ends_with(".txt") and not story.sample.entry(path).was_written()
        )
      )
      if @command.is_blatant and signs.size >= 5 { expect survey is not none }
      survey
    }
  }
}

// A umask could have made what a mild command leaves, so we only know its other parts by its name.
pub fn Course.is_recognizable(self, survey: Survey) -> Bool {
  @command.is_blatant or survey.command() == @command.spelling
}
