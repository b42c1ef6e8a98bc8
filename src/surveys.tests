// Surveys a sample tree as main surveys a real one, and keeps all that came of it.
import zone
import ./accident { Accident }
import ./backup { Backup }
import ./change
import ./clues { Clues }
import ./grade { Grade }
import ./known { Known }
import ./listing
import ./mode { Mode }
import ./placement { Placed }
import ./plan
import ./reach { Reach }
import ./samples { Sample, last_year, noon }
import ./scan { Scan }
import ./script
import ./statement
import ./step { Step }
import ./summary
import ./tree { Tree }

// What the user would give on the command line.
pub data Given {
  around: Moment = noon,
  within: Duration = 1h,
  command: Text = "",  // It's inferred if this is empty.
  listings: List<Text> = [],
  saved: Moment = last_year,  // when those were saved
  placed: List<Placed> = [],  // more listings, which need no reading
  backups: List<Sample> = [],
  statements: List<Text> = [],
}

pub data Survey {
  seen: Tree,
  found: Accident,
  extent: Reach,
  steps: List<Step>,
  by_path: Map<Text, Step>,
}

// Fails if no accident is found.
pub fn survey_of(sample: Sample, given: Given = Given {}) -> Survey {
  seen = sample.tree()
  listings = given.listings.map(
    text => placement.place(listing.parse(text), "old", given.saved, seen, "/club")
      else panic("it wasn't placed")
  )
  found = accident.find(seen, Clues {
    around: given.around,
    within: given.within,
    command: change.parse(given.command),
    listings: listings + given.placed,
    backups: given.backups.map(
      each => Backup("monday", Scan { tree: each.tree(), gaps: [] }, seen)
    ),
  })

  extent = reach.measure(seen, found)
  known = Known(given.statements.filter_map(line => statement.parse(line)), seen, []) catch _ {
    panic("a statement was refused")
  }

  steps = plan.make(seen, found, extent, known)
  Survey { by_path: Map.of(steps, step => (seen.path(step.id), step)), seen, found, extent, steps }
}

// Returns a listing that has just these modes, for paths in the sample.
pub fn listing_of(
  sample: Sample,
  modes: [(Text, Mode)],
  saved: Moment = last_year,
  can_be_forged: Bool = true,
) -> Placed {
  seen = sample.tree()
  by_id = Map.of(modes, ((path, listed)) => (samples.id_of(seen, path), List.filled(1, listed)))
  Placed { name: "old", saved, folder: tree.top, modes: by_id, can_be_forged }
}

pub fn Survey.command(self) -> Text { @found.inference.change.spelling() }

pub fn Survey.planned(self) -> List<Text> { @steps.map(step => @seen.path(step.id)) }

pub fn Survey.left_out(self) -> List<Text> { @extent.left_out.map(id => @seen.path(id)) }

pub fn Survey.step(self, path: Str) -> Step? { @by_path.get(path) }

pub fn Survey.former(self, path: Str) -> Mode? { @by_path.get(path)?.former }

pub fn Survey.verdict(self, path: Str) -> (Mode, Grade)? {
  @by_path.get(path).map(step => (step.former, step.grade))
}

pub fn Survey.comment(self) -> List<Text> {
  summary.of_plan(@seen, @found, @extent, @steps, zone.Zone.new_utc())
}

// Returns the items under the heading in the plan's comment that begins with `title`.
pub fn Survey.section(self, title: Str) -> List<Text> {
  lines = @comment()
  heading = lines.find_where(line => line.starts_with(title)) else return []
  rest = lines[heading + 1..]
  copy rest[..rest.find_where(line => line.is_empty()) else rest.size]
}

pub fn Survey.script(self, top: Str = "/club", comment: [Text] = []) -> Text {
  var written = List<u8>()
  script.write(@seen, top, @found.hit.end, comment, @steps, piece => written.extend(piece))
  written.into_text() else panic("it isn't UTF-8")
}

// Returns the reason that the script gives for the step.
pub fn Survey.reason(self, path: Str) -> Text {
  text = @script()
  rest = text.cut_text("'{path}'  # ").1 else panic("it has no line")
  rest.cut('\n').0
}
