import ./samples { Sample, noon }

data Paths {
  scope: Text,
  unreached: Int,
  changed_since: List<Text> = [],
  created_since: List<Text> = [],
}

fn reach_in(sample: Sample) -> Paths {
  seen = sample.tree()
  reach = measure(seen, accident.find(seen, accident.Clues { around: noon, within: 1m }))
  Paths {
    scope: seen.path(reach.scope),
    unreached: reach.unreached.size,
    changed_since: reach.changed_since.map(id => seen.path(id)),
    created_since: reach.created_since.map(id => seen.path(id)),
  }
}

// The command stops after ann/bin/game.
fn interrupted() -> Sample {
  var sample = samples.club()
  sample.chmod("777", "ann", noon, limit: 6)
  sample
}

test "what wasn't reached is counted" {
  expect reach_in(interrupted()) == Paths { scope: "ann", unreached: 16 }
}

test "an entry that was written since may have been hit, if its mode fits" {
  var sample = interrupted()
  sample.write("ann/bin/backup", noon + 1h)
  sample.chmod("600", "ann/.ssh/id_rsa", noon + 1h)
  expect reach_in(sample)
    == Paths { scope: "ann", unreached: 16, changed_since: ["ann/bin/backup"] }
}

test "but not if the command never entered its folder" {
  var sample = interrupted()
  sample.chmod("777", "ann/notes/1.txt", noon + 1h)
  expect reach_in(sample) == Paths { scope: "ann", unreached: 15 }
}

test "a file that an editor has replaced is set apart" {
  var sample = interrupted()
  sample.write("ann/bin/backup", noon + 1h)
  sample.entry("ann/bin/backup").born = noon + 1h
  expect reach_in(sample)
    == Paths { scope: "ann", unreached: 16, created_since: ["ann/bin/backup"] }
}

test "the command's own folder is found, though a file was saved in it since" {
  var sample = samples.club()
  sample.chmod("777", "ann", noon, limit: 3)
  sample.write("ann", noon + 1h)
  sample.write(".", noon + 1h)
  expect reach_in(sample) == Paths { scope: "ann", unreached: 19, changed_since: ["ann"] }
}
