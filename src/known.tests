import ./samples

fn known_in(seen: Tree, lines: [Text]) -> Known {
  Known(lines.filter_map(line => statement.parse(line)), seen, [])
}

test "a file with several names is counted once by a statement that covers any of them" {
  var sample = samples.club()
  sample.link("ann/notes/1.txt", "bob/a")
  sample.link("ann/notes/1.txt", "bob/b")
  seen = sample.tree()
  known = known_in(seen, [
    "private .", "private bob", "mode 600 bob/b", "mode 700 bob", "umask 077 ann/bin",
  ])
  ids = ["ann/notes/1.txt", "ann/notes/2.txt"].map(path => samples.id_of(seen, path))
  expect known.counts(seen, ids) == [2, 1, 1, 0, 0]
}

test "a path has to lead from the top" {
  seen = samples.club().tree()
  expect known_in(seen, ["private ann", "private notes"]) fails NoSuchEntry { at: 1 }
}
