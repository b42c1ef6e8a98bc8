import ./samples { noon }

// Returns the paths that the listing's lines were matched to, in a tree at /srv/club.
fn matched(lines: [Text]) -> List<Text>? {
  var sample = samples.club()
  sample.add("ann/diary", 0o600)
  seen = sample.tree()
  placed = try place(listing.parse(lines.join("\n")), "old", noon, seen, "/srv/club")
  placed.modes.map((id, _) => seen.path(id))
}

test "a listing is placed wherever it was made" {
  prefix = each("./ann", "ann", "club/ann", "/srv/club/ann", "/mnt/backup/old-club/ann", ".")
  lines = ["", "/diary", "/bin/game", "/gone"].map(path => "700 {prefix}{path}")
  expect matched(lines) == some(["ann", "ann/diary", "ann/bin/game"])
}

test "of a wider listing, only the tree's own part is used" {
  lines: List<Text> = [
    "600 /srv/choir/ann/diary",
    "600 /srv/choir/ann/bin/game",
    "755 /srv/club/ann/bin",
  ]
  expect matched(lines) == some(["ann/bin"])
}

test "a listing that fits two homes, or none, isn't placed" {
  expect matched(["700 bin/game", "700 bin/backup"]) is none
  expect matched(["700 cat/bin/game", "700 cat/diary"]) is none
  expect matched(["644 diary", "644 a", "644 b", "644 c"]) is none
  expect matched([]) is none
}

test "what has become a folder since isn't matched" {
  expect matched(["-rw------- ann/diary", "-rw------- ann/bin"]) == some(["ann/diary"])
}
