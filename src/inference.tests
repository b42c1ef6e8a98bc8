import ./samples { Sample, noon }

fn inferred(sample: Sample) -> Inference? {
  seen = sample.tree()
  evidence = Evidence(seen, [], [], seen.entries.map(entry => entry.changed < noon))
  ids = List
    .filled_by(seen.entries.size, id => Id(id))
    .filter(id => seen.entries[id].changed >= noon)
  observe(seen, ids, evidence).infer()
}

fn inferred_after(spelling: Str) -> Text? {
  var sample = samples.club()
  sample.chmod(spelling, "ann", noon)
  inferred(sample)?.change.spelling()
}

test "common commands are recognized" {
  spelling = each(
    "777",
    "755",
    "700",
    "644",
    "000",
    "2775",
    "a-x",
    "a+x",
    "o+w",
    "g+w",
    "a+w",
    "go+w",
    "go-rwx",
    "go+rX",
    "g+s",
  )
  expect inferred_after(spelling) == spelling
}

test "a command of several clauses is recognized by its effect" {
  spelling = each("g+w,o-rwx", "u=rwX,g=rX,o=", "a-x,a+X", "g=u", "o+w,a+x")

  // It's stopped among ann's notes. Those that are left tell its effect from a umask of her own.
  var actual = samples.club(), replayed = samples.club()
  actual.chmod(spelling, "ann", noon, limit: 17)
  guess = inferred(actual) else panic("nothing was inferred")
  replayed.chmod(guess.change.spelling(), "ann", noon, limit: 17)

  // Only the git object shows the u=rwX, and it may have been writable all along.
  git_object = "ann/code/.git/objects/4f/a1"
  if spelling.starts_with("u=rwX") { replayed.entry(git_object).mode |= 0o200 }
  expect replayed.tree().entries == actual.tree().entries
}

test "a command that changed no mode isn't blamed" { expect inferred_after("u+r") is none }

test "one sample key that was always public doesn't earn a second clause" {
  var sample = samples.club()
  sample.add("ann/notes/example.pem", 0o644, :secret)
  sample.chmod("g+w", "ann", noon)
  expect inferred(sample)?.change.spelling() == "g+w"
}

test "one stray entry doesn't hide the command" {
  var sample = samples.club()
  sample.chmod("777", "ann", noon)
  sample.chmod("640", "bob/notes/1.txt", noon)
  expect inferred(sample)?.change.spelling() == "777"
}

test "a private home isn't taken for the command's doing" {
  var sample = samples.club()
  sample.add("cat", 0o700, :folder, owner: 7)
  sample.add_many("cat/", 200, 0o600, owner: 7)
  sample.chmod("o+w", "cat", noon)
  expect inferred(sample)?.change.spelling() == "o+w"
}

test "thousands of owners don't slow the search" {
  var sample = Sample()
  for owner in 0..3000 { sample.add("home{owner}/notes.txt", 0o644, :plain, owner) }
  sample.chmod("777", ".", noon)
  expect inferred(sample)?.change.spelling() == "777"
}
