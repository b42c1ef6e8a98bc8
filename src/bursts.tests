import ./samples { Sample, noon }

fn Burst.paths(self, seen: Tree) -> List<Text> { @ids.map(id => seen.path(id)) }

fn find(seen: Tree) -> List<Burst> { find_runs(seen).flat_map(run => run.split(seen, _ => true)) }

fn bursts_in(sample: Sample) -> List<List<Text>> {
  seen = sample.tree()
  find(seen).map(burst => burst.paths(seen))
}

fn core_of(sample: Sample) -> List<Text> {
  seen = sample.tree()
  [burst] = find(seen) else panic("expected one burst")
  burst.without_strays(seen, _ => true).paths(seen)
}

fn small() -> Sample {
  var sample = Sample()
  for path in ["a/1", "a/2", "a/3", "b/1", "c", "d/e/1"] { sample.add(path, 0o644) }
  sample
}

test "a pause separates bursts" {
  var sample = small()
  sample.chmod("700", "b", noon - 1s)
  sample.chmod("777", "a", noon, limit: 3)
  expect bursts_in(sample) == [["b", "b/1"], ["a", "a/1", "a/2"]]
}

test "writes and fresh copies aren't suspects" {
  var sample = small()
  sample.chmod("777", "a", noon)
  sample.write("a/1", noon + 1ms)
  sample.entry("a/2").born = noon + 1ms
  sample.entry("a/3").born = none
  expect bursts_in(sample) == [["a", "a/3"]]
}

test "nor is a folder that took a while to copy" {
  var sample = small()
  sample.chmod("777", "b/1", noon)
  sample.chmod("777", "b", noon + 1ms, limit: 1)
  sample.entry("b").born = noon - 5s
  sample.entry("b/1").born = noon
  expect bursts_in(sample).is_empty()
}

test "a second command is told from the first, even with no pause" {
  var sample = small()
  sample.chmod("u+r", "a", noon - 4ms)
  sample.chmod("777", "a", noon, limit: 2)
  expect bursts_in(sample) == [["a/2", "a/3"], ["a", "a/1"]]
}

test "and even within one tick of the clock, after a short pause" {
  var sample = small()
  sample.chmod("777", "a/3", noon - 200ms)
  for path in ["a", "a/1"] { sample.chmod("777", path, noon, limit: 1) }
  expect bursts_in(sample) == [["a/3"], ["a", "a/1"]]
}

test "several operands make one command" {
  var sample = small()
  sample.chmod("777", "c", noon - 1ms)
  sample.chmod("777", "a", noon)
  sample.chmod("777", "b", noon + 4ms)
  expect core_of(sample) == ["c", "a", "a/1", "a/2", "a/3", "b", "b/1"]
}

test "a change just before, or elsewhere meanwhile, is a stray" {
  var sample = small()
  sample.chmod("777", "c", noon - 300ms)
  sample.chmod("777", "a", noon)
  sample.chmod("777", "d/e/1", noon + 2ms)
  expect core_of(sample) == ["a", "a/1", "a/2", "a/3"]
}

test "a file with two names counts once, where the command was" {
  var sample = small()
  sample.chmod("777", "d", noon)
  sample.entry("c") = Entry { ..sample.entry("d/e/1"), name: "c" }
  expect core_of(sample) == ["d", "d/e", "d/e/1"]
}

test "among single files, the pace tells a stray" {
  var sample = small()
  sample.chmod("666", "c", noon - 300ms)
  for step, path in ["a/1", "a/2", "a/3", "b/1"] { sample.chmod("666", path, noon + 2ms * step) }
  expect core_of(sample) == ["a/1", "a/2", "a/3", "b/1"]
}
