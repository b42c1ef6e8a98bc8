import ./samples { Sample }

// Returns what the rest of the sample says about a new entry at `path`.
fn belief_about(take sample: Sample, path: Str, its_role: Role = :plain, owner: Int = 0) -> Belief {
  sample.add(path, 0o777, its_role, owner)
  seen = sample.tree()
  id = samples.id_of(seen, path)
  Relatives(seen, other => not seen.holds(other, id)).belief(seen, id)
}

test "with no relatives, each role has its usual mode" {
  its_role = each(Role.all)
  belief = belief_about(Sample(), "new", its_role)
  expect belief.votes.favorite() == its_role.usual
  expect belief.witnesses.is_empty()
}

test "siblings outweigh the rest of the tree" {
  var sample = Sample()
  sample.add_many("public/", 100, 0o644)
  sample.add_many("team/", 6, 0o660)
  belief = belief_about(sample, "team/new.txt")
  expect belief.votes.weight_of(0o660) > 0.95
  expect (belief.votes.total() - 1.0).abs() < 1e-9
}

test "an owner's habit carries over to other roles and folders, and not to other owners" {
  var sample = Sample()
  sample.add_many("bob/", 100, 0o644, owner: 2)
  sample.add_many("ann/", 10, 0o600, owner: 1)
  sample.add("bob/run", 0o755, :script, owner: 2)
  expect belief_about(sample, "ann/bin/go", :script, owner: 1).votes.favorite() == 0o700
  expect belief_about(sample, "bob/bin/go", :script, owner: 2).votes.favorite() == 0o755
}

test "a secret doesn't follow its neighbors" {
  var sample = Sample()
  sample.add_many("web/", 100, 0o664)
  expect belief_about(sample, "web/key.txt", :secret).votes.weight_of(0o600) > 0.9
}

test "namesakes in other homes are heard" {
  var sample = Sample()
  sample.add_many("ann/", 20, 0o644)
  for home in ["bob", "cat", "dan"] { sample.add("{home}/mbox.txt", 0o600) }
  expect belief_about(sample, "ann/mbox.txt").votes.weight_of(0o600) > 0.3
}

test "a set-ID bit isn't learned from other programs" {
  var sample = Sample()
  sample.add("bin/su", 0o4755, :program)
  expect belief_about(sample, "bin/ls", :program).votes.items.all(vote => vote.mode < 0o1000)
}
