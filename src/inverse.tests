import ./relatives
import ./role

fn formers(spelling: Str, belief: Votes, now: Mode, is_folder: Bool = false) -> List<(Mode, Int)> {
  inverse = Inverse(change.parse(spelling) else panic("not a mode"))
  inverse.candidates(belief, now, is_folder).map(each => (each.mode, Int(each.support)))
}

test "what the change left alone rules out some of a belief" {
  var belief = Votes.only(0o644)
  belief.add(0o600, 3.0)
  expect formers("777", belief, 0o777) == [(0o644, 25), (0o600, 75)]
  expect formers("o+w", belief, 0o646) == [(0o644, 100)]
}

test "a folder's set-group-ID bit outlasts a number, so it was there before" {
  expect formers("777", Votes.only(0o755), 0o2777, is_folder: true) == [(0o2755, 100)]
  expect formers("777", Votes.only(0o2755), 0o777, is_folder: true) == [(0o755, 100)]
}

test "a mode that fits as it stands outweighs one that has to be adapted" {
  var belief = Votes.only(0o2775)
  belief.add(0o755, 4.0)
  expect formers("777", belief, 0o2777, is_folder: true) == [(0o2775, 96), (0o2755, 4)]
}

test "an odd mode keeps its odd bits, and may have been so all along" {
  expect formers("o+w", Votes.only(0o644), 0o513) == [(0o511, 50), (0o513, 50)]
}

test "no mode leads to one that the change can't give" {
  expect formers("o+w", Votes.only(0o644), 0o644).is_empty()
}

test "whatever the change, its every result has a candidate, and they all lead to it" (
  command: Change,
  before: Mode,
  its_role: role.Role,
  is_folder: Bool,
) {
  now = command.apply(before, is_folder)
  candidates = Inverse(command).candidates(relatives.convention(its_role), now, is_folder)
  expect not candidates.is_empty()
  expect candidates.all(each => command.apply(each.mode, is_folder) == now)
}
