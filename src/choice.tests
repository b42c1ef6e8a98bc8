fn between(first: (Mode, Percent), second: (Mode, Percent)) -> Choice? {
  choose([first, second].map(((mode, support)) => Candidate { mode, support }), is_folder: false)
}

test "a clear favorite wins, even if it's the more open" {
  expect between((0o644, 90), (0o600, 10)) == Choice { mode: 0o644, is_divided: false }
}

test "a tie, or a serious minority, goes to the more private mode" {
  expect between((0o644, 50), (0o600, 50)) == Choice { mode: 0o600, is_divided: true }
  expect between((0o644, 80), (0o600, 16)) == Choice { mode: 0o600, is_divided: true }
  expect between((0o644, 80), (0o755, 20)) == Choice { mode: 0o644, is_divided: true }
  expect between((0o604, 50), (0o660, 50)) == Choice { mode: 0o660, is_divided: true }
}

test "two voices for one mode aren't a doubt" {
  expect between((0o644, 50), (0o644, 50)) == Choice { mode: 0o644, is_divided: false }
}
