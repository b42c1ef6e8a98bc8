fn after(spelling: Str, before: Mode, is_folder: Bool = false) -> Mode {
  (parse(spelling) else panic("not a mode")).apply(before, is_folder)
}

test "a number replaces a file's mode, and leaves a folder's set-ID bits on" {
  expect after("777", 0o4600) == 0o777
  expect after("755", 0o3770, is_folder: true) == 0o2755
  expect after("00755", 0o3770, is_folder: true) == 0o755
}

test "clauses add, remove and assign, in order" {
  expect after("go+w", 0o644) == 0o666
  expect after("a-x", 0o4755) == 0o4644
  expect after("u=rw,go=", 0o6755) == 0o600
  expect after("go=", 0o3775, is_folder: true) == 0o2700
  expect after("g+s,o+t", 0o775, is_folder: true) == 0o3775
  expect after("g=u", 0o640) == 0o660
}

test "X is for folders, and for files that someone can run by then" {
  expect after("a+rX", 0o600) == 0o644
  expect after("a+rX", 0o700) == 0o755
  expect after("a+rX", 0o600, is_folder: true) == 0o755
  expect after("a-x+X", 0o755) == 0o644
}

test "what chmod wouldn't take is refused, and so is a clause that depends on the umask" {
  expect parse(each("", "888", "17777", "u", "u+q", "u+x,", "z+x", "g=uo", "+w", "é+x")) is none
}

test "a change is spelled as it was written" {
  spelling = each("777", "2775", "00644", "000", "go-w", "a+rX", "u=rwX,go=", "g=u", "g+s")
  expect parse(spelling)?.spelling() == spelling
}

test "any text is read or refused, and what's read can be spelled" (text: Text) {
  if parse(text) is some(read) { expect parse(read.spelling()) == read }
}
