import system

fn read_as(line: Str) -> (Rule, Text) {
  stated = parse(line) else panic("it was skipped")
  (stated.rule, stated.path())
}

test "each kind of statement is read" {
  expect read_as("umask 077 ann") == (:umask(0o077), "ann")
  expect read_as("umask 0002 .") == (:umask(0o002), ".")
  expect read_as("private bob/mail") == (:private, "bob/mail")
  expect read_as("mode 640 cat/report.txt") == (:mode(0o640), "cat/report.txt")
  expect read_as("mode 2775 ./cat/shared/") == (:mode(0o2775), "cat/shared")
  expect parse("umask 0002 my home")?.wording == "umask 0002"
}

test "empty lines and comments are skipped" { expect parse(each("", "#", "# private ann")) is none }

test "a plain path is all the rest of the line" {
  path = each("my notes", " a ", "a # b", `a\0012`, "'tis", "it's", "'a' 'b'", "644 a")
  expect read_as("private {path}").1 == path
  expect read_as("mode 600 {path}").1 == path
}

fn problem_with(line: Str) -> Malformed? {
  _ = parse(line) catch problem { return problem }
  none
}

test "a malformed line is refused" {
  (line, problem): (Str, Malformed) = each(
    ("secret ann", :unknown_word),
    (" private ann", :unknown_word),
    (" ", :unknown_word),
    ("umask 77 ann", :bad_digits),
    ("mode 00644 ann", :bad_digits),
    ("mode 648 ann", :bad_digits),
    ("mode +644 ann", :bad_digits),
    ("mode ann", :bad_digits),
    ("mode", :bad_digits),
    ("umask 277 ann", :bad_umask),
    ("umask 1022 ann", :bad_umask),
    ("private", :no_path),
    ("private ", :no_path),
    ("private ''", :no_path),
    ("umask 077", :no_path),
    ("private /ann", :outside),
    ("private ../club/ann", :outside),
    ("private 'ann/../bob'", :outside),
  )
  expect problem_with(line) == problem
}

test "any name can be copied from a plan" (raw: List<u8>) {
  name = system.decode_file_name(raw.filter(byte => byte != '/') + ['x'])
  expect parse("private {quoting.quote("ann/{name}")}")?.names == ["ann", name]
}
