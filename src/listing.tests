fn read(text: Str) -> List<Text> {
  parse(text).items.map(item => "{mode.octal(item.mode)} {item.names.join("/")}")
}

test "ls -lR" {
  text = """
    .:
    total 8
    drwxr-xr-x  3 ann club 4096 Jan  8 09:15 .
    drwxr-xr-x  3 ann club 4096 Jan  8 09:15 ..
    drwxrws--T+ 2 ann club 4096 Dec 31  2025 2025 photos
    lrwxrwxrwx  1 ann club    4 Jan  8 09:15 link -> docs

    ./2025 photos:
    total 4
    -rwSr-----. 1 ann club    5  8 Jan 09:15 May 1 2020 a\\b:
    crw-rw----  1 ann club 1, 3 Jan  8 09:15 null
    """
  expect read(text)
    == ["0755 ", "3770 2025 photos", `4640 2025 photos/May 1 2020 a\b:`, "0660 2025 photos/null"]
}

test "every other format" {
  line = each(
    "-rw-r----- 1 ann club 5 2027-01-08 09:15 docs/my café",
    "-rw-r----- 1 ann club 5 2027-01-08 09:15:00.123456789 +0100 docs/my café",
    `  1234      4 -rw-r-----   1 ann  club   5 Jan  8 09:15 ./docs/my\ caf\303\251`,
    `-rw-r----- ann/club   5 2027-01-08 09:15 docs/my caf\303\251`,
    "640 ./docs/my café\r\n",
    "-rw-r----- /docs/my café",
  )
  expect read(line) == ["0640 docs/my café"]
}

test "a date in a name isn't the line's date" {
  expect read("-rw------- ./docs/minutes of 8 Jan 2026 final")
    == ["0600 docs/minutes of 8 Jan 2026 final"]
}

table Part | text: Str {
  word     | "minutes"
  day      | "8"
  month    | "Jan"
  year     | "2026"
  clock    | "09:15"
  zone     | "+0100"
}

test "a name comes back whole from every format" (parts: List<Part>) {
  path = (["docs/a"] + parts.map(part => Text(part.text))).join(" ")
  for start in [
    "-rw-r----- 1 ann club 5 Jan  8 09:15",
    "-rw-r----- 1 ann club 5 2027-01-08 09:15",
    "  1234      4 -rw-r-----   1 ann  club   5 Jan  8  2025",
    "-rw-r----- ann/club   5 2027-01-08 09:15",
    "-rw-r-----",
    "640",
  ] {
    expect read("{start} {path}") == ["0640 {path}"]
  }
}

test "other lines are passed over" {
  expect read("total 12\nls: cannot open directory 'x'\n999 x\n644\n-rw-r--r--").is_empty()
}

test "a damaged listing can't crash the reader" (at: u8, damage: List<u8>, is_cut: Bool) {
  line = `1 4 -rw-r----- 1 ann/club 5 2027-01-08 09:15:00.1 +0100 Jan 8 2020 a\303\n`.bytes
  cut = Int(at) % line.size
  _ = parse(concat([line[..cut], damage, if is_cut { line[..0] } else { line[cut..] }]))
}

test "an ls -lR that follows other text keeps its first folder" {
  bobs = """
    club/bob:
    total 4
    -rw------- 1 bob club 7 Jan  8 09:15 diary
    """
  anns = """
    club/ann/www:
    total 4
    -rw-r--r-- 1 ann club 5 Jan  8 09:15 index.html
    """
  expect read("{anns}\n{bobs}") == ["0644 club/ann/www/index.html", "0600 club/bob/diary"]
  expect read("Sat Jan  9 08:27:27 UTC 2027\n{bobs}") == ["0600 club/bob/diary"]
}

test "a title above an ls -l doesn't lose its lines" {
  expect read("Monday:\n\ntotal 4\n-rw------- 1 bob club 7 Jan  8 09:15 diary")
    == ["0600 Monday/diary"]
}

table Home | path: Str {
  ann      | "club/ann"
  bob      | "bob"
  numbered | "2025 photos"
}

// What may come before a folder's lines. ls words it in the user's language.
table Total | line: Str {
  english   | "total 8\n"
  german    | "insgesamt 4,0K\n"
  cut_out   | ""
}

table Remark | line: Str {
  date       | "Sat Jan  9 08:27:27 UTC 2027"
  empty      | ""
  complaint  | "ls: cannot open directory 'x': Permission denied"
  ruler      | "-----"
}

// The output of one command.
type Piece =
  | recursive(Home, Total)  // ls -lR HOME
  | one_file(Home)          // ls -lR HOME/file
  | found(Home)             // find HOME/docs -ls
  | unnamed                 // ls -l, which doesn't say what folder it's of
  | remark(Remark)

const private_file = "-rw------- 1 ann club 7 Jan  8 09:15"

fn Piece.text(self) -> Text {
  match self {
    :recursive(home, total) => "{home.path}:\n{total.line}{private_file} a:\n\n{home.path}/docs:\n{total.line}{private_file} b"
    :one_file(home) => "{private_file} {home.path}/c"
    :found(home) => "  12  4 {private_file} {home.path.replace(" ", `\ `)}/docs/d"
    :unnamed => "total 4\n{private_file} e"
    :remark(remark) => remark.line
  }
}

test "whatever is joined into one listing, no line is lost or taken for another folder's" (
  pieces: List<Piece>,
) {
  var paths = List<Text>()
  for at, piece in pieces {
    paths.extend(match piece {
      :recursive(home, _) => ["{home.path}/a:", "{home.path}/docs/b"]
      :one_file(home) => ["{home.path}/c"]
      :found(home) => ["{home.path}/docs/d"]

      // Once folders have been named, there's no telling which one this is.
      :unnamed => if pieces[..at].any(other => other is :recursive(_, _)) { [] } else { ["e"] }
      :remark(_) => []
    })
  }

  expect read(pieces.map(piece => piece.text()).join("\n")) == paths.map(path => "0600 {path}")
}
