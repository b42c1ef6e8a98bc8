// Reads an old listing: the output of `ls -l`, `ls -lR`, `find -ls` or `tar -tv`, or lines of a
// mode and a path, as from `find -printf '%m %p\n'` or `stat -c '%A %n'`.
import system
import time
import ./mode { Mode }

pub data Item {
  names: List<Text>,  // the parts of its path
  mode: Mode,
  is_folder: Bool?,  // none if the listing doesn't say
  inode: Int? = none,
}

pub data Listing { items: List<Item>, can_be_forged: Bool }

// What the lines before say of the next one's path.
type Context =
  | none_yet
  | folder(List<Text>)  // ls has named the folder that it's listing.
  | label(List<Text>)   // Something else has a heading, and its paths may go down from there.
  | unnamed_folder      // ls has gone on to another folder, and didn't say which.

// Lines that describe no file or folder are passed over. It may be several commands' output.
pub fn parse(contents: [u8]) -> Listing {
  lines = contents.split('\n').map(line => line.strip_suffix("\r") else line)
  var items = List<Item>(), context = Context.none_yet, heading_at = 0
  var is_all_find = true, is_all_tar = true
  for at, line in lines {
    words = words_in(line)
    if heading(lines, at, words) is some(headed) {
      context = headed
      heading_at = at
    } else if parse_line(line, words, context) is some(item) {
      if item.names.last() != ".." { items.push(item) }
    } else if context is :folder(_) and is_total(words) and at > heading_at + 1 {
      context = :unnamed_folder
    }

    if not line.is_empty() {
      is_all_find = is_all_find and is_in_find_form(words)
      is_all_tar = is_all_tar and is_in_tar_form(words)
    }
  }

  // Only find and tar escape a line break in a name. Elsewhere a name can spell a line in any form,
  // so it takes every line to show which tool it was.
  Listing { items, can_be_forged: not (is_all_find or is_all_tar) }
}

// ls -R puts an empty line before a heading, but not before its first.
fn heading(lines: [[u8]], at: Size, words: [Word]) -> Context? {
  path = try lines[at].strip_suffix(":")
  if find_rights(words) is not none { return none }

  next = words_in(try lines.get(at + 1))
  is_in_ls_form = find_rights(next) == 0 and next.get(1) is some(links) and is_number(links.text)
  if is_total(next) or is_in_ls_form { return :folder(names_in(path)) }
  if at == 0 or lines[at - 1].is_empty() { :label(names_in(path)) } else { none }
}

// ls begins a folder's lines with one such as "total 8", in the user's language.
fn is_total(words: [Word]) -> Bool {
  words is [word, size] and not is_number(word.text) and size.text[0].is_digit()
}

// Returns the parts of a line's whole path, if that's known.
fn Context.locate(self, path: [u8]) -> List<Text>? {
  // A folder's own lines have just a name, which ls -F may end with a slash.
  is_name = not (path.strip_suffix("/") else path).has('/')
  match self {
    :label(above) => above + names_in(path)
    :folder(above) if is_name => above + names_in(path)
    :unnamed_folder if is_name => none
    else => names_in(path)
  }
}

// 1234 4 -rw-r--r-- 1 ann club 5 Jan 8 09:15 name. A device's size takes two words.
fn is_in_find_form(words: [Word]) -> Bool {
  [inode, blocks, rights, links, _, _, _, ..] = words else return false
  month = 7 + (words[7..].find_where(word => is_month(word.text)) else return false)
  [inode, blocks, links, words[month - 1]].all(word => is_number(word.text))
    and parse_rights(rights.text) is not none
    and words.get(month + 2) is some(clock)
    and end_of_date(words[3..]) == clock.end
}

// -rw-r--r-- ann/club 5 2027-01-08 09:15 name. tar prints no time zone, though a name can spell
// one.
fn is_in_tar_form(words: [Word]) -> Bool {
  [rights, _, _, _, clock, ..] = words else return false
  parse_rights(rights.text) is not none
    and are_tar_columns(words[1..])
    and end_of_date(words[1..]) == clock.end
}

fn are_tar_columns(columns: [Word]) -> Bool {
  columns is [owners, _, date, _, _, ..]
    and owners.text.has('/')
    and time.Date.parse(date.text) is not none
}

pub fn names_in(path: [u8]) -> List<Text> {
  path.split('/')
    .map(name => system.decode_file_name(name))
    .filter(name => name != "" and name != ".")
}

data Word { text: [u8], end: Size }

fn words_in(line: [u8]) -> List<Word> {
  var words = List<Word>(), at = line.skip(0, " ")
  while at < line.size {
    end = at + line[at..].find_or_end(' ')
    words.push(Word { text: line[at..end], end })
    at = line.skip(end, " ")
  }

  words
}

// An inode number and a count of blocks may come before the rights.
fn find_rights(words: [Word]) -> Size? {
  words.first_items(3).find_where(word => parse_rights(word.text) is not none)
}

fn parse_line(line: [u8], words: [Word], context: Context) -> Item? {
  at = find_rights(words) else {
    first = try words.first()
    bits = try mode.from_octal(first.text)
    return Item {
      names: try context.locate(try line.slice(first.end + 1, line.size)),
      mode: bits,
      is_folder: none,
    }
  }

  rights = words[at]
  if rights.text[0] is 'l' | 'h' { return none }  // a link

  // Unless a count of links or tar's columns follow the rights, any date is a part of the name.
  columns = words[at + 1..]
  is_from_tar = are_tar_columns(columns)
  has_date = is_from_tar or is_number((try columns.first()).text)
  name_follows = (if has_date { end_of_date(columns) } else { none }) else rights.end
  path = try line.slice(name_follows + 1, line.size)
  is_from_find = at == 2
  Item {
    names: try context.locate(if is_from_tar or is_from_find { unescape(path) } else { path }),
    mode: try parse_rights(rights.text),
    is_folder: rights.text[0] == 'd',
    inode: if is_from_find { words[0].text.to_int() } else { none },
  }
}

// Reads a word such as drwxr-sr-x. It may end in a mark for an ACL or a security label.
fn parse_rights(word: [u8]) -> Mode? {
  if word.size != 10 and not (word.size == 11 and word[10] is '+' | '.' | '@') { return none }
  if not "-dlhpscb".bytes.has(word[0]) { return none }

  var bits = 0
  for class, special in [0o4000, 0o2000, 0o1000] {
    letters = word[1 + 3 * class..4 + 3 * class]
    if letters[0] is not 'r' | '-' or letters[1] is not 'w' | '-' { return none }
    digit = (if letters[0] == 'r' { 4 } else { 0 }) + (if letters[1] == 'w' { 2 } else { 0 })
    shift = 6 - 3 * class
    bits |= match letters[2] {
      '-' => digit << shift
      'x' => (digit + 1) << shift
      'S' | 'T' => (digit << shift) | special
      's' | 't' => ((digit + 1) << shift) | special
      else => return none
    }
  }

  Mode(bits)
}

// Returns where the first date among these words ends.
fn end_of_date(words: [Word]) -> Size? {
  for at in 1..words.size - 2 {
    first = words[at].text
    second = words[at + 1].text
    third = words[at + 2].text
    if time.Date.parse(first) is not none and second.has(':') {
      has_zone = second.has('.') and third.size == 5 and third[0] is '+' | '-'
      return words[if has_zone { at + 2 } else { at + 1 }].end
    }

    is_day = (is_month(first) and is_number(second)) or (is_number(first) and is_month(second))
    if is_day and (third.has(':') or (third.size == 4 and is_number(third))) {
      return words[at + 2].end
    }
  }

  none
}

fn is_month(word: [u8]) -> Bool { time.month_names.any(name => name.bytes[..3] == word) }

fn is_number(word: [u8]) -> Bool { word.parse_digits(10) is not none }

// find and tar write awkward bytes as C does, and find writes a space as "\ ".
fn unescape(path: [u8]) -> List<u8> {
  var plain = List<u8>(), at = 0
  while at < path.size {
    if path[at] != '\\' or at + 1 == path.size {
      plain.push(path[at])
      at += 1
    } else if path.slice(at + 1, at + 4)?.parse_digits(8) is some(code) and code <= 0xff {
      plain.push(u8(code))
      at += 4
    } else {
      plain.push(
        if "abtnvfr".bytes.find(path[at + 1]) is some(n) { u8(7 + n) } else { path[at + 1] }
      )
      at += 2
    }
  }

  plain
}
