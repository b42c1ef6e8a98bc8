// Reads one line of what the members know, such as `umask 077 ann`.
import ./listing
import ./mode { Mode }
import ./quoting

// It only takes rights from the group and others.
pub type Umask = Int where 0 <= it <= mode.shared_rights

pub type Rule = mode(Mode) | umask(Umask) | private

pub data Statement {
  rule: Rule,
  wording: Text,      // the rule as it was written
  names: List<Text>,  // the parts of its path
}

pub table Malformed | message: Str {
  unknown_word      | "a statement begins with mode, umask or private, and then a space"
  bad_digits        | "a mode or a umask has three or four octal digits"
  bad_umask         | "a umask may only take rights from the group and others"
  no_path           | "the statement has no path"
  outside           | "the path has to be relative to the tree, with no .. in it"
}

// Returns none for an empty line or a comment.
pub fn parse(line: [u8]) -> Statement? {
  if line.is_empty() or line.starts_with("#") { return none }

  (word, rest) = line.cut(' ')
  (digits, after_digits) = (rest else "".bytes).cut(' ')
  (rule, spelled_path): (Rule, [u8]?) = match word.utf8() {
    some("mode") => (:mode(parse_digits(digits)), after_digits)
    some("umask") =>
      (:umask(Umask.of(parse_digits(digits)) else fail Malformed.bad_umask), after_digits)
    some("private") => (:private, rest)
    else => fail Malformed.unknown_word
  }

  path = spelled_path else fail Malformed.no_path
  Statement {
    rule,
    wording: line[..line.size - path.size - 1].utf8_lossy(),
    names: parse_path(quoting.unquote(path) else copy path),
  }
}

fn parse_digits(digits: [u8]) -> Mode {
  if digits.size is not 3 | 4 { fail Malformed.bad_digits }
  mode.from_octal(digits) else fail Malformed.bad_digits
}

fn parse_path(path: [u8]) -> List<Text> {
  if path.is_empty() { fail Malformed.no_path }
  names = listing.names_in(path)
  if path.starts_with("/") or names.has("..") { fail Malformed.outside }
  names
}

pub fn Statement.path(self) -> Text {
  if @names.is_empty() { "." } else { @names.join("/") }
}

pub fn Rule.spelling(self) -> Text {
  match self {
    :mode(stated) => "mode {mode.octal(stated)}"
    :umask(mask) => "umask {mask.to_radix(8, 3)}"
    :private => "private"
  }
}

// Whether `former` is as stated, but for the set-ID bits that it had to go without.
pub fn Rule.allows(self, former: Mode, withheld: Mode) -> Bool {
  match self {
    :mode(stated) => (stated & ~withheld) == former
    :umask(mask) => masked(former, mask) == former
    :private => mode.is_private(former)
  }
}

// Gives the group and others the owner's rights, less the umask.
pub fn masked(its_mode: Mode, mask: Umask) -> Mode {
  (its_mode & mode.owners_part) | ((((its_mode >> 6) & 7) * 0o011) & ~mask)
}
