// What a chmod command does to a mode. It follows GNU chmod.
import ./mode { Mode, execute_bits, set_id_bits }

// Each class has three rights and one special bit.
pub table Class | letter: Char | bits: Mode | shift: Size {
  user          | 'u'          | 0o4700     | 6
  group         | 'g'          | 0o2070     | 3
  others        | 'o'          | 0o1007     | 0
}

pub table Operator | sign: Char {
  add              | '+'
  remove           | '-'
  assign           | '='
}

pub type Rights =
  | letters(bits: Mode, has_capital_x: Bool)  // as in g+rX
  | same_as(Class)                            // as in g=u

pub data Clause { who: Mode, operator: Operator, rights: Rights }

pub type Change =
  // A number of up to four digits leaves a folder's set-ID bits on. A longer one is exact.
  | number(bits: Mode, is_exact: Bool)
  | clauses(List<Clause>)

const letter_bits: [(Char, Mode); 5] = [
  ('r', 0o444),
  ('w', 0o222),
  ('x', 0o111),
  ('s', 0o6000),
  ('t', 0o1000),
]

// The effect of a command that updates status change times and leaves modes alone, as chown does.
pub fn nothing() -> Change { :clauses([]) }

pub fn Change.is_nothing(self) -> Bool { self is :clauses(clauses) and clauses.is_empty() }

// Returns the mode that the command leaves on an entry whose mode was `before`.
pub fn Change.apply(self, before: Mode, is_folder: Bool) -> Mode {
  match self {
    :number(bits, is_exact) => if is_folder and not is_exact {
      bits | (before & set_id_bits)
    } else {
      bits
    }
    :clauses(clauses) => {
      var after = before
      for clause in clauses { after = clause.apply(after, is_folder) }
      after
    }
  }
}

// A file's set-ID bits sway nothing else. Taking some off beforehand takes them off the result,
// unless the command sets them.
pub proof fn set_id_bits_stand_alone(command: Change, before: Mode, bits: Mode) {
  require (bits & ~set_id_bits) == 0
  claim command.apply(before & ~bits, false)
    == (command.apply(before, false) & (~bits | command.apply(0, false)))
  decreases if command is :clauses(clauses) { clauses.size } else { 0 }

  if command is :clauses(clauses) and not clauses.is_empty() {
    rest: Change = :clauses(clauses[..clauses.size - 1])
    last = clauses[clauses.size - 1]
    set_id_bits_stand_alone(rest, before, bits)
    prove command.apply(0, false) == last.apply(rest.apply(0, false), false)
    prove command.apply(before, false) == last.apply(rest.apply(before, false), false)
    prove command.apply(before & ~bits, false)
      == last.apply(rest.apply(before & ~bits, false), false)
  }
}

fn Clause.apply(self, before: Mode, is_folder: Bool) -> Mode {
  // A clause leaves alone the classes that it doesn't name.
  claim (result & ~@who) == (before & ~@who)

  named = @who & @rights.bits_for(before, is_folder)
  kept = if is_folder { set_id_bits } else { 0 }
  match @operator {
    :add => before | named
    :remove => before & ~named
    :assign => (before & (~@who | kept)) | named
  }
}

fn Rights.bits_for(self, before: Mode, is_folder: Bool) -> Mode {
  match self {
    :letters(bits, has_capital_x) => {
      is_searchable = is_folder or (before & execute_bits) != 0
      if has_capital_x and is_searchable { bits | execute_bits } else { bits }
    }
    :same_as(class) => ((before >> class.shift) & 7) * 0o111
  }
}

// Reads chmod's MODE argument. A clause has to say whom it's for, since the effect of a bare `+w`
// depends on a umask that we don't know.
pub fn parse(text: Str) -> Change? {
  if mode.from_octal(text) is some(bits) { return :number(bits, text.size > 4) }

  var clauses = List<Clause>()
  for part in text.split(',') {
    var at = try part.find_in(operator_signs)
    who = try parse_who(part[..at])
    while at < part.size {
      operator = try Operator.all.first_where(each => each.sign == Char(part[at]))
      rest = part[at + 1..]
      size = rest.find_in(operator_signs) else rest.size
      clauses.push(Clause { who, operator, rights: try parse_rights(rest[..size]) })
      at += 1 + size
    }
  }

  :clauses(clauses)
}

const operator_signs = ascii_set("+-=")

fn class_named(letter: Char) -> Class? { Class.all.first_where(class => class.letter == letter) }

fn parse_who(letters: Str) -> Mode? {
  if letters.is_empty() { return none }
  var who: Mode = 0
  for letter in letters.chars {
    who |= if letter == 'a' { 0o7777 } else { (try class_named(letter)).bits }
  }

  who
}

fn parse_rights(letters: Str) -> Rights? {
  if letters.size == 1 and class_named(Char(letters[0])) is some(class) { return :same_as(class) }
  var bits: Mode = 0
  for letter in letters.chars {
    if letter != 'X' {
      bits |= (try letter_bits.first_where(each => each.0 == letter)).1
    }
  }

  :letters(bits, letters.has('X'))
}

// Returns the MODE argument that has this effect.
pub fn Change.spelling(self) -> Text {
  match self {
    :number(bits, is_exact) => bits.to_radix(8, if is_exact { 5 } else { 3 })
    :clauses(clauses) => clauses.map(clause => clause.spelling()).join(",")
  }
}

fn Clause.spelling(self) -> Text {
  var text = ""
  for class in Class.all {
    if (@who & class.bits) != 0 { text.push_char(class.letter) }
  }

  if text == "ugo" { text = "a" }
  text.push_char(@operator.sign)
  match @rights {
    :same_as(class) => text.push_char(class.letter)
    :letters(bits, has_capital_x) => {
      for (letter, its_bits) in letter_bits {
        if (bits & its_bits) != 0 { text.push_char(letter) }
      }

      if has_capital_x { text.push('X') }
    }
  }

  text
}
