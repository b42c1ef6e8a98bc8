// Writes other people's file names so that they're safe in a shell script and on a terminal.
import system

// Returns the path in single quotes. Awkward bytes are written as \0ooo, which `printf %b` reads.
pub fn quote(path: Str) -> Text {
  claim result.size >= 2 and result.bytes[0] == '\'' and result.bytes[result.size - 1] == '\''
  claim every at in 1..result.size - 1 { is_harmless(result.bytes[at]) }

  raw = system.raw_name_bytes(path)
  is_readable = raw.utf8() is some(text) and not text.chars.any(char => char.is_unsafe_to_print())
  inside = escape(raw, keeps_non_ascii: is_readable).into_text()
    else panic("it was kept only if it's UTF-8")
  "'{inside}'"
}

// It can't end the quotes, or end a comment's line.
spec fn is_harmless(byte: u8) -> Bool { byte != '\'' and byte >= ' ' and byte != 0x7f }

fn escape(raw: [u8], keeps_non_ascii: Bool) -> List<u8> {
  claim every byte in result { is_harmless(byte) }

  var escaped = List<u8>()
  for byte in raw {
    is_plain = if byte >= 0x80 {
      keeps_non_ascii
    } else {
      byte is ' '..='~' and byte is not '\'' | '\\'
    }

    if is_plain {
      escaped.push(byte)
    } else {
      escaped.extend(['\\', '0', '0' + byte / 64, '0' + byte / 8 % 8, '0' + byte % 8])
    }
  }

  escaped
}

// Returns the bytes of a path that `quote` wrote, or none if it isn't in that form.
pub fn unquote(quoted: [u8]) -> List<u8>? {
  var rest = try (try quoted.strip_prefix("'")).strip_suffix("'")
  if rest.has('\'') { return none }

  var raw = List<u8>()
  while rest.cut('\\') is (plain, some(escaped)) {
    digits = try (try escaped.slice(0, 4)).strip_prefix("0")
    raw.extend(plain)
    raw.push(try u8.of(try digits.parse_digits(8)))
    rest = escaped[4..]
  }

  raw.extend(rest)
  raw
}

expect quote("my notes/café $HOME") == "'my notes/café $HOME'"
expect quote("it's\na\\") == `'it\0047s\0012a\0134'`
expect quote(system.decode_file_name([0xff, 'a'])) == `'\0377a'`
expect quote("a\u{202e}b") == `'a\0342\0200\0256b'`
expect unquote(`'it\0047s\00127'`) == copy "it's\n7".bytes
expect unquote(each("a", "'", "'a", "'a'b'", `'\n'`, `'\012'`, `'\0400'`, `'\1012'`)) is none
