// Writes other people's file names so that they're safe in a shell script and on a terminal.
import system

// Returns the path in single quotes. Awkward bytes are written as \0ooo, which `printf %b` reads.
pub fn quote(path: Str) -> Text {
  raw = system.raw_name_bytes(path)
  is_readable = raw.utf8() is some(text) and not text.chars.any(char => char.is_unsafe_to_print())
  inside = escape(raw, keeps_non_ascii: is_readable).into_text()
    else panic("it was kept only if it's UTF-8")
  "'{inside}'"
}

fn escape(raw: [u8], keeps_non_ascii: Bool) -> List<u8> {
  // Nothing in it can end the quotes, or end a comment's line.
  claim every byte in result { byte != '\'' and byte >= ' ' and byte != 0x7f }

  var escaped = List<u8>()
  for byte in raw {
    is_plain = if byte >= 0x80 {
      keeps_non_ascii
    } else {
      byte is ' '..='~' and byte is not '\'' | '\\'
    }

    if is_plain {
      escaped.push(byte)
    } else {
      escaped.extend(['\\', '0', '0' + byte / 64, '0' + byte / 8 % 8, '0' + byte % 8])
    }
  }

  escaped
}

expect quote("my notes/café $HOME") == "'my notes/café $HOME'"
expect quote("it's\na\\") == `'it\0047s\0012a\0134'`
expect quote(system.decode_file_name([0xff, 'a'])) == `'\0377a'`
expect quote("a\u{202e}b") == `'a\0342\0200\0256b'`
