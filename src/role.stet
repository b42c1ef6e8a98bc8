// What an entry is for, going by its name and its first bytes. Entries with the same role tend to
// have the same mode.
import ./mode { Mode }

// `usual` is the mode under a umask of 022, and `other` is the next most common one.
pub table Role  | usual: Mode | other: Mode | other_share: F64 | is_secret: Bool | plural: Str {
  folder        | 0o755       | 0o555       | 0.005            | false           | "folders"
  secret_folder | 0o700       | 0o755       | 0.05             | true            | "folders of keys"
  plain         | 0o644       | 0o755       | 0.02             | false           | "plain files"
  unread        | 0o644       | 0o755       | 0.1              | false           | "unreadable files"
  script        | 0o755       | 0o644       | 0.1              | false           | "scripts"
  program       | 0o755       | 0o644       | 0.02             | false           | "programs"
  library       | 0o755       | 0o644       | 0.45             | false           | "shared libraries"
  secret        | 0o600       | 0o400       | 0.08             | true            | "keys and secrets"
  git_object    | 0o444       | 0o644       | 0.15             | false           | "git objects"
  special       | 0o644       | 0o755       | 0.45             | false           | "pipes, sockets and devices"
}

// How many of a file's first bytes `of_file` needs. A key may follow a chain of certificates.
pub const head_size = 16 * 1024

// In this many, a line that only begins as a key does is enough.
const top_size = 512

const secret_folders: List<Text> = [".ssh", ".gnupg", ".password-store", "private-keys-v1.d"]

const secret_files: List<Text> = [
  ".netrc", ".pgpass", ".my.cnf", ".git-credentials", ".env", ".Xauthority", ".viminfo",
  ".lesshst", ".msmtprc", ".fetchmailrc", "authorized_keys", "shadow", "shadow-", "gshadow",
  "gshadow-", "id_rsa", "id_dsa", "id_ecdsa", "id_ed25519",
]

// `above` has the names of the folders that lead to the entry, outermost first.
pub fn of_folder(above: [Text], name: Str) -> Role {
  if is_secret_folder(name) or is_in_secret_folder(above) { :secret_folder } else { :folder }
}

// `head` is none if the file couldn't be read.
pub fn of_file(above: [Text], name: Str, head: [u8]?) -> Role {
  if is_git_object(above) { return :git_object }
  if has_secret_name(name) { return :secret }

  by_contents = if head is some(bytes) { of_contents(name, bytes) } else { :unread }
  is_data = by_contents is :plain | :unread
  if is_data and is_in_secret_folder(above) and extension(name) != "pub" { return :secret }
  if is_data and head is some(bytes) and has_key_marker(bytes) { return :secret }

  by_contents
}

fn of_contents(name: Str, head: [u8]) -> Role {
  if head.starts_with("#!") { return :script }
  if head.starts_with([0x7f, 'E', 'L', 'F']) { return of_elf(name, head) }
  top = head.first_items(top_size)
  if top.split('\n').any(line => begins_private_key(line)) { :secret } else { :plain }
}

fn of_elf(name: Str, head: [u8]) -> Role {
  is_big_endian = head.get(5) == 2
  match if is_big_endian { head.be16(16) } else { head.le16(16) } {
    some(2) => :program

    // Most programs are now built as shared objects, so only the name tells them from libraries.
    some(3) => if name.ends_with(".so") or name.contains(".so.") { :library } else { :program }
    else => :plain  // an object file or a core dump
  }
}

fn begins_private_key(line: [u8]) -> Bool {
  (line.starts_with("-----BEGIN ") and line.contains("PRIVATE KEY"))
    or line.starts_with("PuTTY-User-Key-File-")
    or line.starts_with("AGE-SECRET-KEY-")
}

// A key's marker ends its line, or is followed by an escaped line break, as in JSON. One that's
// only mentioned has more words after it.
fn has_key_marker(head: [u8]) -> Bool {
  var rest = head
  while rest.cut_bytes("-----BEGIN ") is (_, some(opened)) {
    (label, some(after)) = opened.cut_bytes("-----") else return false
    is_ended = after.starts_with("\n") or after.starts_with("\r\n") or after.starts_with(`\`)
    if is_ended and label.contains("PRIVATE KEY") and not label.has('\n') { return true }
    rest = opened
  }

  false
}

fn is_secret_folder(name: Str) -> Bool { secret_folders.any(each => each == name) }

fn is_in_secret_folder(above: [Text]) -> Bool { above.any(name => is_secret_folder(name)) }

fn has_secret_name(name: Str) -> Bool {
  secret_files.any(each => each == name) or (name.starts_with(".") and name.ends_with("_history"))
}

fn is_git_object(above: [Text]) -> Bool {
  [repository, objects, bucket] = above.last_items(3) else return false
  repository.ends_with(".git") and objects == "objects" and bucket != "info"
}

// Returns what follows the name's last dot. It's empty if there's none, or only a leading one.
pub fn extension(name: Str) -> Str {
  (stem, after) = name.cut_last('.')
  if stem.is_empty() { "" } else { after else "" }
}
