fn elf(kind: u8) -> List<u8> { concat([[0x7f], "ELF", [2, 1], [0; 10], [kind, 0]]) }

test "contents say whether a file is meant to be run" {
  expect of_file([], "backup", "#!/bin/sh\n".bytes) == :script
  expect of_file([], "game", elf(each(2, 3))) == :program
  expect of_file([], "libgame.so.1", elf(3)) == :library
  expect of_file([], "game.o", elf(1)) == :plain
  expect of_file([], "notes.sh", "echo hello\n".bytes) == :plain
  expect of_file([], "notes", none) == :unread
}

test "secrets are known by their contents, their names or their folders" {
  key = "Bag Attributes\n-----BEGIN EC PRIVATE KEY-----\n"
  expect of_file([], "server.pem", key.bytes) == :secret
  expect of_file([], "server.pem", "-----BEGIN CERTIFICATE-----\n".bytes) == :plain
  expect of_file([], each(".netrc", ".bash_history"), none) == :secret
  expect of_file([".ssh"], "config", "Host *\n".bytes) == :secret
  expect of_file([".ssh"], "id_rsa.pub", "ssh-rsa".bytes) == :plain
  expect of_file([".password-store", "web"], "bank.gpg", "x".bytes) == :secret
  expect of_folder(["ann"], ".gnupg") == :secret_folder
}

test "git's objects are known by their place" {
  expect of_file(["game", ".git", "objects", each("4f", "pack")], "a1", "x".bytes) == :git_object
  expect of_file(["game", ".git", "objects", "info"], "packs", "x".bytes) == :plain
}

test "an extension follows the last dot" {
  expect extension("a.tar.gz") == "gz"
  expect extension(each("Makefile", ".bashrc", "")) == ""
}

table Lead | text: Str {
  nothing  | ""
  json     | `  "key": "`
  dash     | "-"
  stray    | "-----BEGIN "
}

table Label   | text: Str               | is_key: Bool {
  key         | "PRIVATE KEY"           | true
  rsa         | "RSA-PSS PRIVATE KEY"   | true
  pgp         | "PGP PRIVATE KEY BLOCK" | true
  public      | "PUBLIC KEY"            | false
  certificate | "CERTIFICATE"           | false
  broken      | "X\nPRIVATE KEY"        | false
}

// `needs` counts the bytes of it that complete a marker.
table Ending | text: Str                 | needs: Int? {
  lf         | "\n"                      | 1
  crlf       | "\r\n"                    | 2
  escape     | `\n`                      | 1
  prose      | " and PRIVATE KEY-----\n" | none
  lone_cr    | "\r.\n"                   | none
}

// The first of these lies near the top, the middle or the limit.
data Armor { lead: Lead, label: Label, ending: Ending }
type Depth = top | middle | limit

test "a plain file is a secret just if a key's marker is in its first 16 KiB" (
  depth: Depth,
  slack: u8,
  armors: List<Armor>,
) {
  var text = "\n".repeat(
    Int(slack) + match depth {
      :top => 300
      :middle => 5000
      :limit => 16_150
    }
  )
  var has_marker = false
  for armor in armors {
    text.add("{armor.lead.text}-----BEGIN {armor.label.text}-----")
    if armor.label.is_key and armor.ending.needs is some(size) and text.size + size <= 16_384 {
      has_marker = true
    }

    text.add(armor.ending.text)
  }

  // In the first 512 bytes, the start of a line is enough.
  is_on_top = text.first_bytes(512)
    .lines()
    .any(line => line.starts_with("-----BEGIN ") and line.contains("PRIVATE KEY"))
  expect of_file([], "a", text.first_bytes(head_size).bytes)
    == if has_marker or is_on_top { :secret } else { :plain }
}

test "a marker makes a secret of whatever would be plain, and of nothing else" {
  marker = "\n".repeat(600) + "-----BEGIN PRIVATE KEY-----\n"
  expect of_file([], "core", concat([elf(4), marker])) == :secret
  expect of_file([".ssh"], "id.pub", marker.bytes) == :secret
  expect of_file([], "install", concat(["#!/bin/sh", marker])) == :script
  expect of_file([], "game", concat([elf(2), marker])) == :program
  expect of_file([], "libgame.so", concat([elf(3), marker])) == :library
  expect of_file([".git", "objects", "4f"], "a1", marker.bytes) == :git_object
}

test "other kinds of key are known only near the top" {
  line = each("PuTTY-User-Key-File-3: ssh-rsa\n", "AGE-SECRET-KEY-1Q\n")
  expect of_file([], "a", line.bytes) == :secret
  expect of_file([], "a", concat(["\n".repeat(512), line])) == :plain
}
