fn elf(kind: u8) -> List<u8> { concat([[0x7f], "ELF", [2, 1], [0; 10], [kind, 0]]) }

test "contents say whether a file is meant to be run" {
  expect of_file([], "backup", "#!/bin/sh\n".bytes) == :script
  expect of_file([], "game", elf(each(2, 3))) == :program
  expect of_file([], "libgame.so.1", elf(3)) == :library
  expect of_file([], "game.o", elf(1)) == :plain
  expect of_file([], "notes.sh", "echo hello\n".bytes) == :plain
  expect of_file([], "notes", none) == :unread
}

test "secrets are known by their contents, their names or their folders" {
  key = "Bag Attributes\n-----BEGIN EC PRIVATE KEY-----\n"
  expect of_file([], "server.pem", key.bytes) == :secret
  expect of_file([], "server.pem", "-----BEGIN CERTIFICATE-----\n".bytes) == :plain
  expect of_file([], each(".netrc", ".bash_history"), none) == :secret
  expect of_file([".ssh"], "config", "Host *\n".bytes) == :secret
  expect of_file([".ssh"], "id_rsa.pub", "ssh-rsa".bytes) == :plain
  expect of_file([".password-store", "web"], "bank.gpg", "x".bytes) == :secret
  expect of_folder(["ann"], ".gnupg") == :secret_folder
}

test "git's objects are known by their place" {
  expect of_file(["game", ".git", "objects", each("4f", "pack")], "a1", "x".bytes) == :git_object
  expect of_file(["game", ".git", "objects", "info"], "packs", "x".bytes) == :plain
}

test "an extension follows the last dot" {
  expect extension("a.tar.gz") == "gz"
  expect extension(each("Makefile", ".bashrc", "")) == ""
}
