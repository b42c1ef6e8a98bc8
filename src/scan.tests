import system { FakeDisk }
import tasks

with Fs, Disk, FileInfo, FileControl = FakeDisk.new()

fn make_club() {
  io.make_folders("club/ann/.ssh")
  io.save("club/ann/.ssh/config", "Host *\n")
  io.save("club/ann/run", "#!/bin/sh\n")
  io.save("club/empty", "")
  file_details.make_symlink("ann", "club/link")
  file_details.make_pipe("club/pipe", 0o600)
}

fn Scan.roles(self) -> List<Text> {
  List.filled_by(@tree.entries.size, id => "{@tree.path(id)} {@tree.entries[id].role.name}")
}

test "each folder comes before its contents, and links are left out" {
  make_club()
  found = read("club", "club")
  expect found.gaps.is_empty()
  expect found.roles() == [
    ". folder",
    "ann folder",
    "ann/.ssh secret_folder",
    "ann/.ssh/config secret",
    "ann/run script",
    "empty plain",
    "pipe special",
  ]
  expect found.tree.holds(1, 4) and not found.tree.holds(1, 5)
  expect found.tree.common_ancestor(3, 4) == 1
}

test "a change of mode is told from a write" {
  make_club()
  _ = tasks.sleep(1h)
  before = Clock.now()
  file_details.chmod("club/empty", 0o777)
  empty = read("club", "club").tree.entries[5]
  expect empty.mode == 0o777 and not empty.was_written()
  expect before - 10ms <= empty.changed <= Clock.now()  // The disk's clock ticks coarsely.
}

test "a locked folder is seen, and reported as a gap" {
  make_club()
  file_details.chmod("club/ann", 0o000)
  found = read("club", "club")
  expect found.roles() == [". folder", "ann folder", "empty plain", "pipe special"]
  expect found.gaps == [Gap { path: "ann", reason: "access is denied" }]
}

test "so is a top that's locked, or that can be listed but not searched" {
  make_club()
  file_details.chmod("club", each(0o000, 0o644))
  found = read("club", "club")
  expect found.roles() == [". folder"]
  expect not found.gaps.is_empty()
}

test "a file that can't be read is still seen" {
  make_club()
  file_details.chmod("club/ann/run", 0o200)
  expect read("club", "club").roles().has("ann/run unread")
}

test "the top has to be a folder" {
  make_club()
  expect read("nowhere", "") fails io.Error { reason: :missing, .. }
  expect read("club/empty", "") fails io.Error { reason: :not_folder, .. }
}

test "the statuses alone are read without opening a file" {
  make_club()
  found = read_statuses("club")
  expect found.roles().has("ann/run unread") and found.gaps.is_empty()
  expect found.tree.entries.map(entry => (entry.name, entry.mode, entry.changed))
    == read("club", "club").tree.entries.map(entry => (entry.name, entry.mode, entry.changed))
}
