// Runs the real main with --backup, on a simulated club of three homes.
import file_details
import io
import system { any_path }
import server/scenarios { CommandResult }
import ./machine {
  as_before, chmod, mistake, on_disk, reason, section, steps_in, verdict, verdicts,
}

// Does as `cp -a` would.
fn copy_tree(from: Str, to: Str) { on_disk(() => copy_entry(from, to)) }

fn copy_entry(from: Str, to: Str) {
  metadata = file_details.metadata(any_path(from), follow: false) else panic("it's missing")
  if metadata.kind is :folder {
    io.make_folders(any_path(to))
    for name in io.list_names(any_path(from)) { copy_entry("{from}/{name}", "{to}/{name}") }
  } else {
    io.save(any_path(to), "Contents don't matter.")
  }

  file_details.chmod(any_path(to), metadata.mode)
}

// Ann has one private document.
fn in_club(scene: fn()) {
  machine.in_club(() => {
    chmod(["club/ann/docs/1.txt"], 0o600)
    scene()
  })
}

fn with_monday(scene: fn()) {
  in_club(() => {
    copy_tree("club", "monday")
    scene()
  })
}

fn survey(options: Str = "--backup monday") -> CommandResult { machine.survey([], options) }

fn spoil_mondays_docs() {
  on_disk(() => {
    for name in ["1.txt", "2.txt", "3.txt"] { io.remove("monday/ann/docs/{name}") }
    file_details.make_folder("monday/ann/docs/2.txt", 0o700)
    file_details.make_symlink("../.ssh/id_rsa", "monday/ann/docs/3.txt")
    io.save("monday/ann/docs/gone.txt", "text")
  })
}

test "the comment counts each backup's twins" with scenarios {
  with_monday(() => {
    copy_tree("club", "tuesday")
    on_disk(() => file_details.make_symlink("tuesday", "latest"))
    spoil_mondays_docs()
    mistake()
    expect section(survey("--backup monday --backup latest"), "Backups:")
      == ["'monday' has twins of 37 entries", "'latest' has twins of 40 entries"]
    expect section(survey(""), "Backups:") == []
  })
}

test "nothing has a twin below a link, or below a folder whose twin is a file" with scenarios {
  with_monday(() => {
    on_disk(() => {
      for name in ["www", "docs"] { io.remove_tree("monday/ann/{name}") }
      file_details.make_symlink("../bob/www", "monday/ann/www")
      io.save("monday/ann/docs", "text")
    })

    mistake()
    expect section(survey(), "Backups:") == ["'monday' has twins of 31 entries"]
  })
}

test "a part that can't be read is named, and the exit code is the same" with scenarios {
  with_monday(() => {
    chmod(["monday/ann/www"], 0)
    chmod(["monday/ann/run"], 0)
    mistake()
    result = survey()
    expect result.exit_code == 0 and not result.stdout.contains("INCOMPLETE")
    expect section(result, "Backups:") == [
      "'monday' has twins of 39 entries",
      "  part of it couldn't be read: 'ann/www': access is denied",
    ]
    expect verdict(result, "ann/docs/1.txt") == "high 0600"
    expect verdict(result, "ann/www/index.html") == "medium 0644"
  })
}

test "what isn't a backup is refused by name, with or without an accident" with scenarios {
  (given, complaint) = each(
    ("nowhere", "no such file or folder"),
    ("dangling", "no such file or folder"),
    ("all.tar", "can't be read"),
    ("empty", "nothing below the tree's top has a twin"),
    ("monday/ann", "nothing below the tree's top has a twin"),
    ("locked", "access is denied"),
  )
  with_monday(() => {
    on_disk(() => {
      io.save("all.tar", "text")
      io.make_folders("empty")
      file_details.make_symlink("nowhere", "dangling")
    })

    copy_tree("club", "locked")
    chmod(["locked"], 0)
    if each(true, false) { mistake() }
    result = survey("--backup monday --backup {given}")
    expect result.exit_code == 2 and result.stdout.is_empty()
    expect result.stderr.contains("'{given}'") and result.stderr.contains(complaint)
  })
}

// Each exception is the start of a path, a grade, and the rights to take from the usual mode.
fn as_on_monday(exceptions: [(Str, Str, Int)] = []) -> List<Text> {
  as_before("high", exceptions: [("/docs/1.txt", "high", 0o077)] + exceptions)
}

test "a twin's mode is believed" with scenarios {
  with_monday(() => {
    on_disk(() => file_details.make_symlink("monday", "latest"))
    mistake()
    result = survey()
    expect result.exit_code == 0 and verdicts(result) == as_on_monday()
    expect steps_in(result).keys().all(path => reason(result, path) == "as in a backup")
    expect section(result, "Backups:") == ["'monday' has twins of 40 entries"]
    expect steps_in(survey("--backup latest")) == steps_in(result)
  })
}

test "an entry with no twin is planned as without the backup" with scenarios {
  with_monday(() => {
    spoil_mondays_docs()
    mistake()
    result = survey()
    expect verdicts(result) == as_on_monday([
      ("/docs/1.txt", "medium", 0),
      ("/docs/2.txt", "medium", 0),
      ("/docs/3.txt", "medium", 0),
    ])
    expect steps_in(result).get("ann/docs/2.txt") == steps_in(survey("")).get("ann/docs/2.txt")
  })
}

test "two backups that disagree divide the evidence" with scenarios {
  with_monday(() => {
    chmod(["club/ann/docs/2.txt"], 0o640)
    copy_tree("club", "tuesday")
    mistake()
    result = survey(each("--backup monday --backup tuesday", "--backup tuesday --backup monday"))
    expect verdicts(result) == as_on_monday([("/docs/2.txt", "doubtful", 0o007)])
    expect reason(result, "ann/docs/2.txt") == "or 0644; a backup has 0644; as in a backup"
  })
}

test "so do a backup and a listing, and the reason says which has what" with scenarios {
  with_monday(() => {
    machine.save_listing()
    mistake()
    result = survey("--backup monday --listing old")
    expect verdicts(result) == as_on_monday([("/docs/1.txt", "doubtful", 0o077)])
    expect reason(result, "ann/docs/1.txt") == "or 0644; as in a backup"
    expect reason(result, "ann/docs/2.txt") == "as in an old listing; as in a backup"
  })
}

test "a backup can't give a set-ID bit, or open a key" with scenarios {
  in_club(() => {
    chmod(["club/ann/run"], 0o4755)
    copy_tree("club", "monday")
    chmod(["monday/ann/.ssh/id_rsa"], 0o644)
    mistake()
    result = survey()
    expect verdicts(result)
      == as_on_monday([("/run", "doubtful", 0), ("/.ssh/id_rsa", "doubtful", 0)])
    expect reason(result, "ann/run").contains("a backup has 4755, but a backup can't give")
    expect reason(result, "ann/.ssh/id_rsa").contains("a backup has 0644")
    expect not result.stdout.contains("old listing has 4755")
  })
}

test "a twin outranks a umask, and a private outranks a twin" with scenarios {
  with_monday(() => {
    mistake()
    expect steps_in(machine.survey(["umask 077 ann"], "--backup monday")) == steps_in(survey())

    result = machine.survey(["private ann/www"], "--backup monday")
    expect verdicts(result) == as_on_monday([("/www", "doubtful", 0o077)])
    expect reason(result, "ann/www") == `or 0755; a backup has 0755; as in the statement "private"`
  })
}

test "a twin that doesn't fit the command only makes a doubt" with scenarios {
  with_monday(() => {
    mistake("g+w")
    result = survey("--backup monday --change g+w")
    expect verdict(result, "ann/docs/1.txt") == "doubtful 0644"
    expect reason(result, "ann/docs/1.txt").contains("a backup has 0600, which doesn't fit")
  })
}

// A script that was 777 on purpose can't be told from what the accident left by its twin alone.
test "a backup that was unpacked since is believed, but where it has today's mode" with scenarios {
  in_club(() => {
    chmod(["club/ann/run"], 0o777)
    copy_tree("club", "monday")
    mistake()
    scenarios.wait(each(0s, 1m))
    copy_tree("monday", "out/club")
    result = survey("--backup out/club")
    var expected = steps_in(survey())
    expect verdict(survey(), "ann/run") == "high 0777"
    expected["ann/run"] = steps_in(survey("")).get("ann/run") else panic("no step")
    expect steps_in(result) == expected and verdict(result, "ann/run") == "medium 0755"
    expect section(result, "Backups:") == [
      "'out/club' has twins of 40 entries",
      "  distrusted 1 twin that may have been hit too, or made after the accident",
      "  those are ignored, except that no step gives a right that they lack",
    ]
  })
}

test "a backup from after the accident teaches nothing, and nor does the tree" with scenarios {
  given = each("tuesday", "club")
  in_club(() => {
    mistake()
    scenarios.wait(1m)
    copy_tree("club", "tuesday")
    result = survey("--backup {given}")
    expect result.exit_code == 0 and steps_in(result) == steps_in(survey(""))
    expect section(result, "Backups:") == [
      "'{given}' has twins of 40 entries",
      "  ignored 13 twins that may have been hit too, or made after the accident",
    ]
  })
}

test "a twin that's a hard link to its entry teaches nothing, but the others do" with scenarios {
  with_monday(() => {
    on_disk(() => {
      io.remove("monday/ann/docs/2.txt")
      file_details.make_hard_link("club/ann/docs/2.txt", "monday/ann/docs/2.txt")
    })

    mistake()
    expect verdicts(survey()) == as_on_monday([("/docs/2.txt", "medium", 0)])
  })
}

test "a twin that's distrusted is named in the step that it keeps private" with scenarios {
  in_club(() => {
    mistake("go-rwx")
    scenarios.wait(1m)
    copy_tree("club", "monday")
    chmod(["monday/ann/docs/2.txt"], 0o644)
    result = survey()
    expect verdict(result, "ann/docs/2.txt") == "high 0644"
    expect verdict(result, "ann/docs/1.txt") == "doubtful 0600"
    expect reason(result, "ann/docs/1.txt")
      .starts_with("or 0644; a backup has 0600, though it may show the accident")
  })
}
