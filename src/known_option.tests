// Runs the real main with --known, on a simulated club of three homes.
import file_details
import server/scenarios { CommandResult }
import ./machine {
  as_before, chmod, in_club, mistake, on_disk, reason, save_listing, section, steps_in, survey,
  verdict, verdicts,
}

fn counts_in(result: CommandResult) -> List<Text> {
  section(result, "Statements, and the steps that they cover:")
}

// The accident leaves four of the files untouched.
fn small_mistake() {
  scenarios.wait(1s)
  chmod(["club/ann/docs", "club/ann/docs/1.txt", "club/ann/docs/2.txt"], 0o777)
}

test "the comment gives each statement the steps that it covers" with scenarios {
  in_club(() => {
    mistake()
    result = survey(["umask 022 ann/www\n\n# Ann said so.\numask 0077 .\r\n", "mode 711 'ann'"])
    expect result.exit_code == 0
    expect counts_in(result)
      == ["umask 022 'ann/www': 2 steps", "umask 0077 '.': 13 steps", "mode 711 'ann': 1 step"]
  })
}

test "an untouched entry gets no step, whatever is said of it" with scenarios {
  in_club(() => {
    mistake()
    result = survey(["private cat"])
    expect steps_in(result) == steps_in(survey([])) and steps_in(result).size == 13
    expect counts_in(result) == ["private 'cat': 0 steps"]
    expect survey(["# Nobody knows."]) == survey([])
  })
}

test "a slip is refused, with its file and line" with scenarios {
  slip = each(
    "umask 77 ann",
    "umask 277 ann",
    "mode 648 ann",
    "private",
    "secret ann",
    "private anne",
    "private ../club/ann",
    "private ann/link",
    "private ann/link/1.txt",
    "private ann/run/x",
    "private ann ",
    "private 'ann",
  )
  in_club(() => {
    on_disk(() => file_details.make_symlink("docs", "club/ann/link"))
    mistake()
    result = survey(["private bob", "# Ann says:\n\n{slip}\nprivate cat\n"])
    expect result.exit_code == 2 and result.stdout.is_empty()
    expect result.stderr.starts_with("aftermath: 'known1', line 3: ")
  })
}

test "so it is if there was no accident, and so is a file that's missing" with scenarios {
  in_club(() => {
    expect survey(["private anne"]).exit_code == 2
    expect survey([], "--known nothing").exit_code == 2
  })
}

test "a path below a place that couldn't be read covers no steps" with scenarios {
  locked = each(0o000, 0o644)
  in_club(() => {
    chmod(["club/bob/docs"], locked)
    mistake()
    result = survey(["private bob/docs/1.txt\nmode 600 bob/docs/2.txt/what/ever"])
    expect result.exit_code == 3 and steps_in(result).size == 13
    expect counts_in(result)
      == ["private 'bob/docs/1.txt': 0 steps", "mode 600 'bob/docs/2.txt/what/ever': 0 steps"]
    expect survey(["private bob/docs2"]).exit_code == 2
  })
}

test "a stated mode is believed, but can't open a key or give a set-ID bit" with scenarios {
  in_club(() => {
    mistake()
    result = survey(["mode 777 ann/www\nmode 644 ann/.ssh/id_rsa\nmode 4755 ann/run"])
    expect verdict(result, "ann/www") == "high 0777"
    expect reason(result, "ann/www") == `as in the statement "mode 0777"`
    expect verdict(result, "ann/www/index.html") == "medium 0644"
    expect verdict(result, "ann/.ssh/id_rsa") == "doubtful 0600"
    expect reason(result, "ann/.ssh/id_rsa").contains(`despite the statement "mode 0644"`)
    expect verdict(result, "ann/run") == "doubtful 0755"
    expect reason(result, "ann/run").contains("4755 is stated, but a statement can't give")
  })
}

test "a stated mode and a listing, or two stated modes, divide the evidence" with scenarios {
  (statements, options, expected) = each(
    ("mode 640 ann/docs/1.txt", "--listing old", "doubtful 0640"),
    ("mode 664 ann/docs/1.txt", "--listing old", "doubtful 0644"),
    ("mode 644 ann/docs/1.txt", "--listing old", "high 0644"),
    ("mode 664 ann/docs/1.txt\nmode 660 ann/docs/1.txt", "", "doubtful 0660"),
    ("mode 664 ann/docs/1.txt\nmode 0664 ann/docs/1.txt", "", "high 0664"),
  )
  in_club(() => {
    save_listing()
    mistake()
    expect verdict(survey([statements], options), "ann/docs/1.txt") == expected
  })
}

test "a stated mode that doesn't fit the command only makes a doubt" with scenarios {
  in_club(() => {
    mistake("g+w")
    result = survey(["mode 600 ann/docs/1.txt"], "--change g+w")
    expect verdict(result, "ann/docs/1.txt") == "doubtful 0644"
    expect reason(result, "ann/docs/1.txt")
      .contains(`the statement "mode 0600" doesn't fit the command`)
  })
}

test "a path can be quoted as in the plan" with scenarios {
  in_club(() => {
    scenarios.write_file("club/ann/docs/it's\nmine", "text")
    mistake(extra: ["ann/docs/it's\nmine"])
    result = survey([`mode 0640 'ann/docs/it\0047s\0012mine'`])
    expect verdict(result, `ann/docs/it\0047s\0012mine`) == "high 0640"
    expect counts_in(result) == [`mode 0640 'ann/docs/it\0047s\0012mine': 1 step`]
  })
}

test "private outranks siblings, with no doubt" with scenarios {
  in_club(() => {
    small_mistake()
    result = survey(["private ann/docs/1.txt"])
    expect verdicts(result) == ["medium 0755", "medium 0600", "medium 0644"]
    expect reason(result, "ann/docs/1.txt") == `as in the statement "private"`
  })
}

test "it outranks a listing too, but that makes a doubt" with scenarios {
  in_club(() => {
    save_listing()
    mistake()
    result = survey(["private ann/docs"], "--listing old")
    expect verdicts(result) == as_before("high", exceptions: [("/docs", "doubtful", 0o077)])
    expect reason(result, "ann/docs")
      == `or 0755; an old listing has 0755; as in the statement "private"`
    expect verdicts(survey(["private ann/.ssh"], "--listing old")) == as_before("high")
  })
}

test "it outranks a stated mode in the same way, and silences a umask" with scenarios {
  in_club(() => {
    mistake()
    result = survey(["private ann\numask 022 ann/www\nmode 644 ann/www/index.html"])
    expect verdicts(result) == as_before("medium", 0o077, [("/www/index.html", "doubtful", 0o077)])
  })
}

test "a private that doesn't fit the command only makes a doubt" with scenarios {
  in_club(() => {
    mistake("g+w")
    result = survey(["private ann/docs/1.txt"], "--change g+w")
    expect steps_in(result).get("ann/docs/1.txt")?.starts_with("doubtful file   0664 0644") == true
    expect reason(result, "ann/docs/1.txt")
      .contains(`the statement "private" doesn't fit the command`)
  })
}

test "a file takes the statements for all of its names" with scenarios {
  in_club(() => {
    on_disk(() => file_details.make_hard_link("club/ann/docs/1.txt", "club/bob/link.txt"))
    mistake()
    result = survey(["private bob/link.txt"])
    expect verdict(result, "ann/docs/1.txt") == "medium 0600"
    expect counts_in(result) == ["private 'bob/link.txt': 1 step"]
  })
}

test "a umask gives the group and others their rights" with scenarios {
  in_club(() => {
    mistake()
    result = survey(["umask 077 ann"])
    expect verdicts(result) == as_before("medium", 0o077)
    expect reason(result, "ann/run") == `as in the statement "umask 077"`
    expect counts_in(result) == ["umask 077 'ann': 13 steps"]

    formers = ["0775", "0700", "0600", "0775"] + List.filled(6, "0664") + ["0775", "0775", "0664"]
    expect verdicts(survey(["umask 0002 ann"])) == formers.map(former => "medium {former}")
  })
}

test "only the nearest umask counts, in any order and in any files" with scenarios {
  lines: List<Text> = ["umask 022 ann/www", "umask 077 ann", "mode 711 ann"]
  counts = ["umask 022 'ann/www': 2 steps", "umask 077 'ann': 13 steps", "mode 711 'ann': 1 step"]
  order = each([0, 1, 2], [0, 2, 1], [1, 0, 2], [1, 2, 0], [2, 0, 1], [2, 1, 0])
  in_club(() => {
    mistake()
    apart = order.map(at => lines[at])
    result = survey(apart)
    expect result == survey([apart.join("\n")])
    expect verdict(result, "ann") == "high 0711"
    expect verdicts(result)[1..] == as_before("medium", 0o077, [("/www", "medium", 0o022)])[1..]
    expect counts_in(result) == order.map(at => Text(counts[at]))
  })
}

test "two umasks for one path divide the evidence" with scenarios {
  in_club(() => {
    mistake()
    result = survey(["umask 027 ann/docs\numask 002 ann/docs"])
    expect verdicts(result) == as_before("medium", exceptions: [("/docs", "doubtful", 0o027)])
  })
}

test "siblings dispute a umask only if it covers them" with scenarios {
  in_club(() => {
    small_mistake()
    result = survey(["umask 077 ann/docs"])
    expect verdicts(result) == ["medium 0700", "doubtful 0600", "doubtful 0600"]
    expect reason(result, "ann/docs/1.txt").contains("untouched siblings have 0644")
    expect verdicts(survey(["umask 002 ann/docs"]))
      == ["medium 0775", "doubtful 0644", "doubtful 0644"]
    expect verdicts(survey(["umask 077 ann/docs/1.txt"]))
      == ["medium 0755", "medium 0600", "medium 0644"]
  })
}

test "a umask says nothing of what's listed" with scenarios {
  in_club(() => {
    save_listing()
    mistake()
    result = survey(["umask 077 ann"], "--listing old")
    expect verdicts(result) == as_before("high")
    expect steps_in(result) == steps_in(survey([], "--listing old"))
  })
}

test "a umask can show that a mild command altered nothing" with scenarios {
  in_club(() => {
    mistake("g+w")
    result = survey(["umask 002 ann"], "--change g+w")
    expect steps_in(result).get("ann/docs/1.txt")?.starts_with("medium   file   0664 0664") == true
  })
}
