// These tests run the real main on a simulated machine.
import server/scenarios { CommandResult, run_command }
import ./machine { chmod, outline, with_files }

// The command stops before it gets to club/docs/c.txt.
fn after_accident(scene: fn()) {
  files: [(Str, [u8])] = [
    ("club/docs/a.txt", "a"),
    ("club/docs/b", "#!/bin/sh"),
    ("club/docs/c.txt", "c"),
    ("club/web/index.html", "hello"),
  ]
  with_files(files, () => {
    scenarios.wait(1h)
    chmod(["club/docs", "club/docs/a.txt", "club/docs/b"], 0o777)
    scenarios.wait(10m)
    scene()
  })
}

test "a plan is printed" with scenarios {
  after_accident(() => {
    result = run_command("club --around now")
    expect result.exit_code == 0
    expect result.stderr == "aftermath: chmod -R 777 on 'docs': planned 3 entries, 0 doubtful\n"
    expect result.stdout.contains("at or near 'docs/b'\n")
    expect result.stdout.contains("# Not reached:\n#   1 entry in 'docs'\n")
    expect outline(result)
      == ["medium 0777 0755 'docs'", "medium 0777 0644 'docs/a.txt'", "medium 0777 0755 'docs/b'"]
  })
}

test "there's no plan if nothing happened at that time" with scenarios {
  after_accident(() => {
    expect run_command("club --around now --within 5m") == CommandResult {
      exit_code: 1,
      stderr: "aftermath: found no sign of a recursive mode change near that time. Try a wider --within.\n",
    }
  })
}

test "a folder that can't be read is reported" with scenarios {
  after_accident(() => {
    chmod(["club/web"], 0)
    result = run_command("club --around now --change 777")
    expect result.exit_code == 3
    expect result.stderr.contains("1 place couldn't be read, such as 'web': access is denied")
    expect result.stdout.contains("#   'web': access is denied\n")
    expect outline(result).size == 3
  })
}

test "so it is if no accident was found, since it may be in there" with scenarios {
  after_accident(() => {
    chmod(["club/web"], 0)
    scenarios.wait(5m)
    result = run_command("club --around now --within 1m")
    expect result.exit_code == 3 and result.stdout.is_empty()
    expect result.stderr.contains("found no sign") and result.stderr.contains("incomplete")
  })
}

test "an old listing is used" with scenarios {
  after_accident(() => {
    scenarios.write_file("old", "750 club/docs\n640 club/docs/a.txt\n")
    result = run_command("club --around now --listing old")
    expect result.stdout.contains("#   'old' has 2 entries of '.'\n")
    expect outline(result)
      == ["high 0777 0750 'docs'", "high 0777 0640 'docs/a.txt'", "medium 0777 0755 'docs/b'"]
  })
}

test "bad input is refused" with scenarios {
  (arguments, complaint) = each(
    ("club", "--around"),
    ("club --around teatime", "--around takes a time"),
    ("club --around now --change -w", "--change takes a mode"),
    ("club --around now --listing nothing", "no such file or folder"),
    ("club --around now --listing club/docs/b", "isn't a listing of modes"),
    ("nowhere --around now", "no such file or folder"),
    ("club/docs/b --around now", "folder"),
  )
  after_accident(() => {
    result = run_command(arguments)
    expect result.exit_code == 2 and result.stdout.is_empty()
    expect result.stderr.contains(complaint)
  })
}

test "a like change that's left out is a doubt, in the plan and on the terminal" with scenarios {
  after_accident(() => {
    chmod(["club/web", "club/web/index.html"], 0o777)
    result = run_command("club --around now --within 1m")
    expect result.exit_code == 0
    expect result.stderr.ends_with(
      "left out 3 entries that may have been hit too. The plan says where\n"
    )
    expect result.stdout.contains("survey again at their time:\n#   0777  3 entries at 'docs', ")
    expect outline(result) == ["medium 0777 0755 'web'", "medium 0777 0644 'web/index.html'"]
  })
}

test "all that's below a folder of keys stays private, wherever the survey starts" with scenarios {
  paths: List<Text> = ["ann", "ann/.gnupg", "ann/.gnupg/a", "ann/.gnupg/a/b", "ann/.gnupg/a/b/key"]
  start = each(0..4)
  with_files([(paths[4], "x")], () => {
    scenarios.wait(1h)
    chmod(paths, 0o777)
    steps = outline(run_command("{paths[start]} --around now"))
    formers = steps.map(step => Text(step.words().get(2) else ""))
    expect formers == copy ["0755", "0700", "0700", "0700", "0600"].map(each => Text(each))[start..]
  })
}

// Checks the step for a file in a home that `chmod -R 777` went through.
fn expect_former(name: Str, contents: Str, former: Str) {
  path = "club/ann/{name}"
  files: [(Str, [u8])] = [(path, contents), ("club/ann/a.txt", "a"), ("club/bob/a.txt", "a")]
  with_files(files, () => {
    scenarios.wait(1h)
    chmod(["club/ann", "club/ann/a.txt", path], 0o777)
    steps = outline(run_command("club --around now"))
    expect steps.has("medium 0777 {former} 'ann/{name}'")
  })
}

fn pem(label: Str, size: Int = 100) -> Text {
  (opening, closing) = ("-----BEGIN {label}-----\n", "\n-----END {label}-----\n")
  opening + "A".repeat(size - opening.size - closing.size) + closing
}

test "a key stays private if it follows certificates, or is inside JSON" with scenarios {
  certificate = pem("CERTIFICATE", 1800)
  json = `  "private_key": "-----BEGIN PRIVATE KEY-----\nMIIE\n-----END PRIVATE KEY-----\n"`
  (name, contents) = each(
    ("site.pem", certificate + certificate + pem("PRIVATE KEY")),
    ("home.ovpn", (certificate + pem("RSA PRIVATE KEY")).replace("\n", "\r\n")),
    ("account.json", "\{\n{json}\n}\n"),
  )
  expect_former(name, contents, "0600")
}

test "certificates, a mention of a key, and a script that has one aren't secrets" with scenarios {
  (name, contents, former) = each(
    ("chain.pem", pem("CERTIFICATE", 1800).repeat(2), "0644"),
    (
      "howto.txt",
      Text("Paste the block that starts with -----BEGIN PRIVATE KEY----- here.\n"),
      "0644",
    ),
    ("install", "#!/bin/sh\ncat > key <<END\n" + pem("PRIVATE KEY"), "0755"),
  )
  expect_former(name, contents, former)
}

test "a key's marker has to be all in the first 16 KiB" with scenarios {
  marker = "-----BEGIN PRIVATE KEY-----\n"
  (end, former) = each((16_384, "0600"), (16_385, "0644"), (16_384 + marker.size, "0644"))
  expect_former("long.txt", "\n".repeat(end - marker.size) + marker + "MIIE\n", former)
}

test "the legend of grades mentions backups and statements" with scenarios {
  after_accident(() => {
    plan_text = run_command("club --around now").stdout
    expect plan_text.contains(
      "#   high           0  an old listing, a backup or a statement has it"
    )
    expect plan_text.contains("or a stated umask or private point one way\n")
  })
}
