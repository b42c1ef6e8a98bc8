// Runs the real main with --known, on a simulated club of three homes.
import file_details
import system
import server/scenarios { CommandResult, main_host, run_command }
import ./change
import ./main
import ./plan

const texts: List<Text> = List.filled_by(6, number => "docs/{number + 1}.txt")

// What a home has, in the order of a plan, with the modes from before the accident.
fn home() -> List<(Text, Int)> {
  before: List<(Text, Int)> = [
    ("", 0o755),
    ("/.ssh", 0o700),
    ("/.ssh/id_rsa", 0o600),
    ("/docs", 0o755),
  ]
  after: List<(Text, Int)> = [("/run", 0o755), ("/www", 0o755), ("/www/index.html", 0o644)]
  before + texts.map(name => ("/{name}", 0o644)) + after
}

fn chmod(path: Str, mode: Int) {
  main_host().run_function(() => {
    file_details.chmod(system.any_path("club/{path}"), mode) catch e { panic("{e}") }
  })
}

fn in_club(scene: fn()) {
  scenarios.run(main.main, autostart: false, settings: ["TZ=UTC"], files: [], () => {
    for member in ["ann", "bob", "cat"] {
      for name in texts + [".ssh/id_rsa", "www/index.html"] {
        scenarios.write_file("club/{member}/{name}", "text")
      }

      scenarios.write_file("club/{member}/run", "#!/bin/sh\n")
    }

    for member in ["ann", "bob", "cat"] {
      for (path, mode) in home() { chmod(member + path, mode) }
    }

    scene()
  })
}

// Runs chmod -R on ann's home, and on the `extra` files in it.
fn mistake(spelling: Str = "777", extra: [Text] = []) {
  scenarios.wait(1s)
  command = change.parse(spelling) else panic("not a mode")
  for (path, mode) in home() { chmod("ann{path}", command.apply(mode, false)) }
  for path in extra { chmod(path, command.apply(0o644, false)) }
}

// Each of `files` is given with --known.
fn survey(files: [Text], options: Str = "") -> CommandResult {
  var arguments = "club --around now {options}"
  for number, contents in files {
    scenarios.write_file("known{number}", contents)
    arguments.add(" --known known{number}")
  }

  run_command(arguments)
}

fn counts_in(result: CommandResult) -> List<Text> {
  (_, some(rest)) =
    result.stdout.cut_text("# Statements, and the steps that they cover:\n") else return []
  lines = rest.lines()
  end = lines.find_where(line => not line.starts_with("#   ")) else panic("the comment has no end")
  lines[..end].map(line => Text(line[4..]))
}

// Returns the lines of the steps, by their paths as they're quoted.
fn steps_in(result: CommandResult) -> Map<Text, Text> {
  Map.of_pairs(result.stdout.lines().filter_map(line => {
    _ = try plan.Grade.from_name(line.cut(' ').0)
    (Text(try line.split('\'').get(1)), Text(line))
  }))
}

test "the comment gives each statement the steps that it covers" with scenarios {
  in_club(() => {
    mistake()
    result = survey(["umask 022 ann/www\n\n# Ann said so.\numask 0077 .\r\n", "mode 711 'ann'"])
    expect result.exit_code == 0
    expect counts_in(result)
      == ["umask 022 'ann/www': 2 steps", "umask 0077 '.': 13 steps", "mode 711 'ann': 1 step"]
  })
}

test "an untouched entry gets no step, whatever is said of it" with scenarios {
  in_club(() => {
    mistake()
    result = survey(["private cat"])
    expect steps_in(result) == steps_in(survey([])) and steps_in(result).size == 13
    expect counts_in(result) == ["private 'cat': 0 steps"]
    expect survey(["# Nobody knows."]) == survey([])
  })
}

test "a slip is refused, with its file and line" with scenarios {
  slip = each(
    "umask 77 ann",
    "umask 277 ann",
    "mode 648 ann",
    "private",
    "secret ann",
    "private anne",
    "private ../club/ann",
    "private ann/link",
    "private ann/link/1.txt",
    "private ann/run/x",
    "private ann ",
    "private 'ann",
  )
  in_club(() => {
    main_host().run_function(() => {
      file_details.make_symlink("docs", "club/ann/link") catch e { panic("{e}") }
    })

    mistake()
    result = survey(["private bob", "# Ann says:\n\n{slip}\nprivate cat\n"])
    expect result.exit_code == 2 and result.stdout.is_empty()
    expect result.stderr.starts_with("aftermath: 'known1', line 3: ")
  })
}

test "so it is if there was no accident, and so is a file that's missing" with scenarios {
  in_club(() => {
    expect survey(["private anne"]).exit_code == 2
    expect survey([], "--known nothing").exit_code == 2
  })
}

test "a path below a place that couldn't be read covers no steps" with scenarios {
  locked = each(0o000, 0o644)
  in_club(() => {
    chmod("bob/docs", locked)
    mistake()
    result = survey(["private bob/docs/1.txt\nmode 600 bob/docs/2.txt/what/ever"])
    expect result.exit_code == 3 and steps_in(result).size == 13
    expect counts_in(result)
      == ["private 'bob/docs/1.txt': 0 steps", "mode 600 'bob/docs/2.txt/what/ever': 0 steps"]
    expect survey(["private bob/docs2"]).exit_code == 2
  })
}
