// Runs the real main on a simulated machine, and reads the plan that it prints.
import file_details
import io
import system
import server/scenarios { CommandResult, main_host, run_command }
import ./change
import ./grade { Grade }
import ./main

pub fn on_disk(work: fn() fails io.Error) {
  main_host().run_function(() => work() catch e { panic("{e}") })
}

pub fn chmod(paths: [Text], mode: Int) {
  on_disk(() => for path in paths { file_details.chmod(system.any_path(path), mode) })
}

// The machine starts with just these files.
pub fn with_files(files: [(Str, [u8])], scene: fn()) {
  scenarios.run(main.main, autostart: false, settings: ["TZ=UTC"], files: files, scene)
}

const texts: List<Text> = List.filled_by(6, number => "docs/{number + 1}.txt")

// What a home has, in the order of a plan, with the modes from before the accident.
fn home() -> List<(Text, Int)> {
  before: List<(Text, Int)> = [
    ("", 0o755),
    ("/.ssh", 0o700),
    ("/.ssh/id_rsa", 0o600),
    ("/docs", 0o755),
  ]
  after: List<(Text, Int)> = [("/run", 0o755), ("/www", 0o755), ("/www/index.html", 0o644)]
  before + texts.map(name => ("/{name}", 0o644)) + after
}

// Three homes, in the folder `club`.
pub fn in_club(scene: fn()) {
  with_files([], () => {
    for member in ["ann", "bob", "cat"] {
      for name in texts + [".ssh/id_rsa", "www/index.html"] {
        scenarios.write_file("club/{member}/{name}", "text")
      }

      scenarios.write_file("club/{member}/run", "#!/bin/sh\n")
    }

    for member in ["ann", "bob", "cat"] {
      for (path, mode) in home() { chmod(["club/{member}{path}"], mode) }
    }

    scene()
  })
}

// Runs chmod -R on ann's home, and on the `extra` files in it.
pub fn mistake(spelling: Str = "777", extra: [Text] = []) {
  scenarios.wait(1s)
  command = change.parse(spelling) else panic("not a mode")
  for (path, mode) in home() { chmod(["club/ann{path}"], command.apply(mode, false)) }
  for path in extra { chmod(["club/{path}"], command.apply(0o644, false)) }
}

// Each of `files` is given with --known.
pub fn survey(files: [Text], options: Str = "") -> CommandResult {
  var arguments = "club --around now {options}"
  for number, contents in files {
    scenarios.write_file("known{number}", contents)
    arguments.add(" --known known{number}")
  }

  run_command(arguments)
}

// Saves what `find club -ls` would print of ann's home.
pub fn save_listing() {
  lines = home().map(((path, mode)) => {
    kind = if ["", "/.ssh", "/docs", "/www"].has(path) { "d" } else { "-" }
    rights = List.filled_by(9, at => if (mode & (0o400 >> at)) == 0 {
      "-"
    } else {
      "rwx"[at % 3..at % 3 + 1]
    })

    "  1234  4 {kind}{rights.join("")}  1 ann club  5 Jan  8 09:15 club/ann{path}\n"
  })

  scenarios.write_file("old", lines.join(""))
}

// Returns the items under a heading of the plan's comment.
pub fn section(result: CommandResult, heading: Str) -> List<Text> {
  (_, some(rest)) = result.stdout.cut_text("# {heading}\n") else return []
  lines = rest.lines()
  end = lines.find_where(line => not line.starts_with("#   ")) else panic("the comment has no end")
  lines[..end].map(line => Text(line[4..]))
}

fn step_lines(result: CommandResult) -> List<Str> {
  result.stdout.lines().filter(line => Grade.from_name(line.cut(' ').0) is not none)
}

// Returns each step's grade, mode now, former mode and path.
pub fn outline(result: CommandResult) -> List<Text> {
  step_lines(result).map(line => {
    [grade, _, now, former, _, path, ..] = line.words().list() else panic("it isn't a step")
    "{grade} {now} {former} {path}"
  })
}

// Returns the lines of the steps, by their paths as they're quoted.
pub fn steps_in(result: CommandResult) -> Map<Text, Text> {
  Map.of(
    step_lines(result),
    line => (Text(line.split('\'').get(1) else panic("it has no path")), Text(line)),
  )
}

// Returns the step's grade and former mode.
pub fn verdict(result: CommandResult, path: Str) -> Text {
  line = copy steps_in(result).get(path) else return "no step"
  [grade, _, _, former, ..] = line.words().list() else panic("it isn't a step")
  "{grade} {former}"
}

pub fn reason(result: CommandResult, path: Str) -> Text {
  line = copy steps_in(result).get(path) else return "no step"
  line.cut_text("  # ").1 else panic("it has no reason")
}

// Returns the verdicts of all the steps, in order.
pub fn verdicts(result: CommandResult) -> List<Text> {
  steps_in(result).keys().map(path => verdict(result, path))
}

// Returns verdicts for all of ann's home. The last of `exceptions` that begins a path goes for it.
pub fn as_before(grade: Str, mask: Int = 0, exceptions: [(Str, Str, Int)] = []) -> List<Text> {
  home().map(((path, mode)) => {
    (_, its_grade, its_mask) =
      exceptions.last_where(each => path.starts_with(each.0)) else ("", grade, mask)
    "{its_grade} {(mode & ~its_mask).to_radix(8, 4)}"
  })
}
