#!/bin/sh
# Interrupts a real chmod partway through a large tree, and checks that the plan has exactly the
# entries that it reached, unaided, with statements and with a backup. HOMES sets the size, at about
# a thousand entries each.
set -eu

python3 - <<'PYTHON'
import os, signal, subprocess, time

formers = {"club": 0o755}
for home in range(int(os.environ.get("HOMES", 100))):
    formers[f"club/home{home}"] = 0o755
    for project in range(20):
        folder = f"club/home{home}/project{project}"
        formers[folder] = 0o755
        for number in range(48):
            formers[f"{folder}/notes-{home}-{project}-{number}.txt"] = 0o644
        formers[f"{folder}/build"] = 0o755

for path, mode in formers.items():
    if path.endswith((".txt", "/build")):
        with open(path, "w") as file:
            file.write("#!/bin/sh\n" if mode == 0o755 else "")
    else:
        os.mkdir(path)
    os.chmod(path, mode)
subprocess.run(["cp", "-a", "club", "monday"], check=True)
time.sleep(1)

# With -v it stops when the pipe is full, so it can't finish before we interrupt it.
chmod = subprocess.Popen(["chmod", "-Rv", "777", "club"], stdout=subprocess.PIPE)
for _ in range(len(formers) // 2):
    chmod.stdout.readline()
chmod.send_signal(signal.SIGTERM)
chmod.wait()
reached = {path: mode for path, mode in formers.items() if os.stat(path).st_mode & 0o777 == 0o777}
assert 0 < len(reached) < len(formers)

survey = [os.environ["PROGRAM"], "club", "--around", "now"]
def check(options, expected):
    plan = subprocess.run(survey + options, check=True, stdout=subprocess.PIPE, text=True).stdout
    steps = [line.split() for line in plan.split("# grade ")[1].splitlines()[1:-2]]
    proposed = {os.path.normpath("club/" + step[5].strip("'")): int(step[3], 8) for step in steps}
    assert proposed == expected, list(proposed.items() ^ expected.items())[:5]

check([], reached)

# Nothing else could suggest what the backup has for these.
rare = set([path for path in formers if path.endswith("-7.txt")])
for path in rare:
    os.chmod("monday" + path[4:], 0o640)
check(["--backup", "monday"], {path: 0o640 if path in rare else mode for path, mode in reached.items()})

# A thousand statements: a umask for the tree, and 999 private projects.
private = set([path for path in formers if path.count("/") == 2][::2][:999])
with open("known", "w") as file:
    file.write("umask 027 .\n" + "".join(f"private {path[5:]}\n" for path in private))
is_private = lambda path: path in private or os.path.dirname(path) in private
check(["--known", "known"], {path: mode & (0o700 if is_private(path) else 0o750) for path, mode in reached.items()})
PYTHON
