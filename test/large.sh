#!/bin/sh
# Interrupts a real chmod partway through a large tree, and checks that the plan has exactly the
# entries that it reached. HOMES sets the size, at about a thousand entries each.
set -eu

python3 - <<'PYTHON'
import os, signal, subprocess, time

formers = {"club": 0o755}
for home in range(int(os.environ.get("HOMES", 100))):
    formers[f"club/home{home}"] = 0o755
    for project in range(20):
        folder = f"club/home{home}/project{project}"
        formers[folder] = 0o755
        for number in range(48):
            formers[f"{folder}/notes-{home}-{project}-{number}.txt"] = 0o644
        formers[f"{folder}/build"] = 0o755

for path, mode in formers.items():
    if path.endswith((".txt", "/build")):
        with open(path, "w") as file:
            file.write("#!/bin/sh\n" if mode == 0o755 else "")
    else:
        os.mkdir(path)
    os.chmod(path, mode)
time.sleep(1)

# With -v it stops when the pipe is full, so it can't finish before we interrupt it.
chmod = subprocess.Popen(["chmod", "-Rv", "777", "club"], stdout=subprocess.PIPE)
for _ in range(len(formers) // 2):
    chmod.stdout.readline()
chmod.send_signal(signal.SIGTERM)
chmod.wait()
reached = {path: mode for path, mode in formers.items() if os.stat(path).st_mode & 0o777 == 0o777}
assert 0 < len(reached) < len(formers)

survey = [os.environ["PROGRAM"], "club", "--around", "now"]
plan = subprocess.run(survey, check=True, stdout=subprocess.PIPE, text=True).stdout
steps = [line.split() for line in plan.split("# grade ")[1].splitlines()[1:-2]]
proposed = {os.path.normpath("club/" + step[5].strip("'")): int(step[3], 8) for step in steps}
assert proposed == reached, list(proposed.items() ^ reached.items())[:5]
PYTHON
