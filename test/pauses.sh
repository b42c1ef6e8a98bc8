#!/bin/sh
# Has real accidents that are spread out in time, and judges each plan by what really happened.
set -eu
umask 022

python3 - <<'PYTHON'
import os, re, subprocess, time

def make_club(club, homes):
    formers = {".": 0o755}
    for home in homes:
        formers[home] = 0o755
        for folder, size in (("docs", 150), ("www", 250)):
            formers[f"{home}/{folder}"] = 0o755
            formers.update({f"{home}/{folder}/page-{number}.txt": 0o644 for number in range(size)})
    os.mkdir(club)
    for path in list(formers)[1:]:
        if path.endswith(".txt"):
            open(f"{club}/{path}", "w").close()
        else:
            os.mkdir(f"{club}/{path}")
    time.sleep(1)
    return formers

def chmod(path):
    subprocess.run(["chmod", "-R", "777", path], check=True)

def below(paths, tops):
    return {path for path in paths for top in tops if top in (".", path) or path.startswith(top + "/")}

# Checks that each damaged entry is planned or named, and that no sure step is wrong. Returns the
# paths that have a sure step, and those that have any.
def survey(club, formers, *options):
    command = [os.environ["PROGRAM"], club, *options]
    plan = subprocess.run(command, check=True, stdout=subprocess.PIPE, text=True).stdout
    steps = [line.split() for line in plan.split("# grade ")[1].splitlines()[1:-2]]
    planned = {step[5].strip("'") for step in steps}
    sure = {step[5].strip("'"): int(step[3], 8) for step in steps if step[0] != "doubtful"}
    wrong = [path for path, former in sure.items() if former != formers[path]]
    assert not wrong, f"{club}: {len(wrong)} former modes are wrong, such as {wrong[:5]}"

    doubt = re.search(r"^# DOUBT: these.*\n((?:#  .*\n)+)", plan, re.M)
    named = re.findall(r" at '(.*)', ", doubt[1]) if doubt else []
    damaged = {path for path in formers if os.stat(f"{club}/{path}").st_mode & 0o777 == 0o777}
    missed = damaged - planned - below(damaged, named)
    assert not missed, f"{club}: {len(missed)} are passed over, such as {sorted(missed)[:5]}"
    assert planned <= damaged
    return set(sure), planned

# A larger change on purpose, then the accident beside it, then a new file in their folder.
formers = make_club("beside", ["ann", "bob"])
chmod("beside/ann/www")
time.sleep(5)
around = f"@{time.time():.0f}"
chmod("beside/ann/docs")
open("beside/ann/new", "w").close()
sure, planned = survey("beside", formers, "--around", around, "--within", "2s")
assert sure == planned == below(formers, ["ann/docs"])

# On a busy machine a pause may run long, and then the loop is more than one burst.
homes = ["ann", "bob", "cat", "dan", "eve"]
formers = make_club("loop", homes + ["fay"])
turns = []
for home in homes:
    turns.append(time.time())
    chmod(f"loop/{home}")
    time.sleep(0.2)
is_one_burst = all(later - earlier < 0.45 for earlier, later in zip(turns, turns[1:] + [time.time()]))
sure, planned = survey("loop", formers, "--around", "now")
assert sure == below(formers, homes) or not is_one_burst

# With -v, chmod stalls once the pipe is full.
formers = make_club("stall", homes)
stalled = subprocess.Popen(["chmod", "-Rv", "777", "stall"], stdout=subprocess.PIPE, pipesize=65536)
time.sleep(12)
assert stalled.poll() is None
stalled.communicate()
around = f"@{time.time():.0f}"
for within in ("1h", "5s"):
    sure, planned = survey("stall", formers, "--around", around, "--within", within)
    assert sure
PYTHON
