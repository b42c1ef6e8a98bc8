#!/bin/sh
# Puts every byte in a name, and names that try to run a command in every part of the plan. Then
# checks that running the plan restores just the entries that it has, and does nothing else.
set -eu
umask 022

python3 - <<'PYTHON'
import os, subprocess, time

trap = b"\ntouch pwned\n'; touch pwned; '$(touch pwned)`touch pwned`\\c"
top = b"club" + trap
hit, turn, earlier, other = (top + b"/" + name + trap for name in (b"a", b"b", b"c", b"d"))

# A digit after each byte would join its escape, if that were too short.
names = [bytes([byte]) + b"7" for byte in range(1, 256) if byte != ord("/")] + [b"\\0012", b"\n"]
for folder in (hit, turn, earlier, other):
    os.makedirs(folder)
    for name in names if folder == hit else [trap, b"x" + trap]:
        open(folder + b"/" + name, "w").close()
with open(b"old" + trap, "w") as listing:
    listing.write("644 notes\n")
open(top + b"/notes", "w").close()

def modes():
    paths = [folder + b"/" + name for folder, folders, files in os.walk(top) for name in folders + files]
    return {path: os.stat(path).st_mode & 0o7777 for path in paths}

time.sleep(1)
subprocess.run(["chmod", "-R", "777", earlier], check=True)
expected = modes()
time.sleep(1)
subprocess.run(["chmod", "-R", "777", hit], check=True)
time.sleep(0.1)
subprocess.run(["chmod", "-R", "777", turn], check=True)

survey = [os.environb[b"PROGRAM"], top, "--around", "now", "--listing", b"old" + trap]
plan = subprocess.run(survey, check=True, stdout=subprocess.PIPE).stdout
for heading in (b"DOUBT: these", b"Other mode changes", b"Listings:"):
    assert b"\n# " + heading in plan, heading
with open("plan", "wb") as file:
    file.write(plan)

# On a busy machine the second turn may come too late, and then it's only named.
if b"DOUBT: it paused" not in plan:
    expected.update({path: mode for path, mode in modes().items() if path.startswith(turn)})

subprocess.run(["sh", "plan", "doubtful"], check=True)
assert not os.path.exists("pwned"), "a name was run as a command"
assert modes() == expected, list(modes().items() ^ expected.items())[:5]
PYTHON
