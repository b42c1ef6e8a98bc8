#!/bin/sh
# Checks our model of chmod against the real one, on every mode of a file and of a folder. With a
# true listing, a step is graded high only if the model turns the listed mode into the real result.
set -eu

if [ "$(id -u)" != 0 ]; then
  echo "only root can walk folders of every mode" > "$SKIP_FILE"
  exit 0
fi

python3 - <<'PYTHON'
import os, subprocess, time

commands = ["777", "2750", "00644", "a+rX", "go-w", "u=rwX,g=rX,o=", "a-x+X", "g=u", "o=g,g-r",
            "g+s,o+t", "ug-s", "a=rs", "u-X", "o+u"]

formers = {}
for number, command in enumerate(commands):
    os.mkdir(f"t{number}")
    os.chmod(f"t{number}", 0o755)
    formers[number] = {".": 0o755}
    for mode in range(0o10000):
        os.mkdir(f"t{number}/d{mode:o}")
        open(f"t{number}/f{mode:o}", "w").close()
        for name in (f"d{mode:o}", f"f{mode:o}"):
            os.chmod(f"t{number}/{name}", mode)
            formers[number][name] = mode
    with open(f"old{number}", "w") as listing:
        subprocess.run(["find", "-ls"], cwd=f"t{number}", stdout=listing, check=True)

time.sleep(1)
for number, command in enumerate(commands):
    subprocess.run(["chmod", "-R", command, f"t{number}"], check=True)
    survey = [os.environ["PROGRAM"], f"t{number}", "--around", "now", "--change", command,
              "--listing", f"old{number}"]
    plan = subprocess.run(survey, check=True, stdout=subprocess.PIPE, text=True).stdout
    steps = [line.split() for line in plan.split("# grade ")[1].splitlines()[1:-2]]
    proposed = {step[5].strip("'"): int(step[3], 8) for step in steps if step[0] == "high"}
    wrong = [name for name, mode in formers[number].items() if proposed.get(name) != mode]
    assert not wrong, f"chmod {command}: {len(wrong)} differ, such as {wrong[:5]}"
PYTHON
