# aftermath

Someone ran `chmod -R` in the wrong folder, and stopped it a few seconds later. Given the tree and a
rough time, aftermath finds the entries that the command reached, infers what it was, and prints a
plan to put their modes back. It applies none of it. It's for Linux.

Build it with `stet build`, which writes tmp/main. To try it on an accident of your own:

    aftermath=$PWD/tmp/main
    cd "$(mktemp -d)"
    for home in club/ann club/bob; do
      mkdir -p $home/.ssh && chmod 700 $home/.ssh
      echo hello > $home/notes.txt
      echo '#!/bin/sh' > $home/backup && chmod 755 $home/backup
    done
    sleep 1; chmod -R 777 club/ann

    "$aftermath" club --around now > plan
    cat plan
    sh plan medium

Survey a tree that's wider than the damage if you can, since what was untouched is the evidence.
Do it before you fix anything by hand, and keep the plan outside the tree.

| Option | Meaning |
|-|-|
| `--around TIME` | Roughly when: `14:30`, `"2027-01-08 14:30"`, `"20m ago"`, `@1799416800` or `now` |
| `--within 10m` | How far off that may be. It's an hour by default |
| `--listing FILE` | An old listing, from `ls -l`, `ls -lR`, `find -ls`, `tar -tv` or `stat -c '%a %n'`. It can be repeated |
| `--change MODE` | chmod's argument, if you know it |
| `--ignore-births` | For an overlay file system, where chmod makes a file look newly created |

It exits with 0 for a plan, 1 if it found no accident, 2 for bad input, 3 if part of the tree
couldn't be read (with a plan for the rest, if it found one), and 4 if output was lost.

## The plan
It's a shell script. A comment at the top says what the command was, and how far it got. Then each
entry has a line, with its grade, kind, mode now, former mode, inode, path and the reason:

    medium   file   0777 0755 1234 'ann/backup'  # like 1/1 scripts with its name
    doubtful file   0777 0600 1235 'ann/diary'  # or 0644; like 3/10 plain files beside it

| Grade | Meaning |
|-|-|
| high | An old listing has it, or five or more untouched siblings all agree |
| medium | Close relatives, or the entry's own nature, point one way |
| low | There's only custom, or distant relatives, to go by |
| doubtful | The evidence is divided, so the more private mode was chosen |

Edit or delete any line. `sh plan medium` applies the grades down to medium, and with no grade it
does nothing. It skips, and names, any entry whose inode or mode has changed since the survey.

Without a listing, a private file that looked just like its public siblings can't be recognized, so
ask the owners before you open anything up.

## What's proved
- The survey only reads files, and runs no other program.
- Each proposed former mode, put through the inferred change, gives exactly the mode seen now. That
  our model of a change agrees with GNU chmod is only tested, on every mode, for 14 commands.
- No entry in the plan was last changed before the start that was found for the accident. Finding
  that start is only tested.
- If several modes are in the running for an entry, it's graded doubtful and gets the most private
  of them. A mode is in the running if it fits the change, and no other has over five times its
  support. Weighing the evidence into that support is only tested.
- An escaped name has no single quote, line break or other ASCII control character in it.

Those cover the plan's steps. That every affected entry has a step is only tested, as is all the
rest: printing the steps, reading the tree, inferring the command, the other grades, listings, and
running the plan, which the scripts in test/ do after real accidents. A tree of a million entries,
half of them hit, took 6 s and 370 MB with a warm cache.
