# aftermath

Someone ran `chmod -R` in the wrong folder, and stopped it a few seconds later. Given the tree and a
rough time, aftermath finds the entries that the command reached, infers what it was, and prints a
plan to put their modes back. It applies none of it. It's for Linux.

Build it with `stet build`, which writes tmp/main. To try it on an accident of your own:

    aftermath=$PWD/tmp/main
    cd "$(mktemp -d)"
    for home in club/ann club/bob; do
      mkdir -p $home/.ssh && chmod 700 $home/.ssh
      echo hello > $home/notes.txt
      echo '#!/bin/sh' > $home/backup && chmod 755 $home/backup
    done
    sleep 1; chmod -R 777 club/ann

    "$aftermath" club --around now > plan
    cat plan
    sh plan medium

Survey a tree that's wider than the damage if you can, since what was untouched is the evidence.
Do it before you fix anything by hand, and keep the plan outside the tree.

| Option | Meaning |
|-|-|
| `--around TIME` | Roughly when: `14:30`, `"2027-01-08 14:30"`, `"20m ago"`, `@1799416800` or `now` |
| `--within 10m` | How far off that may be. It's an hour by default |
| `--listing FILE` | An old listing, from `ls -l`, `ls -lR`, `find -ls`, `tar -tv` or `stat -c '%a %n'`, or several of them joined. It can be repeated |
| `--backup FOLDER` | A copy of the tree from before, such as last night's, or a snapshot (see below). It can be repeated |
| `--known FILE` | What the members know, as statements (see below). It can be repeated |
| `--change MODE` | chmod's argument, if you know it |
| `--ignore-births` | For an overlay file system, where chmod makes a file look newly created |

It exits with 0 for a plan, 1 if it found no accident, 2 for bad input, 3 if part of the tree
couldn't be read (with a plan for the rest, if it found one), and 4 if output was lost. A closed
pipe ends it with 141.

## The plan
It's a shell script. A comment at the top says what the command was, and how far it got. Then each
entry has a line, with its grade, kind, mode now, former mode, inode, path and the reason:

    medium   file   0777 0755 1234 'ann/backup'  # like 1/1 scripts with its name
    doubtful file   0777 0600 1235 'ann/diary'  # or 0644; like 3/10 plain files beside it

| Grade | Meaning |
|-|-|
| high | An old listing, a backup or a stated `mode` has it, or five or more untouched siblings all agree |
| medium | Close relatives, the entry's own nature, or a stated `umask` or `private` point one way |
| low | There's only custom, or distant relatives, to go by |
| doubtful | The evidence is divided, so the more private mode was chosen |

Edit or delete any line. `sh plan medium` applies the grades down to medium, and with no grade it
does nothing. It skips, and names, any entry whose mode has changed since the survey, or that has
been replaced. Where the disk keeps no birth times, only the inode can show that.

Read any DOUBT in the comment first. It names the pauses in what was planned, and the entries that
may have been hit but have no line, as when the command stalled for a long time.

A mild change over the whole tree, such as g+w, may pass for a umask. If it's run again on a part, the
plan may cover just that part, and take the changed modes elsewhere for the usual ones.

Without a listing or a backup, a private file that looked just like its public siblings can't be
recognized, so ask the owners before you open anything up.

Keys and other secrets are kept private. They're known by their names and folders, such as .ssh, or
by a line that begins a key in the first 512 bytes. A file that would pass for plain is a secret too,
if its first 16 KiB hold a key's opening marker: `-----BEGIN `, a label that contains `PRIVATE KEY`,
and `-----`, followed at once by the line's end or a backslash. A key that's further in is missed, and
a script or a program keeps its role, whatever it holds.

A file gets a set-ID bit back only from a listing in which every line that isn't empty is in the form
of `find -ls`, or every such line is in that of `tar -tv`. In any other, a name with a line break in it
can forge a line. Where only such a listing has the bit, the step goes without it, is doubtful, and
gives the listed mode for you to check. Those listings count for everything else, a folder's set-group
bit included, so a name can still forge those modes.

Nor does the bit come from a listing that has more than the tree, and has the tree under another path,
since that part may be a member's copy of its names. And don't make a listing with `ls -dils`: it has
the form of `find -ls`, so it's believed, but a name can forge its lines.

The bit is also withheld if the file, or any folder above it, has changed since the accident, since a
renaming may have put another program at that path. Saving a file in one of those folders is enough.
Times can't show that a folder above the tree's top was renamed, or that the top was while the command
ran. Nor do they show a renaming that a folder's owner hides by setting its times, while the command runs
or up to 10 s after. So prefer `find -ls`: the bit is withheld too if that has the program's inode at
another path. With `tar -tv`, or a program that the listing doesn't have, only the times count.

## Files that were moved
Moving or renaming an entry changes its status, as chmod does, but it also writes its folder. So an entry
whose folder has been written since it changed may only have been moved. Unless something shows that chmod
reached it, it's no sign of an accident, and no step gives it a right that it doesn't have now.

The disk keeps only a folder's last write, so there are limits:
- If a later write has hidden the move, a file is taken for chmod's work if it's more open than usual, or
  came within 50 ms of the command into a folder that the command went through, or if a listing or a
  backup has another mode at its path. It may then sway the command, or be opened.
- Other moves may pass for an accident if there's no likelier one, though their steps open nothing. That
  takes `--change`, or files that are more open than usual, or a hidden move into an empty folder.
- A real chmod can look like a move, if its folder has been written since. If it closed things, its steps
  there may be doubtful and keep them closed. If it got no further than a part of that folder, and left
  no mode more open than usual, it takes `--change`, a listing or a backup to find it.
- A file that has changed since the accident, even by a move, no longer serves as a relative.

## Learning from a backup
    aftermath /home --around now --backup /backups/latest/home > plan

FOLDER is a copy of the tree's top, under any name. It has to have kept its modes, as after `cp -a`,
`rsync -a` or `tar -xp`, and it may have been unpacked just now. An entry's twin is the one at the same
path there, if both are folders or neither is. Contents don't matter. Symbolic links in a backup are
ignored, but FOLDER itself may be one.

A twin's mode counts as a listed one does, in a listing that can be forged. So its step is high, unless
another backup, a listing or a statement disagrees, it doesn't fit the command, or it would open a
secret or give a file a set-ID bit. An entry with no twin is planned from the other evidence.

The plan's comment names each backup, with its number of twins and any part that couldn't be read, which
doesn't affect the exit code. It's bad input if FOLDER isn't a folder that can be read, or if nothing
below the tree's top has a twin there.

A twin may show the accident, if the backup was hit too or was made after it. So a twin is distrusted if
it has a mode that the command leaves, and its status changed around the accident or since. It's then no
reason to open its entry, or to leave it open, but it can keep it private, in a doubtful step. The comment
counts those twins. It also counts the ones that were just ignored: hard links to their entries, as after
`cp -al`, and a backup that's all newer than the accident and has today's modes for all that was hit.

The disk can't always tell a good backup from a bad one, so there are limits:
- If a backup was made just before the accident, or was rotated or unpacked since, an entry that was open
  on purpose is planned from the other evidence, and may be closed.
- After a command that closes things, a bad backup keeps them closed. Survey again without it.
- A backup that the command went through well before the tree is known only by being too open. It's
  believed if that was over an hour before, if the command only closed things, or if most of what changed
  there along with it has modes from before. That gives high steps that change nothing, or no plan.
- If the command altered nothing that has a twin, an archive that was unpacked since is taken for a later
  copy, and keeps nothing private.

## Asking the owners
When a whole home was hit, the plan can only copy other people's habits. So survey, show the owners
their lines before you run any, write down what they know, and survey again. In the example above:

    "$aftermath" club --around now > plan
    grep " 'ann[/']" plan          # Ann says that she keeps all but her notes to herself.
    cat > known <<END
    # From Ann
    umask 077 ann
    mode 644 ann/notes.txt
    END
    "$aftermath" club --around now --known known > plan
    sh plan medium

If the asking takes a while, give `--around` the time that the first plan says it began.

| Statement | It covers | It says |
|-|-|-|
| `mode 640 PATH` | That one entry | This was its mode. It counts as a listing that can be forged, so it gives no file a set-ID bit |
| `umask 077 PATH` | All that's at or below the path | The group and others had the owner's rights, less the umask |
| `private PATH` | All that's at or below the path | The group and others had no rights |

Each line is a statement, in any order, but empty lines and those that begin with `#` are skipped. A
mode has three or four octal digits. So has a umask, which may only take rights from the group and
others. The path is the rest of the line, relative to the tree, with `.` for its top. It's plain, or
quoted as in the plan's steps. A malformed line, or a path that isn't a surveyed entry, is bad input,
unless the path is below a place that couldn't be read.

- Only the nearest umask counts. It says nothing of secrets, or of an entry that has a listed mode, a
  `mode` or a `private`. Untouched siblings can dispute it if it covers them too.
- `private` outranks relatives. It outranks a listing or a `mode` too, but then the step is doubtful.
- Two modes, or two umasks, for one path divide the evidence if they disagree. A file with several
  names takes the statements for them all.
- If a statement doesn't fit the command, the step is as it would be without it, but doubtful.

A step's reason names the statements that it follows, and the plan's comment lists them all, with the
number of steps that each covers. Look into any that covers none. Statements never change which
accident is found, its command, or which entries were hit.

## What's proved
All of this holds whatever is stated, and whatever a backup has. A mode *fits* if the inferred change
turns it into the mode seen now. "More private" goes first by what everyone may do, and then by what the
group may. So 770 counts as more private than 644, though it lets the group write.

The survey:
- It changes no file, in the tree, in a backup or anywhere else, and runs no other program.
- If it notes that part of the tree couldn't be read, it never exits with 0 or 1. That it notes each
  such part is only tested. An unread part of a backup doesn't count.
- A quoted name has no single quote, line break or other ASCII control character inside its quotes.
  That every name is quoted, and that the shell reads it back, is only tested. That no line of the
  opening comment has a line break is checked on every run.

Which entries are planned. Finding the accident, and the changes that are like it, is only tested.
- The accident that's found overlaps the time given, give or take `--within`. No step is for an entry
  that was last changed before that accident began.
- Each entry that was found to be hit has a step. Any other that changed along with them, or in a like
  change, is listed as left out or counted as changed since. One that's counted may have no step, and a
  file with several names counts under one. Printing the lists is only tested.
- None of those entries is marked as an untouched relative, and nor is any that has changed since the
  accident began. That only the marked entries are learned from is only tested.

Which mode is proposed. These rules start from the evidence as the survey has it. Gathering it is only
tested: reading and placing listings and statements, finding twins and moves, counting siblings,
recognizing secrets, and marking a listing as safe from forgery. So is setting evidence aside: a listing
or a twin that may show the accident, and the listed set-ID bits of a file that has changed or may have
been renamed. Below, a twin is one that's believed, unless it's called distrusted. No rule holds for what
was just ignored, so a step may be more open than such a twin, and not be doubtful.
- Each proposed former mode fits. That our model of a change agrees with GNU chmod is only tested, on
  every mode, for 14 commands.
- If a listing, a twin or a stated `mode` gives an entry a mode that fits, its step proposes that mode,
  or is doubtful and proposes one that's at least as private.
- If an entry has none of those, the same goes for a mode that a quarter of its untouched siblings have.
  That doesn't hold under a `private`, or under a `umask` that covers the entry but not its siblings.
- A step for what's stated to be private gives the group or others a right only if no mode that shuts
  them out fits. Following a `umask` is only tested.
- The same goes for an entry that gives them no right now, and has a distrusted twin with that mode,
  or was found to be one that may have been moved. That no other right is added to it is only tested.
- A step lets everyone read or write a secret only if the same mode without those rights doesn't fit.
  It may still let the group do so.
- A step gives a file a set-ID bit that it doesn't have now only if evidence that's marked as safe from
  forgery has that bit for it. If no listing is marked so, no backup is. That a backup isn't marked so
  when it's given along with a safe listing isn't proved.
- If several modes are in the running, the step is doubtful, and is at least as private as each of them.
  A mode is in the running if it fits, and no other has over five times its support. Weighing that
  support is only tested. A folder's step never gives the group and others all that one of those modes
  does and more besides.

## What's only tested
The proofs end at the plan's steps. Reading the tree, inferring the command, the other grades,
printing the plan and running it are only tested.

Drawn accidents in a sample tree are judged by what really happened. They have deliberate changes
before them, several operands, pauses, stalls of up to 20 minutes, interruptions and later writes.
The tests check that nothing earlier is planned, but for what looks just like a stall (see NOTES.md),
that each altered entry is planned or named, and that none serves as a relative. The last two aren't
checked for a mild command, such as g+w, that was taken for another one: a part of it can then pass
for someone's umask. Others have chowns in the same burst, or are a member's and not root's. Drawn
siblings, listings and hard links check the doubts, that a key stays private, and that a program
that may have been tampered with isn't made set-ID. Others draw names that forge a listing's lines or
copy the tree's, a key's marker and its place, and stalls at an operand's own folder. Drawn
statements are compared with a plain model after 777, and with the plan without them after ten commands.
Drawn backups are compared with listings of their twins, after seven commands. Other backups are made
at each moment of an accident, are hit by it, or are rotated, to check that a good one keeps things
private and a bad one keeps nothing open. Drawn moves and renamings are compared with the plan without
them, after six commands. Drawn swaps of folders check the set-ID bits, and drawn listings join several
commands' output.

The scripts in test/ use the real chmod and shell, on a loop, stalls, a large tree, real and forged
listings, backups, statements, moved and replaced entries and every byte in a name. A tree of a million
entries, half of them hit, took 6 s and 400 MB with a warm cache. A thousand statements added half a
second, and each backup about 3 s and 180 MB. The time grows quickly with the number of different modes:
256 took 2 s, and all 4,096 hadn't finished after 100 s.
