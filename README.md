# aftermath

Someone ran `chmod -R` in the wrong folder, and stopped it a few seconds later. Given the tree and a
rough time, aftermath finds the entries that the command reached, works out what the command was, and
prints a plan to put their modes back. It changes nothing itself, so you can read the plan before you
run it. It's for Linux.

## Try it
In this folder, `stet build` writes the program to tmp/main. These lines make a small club, have an
accident in Ann's home, and undo it:

    stet build
    aftermath=$PWD/tmp/main
    cd "$(mktemp -d)"
    for home in club/ann club/bob; do
      mkdir -p $home/.ssh && chmod 700 $home/.ssh
      echo hello > $home/notes.txt
      echo '#!/bin/sh' > $home/backup && chmod 755 $home/backup
    done
    sleep 1; chmod -R 777 club/ann

    "$aftermath" club --around now > plan
    cat plan
    sh plan medium

After a real accident, survey before you fix anything by hand, and keep the plan outside the tree.
Give it a tree that's wider than the damage if you can, since it learns from what was untouched.

| Option | Meaning |
|-|-|
| `--around TIME` | Roughly when it happened: `14:30`, `"2027-01-08 14:30"`, `"20m ago"`, `@1799416800` or `now` |
| `--within 10m` | How far off that time may be. The default is an hour |
| `--change MODE` | The argument that chmod was given, if you know it |
| `--listing FILE` | A listing from before the accident. It can be repeated |
| `--backup FOLDER` | A copy of the tree from before the accident. It can be repeated |
| `--known FILE` | What the owners know of their modes. It can be repeated |
| `--ignore-births` | Use this on an overlay file system, where chmod makes a file look newly created |

| Exit code | Meaning |
|-|-|
| 0 | It printed a plan |
| 1 | It found no accident |
| 2 | The input was bad |
| 3 | Part of the tree couldn't be read. If it found an accident, it printed a plan for the rest |
| 4 | Output was lost. A closed pipe ends it with 141 instead |

## Reading and running the plan
The plan is a shell script. A comment at the top says what the command was, and how far it got. Read
any DOUBT there first. Those name the pauses in what was planned, and the entries that may have been hit
but have no line.

Below that, each entry that was hit has a line, which is called its *step*, even if its mode was the same
before. A step gives a grade, the kind of entry, its mode now, its former mode, its inode, its path and
the reason:

    medium   file   0777 0755 1234 'ann/backup'  # like 1/1 scripts with its name
    doubtful file   0777 0600 1235 'ann/diary'  # or 0644; like 3/10 plain files beside it

| Grade | Meaning |
|-|-|
| high | An old listing, a backup or a stated `mode` has it, or five or more untouched siblings all agree |
| medium | Close relatives, the entry's own nature, or a stated `umask` or `private` point one way |
| low | There's only custom, or distant relatives, to go by |
| doubtful | The evidence is divided, so the more private mode was chosen |

A former mode always *fits*, which means that the command turns it into the mode seen now. Which of two
modes is *more private* goes first by what everyone may do, and then by what the group may.

You can edit or delete any line. `sh plan medium` applies the grades down to medium, and with no grade
the plan does nothing. It skips, and names, any entry whose mode has changed since the survey, or that
has been replaced.

## Giving it more evidence
By itself, the survey goes by each entry's contents and its untouched relatives. It does much better
with a backup, an old listing or the owners' word. The examples below carry on from the one above.

### A backup
    cp -a club monday
    sleep 1; chmod -R 777 club/ann
    "$aftermath" club --around now --backup monday > plan
    sh plan high

The backup is a copy or a snapshot of the tree's top, under any name. It has to have kept its modes, as
it does after `cp -a`, `rsync -a` or `tar -xp`, and it may have been unpacked just now. It's bad input if
it isn't a folder that can be read, or if it has nothing in common with the tree but the top.

An entry's *twin* is the one at the same path in the backup, if both are folders or neither is. Their
contents don't matter. Symbolic links in a backup are ignored, though the backup itself may be one. A
twin's mode gets a high step, unless other evidence disagrees, the mode doesn't fit, it would open a
secret to everyone, or it would give a file a set-ID bit. An entry with no twin is planned from the
other evidence.

A backup may show the accident, if it was hit too or was made afterward. So the survey *distrusts* a twin
that has a mode which the command leaves, if its status changed around the accident or since. Such a twin
is no reason to open its entry or to leave it open, but it can keep it private, in a doubtful step. The
survey *ignores* a twin that's a hard link to its entry, as after `cp -al`. It also ignores a backup
that's all newer than the accident and has today's modes for all that was hit.

The plan's comment counts each backup's twins, and how many were distrusted or ignored. It names any
part of a backup that couldn't be read, which doesn't affect the exit code.

### An old listing
    find club -ls > listing
    sleep 1; chmod -R 777 club/ann
    "$aftermath" club --around now --listing listing > plan
    sh plan high

A listing can come from `find -ls`, `tar -tv`, `ls -l`, `ls -lR` or `stat -c '%a %n'`, and can join several
of them. Its dates have to be in English or ISO form. A listed mode counts as a twin's does. Prefer
`find -ls`, since it's the safest way to get [set-ID bits](#set-id-bits) back.

### What the owners know
When a whole home was hit, the plan can only copy other people's habits. So show the owners their lines
before you run any, write down what they know, and survey again:

    sleep 1; chmod -R 777 club/ann
    "$aftermath" club --around now > plan
    grep " 'ann[/']" plan          # Ann says that she keeps all but her notes to herself.
    cat > known <<END
    # From Ann
    umask 077 ann
    mode 644 ann/notes.txt
    END
    "$aftermath" club --around now --known known > plan
    sh plan medium

If the asking takes a while, give `--around` the time at which the first plan says that it began.

| Statement | It covers | It says |
|-|-|-|
| `mode 640 PATH` | That one entry | This was its mode. It counts as a twin's mode does |
| `umask 077 PATH` | All that's at or below the path | The group and others had the owner's rights, less the umask |
| `private PATH` | All that's at or below the path | The group and others had no rights |

Each line is a statement, and their order doesn't matter. Empty lines are skipped, and so are those that
begin with `#`. A mode or a umask has three or four octal digits, and a umask may only take rights from
the group and others. The path is the rest of the line, either plain or quoted as in the plan's steps.
It's relative to the tree, whose top is `.`. A malformed line is bad input. So is a path that isn't a
surveyed entry, unless it's below a place that couldn't be read.

- Only the nearest umask counts. It says nothing of secrets, or of an entry that has a listed mode, a
  twin, a `mode` or a `private`. Untouched siblings can dispute it if it covers them too.
- A `private` outranks relatives. It also outranks a listing, a twin or a `mode`, but then the step is
  doubtful.
- Two modes, or two umasks, for one path divide the evidence if they disagree. A file with several
  names takes the statements for them all.
- If a statement doesn't fit the command, the step is as it would be without it, but doubtful.

A step's reason names the statements that it follows. The plan's comment lists them all, with the number
of steps that each covers, so look into any that covers none. Statements never change which accident is
found, its command, or which entries were hit.

## Where it takes special care
### Keys and other secrets
A secret isn't opened to everyone, whatever the evidence says, so long as a mode that shuts them out
fits. Secrets are known by their names and folders, such as .ssh, or by a line that begins a key in the
first 512 bytes. A file that would pass for plain is a secret too, if its first 16 KiB hold a key's
opening marker. That's `-----BEGIN `, a label that contains `PRIVATE KEY`, and `-----`, followed at once
by the line's end or a backslash.

### Set-ID bits
A file's name can have a line break in it, and so can forge a line in most listings. So a file gets a
set-ID bit back only from a listing whose lines, other than empty ones, are all in the form of `find -ls`
or all in that of `tar -tv`. A backup or a statement never gives one. Nor does a listing that has more
than the tree, and has the tree under another path, since that part may be a member's copy of its names.
If only such evidence has the bit, the step goes without it, is doubtful, and gives the mode for you to
check.

The bit is also withheld if the file, or any folder above it, has changed since the accident, because
another program may now be at that path. Saving a file in one of those folders is enough. It's withheld
too if `find -ls` has the program's inode at another path.

### Files that were moved
Moving or renaming an entry changes its status, as chmod does, but it also writes its folder. So an entry
whose folder has been written since it changed may only have been moved. Unless something shows that
chmod reached it, it's no sign of an accident, and no step gives it a right that it doesn't have now.

## Limits
### Finding the accident
- A command that stalled for a long time is planned in part, and the rest is named as a DOUBT.
- An interrupted `chmod -R 777 .*` is planned in part too. The rest is named as a DOUBT, and surveying
  again at its time may not get it.
- A mild change over the whole tree, such as `g+w`, may pass for a umask. If it's run again on a part,
  the plan may cover just that part, and take the changed modes elsewhere for the usual ones.
- `a+r` on a wholly private home is taken for `go=r`, so the plan opens its folders. Give `--change` to
  prevent that.

### Private files and secrets
- Without a listing or a backup, a private file that looked just like its public siblings can't be
  recognized. Ask the owners before you open anything up.
- A key with an ordinary name is missed if it's past the first 16 KiB, or is inside a script or a program.
- A secret is guarded from everyone, but not from its group. A key whose twin is 0660 gets a high step
  to 0660.
- A mode can count as more private though it gives the group more. A doubtful step chooses 0770 over 0644.

### Backups
The disk can't always tell a good backup from a bad one.
- A good backup can be distrusted if it was made just before the accident, or was rotated or unpacked
  since. So can one from any time in the hour before, if what was hit was more open than its untouched
  relatives. An entry that was open on purpose is then planned from the other evidence, and may be closed.
- After a command that closes things, a bad backup keeps them closed. Survey again without it.
- A backup that the command went through well before the tree is known only by being too open. It's
  believed if that was over an hour before, if the command only closed things, or if most of what changed
  there along with it has modes from before. That gives high steps that change nothing, or no plan.
- If the command altered nothing that has a twin, an archive that was unpacked since is taken for a later
  copy, and keeps nothing private.

### Listings
- The marks of `ls -F` hide programs from a listing, so they're planned from the other evidence.
- A listing of bare modes can't show that an entry was a symbolic link. If a file has taken the link's
  place, it gets a high step that keeps 0777.
- A listing isn't used below a folder that has been renamed since.
- After a second chmod, a listing from between the two leads back to the first one's modes.
- Unless a listing is from `find -ls` or `tar -tv`, a name can forge any mode in it but a file's set-ID
  bits. That includes a folder's set-group bit.

### Forged or swapped programs
- Don't make a listing with `ls -dils` or `tar --quoting-style=literal`. They have the forms that are
  believed for set-ID bits, but a name can forge their lines.
- The survey doesn't look above the tree's top. So it can't see that a folder up there was renamed, or
  that the top itself was renamed while the command ran.
- A folder's owner can hide a renaming by setting the folder's times, while the command runs or up to
  10 s after.
- The inodes in `find -ls` catch most of those renamings. With `tar -tv`, or for a program that the
  listing doesn't have, only the times count.

### Moves
The disk keeps only a folder's last write.
- A later write can hide a move. The file is then taken for chmod's work if it's more open than usual, if
  it came within 50 ms of the command into a folder that the command went through, or if a listing or a
  backup has another mode at its path. It may sway the command, or be opened.
- Other moves may pass for an accident if there's no likelier one, though their steps open nothing. That
  takes `--change`, or files that are more open than usual, or a hidden move into an empty folder.
- A real chmod can look like a move, if its folder has been written since. If it closed things, its steps
  there may be doubtful and keep them closed. If it got no further than a part of that folder, and left
  no mode more open than usual, it takes `--change`, a listing or a backup to find it.
- A file that has changed since the accident, even by a move, no longer serves as a relative.

### Running the plan
- It restores only modes. Owners, ACL entries and other attributes aren't surveyed.
- Where the disk keeps no birth times, only a new inode can show that an entry has been replaced.
- It takes a few milliseconds for each entry, so half a million take about half an hour.

### Large trees
- A survey of a million entries, half of them hit, took 6 s and 400 MB with a warm cache. A thousand
  statements added half a second, and each backup added about 3 s and 180 MB.
- The time grows quickly with the number of different modes. With 256 it took 2 s, and with all 4,096 it
  hadn't finished after 100 s.

## What's proved
`stet prove` shows that the following hold for every input, whatever is stated and whatever a backup has.

**The survey is safe to run.**
- It changes no file anywhere, and runs no other program.
- If it notes that part of the tree couldn't be read, it never exits with 0 or 1.
- A quoted name has no single quote, line break or other ASCII control character inside its quotes.

**The plan covers the accident that was found.**
- That accident overlaps the time given, give or take `--within`.
- No step is for an entry that was last changed before it began.
- Each entry that was found to be hit has a step.
- Any other entry that changed along with those, or in a like change, is listed as left out or is counted
  as changed since. One that's counted may have no step, and a file with several names counts under one.
- None of those entries is marked as an untouched relative. Nor is any that has changed since the
  accident began.

**Each step follows from the evidence that was gathered.** Here a twin is one that's believed. Nothing is
proved about a listing or a twin that was ignored.
- The former mode fits.
- If a listing, a twin or a stated `mode` has a mode that fits, the step proposes it, or else is doubtful
  and is at least as private.
- If the entry has none of those, the same goes for a mode that a quarter of its untouched siblings have.
  The exceptions are a `private`, and a `umask` that covers the entry but not its siblings.
- If several modes are in the running, the step is doubtful, and is at least as private as each of them.
  A mode is in the running if it fits, and no other has over five times its support.
- A folder's step never gives the group and others all that one of those modes does and more besides.

**What has to stay closed does.**
- What's stated to be private gives the group and others no rights, if any such mode fits.
- The same goes for an entry that gives them none now, if it was found to be one that may have been moved,
  or if a distrusted twin has its present mode.
- A step lets everyone read or write a secret only if the same mode without those rights doesn't fit.
- A step gives a file a new set-ID bit only if evidence that's marked as safe from forgery has that bit
  for it. If no listing is marked so, then no backup is.

## What's only tested
The proofs begin once the evidence is gathered, and end at the plan's steps. These jobs are only tested:
- **Reading.** That covers the tree, listings, backups and statements, and noting each part of the tree
  that can't be read.
- **Finding the accident.** That covers its command, the changes that are like it, and the entries that
  may have been moved. Our model of chmod is compared with GNU chmod on every mode, for 14 commands.
- **Gathering evidence.** That covers recognizing secrets, counting siblings, learning only from entries
  that are marked as untouched, and weighing the support for each mode.
- **Setting evidence aside.** That covers a listing or a twin that may show the accident, and the set-ID
  bits of a file that may have been tampered with. It also covers which listings are marked as safe from
  forgery, and that a backup isn't marked so when it's given along with one of them.
- **Parts of a step.** Those are following a `umask`, the grades other than doubtful, and adding no right
  at all to a file that may have been moved or has a distrusted twin.
- **Printing and running the plan.** That covers quoting every name so that the shell reads it back. That
  no line of the opening comment has a line break is checked on every run.

`stet test` draws accidents in sample trees, and judges each plan by what really happened.
They include stalls, interruptions, other people's changes, moves, hostile names, statements, and good
and bad backups. Two things are excused. An earlier change may be planned if it looks just like a stall.
And if a mild command such as `g+w` is taken for another, a part of it may go unnamed and serve as a
relative.

`stet test --scripts` also runs the scripts in test/. They use the real chmod, mv, ls, find, tar and
shell, on a tree of 100,000 entries among others, and they run the plans that come out.

## Finding your way in the code
NOTES.md has the rules that must always hold, and the finer rules that this page leaves out. The modules
are in src/, and main.stet takes them in this order:

| Job | It starts in | It draws on |
|-|-|-|
| Reading the inputs | scan, listing, backup, statement | role, placement, known, when |
| Finding the accident | accident | bursts, moves, readings, bystanders, inference, suspicion |
| Weighing the evidence | evidence | relatives, testimony, set_id |
| Measuring how far it got | reach | inverse |
| Making the steps | plan | ruling, doubt, step, choice, guard, grade |
| Printing the plan | summary, script | quoting, restore.sh |

The main claims are on `plan.make`, in terms that promises.stet defines. The tests share their helpers
through samples.tests, stories.tests, surveys.tests and machine.tests, and the scripts through test/club.sh.
