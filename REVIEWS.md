# Reviews

## 2027-01-09, after `--backup`
I ran the built program after real chmods, as root, so I didn't try what can't be read.
- 1,000 drawn clubs, after 22 commands, with a `cp -a` backup, an unpacked archive, a later copy, a
  listing or nothing. A good backup or listing gave back every mode outside .ssh, but for seven
  doubtful steps after `u=rwX,go=rX`. A later copy never changed a step.
- Backups that were hit, hard-linked, in the tree, the tree itself, another home, a pipe or a loop of
  links. Backups with set-ID bits, listings and statements. A plan piped back in, and a full disk.
- An interrupted chmod in 56,000 real files, with its plan run. Folders 3,000 deep, 4,096 different
  modes, dates in 1901 and 2400, and 1,500 renames over 14 minutes. No panic, and no survey over 15 s.

Each input below starts from the club of the backup ticket, made under umask 022: the homes `ann`, `bob`
and `cat`, each with `docs/1.txt` to `docs/6.txt`, `www/index.html`, a script `run` at 755, and `.ssh` at
700 with `id_rsa` at 600. `ann/docs/1.txt` is 600.

### Bug 1: a file that's private in the tree and in a good backup is opened, with no doubt
    cp -a club monday; sleep 1
    chmod -R go-rwx club/ann; sleep 1
    cp -al monday tuesday                # The backups are rotated. No mode in monday changes.
    aftermath club --around now --backup monday > plan; sh plan medium

**Right:** `ann/docs/1.txt` stays 0600, as it does without the rotation. The backup is from before the
accident, and the ticket has a twin count as a listed mode. If the twin can't be trusted, SPEC.md still
asks for a marked doubt and the more private mode.

**It did:** `medium file 0600 0644 … 'ann/docs/1.txt'  # like 2/2 plain files with its name`, and running
the plan let everyone read the file. The step doesn't mention its twin, and no step is doubtful. The
comment says that 2 twins were ignored, but not which. The five files beside it are "as in a backup".

The same happens after `chmod -R 600`, and with no rotation if the copy is made just before, as in
`cp -a club monday && chmod -R go-rwx club/ann`. NOTES.md's rule on late twins describes this, but
doesn't say that it can open a private file.

### Bug 2: a backup that shows the accident is believed throughout, if one twin differs
    cp -a club monday
    chmod 640 club/ann/docs/2.txt        # One mode has changed since the backup was made.
    sleep 1; chmod -R go+w club monday   # The command goes through the tree, and then the backup.
    aftermath club --around now --backup monday > plan; sh plan doubtful

**Right:** the twins are ignored and counted, and the plan takes the write bits off, as it does without
the second line. README.md says so of a backup that "was made after it, or was hit too". It names two
exceptions, and this is neither.

**It did:** 33 of the 40 steps are like `high file 0666 0666 … 'ann/docs/3.txt'  # as in a backup`. No twin
is said to be ignored, and the exit code is 0. After the whole plan has run, everyone can still write to
those 33 entries.

These give high steps from 0777 to 0777 in the same way. Each is surveyed with the copy as its backup:
- `cp -a club monday; chmod g+s club/bob/www; sleep 1; chmod -R 777 club monday`: 33 such steps.
- `chmod -R 777 club; sleep 1; mkdir snap; cp -a club/* snap/`: 33, where only the top differs.
- `chmod -R 777 club/ann; sleep 1; cp -a club snap; chmod 600 snap/ann/.ssh/id_rsa`: 11 of 13.

NOTES.md's rule on a backup that "seems to have been unpacked since" lets these through.

### For the owner to decide
README.md or NOTES.md admits the first five. I saw each, and each could hurt.
1. An archive that was made during the accident, or a backup that the command left 0.7 s before it got
   to the tree, gives high steps that keep 0777. The plan has no warning.
2. With a listing by `ls -dils`, a name with a line break in it got a program a high step to 4755.
3. A private key that's past the first 16 KiB, or in a script, gets a medium step to 0644 or 0755.
4. With no listing or backup, `ann/docs/1.txt` gets a medium step to 0644 after 777.
5. If two backups have 0644 and 0770, the doubtful step is 0770, which lets the group write.
6. If all of `ann` was private, `chmod -R a+r club/ann` is taken for `go=r`, with no other command listed
   and no doubt. `sh plan medium` then takes her folders from 0744 to 0755. So everyone can reach her
   files, which the accident hadn't let them do.
7. A key whose twin is 0660 gets a high step to 0660. Secrets are only guarded from everyone, and not
   from the group, though README.md says that a step isn't high if it "would open a secret".
8. Running a plan took 47 s for 12,000 steps, where the survey took 1 s. At that pace, README.md's half
   a million would take over half an hour.

## 2027-01-09, a second look: listings, and a club that's in use
The review above dwelt on backups, so I tried the rest, with the built program and real commands.
- Members who move files before, during and after the accident, and a `chown -R`, a `cp -al` or a fix by
  hand after it. `chmod -R 777 .*`, chmods run by `find`, and a second survey after running the plan.
- Listings that are joined, have a date on top, have `ls -F`'s marks, or are stale.
- Nothing was wrong with eight time zones, odd times and `--change` arguments, a top with an awkward
  name under dash and bash, or unreadable folders in the tree and in a backup. For those I stayed root,
  without the right to override modes, so I didn't run a plan as a member.
- 100,000 operands, 20,000 owners, 120,000 hard links, and 89 stalls in 180,000 files. No panic, and
  none of those surveys took over 3 s.

Each input below starts from the same club as above. "Letters" are private files of Bob's, made
beforehand by `(umask 077; touch $(seq -f club/bob/letter%g N))`.

### Bug 3: moving private files is taken for the accident, and the plan opens them
    sleep 1; chmod -R 777 club/ann        # Bob has 200 letters.
    sleep 5; mv club/bob/letter* club/bob/docs
    aftermath club --around now > plan; sh plan medium

**Right:** 13 steps for `ann`, and none for the letters. No chmod touched them, or the folder that they're
in. NOTES.md has the accident be the burst that altered the most modes, and a move alters none.

**It did:** it found `chmod -R 600` on `bob/docs`, with 200 steps like
`medium file 0600 0644 … 'bob/docs/letter1'`, none doubtful, and didn't mark a close call. Running the plan
let everyone read all 200 letters, and left `ann` at 0777. The comment does name `ann`, as a DOUBT that
"may be a part of it". The accident's exact second for `--around` doesn't help, but `--change 777` does.

A mail reader does this whenever it moves mail from `Maildir/new` to `Maildir/cur`, and I got the same
steps that way. With 20 messages and no accident at all, it exits with 0 and a plan, with no DOUBT.

### Bug 4: renaming two folders gets another program a set-ID bit, in a high step
    mkdir -p club/ann/new/bin club/ann/old/bin
    cp /bin/true club/ann/new/bin/tool; chmod 4755 club/ann/new/bin/tool
    cp /bin/dash club/ann/old/bin/tool    # Root owns both. This one was never set-ID.
    find club -ls > listing; sleep 1; chmod -R 777 club/ann; sleep 15
    mv club/ann/new club/ann/x; mv club/ann/old club/ann/new    # The modes now let anyone do this.
    aftermath club --around now --listing listing > plan; sh plan high

**Right:** the step for `ann/new/bin/tool` is doubtful and has no set-ID bit, as for a file that was
swapped itself. The listing has 4755 for another inode, and the plan says that `ann/new` has changed
since. NOTES.md's rule 9 is that no name can do this, and none of README.md's limits covers it.

**It did:** `high file 0777 4755 … 'ann/new/bin/tool'  # as in an old listing`, and running the plan made
the shell set-user-ID root. Swapping the files' own folders does the same. It takes two programs of one
name among what was hit, such as an old version and a new one.

### Bug 5: a few files that are moved as the accident happens give a wrong command, or get steps
    sleep 1; chmod -R g+w club/ann; mv club/bob/letter* club/bob/docs    # Bob has 5 letters.
    aftermath club --around now

**Right:** `g+w` on `ann`, with steps that take the bit off, as when the move comes a second later. The
letters are "left out, as they changed meanwhile", as they are after 777.

**It did:** `chmod -R u+w` on `.`, with 18 low steps that all change nothing, such as 0620 to 0620 for
the key. There's no DOUBT, and the exit code is 0. With other commands in place of `g+w`:
- `700` is taken for `go-rwx`. Ann's plain files get medium steps to 0755, the key stays at 0700, and the
  five letters get medium steps from 0600 to 0644.
- `go+w` is taken for `o+g`, and all of Ann's steps, which are doubtful, leave the group able to write.

The commands are as wrong if the move comes 0.3 s later, though the letters then have no steps. I saw
`g+w` and `700` go wrong in an accident of 50,000 files too, with five messages moved while it ran. A
good backup set `g+w` and `go+w` right, but not `700`.

One letter is enough to break SPEC.md's rule on what was last changed before the accident:

    sleep 1; mv club/bob/letter1 club/bob/docs; sleep 0.02; chmod -R go-rwx club/ann

That gives `medium file 0600 0644 … 'bob/docs/letter1'`, with no DOUBT. NOTES.md excuses a change "in the
same place and instant", but this one is in another home, whose own folder is untouched.

### Bug 6: an `ls -lR` that follows other text loses its first folder, and a private file is opened
    echo secret > club/bob/diary; chmod 600 club/bob/diary
    for home in club/*; do ls -lR $home; done > listing
    sleep 1; chmod -R 777 club/bob
    aftermath club --around now --listing listing

**Right:** `high … 0600 'bob/diary'`, as with `ls -lR club/*`. The listing has `-rw------- … diary` under
the heading `club/bob:`, just as ls printed it.

**It did:** `medium file 0777 0644 … 'bob/diary'`, with no doubt and no warning. The listing is accepted,
and the steps further down in `bob` are high, so it looks as if it was all used. The lost lines are
taken for those of the folder before: Bob's `README` at 644 cast a doubt on `ann/www/README` at 600.
A date on top is enough too, as in `(date; ls -lR club/ann) > listing`, which lost `ann/diary`.

### Bug 7: an interrupted `chmod -R 777 .*` is planned in part, and the plan's advice doesn't get the rest
With five homes of 20,000 files, where `ann` comes last in `ls -U club`:

    (cd club/ann; timeout 0.1 sh -c 'exec chmod -R 777 .*')    # It goes through . and then ..
    aftermath club --around now

**Right:** a step for each of the 52,302 entries. It's one command, with no pause, and a well-known way
to have this very accident.

**It did:** 33,660 steps. The other 18,642 entries, all in `ann`, are a DOUBT: "To plan them, survey again
at their time". That time is the same second as the plan's own, and surveying at it gave the same plan,
with `--within` at 1h or 1s, and no plan at 0s. Only guessing at fractions of a second got them steps.
The small club is split in the same way by
`chmod -R 777 club/ann; sleep 0.01; chmod 777 club; sleep 0.01; chmod -R 777 club/bob`.

### For the owner to decide
9. `ls -alFR` is accepted, but its programs and scripts are passed over in silence, for the `*` after
   their names. A script that's listed as 0700 got a medium step to 0755.
10. A listing by `find -printf '%m %p\n'` doesn't say what an entry was. A symbolic link that `sed -i` had
    since made a file got a high step that keeps 0777. A file that's now a folder got a high step to 0644.
11. If a folder is renamed after the accident, the listing isn't used for what's in it, though `find -ls`
    has the inodes. After `mv club/ann/docs club/ann/papers`, the private `1.txt` got a medium step to 0644.
12. After `chmod -R 777 club/ann`, a listing, and then `chmod -R o-w club/ann` to limit the harm, the plan
    undoes the second command, with high steps back to 0777 and no warning.
13. NOTES.md admits that a burst of one folder can be an accident. So with no chmod at all, renaming a
    folder that's 0700 gave a plan with a medium step to 0755.
