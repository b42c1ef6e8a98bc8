# Reviews

## 2027-01-09, after `--backup`
I ran the built program after real chmods, as root, so I didn't try what can't be read.
- 1,000 drawn clubs, after 22 commands, with a `cp -a` backup, an unpacked archive, a later copy, a
  listing or nothing. A good backup or listing gave back every mode outside .ssh, but for seven
  doubtful steps after `u=rwX,go=rX`. A later copy never changed a step.
- Backups that were hit, hard-linked, in the tree, the tree itself, another home, a pipe or a loop of
  links. Backups with set-ID bits, listings and statements. A plan piped back in, and a full disk.
- An interrupted chmod in 56,000 real files, with its plan run. Folders 3,000 deep, 4,096 different
  modes, dates in 1901 and 2400, and 1,500 renames over 14 minutes. No panic, and no survey over 15 s.

Each input below starts from the club of the backup ticket, made under umask 022: the homes `ann`, `bob`
and `cat`, each with `docs/1.txt` to `docs/6.txt`, `www/index.html`, a script `run` at 755, and `.ssh` at
700 with `id_rsa` at 600. `ann/docs/1.txt` is 600.

### Bug 1: a file that's private in the tree and in a good backup is opened, with no doubt
    cp -a club monday; sleep 1
    chmod -R go-rwx club/ann; sleep 1
    cp -al monday tuesday                # The backups are rotated. No mode in monday changes.
    aftermath club --around now --backup monday > plan; sh plan medium

**Right:** `ann/docs/1.txt` stays 0600, as it does without the rotation. The backup is from before the
accident, and the ticket has a twin count as a listed mode. If the twin can't be trusted, SPEC.md still
asks for a marked doubt and the more private mode.

**It did:** `medium file 0600 0644 … 'ann/docs/1.txt'  # like 2/2 plain files with its name`, and running
the plan let everyone read the file. The step doesn't mention its twin, and no step is doubtful. The
comment says that 2 twins were ignored, but not which. The five files beside it are "as in a backup".

The same happens after `chmod -R 600`, and with no rotation if the copy is made just before, as in
`cp -a club monday && chmod -R go-rwx club/ann`. NOTES.md's rule on late twins describes this, but
doesn't say that it can open a private file.

### Bug 2: a backup that shows the accident is believed throughout, if one twin differs
    cp -a club monday
    chmod 640 club/ann/docs/2.txt        # One mode has changed since the backup was made.
    sleep 1; chmod -R go+w club monday   # The command goes through the tree, and then the backup.
    aftermath club --around now --backup monday > plan; sh plan doubtful

**Right:** the twins are ignored and counted, and the plan takes the write bits off, as it does without
the second line. README.md says so of a backup that "was made after it, or was hit too". It names two
exceptions, and this is neither.

**It did:** 33 of the 40 steps are like `high file 0666 0666 … 'ann/docs/3.txt'  # as in a backup`. No twin
is said to be ignored, and the exit code is 0. After the whole plan has run, everyone can still write to
those 33 entries.

These give high steps from 0777 to 0777 in the same way. Each is surveyed with the copy as its backup:
- `cp -a club monday; chmod g+s club/bob/www; sleep 1; chmod -R 777 club monday`: 33 such steps.
- `chmod -R 777 club; sleep 1; mkdir snap; cp -a club/* snap/`: 33, where only the top differs.
- `chmod -R 777 club/ann; sleep 1; cp -a club snap; chmod 600 snap/ann/.ssh/id_rsa`: 11 of 13.

NOTES.md's rule on a backup that "seems to have been unpacked since" lets these through.

### For the owner to decide
README.md or NOTES.md admits the first five. I saw each, and each could hurt.
1. An archive that was made during the accident, or a backup that the command left 0.7 s before it got
   to the tree, gives high steps that keep 0777. The plan has no warning.
2. With a listing by `ls -dils`, a name with a line break in it got a program a high step to 4755.
3. A private key that's past the first 16 KiB, or in a script, gets a medium step to 0644 or 0755.
4. With no listing or backup, `ann/docs/1.txt` gets a medium step to 0644 after 777.
5. If two backups have 0644 and 0770, the doubtful step is 0770, which lets the group write.
6. If all of `ann` was private, `chmod -R a+r club/ann` is taken for `go=r`, with no other command listed
   and no doubt. `sh plan medium` then takes her folders from 0744 to 0755. So everyone can reach her
   files, which the accident hadn't let them do.
7. A key whose twin is 0660 gets a high step to 0660. Secrets are only guarded from everyone, and not
   from the group, though README.md says that a step isn't high if it "would open a secret".
8. Running a plan took 47 s for 12,000 steps, where the survey took 1 s. At that pace, README.md's half
   a million would take over half an hour.
