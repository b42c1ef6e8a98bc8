# Notes

## Rules that must always hold
Rules 9, 13 and 14 hold within the limits that README.md gives.

1. The survey changes nothing, in the tree or in a backup. It writes a plan, and applies none of it.
2. Each proposed former mode, put through the inferred change, gives exactly the mode seen now.
3. An entry that was last changed before the accident is never in the plan.
4. When the evidence is divided, the plan marks the doubt and chooses the more private mode.
5. No file's name can make the plan run a command, or change some other file.
6. If part of the tree couldn't be read, the survey says so.
7. An entry whose mode shows the accident never serves as an untouched relative.
8. Each entry whose mode shows the accident has a step, or the plan's comment names it or a folder
   above it as left out.
9. No file's name can make the plan give a file a set-ID bit. Nor can renaming a file, or a folder above
   it, once the accident has begun.
10. A key or other secret that's recognized is never opened to everyone, even on a listing's word, if a
    mode that shuts them out fits.
11. No step for what's stated to be private gives the group or others any right, if a mode that shuts
    them out fits.
12. Statements never change which accident is found, its command, or which entries were hit.
13. What's private in a good backup stays private, and a bad backup keeps nothing open. A twin that may
    show the accident is never a reason to open an entry.
14. A file that was only moved is never opened, and never changes which command is found.

## Other rules
These are the ones that neither SPEC.md nor README.md gives.

### What's read
- The survey crosses mount points, as chmod does, and takes in a backup that lies inside the tree. It
  ignores symbolic links, other than one that's given as the tree.
- It reads the first 16 KiB of each file in the tree, and prints none of that. It lists a backup's
  folders, but opens none of its files. Both may update access times.
- A file whose contents can't be read doesn't make the survey incomplete. As a relative, it counts
  among the plain files, or among the scripts and programs if its owner may run it.
- Folders and plain files at any depth in .ssh, .gnupg or .password-store are secret, but for *.pub.
  The label in a key's marker runs to the next `-----`, on the same line.
- A file with several names is planned once. It's a secret if any name says so, and it takes the listed
  modes, the twins and the nearest umask of each name.
- A time of day is local, and is its latest occurrence, up to an hour from now.
- `--change` refuses a bare `+x` or `-w`, whose effect depends on a umask that we don't know.

### Finding the accident
- A burst is a run of status changes with no pause over 0.5 s. An entry that was written, or changed
  within 0.1 s of its creation, isn't in one. Nor is a folder that changed that soon after its newest
  entry was created, as in a copy.
- A burst goes on across a stall of up to 10 s if the walk resumes inside a folder that it had changed,
  and the modes show the same command. That walk has to have changed its top folder, to a mode that fits,
  and an entry directly in it.
- It also goes on if it stalled with just an operand's own folder changed. A lone folder is an operand
  if a like walk of another folder at its depth led up to it. So is a first one, if its mode shows the
  command, and the walk then finished it and went on to another. Any other stays out, and is named.
- Folders at one depth that show the same command in one burst are one accident, as after a loop. If two
  like changes in one burst are at different depths, and a pause parts them, we plan the larger, though
  it may be the earlier.
- Rule 3 is judged from the disk. What looks like a stall or a loop is one accident, even if a part of it
  was done on purpose, as in `chmod 777 ann; sleep 1; chmod -R 777 ann/* bob`. Its pauses lower no grade.
  A change that the command could have made itself, in the same place and instant, is taken for its own.
- What a chown or a link touched in the same burst is planned, with no DOUBT, if nearly all of it fits the
  command. Otherwise those bystanders are left out, if the rest has a folder, and modes that no umask
  would make. They don't serve as relatives.
- Unless its owner is root, the accident takes in that owner's lone files in other people's folders,
  if they changed in step with it.
- There's one accident to a plan. Of several bursts, it's the one that altered the most modes, most
  strangely, nearest to the time. The rest are listed, and a close call is marked DOUBT.
- A burst of one file is never the accident, though a burst of one folder can be. A command that altered
  no mode that we can see is only found with `--change`.
- Several commands can have the same effect. The simplest is named, and others are listed beside it.
  Where one of those suggests another former mode, the step is doubtful.

### What gets a step
- An entry that has changed since gets a doubtful step, if it lies where the command was and its mode
  fits. It gets none if it would keep its mode, both with the statements and without them.
- Whatever else may be a part of the accident is listed as a DOUBT. That's the rest of its burst, and a
  burst like it, as after a stall of over 10 s, or of over 0.5 s between two operands. It's also an entry
  that has changed since and whose mode looks altered, if it's in the command's path, is the folder of
  such a burst, or has a mode that the accident left.
- An entry that's known to have been created after the accident gets no step. If it seems to have copied
  a wrong mode, the plan's comment names it. We have no birth time for a pipe, a socket, a device or what
  we can't open, so a new one may get a doubtful step.
- A step's path is relative to the tree, and awkward bytes in it are written as `\0ooo`.

### Choosing a mode
- A relative is older than the accident. It's also clear of any other burst that shows the same
  command, or modes that no umask would make, and of what was written in that burst's folder since.
  A burst that's over an hour outside the time given is taken to have been on purpose.
- An entry's siblings are those in its folder with its role and extension, and only its owner's if there
  are any.
- In ranking modes by how private they are, a set-ID bit counts for more than reading on a file, and for
  least on a folder.
- A listed mode that doesn't fit the command only makes the step doubtful.

### Listings and backups
- Both help to find the accident and its command. One that's wrong about untouched entries counts for less.
- A listing is believed where its names fit, and the plan says where. That's the top if it fits as well as
  any other place, or another home if the listing has none of this one. A listing that can't be matched
  to one place is bad input.
- A listing that was saved after the accident and shows its modes is ignored, and so are such lines in one
  that was saved during it. Any other is believed throughout, even if it was being made as the command ran.
- Commands whose output is joined have to have been run in one folder, and may have other text between.
  Under a heading of ls, a path with a slash stands alone, and a bare name is taken to be that folder's.
  An `ls -l` with no heading is passed over if it follows one that has a heading.
- A twin's status changed *around the accident or since* if it did so after the accident began, or in a
  run of the backup's changes that led up to it with no pause over 0.5 s.
- So did that of a twin in a run that ended in the hour before, if the run looks like the command's work.
  It does if, of its twins of what was hit, some have a mode that the command leaves, with a right for the
  group or others that untouched relatives don't suggest, and no more than that have one that it would alter.
- A distrusted twin that has its entry's present mode keeps the step from adding a right to that, whatever
  is listed or stated. The step is doubtful if it would have added one.
- A twin that's a hard link to its entry is ignored only if that has changed since the accident began.
- The count beside a backup is of all its twins. The counts of those that are distrusted or ignored are
  for the accident as it's planned, and leave out any earlier burst like it.

### Set-ID bits
- A file gets a bit back only if it hasn't changed since the accident, and neither it nor a folder above
  it has been written since that began. Each of those folders has to have been changed on the command's
  way down to it, or else be untouched, with no other mode in a listing. That goes for all of its names.
- The line that has the bit must fit the command. It may have another inode, so long as the file's own
  isn't in that listing.
- Evidence that can be forged can't keep on a file's bit that the command sets, as 2775 does. A bit that
  the file has, and that the command leaves alone, stays whatever is listed.
- Only a listing's form and names say whether it's safe from forgery. So a wider listing is safe if its
  paths spell the way to the tree. We also believe one that's placed on the wrong home, or that was made
  while a member's own set-ID file had the program's name.

### Moves
- An entry may have been moved if its folder was written after its status changed, or up to 50 ms
  before. That doesn't go for a folder that was changed ahead of its contents.
- It has *just come* if its change led up to that write, with no pause over 50 ms among its siblings, and
  no entry was created there then. That goes for all of a file's names. Its mode is *odd* if it's less
  private than is usual for its role, or shuts out its owner. It's *in step* if its time adjoins changes
  that weren't moves, and *in a walk* if its place does too.
- If it hasn't just come, it's taken for chmod's if a listing or a twin has another mode at its path. So
  it is if its mode is odd and nothing has just come to its folder, or if it's in a walk and its folder
  has nothing from before the burst.
- It's taken for moved if it has just come, and its folder has entries from before the burst. Outside a
  walk, either of those is enough if its mode isn't odd. An odd mode in an odd folder is left unclear.
- What's left is unclear. If it's in a walk, or is in step with no other sign of a move, it's planned, but
  only helps to choose among commands that suit the rest about as well. Otherwise it counts only if the
  rest of its burst shows no command, or has no file. Such a burst comes after all the others, and never
  continues a stalled one. With `--change`, a burst in which all may have been moved counts as unclear.
- No listing or statement can add a right to what's moved or unclear. The step is doubtful if it would
  otherwise have added one.

### Statements
- A `mode` is believed whenever it was written, and whatever the other statements get wrong.
- A `umask` or a `private` settles only the rights of the group and others. If the evidence is divided on
  the owner's rights or the special bits, the step is still doubtful.
- A `private` fits the command if any mode that shuts out the group and others does. A `umask` fits if
  it does with owner's rights and special bits that are in the running without it.
- If the nearest umask doesn't fit the command, the next one up is followed, and the step is doubtful.
  So is a umask if the entry's `mode` or `private` doesn't fit.
- It takes a quarter of the entry's untouched siblings, with one mode that fits, to dispute a umask.
  Siblings with statements of their own count too.
- Two umasks divide the evidence only for an entry to which they give different modes.
- The count beside a statement is of all the steps that it covers, whether or not they follow it. A path
  that the survey saw but couldn't examine covers none, like one that's below it.
- One space parts the words of a statement, and any other is a part of the path. A line may end in
  CR LF. A path may have `./` or a last `/`, but not `..` or a first `/`. One that isn't quoted just as
  in a plan is plain, quotes and all.
