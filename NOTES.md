# Notes

## Rules that must always hold
1. The survey changes nothing, in the tree or in a backup. It writes a plan, and applies none of it.
2. Each proposed former mode, put through the inferred change, gives exactly the mode seen now,
   whatever is stated, and whatever a backup has.
3. An entry that was last changed before the accident is never in the plan, whatever is stated.
4. When the evidence is divided, the plan marks the doubt and chooses the more private mode.
5. No file's name can make the plan run a command, or change some other file.
6. If part of the tree couldn't be read, the survey says so.
7. An entry whose mode shows the accident never serves as an untouched relative.
8. Each entry whose mode shows the accident has a step, or the plan's comment names it or a folder
   above it as left out.
9. No file's name can make the plan give a file a set-ID bit. Nor can renaming a file, or a folder above
   it, once the accident has begun. Both hold within the limits that README.md gives.
10. A key that's recognized is never opened to everyone, if a mode that shuts them out fits.
11. No step for what's stated to be private gives the group or others any right, if a mode that shuts
    them out fits.
12. Statements never change which accident is found, its command, or which entries were hit.
13. What's private in a good backup stays private, and a bad backup keeps nothing open, within the limits
    that README.md gives. A twin that may show the accident is never a reason to open an entry.
14. A file that was only moved is never opened, and never changes which command is found, within the
    limits that README.md gives.

## Other rules
- A burst is a run of status changes with no pause over 0.5 s. It goes on across a stall of up to
  10 s if the walk resumes inside a folder that it had changed, and the modes show the same command.
  That walk has to have changed its top folder, to a mode that fits, and an entry directly in it.
- It also goes on if it stalled with just an operand's own folder changed. A lone folder is an operand
  if a like walk of another folder at its depth led up to it. So is a first one, if its mode shows the
  command, and the walk then finished it and went on to another. Any other stays out, and is named.
- So `chmod 777 ann; sleep 1; chmod -R 777 ann/* bob` is taken for `chmod -R 777 *` with a stall in its
  first operand. We plan `ann`, and name the pause.
- Folders at one depth that show the same command in one burst are one accident, as after a loop.
  If two like changes in one burst are at different depths, and a pause parts them, we plan the larger,
  though it may be the earlier, and name the other as a DOUBT.
- Rule 3 is judged from the disk. What looks like a stall or a loop is one accident, even if a part of
  it was done on purpose. Its steps keep their grades, and each pause is a DOUBT. A change that the
  command could have made itself, in the same place and instant, is taken for its own.
- A stall of over 10 s, or of over 0.5 s between two operands, is planned in part. The rest is named
  as a DOUBT, or planned as doubtful if it's later and in the command's path.
- An entry that has changed since is included as doubtful, if it lies where the command was and its
  mode fits.
- What a chown touched in the same burst is planned, with no DOUBT, if nearly all of it fits the command.
- A mild change over the whole tree may pass for a umask, and be learned from.
- A burst may have bystanders, whose times a chown or a link changed. They're left out if the rest
  has a folder, and modes that no umask would make. They don't serve as relatives.
- An entry that was written, or changed within 0.1 s of its creation, isn't a sign of an accident.
  Nor is a folder that changed that soon after its newest entry was created, as in a copy.
- Unless its owner is root, the accident takes in that owner's lone files in other people's folders,
  if they changed in step with it.
- A burst of one file is never taken for a recursive change. A burst of one folder can be.
- There's one accident to a plan. Of several bursts, it's the one that altered the most modes, most
  strangely, nearest to the time. The rest are listed, and a close call is marked DOUBT.
- What may be a part of the accident but has no step is listed as a DOUBT: the rest of its burst, a
  burst like it, and an entry that has changed since and whose mode looks altered, if it's in the
  command's path, is the folder of such a burst, or has a mode that the accident left.
- A relative is older than the accident. It's also clear of any other burst that shows the same
  command, or modes that no umask would make, and of what was written in that burst's folder since.
  A burst that's over an hour outside the time given is taken to have been on purpose.
- A command that altered no mode that we can see is only found with `--change`.
- Several commands can have the same effect. The simplest is named, and others are listed beside it.
  Where one of those suggests another former mode, the entry is doubtful.
- `--change` refuses a bare `+x` or `-w`, whose effect depends on a umask that we don't know.
- A time of day is local, and is its latest occurrence, up to an hour from now.
- An entry that was hit is in the plan even if its mode was probably the same before.
- An entry that's known to have been created after the accident is never in the plan. If it seems to
  have copied a wrong mode, the plan's comment names it. We have no birth time for a pipe, a socket,
  a device or what we can't open, so a new one may get a doubtful step.
- Symbolic links are ignored, other than one that's given as the tree. A file with several names is
  planned once, as a secret if any name says so, and by what's listed for them all.
- The survey crosses mount points, as chmod does.
- It reads the first 16 KiB of each file, which may update access times. It prints none of them.
- A file whose contents can't be read doesn't make the survey incomplete. As a relative, it counts
  among the plain files, or among the scripts and programs if its owner may run it.
- Rule 10 goes for other secrets too, and holds even against a listing's word.
- The label in a key's marker runs to the next `-----`, on the same line.
- Of two modes, the more private gives everyone less, or else gives the group less. So 660 is more
  private than 604. A set-ID bit counts for more than reading on a file, and for least on a folder.
- The evidence is divided, whatever else there is, if any listed mode is another that fits. With no
  listing, it's divided if a quarter of the entry's untouched siblings do. Those are the entries in
  its folder with its role and extension, and only its owner's if there are any.
- Folders and plain files at any depth in .ssh, .gnupg or .password-store are secret, but for *.pub.
- A listed mode that doesn't fit the command can't be proposed, so it just makes the entry doubtful.
- A file gets a set-ID bit back only from a listing, and only if it hasn't changed since the accident,
  and neither it nor a folder above it has been written since that began. Each of those folders has to
  have been changed on the command's way down to it, or else be untouched, with no other mode in a
  listing. That goes for all of the file's names. Nor may the set-ID line have another inode, if the
  file's own is in that listing. Otherwise its step is doubtful.
- That listing has to be all in the form of `find -ls`, or all in that of `tar -tv`, and its mode has
  to fit the command. Nor can any other listing keep on a file's bit that the command sets, as 2775
  does. A bit that the file has, and that the command leaves alone, stays whatever is listed.
- A listing also counts as one that can be forged if just a part of it is used, and only the names in
  that part say that it's the tree. A wider listing whose paths spell the way to the tree is safe.
- Only a listing's form and names say whether it's safe. So we believe `ls -dils` and
  `tar --quoting-style=literal`, though neither escapes a line break. We also believe a listing that's
  placed on the wrong home, or was made while a member's own set-ID file had the program's name.
- A listing is believed where its names fit, and the plan says where: the top if that fits as well as
  any other, or another home if it has none of this one. One that was begun before the accident and
  saved after it is believed throughout.
- A listing that can't be matched to one place in the tree is an error. One that was saved after the
  accident and shows its modes is ignored, and so are such lines in one that was saved during it.
  One that's wrong about untouched entries counts for less.
- A listing may join several commands' output, with other text between, if they were run in one folder.
  Under a heading of ls, a path with a slash stands alone, and a bare name is taken to be that folder's.
  An `ls -l` with no heading is passed over if it follows one that has a heading.
- A listing's dates have to be in English or ISO form.
- In the plan, paths are relative to the tree, and awkward bytes are written as `\0ooo`.
- Owners, ACL entries and other attributes aren't surveyed.

## Other rules, for moves
- An entry may have been moved if its folder was written after its status changed, or up to 50 ms
  before. That doesn't go for a folder that was changed ahead of its contents.
- It has *just come* if its change led up to that write, with no pause over 50 ms among its siblings, and
  no entry was created there then. That goes for all of a file's names. Its mode is *odd* if it's less
  private than is usual for its role, or shuts out its owner. It's *in step* if its time adjoins changes
  that weren't moves, and *in a walk* if its place does too.
- It's taken for moved if it has just come, and its folder has entries from before the burst. Outside a
  walk, either of those is enough if its mode isn't odd. An odd mode in an odd folder is left unclear.
- If it hasn't just come, it's taken for chmod's if a listing or a twin has another mode at its path. So
  it is if its mode is odd and nothing has just come to its folder, or if it's in a walk and its folder
  has nothing older.
- What's left is unclear. If it's in a walk, or is in step with no other sign of a move, it's planned, but
  only helps to choose among commands that suit the rest about as well. Otherwise it counts only if the
  rest of its burst shows no command, or has no file. Such a burst comes after all the others, and never
  continues a stalled one.
- With `--change`, a burst in which all may have been moved counts as unclear.
- No step adds a right to what's moved or unclear, whatever is listed or stated. If it would have, it's
  doubtful.

## Other rules, for statements
- A `mode` counts as a listing that can be forged, of that one entry. It's believed whenever it was
  written, and whatever the other statements get wrong.
- A `umask` or a `private` settles the rights of the group and others. If the evidence is divided on
  the owner's rights or the special bits, the step is still doubtful.
- A `private` fits the command if any mode that shuts out the group and others does. A `umask` fits if
  it does with owner's rights and special bits that are in the running without it.
- If the nearest umask doesn't fit the command, the next one up is followed, and the step is doubtful.
  So is a umask if the entry's `mode` or `private` doesn't fit.
- A umask is disputed by a mode that fits, and that a quarter of the entry's untouched siblings have,
  if its path is their folder or one above it. That goes for siblings with statements of their own too.
- A file with several names takes the nearest umask of each name. Two umasks divide the evidence only
  for an entry to which they give different modes.
- An entry that has changed since has no step if it would keep its mode both with the statements and
  without them. So a statement can get it a doubtful step, and can't take one away.
- The count beside a statement is of all the steps that it covers, whether or not they follow it.
- One space parts the words of a statement, and any other is a part of the path. A line may end in
  CR LF. A path may have `./` or a last `/`, but not `..` or a first `/`. One that isn't quoted just as
  in a plan is plain, quotes and all.
- A path that the survey saw but couldn't examine covers no steps, like one that's below it.

## Other rules, for backups
- What's said above of a listing that can be forged goes for a backup. So it helps to find the accident
  and its command, counts for less if it's wrong about untouched entries, and speaks for all of a
  file's names.
- A twin is late if its status changed after the accident began, or in a run of the backup's changes
  that led up to it with no pause over 0.5 s, as when the command went through the backup first.
- So is a twin in a run that ended in the hour before, if that run looks like the command's work. It does
  if, of its twins of what was hit, some have a mode that the command leaves, with a right for the group
  or others that untouched relatives don't suggest, and no more than that have one that it would alter.
- A late twin is distrusted if it has its entry's present mode, or another that the command leaves. It
  isn't learned from. If it has the present mode, the step adds no right to that, whatever is listed or
  stated, and is doubtful if it would have.
- A twin that's a hard link to its entry is just ignored, if that has changed since the accident began.
  So is a backup that's all newer than the accident, and has today's modes for all that was hit.
- The count beside a backup is of all the twins, whether or not they're learned from.
- All of a backup's folders are listed, which may update their access times. Its files aren't opened.
- A backup that lies inside the tree is surveyed as a part of the tree too.
