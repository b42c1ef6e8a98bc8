# Notes

## Open questions about the spec
- **What is "the more private mode" when neither of two modes is within the other,** as with 660
  and 604? We compare what everyone may do before what the group may do, so 660 is chosen.
- **Is an entry that has changed again since the accident "affected"?** Its status change time no
  longer says. We include it, as doubtful, if it lies where the command was and its mode fits.
- **"Before the accident" can only be judged from the disk.** A change that the command could have
  made itself, in the same place and the same instant, can't be told from the command's own.

## Rules that must always hold
1. The survey changes nothing. It writes a plan, and applies none of it.
2. Each proposed former mode, put through the inferred change, gives exactly the mode seen now.
3. An entry that was last changed before the accident is never in the plan.
4. When the evidence is divided, the plan marks the doubt and chooses the more private mode.
5. No file's name can make the plan run a command, or change some other file.
6. If part of the tree couldn't be read, the survey says so.

## Other rules
