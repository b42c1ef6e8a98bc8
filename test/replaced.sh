#!/bin/sh
# Replaces entries between the survey and the plan's run. A disk may give the new one the old inode.
set -eu
umask 022

die() { echo "$*"; exit 1; }

mkdir -p club/ann/folder
if [ "$(stat -c %W club)" = 0 ]; then
  echo "this disk keeps no birth times" > "$SKIP_FILE"
  exit 0
fi

for name in diary kept; do echo text > club/ann/$name; done
sleep 1
chmod -R 700 club/ann
"$PROGRAM" club --around now --change 700 > plan
sleep 1.1

rm club/ann/diary
echo secret > club/ann/diary
chmod 700 club/ann/diary

! sh plan doubtful 2> errors || die "the plan didn't say that it skipped something"
[ "$(stat -c %a club/ann/diary)" = 700 ] || die "a new private file was opened up"
[ "$(stat -c %a club/ann/kept)" = 644 ] || die "a file that wasn't replaced was skipped"
