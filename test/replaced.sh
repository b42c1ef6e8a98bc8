#!/bin/sh
# Replaces entries between the survey and the plan's run. A disk may give the new one the old inode.
set -eu
umask 022
. "$(dirname "$0")/club.sh"

mkdir -p club/ann/folder
if [ "$(stat -c %W club)" = 0 ]; then
  echo "this disk keeps no birth times" > "$SKIP_FILE"
  exit 0
fi

for name in diary kept; do echo text > club/ann/$name; done
mkfifo club/ann/pipe
sleep 1
chmod -R 700 club/ann
"$PROGRAM" club --around now --change 700 > plan
sleep 1.1

rm -r club/ann/diary club/ann/folder club/ann/pipe
echo secret > club/ann/diary
mkdir club/ann/folder
mkfifo club/ann/pipe

# We write the new inodes into the plan, so as not to depend on the disk's choice.
for name in diary folder pipe; do
  chmod 700 club/ann/$name
  sed -i "s|[0-9]* 'ann/$name'  #|$(stat -c %i club/ann/$name) 'ann/$name'  #|" plan
done

! sh plan doubtful 2> errors || die "the plan didn't say that it skipped something"
for name in diary folder pipe; do
  [ "$(stat -c %a club/ann/$name)" = 700 ] || die "a new private $name was opened up"
  grep -q "skipped.*ann/$name" errors || die "$name was skipped in silence"
done
[ "$(stat -c %a club/ann/kept)" = 644 ] || die "a file that wasn't replaced was skipped"
