#!/bin/sh
# Has real accidents with the real chmod, and checks that running the plan undoes them.
set -eu
umask 022
. "$(dirname "$0")/club.sh"

statuses() { find club -printf '%m %C@ %T@ %p\0' | sort -z; }

for home in club/ann club/bob; do
  mkdir -p $home/.ssh $home/bin $home/notes $home/shared
  chmod 700 $home/.ssh
  chmod 2775 $home/shared
  echo '-----BEGIN OPENSSH PRIVATE KEY-----' > $home/.ssh/laptop
  chmod 600 $home/.ssh/laptop
  printf '#!/bin/sh\n' > $home/bin/backup
  chmod 755 $home/bin/backup
  cp /bin/true $home/bin/game
  mkfifo $home/pipe
  for name in plain 'two words' "it's" '$(touch pwned)' "'; touch pwned; '" '-rf' 'back\cslash' '%s' \
    "$(printf 'new\ntouch pwned\n#')" "$(printf 'bad\377\033[2J')" 'café'; do
    echo text > "$home/notes/$name"
  done
  echo text > "$home/notes/ends in a newline
"
done
echo private > outside
chmod 600 outside
ln -s ../../outside club/ann/link
modes > before

sleep 1
chmod -R 777 club/ann
sleep 1
statuses > after_accident
"$PROGRAM" club --around now > plan
statuses | cmp - after_accident || die "the survey changed something"
grep -q '^# Command  chmod -R 777$' plan || die "wrong command"
! grep -q "'bob" plan || die "an untouched entry is in the plan"
! grep -q "$(printf '\033')" plan || die "a control character is in the plan"

! sh plan 2> /dev/null || die "the plan ran without being given a grade"
statuses | cmp - after_accident || die "the plan changed something without being given a grade"

sh plan doubtful
modes | cmp - before || die "the modes weren't restored"
[ ! -e pwned ] || die "a name was run as a command"
sh plan doubtful || die "the plan can't be run twice"

# A file that's swapped for a link after the survey is skipped, and the link isn't followed.
sleep 1
chmod -R 777 club/ann
"$PROGRAM" club --around now > plan
rm club/ann/notes/plain
ln -s ../../../outside club/ann/notes/plain
! sh plan doubtful 2> errors || die "the plan didn't say that it skipped something"
grep -q 'skipped.*ann/notes/plain' errors || die "wrong complaint: $(cat errors)"
[ "$(stat -c %a outside)" = 600 ] || die "the plan followed a link"

# A copy that keeps its modes and times isn't an accident.
mkdir copies
[ "$(stat -c %W copies)" != 0 ] || exit 0  # This disk keeps no birth times.
cp -a club/bob copies/bob
chmod -R 777 club/bob
cp -a club/bob copies/open
code=0
"$PROGRAM" copies --around now > plan 2> errors || code=$?
[ $code = 1 ] && [ ! -s plan ] || die "a copy was taken for an accident"

# Only its birth times say so.
"$PROGRAM" copies/open --around now --ignore-births > plan
grep -q '^# Command  chmod -R 777$' plan || die "birth times weren't ignored"
