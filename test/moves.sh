#!/bin/sh
# Moves files with the real mv, before an accident, as it ends and after it.
set -eu
umask 022
. "$(dirname "$0")/club.sh"

move_letters() { mv club/bob/letter* club/bob/docs; }

# Takes the number of Bob's letters.
club_with_letters() {
  new_club
  (umask 077; touch $(seq -f club/bob/letter%g "$1"))
  sleep 1
}

# Takes the command.
expect_ann_alone() {
  survey
  grep -q "^# Command  chmod -R $1\$" plan || die "$1 wasn't found"
  [ "$(steps | wc -l) $(steps | grep -c " 'ann[/']")" = "13 13" ] || die "it isn't just ann"
  steps | grep -q " 0644 [0-9]* 'ann/docs/2.txt'" || die "2.txt isn't restored"
}

club_with_letters 200
chmod -R 777 club/ann
sleep 5
move_letters
expect_ann_alone 777

club_with_letters 20
move_letters
code=0
survey 2> errors || code=$?
[ $code = 1 ] && [ ! -s plan ] || die "a move was taken for an accident"

club_with_letters 1
rm club/bob/letter1
chmod -R 600 club/bob/docs/*
survey
[ "$(steps | wc -l)" = 6 ] && steps | grep -q "^medium .* 0644 [0-9]* 'bob/docs/2.txt'" ||
  die "a chmod of files was taken for a move"

for command in g+w 700 go+w; do
  for pause in true 'sleep 0.3'; do
    club_with_letters 5
    chmod -R $command club/ann
    $pause
    move_letters
    expect_ann_alone $command
  done
done

club_with_letters 1
move_letters
sleep 0.02
chmod -R go-rwx club/ann
expect_ann_alone go-rwx

club_with_letters 1
chmod -R 777 club/ann
sleep 2
mv club/ann/docs/3.txt club/ann/docs/three.txt
expect_ann_alone 777
grep -q '^# Stopped  0\.' plan && ! grep -q paused plan || die "the renaming was taken for a stall"
