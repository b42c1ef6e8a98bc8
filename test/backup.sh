#!/bin/sh
# Surveys real accidents with backups that cp and tar made, before them and after.
set -eu
umask 022
. "$(dirname "$0")/club.sh"

statuses() { find "$1" -printf '%m %C@ %T@ %p\0' -type f -printf '%A@\0' | sort -z; }

new_club
modes > before

odd=$(printf "it's\\nold\\377")
cp -a club monday
cp -a club "$odd"
cp -a club also_hit
cp -a club forged
chmod 4755 forged/ann/run
cp -al club linked
tar -cf all.tar club
ln -s monday latest

sleep 1
chmod -R 777 also_hit club/ann
mkdir out
tar -xpf all.tar -C out
cp -a club after

statuses monday > untouched
survey --backup monday
statuses monday | cmp - untouched || die "the survey changed the backup"
grep -q "^#   'monday' has twins of 40 entries$" plan || die "the twins weren't counted"
[ "$(steps | grep -c '^high .*backup')" = 13 ] || die "not all are high"
steps > by_monday

for backup in latest latest/ "$PWD/monday" "$odd" out/club; do
  survey --backup "$backup"
  steps | cmp - by_monday || die "$backup gave other steps"
done

survey --backup forged
expect_step doubtful 0755 ann/run 4755

# These have the accident's modes, so the plan mustn't take those for the former ones.
survey
steps > unaided
for backup in after also_hit club; do
  survey --backup $backup
  steps | cmp - unaided || die "$backup was believed"
done

survey --backup linked
expect_step high 0755 ann/docs backup
expect_step medium 0644 ann/docs/2.txt

mkdir empty
for backup in nowhere all.tar empty; do
  code=0
  survey --backup $backup 2> errors || code=$?
  [ $code = 2 ] && [ ! -s plan ] && grep -q "'$backup'" errors || die "$backup wasn't refused"
done

survey --backup after --backup linked --backup out/club
sh plan high
modes | cmp - before || die "the modes weren't restored"

# A good backup keeps a private file so, though its twins' times are late.
for command in go-rwx 600; do
  for is_rotated in true false; do
    new_club
    sleep 1
    cp -a club monday
    if $is_rotated; then sleep 1; fi
    chmod -R $command club/ann
    if $is_rotated; then cp -al monday tuesday; fi
    survey --backup monday
    steps | grep -q " 0600 0600 [0-9]* 'ann/docs/1.txt'" || die "it was opened"
    expect_step high 0644 ann/docs/2.txt backup
  done
done

# Takes a backup and a number of steps, none of which may let the group or others write.
expect_distrust() {
  survey --backup "$1"
  grep -q '^#     distrusted ' plan || die "the comment doesn't say that $1 is distrusted"
  [ "$(steps | awk '$4 ~ /^..[0145][0145]$/' | wc -l)" = "$2" ] || die "$1 was believed"
}

new_club
cp -a club monday
chmod 640 club/ann/docs/2.txt
sleep 1
chmod -R go+w club monday
expect_distrust monday 40

new_club
sleep 1
chmod -R 777 club
mkdir snap
cp -a club/* snap/
expect_distrust snap 40

new_club
cp -a club monday
sleep 1
chmod -R 777 monday/ann
sleep 1
chmod -R 777 club/ann
expect_distrust monday 13
cp -a club snap
chmod 600 snap/ann/.ssh/id_rsa
expect_distrust snap 13
