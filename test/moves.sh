#!/bin/sh
# Moves files with the real mv, before an accident, as it ends and after it.
set -eu
umask 022

die() { echo "$*"; cat plan; exit 1; }
survey() { "$PROGRAM" club --around now > plan; }
steps() { grep -E '^(high|medium|low|doubtful) ' plan; }
move_letters() { mv club/bob/letter* club/bob/docs; }

# Takes the number of Bob's letters.
new_club() {
  rm -rf club
  for home in club/ann club/bob club/cat; do
    mkdir -p $home/docs $home/www
    mkdir -m 700 $home/.ssh
    touch $(seq -f $home/docs/%g.txt 6) $home/www/index.html
    (umask 077; touch $home/.ssh/id_rsa)
    echo '#!/bin/sh' > $home/run
    chmod 755 $home/run
  done
  chmod 600 club/ann/docs/1.txt
  (umask 077; touch $(seq -f club/bob/letter%g "$1"))
  sleep 1
}

# Takes the command.
expect_ann_alone() {
  survey
  grep -q "^# Command  chmod -R $1\$" plan || die "$1 wasn't found"
  [ "$(steps | wc -l) $(steps | grep -c " 'ann[/']")" = "13 13" ] || die "it isn't just ann"
  steps | grep -q " 0644 [0-9]* 'ann/docs/2.txt'" || die "2.txt isn't restored"
}

new_club 200
chmod -R 777 club/ann
sleep 5
move_letters
expect_ann_alone 777

new_club 20
move_letters
code=0
survey 2> errors || code=$?
[ $code = 1 ] && [ ! -s plan ] || die "a move was taken for an accident"

new_club 1
rm club/bob/letter1
chmod -R 600 club/bob/docs/*
survey
[ "$(steps | wc -l)" = 6 ] && steps | grep -q "^medium .* 0644 [0-9]* 'bob/docs/2.txt'" ||
  die "a chmod of files was taken for a move"

for command in g+w 700 go+w; do
  for pause in true 'sleep 0.3'; do
    new_club 5
    chmod -R $command club/ann
    $pause
    move_letters
    expect_ann_alone $command
  done
done

new_club 1
move_letters
sleep 0.02
chmod -R go-rwx club/ann
expect_ann_alone go-rwx

new_club 1
chmod -R 777 club/ann
sleep 2
mv club/ann/docs/3.txt club/ann/docs/three.txt
expect_ann_alone 777
grep -q '^# Stopped  0\.' plan && ! grep -q paused plan || die "the renaming was taken for a stall"
