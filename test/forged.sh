#!/bin/sh
# Forges lines in the real tools' listings, and checks which of them can make a program set-ID.
set -eu
umask 022

die() { echo "$*"; exit 1; }

new_club() {
  rm -rf club
  for home in ann bob cat; do
    mkdir -p club/$home/docs
    for number in 1 2 3 4 5 6; do echo text > club/$home/docs/$number.txt; done
  done
}

accident() { sleep 1; chmod -R 777 club/ann; }
survey() { "$PROGRAM" club --around now "$@" > plan; }

# Takes a grade, a former mode, a path, and perhaps a part of the reason.
expect_step() {
  grep -q "^$1 .* [02]777 $2 [0-9]* '$3'  # .*${4-}" plan || die "expected $*, in: $(grep "'$3'" plan)"
}

new_club
cp /bin/true club/ann/docs/tool
touch 'club/ann/docs/a
-rwsr-xr-x 1 root root 5 Jan  1 10:00 tool

elsewhere:'
ls -lR club > ls
accident
survey --listing ls
expect_step doubtful 0755 ann/docs/tool '4755.*can be forged'
sh plan doubtful
[ "$(stat -c %a club/ann/docs/tool)" = 755 ] || die "a name made a program set-ID"

for line in '  1234      4 -rwsr-xr-x   1 root     root            5 Jan  1 10:00 club' '4755 club'; do
  new_club
  mkdir -p "club/ann/x
$line/ann"
  touch "club/ann/x
$line/ann/tool"
  find club -exec stat -c '%a %n' {} + > stat
  rm -r club/ann/x*
  cp /bin/true club/ann/tool
  accident
  survey --listing stat
  expect_step doubtful 0755 ann/tool '4755.*can be forged'
done

# Here the bit is real. Links, pipes, devices and awkward names don't spoil a listing's form.
new_club
cp /bin/true club/ann/tool
chmod 4755 club/ann/tool
mkdir -m 2770 club/ann/team
mkfifo club/bob/pipe
ln club/bob/docs/1.txt club/bob/hard
ln -s 'two
lines' club/bob/soft
touch -d 2001-01-01 'club/bob/two
lines'
find club /dev/null -ls > find
tar -cPf - club /dev/null | tar -tvP > tar
ls -lR club > ls
accident
for listings in find tar 'find --listing ls' 'ls --listing tar' ls; do
  survey --listing $listings
  if [ "$listings" = ls ]; then
    expect_step doubtful 0755 ann/tool '4755.*can be forged'
  else
    expect_step high 4755 ann/tool
  fi
  expect_step high 2770 ann/team
  for number in 1 2 3 4 5 6; do expect_step high 0644 ann/docs/$number.txt; done
done

# Swapping two folders puts another program at the listed path.
for pause in 0 2; do
  new_club
  mkdir -p club/ann/new/bin club/ann/old/bin
  install -m 4755 /bin/true club/ann/new/bin/tool
  install -m 755 /bin/false club/ann/old/bin/tool
  find club -ls > find
  tar -cf - club | tar -tv > tar
  accident
  sleep $pause
  mv club/ann/new club/ann/x
  mv club/ann/old club/ann/new
  for listing in find tar; do
    survey --listing $listing
    expect_step doubtful 0755 ann/new/bin/tool 'a folder above it has changed since'
  done
done
