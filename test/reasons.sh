#!/bin/sh
# Checks what the survey says of its evidence, where several kinds meet or some is set aside.
set -eu
umask 022
. "$(dirname "$0")/club.sh"

accident() { sleep 1; chmod -R "${1-777}" club/ann; }

# A backup and a statement are each named for their own set-ID bit, which neither can give.
new_club
cp -a club monday
chmod 4755 monday/ann/run
find club -ls > listing
echo 'mode 2755 ann/run' > known
accident
survey --listing listing --backup monday --known known
expect_step doubtful 0755 ann/run "a backup has 4755, but a backup can't give a set-ID bit"
expect_step doubtful 0755 ann/run "2755 is stated, but a statement can't give a set-ID bit"

# A statement takes the place of a forgeable listing that has the same mode.
echo '2755 club/ann/run' > forgeable
survey --listing forgeable --backup monday --known known
expect_step doubtful 0755 ann/run '2755 is stated.*a backup has 4755'
! grep -q 'can be forged' plan || die "the same bit was refused twice"

# A save costs a program its bit only if it's in a folder above it.
new_club
chmod 4755 club/ann/run
find club -ls > listing
accident
sleep 1
echo text > club/bob/new
survey --listing listing
expect_step high 4755 ann/run
echo text > club/new
survey --listing listing
expect_step doubtful 0755 ann/run 'it was set-ID, but it or a folder above it has changed since'

# The comment ends with what became of each listing, backup and statement.
new_club
cp -a club monday
find club -ls > old
accident
sleep 1
find club -ls > new
cp -a club tuesday
echo 'private ann/www' > known
survey --known known --backup monday --backup tuesday --listing old --listing new
expect_step doubtful 0700 ann/www
[ "$(steps | sed -n "s|.* 'ann/www'  # ||p")" = \
  'or 0755; an old listing has 0755; a backup has 0755; as in the statement "private"' ] ||
  die "the reason is wrong"
sed -n '/^# Listings:/,/^$/p' plan > ending
diff - ending <<'END'
# Listings:
#   'old' has 40 entries of '.'
#   'new' was ignored, as it seems to have been made after the accident
#
# Backups:
#   'monday' has twins of 40 entries
#   'tuesday' has twins of 40 entries
#     ignored 13 twins that may have been hit too, or made after the accident
#
# Statements, and the steps that they cover:
#   private 'ann/www': 2 steps

END

# A good backup from the hour before is distrusted, if it's more open than the other homes.
new_club
chmod -R go-rwx club/bob club/cat
sleep 1
cp -a club monday
accident a+rX
survey --backup monday
[ "$(steps | wc -l)" = 13 ] || die "it hasn't 13 steps"
grep -q 'distrusted 10 twins' plan || die "the distrusted twins weren't counted"
expect_step high 0600 ann/docs/1.txt
expect_step medium 0600 ann/docs/2.txt

# A renamed folder is no accident, but it's named in case it was.
new_club
mkdir -m 700 club/bob/mine
sleep 1
mv club/bob/mine club/bob/mine2
code=0
survey 2> errors || code=$?
[ $code = 1 ] && [ ! -s plan ] || die "a renaming was taken for an accident"
grep -q "1 entry at 'bob/mine2'" errors || die "wrong complaint: $(cat errors)"

# A plan that couldn't all be written isn't passed off as whole.
new_club
accident
code=0
"$PROGRAM" club --around now > /dev/full 2> errors || code=$?
[ $code = 4 ] && grep -q 'the plan was cut short' errors || die "lost output went unnoticed"
