#!/bin/sh
# Checks that the real tools' listings bring back modes that nothing else could suggest.
set -eu
umask 022

modes() { find club -printf '%m %p\n' | sort; }

mkdir -p 'club/ann/old photos' club/bob
for name in a b c 'old photos/d é'; do echo text > "club/ann/$name"; done
chmod 604 club/ann/a
chmod 4711 club/ann/b
chmod 1731 'club/ann/old photos'
chmod 460 'club/ann/old photos/d é'
modes > before

ls -lR club > ls
(cd club/ann && ls -laR --full-time) > ls_inside
(date; for home in club/bob club/ann; do ls -ld $home; ls -lR $home; done) > ls_joined
find "$PWD/club" -ls > find
find club -exec stat -c '%a %n' {} + > stat
tar -cf backup.tar club

for listing in ls ls_inside ls_joined find stat /dev/stdin; do
  sleep 0.7
  chmod -R 777 club/ann
  tar -tvf backup.tar | "$PROGRAM" club --around now --listing $listing > plan
  sh plan high

  # These can be forged, so the set-ID bit is left for us to give back.
  case $listing in ls | ls_inside | ls_joined | stat)
    [ "$(stat -c %a club/ann/b)" = 777 ]
    sh plan doubtful
    [ "$(stat -c %a club/ann/b)" = 711 ]
    chmod u+s club/ann/b
  esac
  modes | diff before -
done

# A program that's tampered with after the survey doesn't become set-ID again.
sleep 0.7
chmod -R 777 club/ann
"$PROGRAM" club --around now --listing find > plan
sleep 1.1
echo tampered >> club/ann/b
if sh plan high; then echo "the plan didn't say that it skipped something"; exit 1; fi
[ "$(stat -c %a club/ann/b)" = 777 ]

# Nor does one that's tampered with soon after the accident, and then linked to, to hide the write.
sleep 0.7
chmod -R 777 club/ann
sleep 0.7
echo tampered >> club/ann/b
sleep 0.05
ln club/ann/b link
rm link
"$PROGRAM" club --around now --listing find > plan
sh plan doubtful
[ "$(stat -c %a club/ann/b)" = 711 ] || { echo "a tampered program is set-ID again"; exit 1; }
