#!/bin/sh
# Leaves what `chmod -R 777 *` would if it stalled as it entered an operand, and what's like it.
set -eu
umask 022

die() { echo "$*"; cat plan; exit 1; }
planned() { sed -n "s/^[a-z]* *f[a-z]* *0777 [0-9 ]*'\([^']*\)'  #.*/\1/p" plan | sort; }

new_club() {
  rm -rf club
  for home in 0 1 2 3 4 5 6 7 8 9; do
    mkdir -p club/h$home/docs
    for number in 1 2 3 4; do echo text > club/h$home/docs/$number.txt; done
  done
  sleep 1
}

new_club
(cd club; chmod -R 777 h[0-2]; chmod 777 h3; sleep 1; chmod -R 777 h3/docs h[4-9])
"$PROGRAM" club --around now > plan
[ "$(planned)" = "$(cd club; find * | sort)" ] || die "the plan hasn't just the 60 entries"
grep -A 9 '^# DOUBT: it paused' plan | grep -q "s before 'h3/docs'" || die "the pause isn't named"

new_club
chmod 777 club/h3; sleep 1; chmod -R 777 club/h3/docs
"$PROGRAM" club --around now > plan
[ "$(planned)" = "$(cd club; find h3/docs | sort)" ] || die "the plan hasn't just h3/docs"
grep -A 1 '^# DOUBT: these' plan | grep -q "1 entry at 'h3'" || die "the lone folder isn't named"
