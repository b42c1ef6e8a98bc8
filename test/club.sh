# What the scripts share: a club to have accidents in, and ways to survey it and read the plan.

die() { echo "$*"; [ ! -f plan ] || cat plan; exit 1; }
modes() { find club -printf '%m %y %p\0' | sort -z; }
survey() { "$PROGRAM" club --around now "$@" > plan; }
steps() { grep -E '^(high|medium|low|doubtful) ' plan; }

# Takes a grade, a former mode, a path, and perhaps a part of the reason.
expect_step() { grep -q "^$1 .* $2 [0-9]* '$3'  # .*${4-}" plan || die "expected $*"; }

# Makes three homes of 13 entries each, in which only ann/docs/1.txt has an unusual mode.
new_club() {
  rm -rf club monday tuesday snap
  for home in club/ann club/bob club/cat; do
    mkdir -p $home/docs $home/www
    mkdir -m 700 $home/.ssh
    for name in $(seq -f docs/%g.txt 6) www/index.html .ssh/id_rsa; do echo text > $home/$name; done
    echo '#!/bin/sh' > $home/run
    chmod 755 $home/run
    chmod 600 $home/.ssh/id_rsa
  done
  chmod 600 club/ann/docs/1.txt
}
