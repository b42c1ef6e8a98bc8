#!/bin/sh
# Surveys a real accident in a private home, asks the owner, surveys again and runs the plan.
set -eu
umask 022
. "$(dirname "$0")/club.sh"

home() {
  mkdir -p "$1/docs" "$1/mail"
  for name in docs/1.txt docs/2.txt mail/inbox; do echo text > "$1/$name"; done
  echo '#!/bin/sh' > "$1/run"
  chmod +x "$1/run"
}

mkdir club
home club/bob
(umask 077 && home club/ann)
mkdir club/ann/www
echo text > club/ann/www/index.html
echo text > club/ann/www/draft.html
chmod 600 club/ann/www/draft.html
ln club/ann/www/draft.html club/bob/mail/draft
odd=$(printf "club/ann/docs/it's\\nbad\\377")
echo text > "$odd"
chmod 640 "$odd"
chmod 711 club/ann
modes > before

sleep 1
chmod -R 777 club/ann
"$PROGRAM" club --around now > unaided
grep -q "^medium .* 0755 .* 'ann/docs'" unaided || die "the home wasn't taken for a usual one"

printf '%s\n' '# Ann keeps to herself.' 'umask 077 ann' 'umask 022 ann/www' 'mode 711 ann' > ann.txt
echo 'private bob/mail' > bob.txt
printf 'mode 640 %s\n' "$(grep -v '^#' unaided | grep -o "'ann/docs/it[^']*'")" >> ann.txt
"$PROGRAM" club --around now --known ann.txt --known bob.txt > plan
grep -q "^#   private 'bob/mail': 1 step$" plan || die "the file's second name wasn't counted"
sh plan medium
modes | cmp - before || die "the modes weren't restored"
