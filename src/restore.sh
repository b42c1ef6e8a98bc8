case ${1-} in
  high) lowest=1 ;; medium) lowest=2 ;; low) lowest=3 ;; doubtful) lowest=4 ;;
  *) echo "usage: sh $0 high|medium|low|doubtful  (the lowest grade to apply)" >&2; exit 2 ;;
esac

high() { restore 1 "$@"; }
medium() { restore 2 "$@"; }
low() { restore 3 "$@"; }
doubtful() { restore 4 "$@"; }

user=$(id -u) skipped=0
restore() {
  rank=$1 kind=$2 now=$3 former=$4 inode=$5 shown=$6 path=$top/$6
  [ "$rank" -le "$lowest" ] && [ "$now" != "$former" ] || return 0
  case $path in *\\*) path=$(printf '%b/' "$path"); path=${path%/} ;; esac

  case $([ ! -L "$path" ] && stat -c '%04a %i' -- "$path") in
    "$former $inode") return 0 ;;
    "$now $inode") ! is_newborn && is_trusted && set_mode && return 0 ;;
  esac
  printf 'skipped, as it has changed since the survey or is out of reach: %s\n' "$shown" >&2
  skipped=1
}

# A new entry can get the inode of one that was deleted. All that we planned existed by $latest.
is_newborn() { [ "$(stat -c %W -- "$path")" -gt "$latest" ] 2> /dev/null; }

# A program that has changed since the accident may have been tampered with, so it gets no set-ID bit.
is_trusted() {
  [ "$kind" = folder ] || [ $((0$former & ~0$now & 06000)) = 0 ] ||
    [ "$(stat -c %Z -- "$path")" -le "$stopped" ]
}

# Others may be able to write to the tree. So where we can, we check and change one open file, which
# nobody can swap for a link in between.
set_mode() {
  if [ "$kind" != other ] && { [ "$user" = 0 ] || [ -r "$path" ]; }; then
    { [ "$(stat -L -c '%04a %i' /dev/fd/3)" = "$now $inode" ] && chmod "0$former" /dev/fd/3; } 3< "$path"
  else
    chmod -- "0$former" "$path"
  fi
}
